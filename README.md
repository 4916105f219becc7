# Hop Substitution Bench

A page for a brewer whose hop has run short. It doses each replacement lot or blend to match the house beer's bitterness and dry-hop oil, and only then scores it on aroma difference, beer lost, cost per packaged liter and batches covered. There's no server, and what you enter stays in your browser. It opens on an invented brewery, with invented hops.

It's written in Stet, whose pages are experimental. It has only been tried in Chromium.

    stet run --watch    # serves the page, and needs Node 22.15 or later
    stet test --scripts # the test of printing needs Python 3.10 or later
    stet prove

## Using it

1. **Recipe:** enter the beer, the hop that's short and its additions.
2. **Lots:** paste a supplier's list from a spreadsheet or a CSV file, or add lots by hand. A preview shows how each row was read. Open a lot to give it a bag size.
3. **Compare:** read the columns, mix blends, and set the four weights. Each slider is colored by who wins along it, and says where the runner-up takes over. Press an underlined figure for its arithmetic.
4. **Stretch:** compare three ways to spend the old stock, with the grams for each addition of each batch.
5. **Plan:** press "Use this plan" on a Stretch card, then add fallbacks and a bittering lot. It gives the order and the brew sheets for the whole shortage, and prints them.
6. **Estimates:** read the rules of thumb behind it all. They haven't been checked against real brews.

## How a shortage is planned

- **Choices.** A plan has a replacement, a pace, a stretch length, up to two fallbacks and perhaps a bittering lot. They're saved with the bench, and "Use this plan" replaces them all. Choosing a replacement that's already in the plan swaps the two. As keys move a closed list, Plan shows what each choice would give, but saves only the one that you stop on, when you leave the list or press Enter. Removing a lot or a blend takes it out of the plan, and the rest move up. With no replacement left, there's no plan.
- **Batches.** There are as many as "Batches to cover", even if that cuts the stretch short. The old hop is spent as on Stretch, and one replacement makes up the rest of each batch. When a whole batch doesn't fit what's left, the next fallback with which it fits takes over for good. If there's none, the plan stops, and names the lots that were short for the last one tried. An unknown stock is never drawn on.
- **Passed over.** A replacement that lacks a lab figure for one of its additions isn't tried, and Plan names the figure, even if its turn never comes. If all are passed over, the plan covers no batch.
- **Bittering lot.** It supplies all of every boil addition longer than 20 minutes, in every batch, matched on alpha acid. The pace then spends the old hop as if the other additions were the whole recipe. It counts in aroma, beer lost and cost, and may also be a replacement or in one. The plan stops if it runs out or lacks alpha acid. With no long boil, or only one of 0 g, it's unused.
- **Order.** It has each lot on offer that the batches use, to the gram unless the lot has a bag size. A line's cost is rounded to the cent once, and the total adds up the lines. A missing price makes its line's cost, the total and the cost per liter unknown. The old hop isn't ordered, but counts in the cost per liter, as on Stretch.
- **Bags.** A lot's dialog takes a bag size from 0.01 to 1,000 kg, with up to two decimals, and blank means that it's sold by weight. A paste neither sets nor clears it, and the old hop has none. All that the sheets weigh out of the lot is added up, and rounded up once to whole bags. Its line shows the bags, the kilograms ordered and what's spare after the last batch. Its cost, its stock left and the total go by the kilograms ordered, but the cost per liter counts only what the batches use.
- **Too little stock for the last bag.** The order never asks for more than exists. So if whole bags would come to more than the stock, it takes all of the stock, as whole bags and a part bag, and says so. With 55 kg in stock and 47.757 kg to weigh out, 20 kg bags give 2 bags and 15 kg, and not 3 bags. The batches don't change.
- **Largest step.** Steps start from the house beer and include changes of replacement, and if one is unknown, so is the largest. A plan that stops gives the figures of the batches that it covers, even if it isn't off the old hop by then.
- **Brew sheets.** Consecutive batches with the same grams share a sheet. A printout has the beer's name, the coverage, the order and the sheets, and no controls. A sheet that fits on a page is whole on one. A longer one breaks only between additions, and its headings name its batches on every page.

## The rules that it keeps

The proofs are about the calculations in rules/. They hold for any answer that's given, but don't promise that a calculation finishes. These steps around them are only tested, and every rule below relies on them:

- Reading a paste, saving and Undo. Their known bugs are listed below.
- That every lot and blend gets a column, with a blend's lots and shares as you saved them.
- That Plan works from the replacement, fallbacks, pace, length and bittering lot that you chose.
- What the page draws and prints, and the written arithmetic. Page breaks are tested by printing to PDF, on Letter and A4.

**Doses match the house beer.**
- Proved, for every column, Stretch batch and brew sheet: at each stage and time, the hops bring at least the alpha acid (in the kettle) or the oil (in a dry hop) that the recipe's did. Any old hop in the batch counts toward that.
- Proved: rounding up adds less than a gram of each replacement lot to an addition, and a blend keeps its shares to within a gram.
- Proved, on Plan: if there's a bittering lot, a long boil has that lot alone. The other additions have only the old hop and one of the plan's replacements.
- Only tested: the IBUs and milliliters that are shown for those doses, and how much old hop each pace gives a batch.

**Weights change rankings only.**
- Proved: whatever the weights, ranking the columns adds none, drops none, and changes no dose or figure.
- Checked by the compiler: only the sliders, the score and the code that holds the page's state can read the weights. Moving one never edits your recipe, lots or plan.
- Only tested: that the doses reach the screen untouched. Tests take each weight to 0 and to 100, and read back Compare, Stretch and Plan.

**No plan uses more of a lot than exists.**
- Proved, on Stretch and on Plan: the batches together stay within every lot's stock, however many jobs the lot has. That includes the old hop. An unknown stock is never drawn on.
- Proved, on Stretch: a plan stops early only if a lot is too short for the next batch, and it names that lot.
- Proved, on Plan: each batch that's covered is on just one sheet. There are never more than the batches to cover, and if there are fewer, the plan gives a reason.
- Proved: when "batches covered" gives a number, there's stock for that many and not for one more. It's unknown only if a dose or a stock is, or if the batch has no hops.
- Proved: every lot and blend has its own id, and so does the old hop, so their stocks can't be mixed up. No edit puts a lot in a blend twice, or leaves the plan naming something that has been removed. The same hops entered under two names still count as two stocks.
- Checked as the page runs: a saved bench keeps those rules too, or the page says that it can't be read. A blend is checked for repeats as it's saved, and a plan for lots that share an id or don't belong to it.
- Only tested: which replacement takes each batch on Plan, that it stops at the right batch for the right reason, and that the old hop is never the lot that runs out.

**The order has all that the sheets weigh out, and less than a bag more.**
- Proved: each lot's line is exactly what the sheets weigh out, plus what it shows as spare. Less than one bag is spare, and nothing if the lot is sold by weight. The old hop isn't ordered.
- Proved: the order never asks for more than exists, even to fill a bag, and "Stock left" is the rest of the stock.
- Proved: a line's bags add up to its kilograms. They're whole, unless the batches need more than the whole bags in stock, and then the line takes all of the stock.
- Proved: the total is unknown if an ordered lot has no price, and only then.
- Only tested: each line's cost and the total, and that a bag size changes no dose, brew sheet, ranking or cost per liter.

**The old hop never reads like a lot on offer.**
- Proved: the name that's worked out for the old hop matches no lot's. It's the name that you typed unless that matches one, and nothing else in the recipe changes.
- Only tested: that names match whatever their capitals or spacing, the words "(old stock)", and that Compare, Stretch, Plan and their arithmetic all use that name.

**A missing lab figure is shown as unknown, and never helps a candidate win.**
- Proved: a column uses its lots as they were saved, with no gap filled in.
- Proved: a dose is unknown if it needs a missing lab figure, and only then. Kettle doses need only alpha acid, and dry hops only oil.
- Proved: a column has no cost if one of its lots lacks a price, and no aroma difference if one lacks a rating. An unknown figure has no points, and a known one always has.
- Proved: only a ranked candidate can win. It's ranked if all of these hold, and only then: its lots all have alpha acid and oil, there's stock for one batch, that batch has hops and leaves some beer, and every figure that has any weight is known.
- Only tested: working out whether any beer is left; that bitterness, dry-hop oil, aroma and cost are known when all that they need is; and that blanking one of a lot's figures never turns that lot, or a blend with it, into the winner.

**The ranking and the runner-up's weight are right, given each candidate's points.**
- Proved: a score is the weighted average of the points, to the nearest tenth. Of two ranked candidates, one with at least the other's points on every figure is never behind it.
- Proved: the columns go by score before it's rounded, from the highest down, with the unranked last. A column has a rank when it has a score, and that's one more than the number of candidates ahead of it.
- Proved: the winner beats every other candidate, comes first and is the only No. 1. The headline calls nobody else the best, and in a tie it lists all the leaders. Nobody wins while every weight is 0.
- Proved: there's a runner-up whenever two candidates are ranked. While there's any weight, only the winner can be ahead of it.
- Proved: a challenger does win at the weight that a slider gives for it, and no nearer weight would do. If the slider gives none, there's none from 0 to 100. Each colored part of a track has one winner throughout.
- Proved, of the formulas alone: points for aroma, beer lost and cost stay from 0 to 100, and a worse figure never earns more. Cost earns 100 × par ÷ (par + what hops add to a liter), to the nearest tenth, with the par that's given below. However cheap the house beer is, hops that add 10 or less to a liter's cost earn some points.
- Only tested: that a candidate's points come from those formulas, the house beer's figures that set the pars, and the points for batches covered.

Aroma difference, beer lost and cost per liter are only tested, on every screen. So are a plan's largest step, and which pace is called the gentlest.

## Where the brief was silent

- The recipe lists only the additions of the hop that's short, so its IBUs and losses leave out any other hops. That hop's own figures can't be left blank.
- While a lot on offer has the old hop's name, whatever its capitals or spacing, the old hop is "Lodestar (old stock)" on Compare, Stretch and Plan, and in print. If a lot has that name too, it's "Lodestar (old stock 2)". Recipe keeps the name as it was typed.
- A candidate with a gap is left unranked, and not scored as zero. A zero could cost the better of two blends more than the worse, and hand the worse one the win.
- Bitterness and dry-hop oil are each shown, with their arithmetic, whenever the doses and lab figures that they need are known, even if the candidate isn't ranked.
- Points are measured against the house beer, so adding a lot never reorders the others. Candidates that tie share a rank. With every weight at 0, a column that could be ranked shows "–" for its rank and its score, and one that's "Not ranked" keeps that, and its reason.
- The old hop's price and the other costs may be 0. The par for cost, which earns 50 points, is what hops add to the house beer's cost per liter, or 0.010 if that's more, in any currency.
- A blend has 2 to 4 of the lots on offer, in whole percents. The old hop is mixed in on Stretch and Plan alone. Removing a lot removes its blends.
- A pasted row whose figure and rating cells are all blank, such as a title, never adds or changes a lot. It's left out, and reported with its line number unless the whole row is empty. Text in an ignored column doesn't count, and a cell that says "n/a", "pending" or the like isn't blank.
- In any other row, a name that's already there updates that lot. A blank cell makes its figure unknown, and a column that's absent leaves it alone. A row with a doubtful cell, such as a range or a weight in pounds, is left out and reported.
- A pasted row with no headings is read in the order of the Lots table, and leaves the ratings alone unless it has one. One known word, such as "Price", makes a row of words the headings. If none of a list's first headings is known, its rows are left out.
- A later row with a known heading begins a new table, unless it has a figure that fits the headings above it. A year from 2010 to 2049 doesn't count as one. So a table is still read under the earlier one's headings if it has no known heading, or has one such as "26" or "-" in a figure's column. Check the preview.
- "Available" and a note such as "Citrus" may describe a lot. So a row with no other known word is also taken for a lot if it has any amount, or leaves the first figure blank. Otherwise it's read as headings, and its line is reported.
- A row with a cell that's only `"` is left out and reported. If it's a row of headings, the rows below still keep to its other headings.
- Some quoted cells can't be told from a ditto mark, so each of their lines is left out and reported too. They're `""""`, one that begins with a separator or a line break, and one of several lines that holds a separator and has its closing quote alone. The same goes for the lines from a ditto mark to a cell such as `5"`, if that has the next quote. Two lone quotes are always ditto marks, and the lines between them are read as rows.
- A column that's headed with another unit or currency is ignored and reported. "1,200" is doubtful, and so is a stock or a price of "1.200", unless another figure in its row has a decimal point.
- A paste has these limits: a "Total" row with a figure is read as a lot, an unquoted 1,200 in a comma list is two cells, a whole list has one separator, which is a tab if it has any, and a name is read only once, even if it's in two tables.
- The currency is only a sign, and nothing is converted.
- A bag size is shown in its lot's dialog and in the order, and not in the Lots table, whose columns are the ones that a paste can fill.
- Saving a lot writes only the fields that were changed, so another tab's changes to the rest are kept. The browser asks before you leave the page with anything unsaved.
- If a save fails, the change stays on the page, a notice says that saving failed, and nothing says that it was saved.
- Undo covers the recipe, the lots, the blends and the plan's choices, but not the weights. It's cleared by a reload, or by a change in another tab.
- Escape drops a dialog's entries, as Cancel does.
- Stretch follows the best candidate that can be dosed, until one is chosen there. So a weight can change whose grams are shown, though not what's in anyone's plan.
- The browser's storage is the only copy, and there's no export. A browser that's killed can lose its last minute of saves. A saved bench that can't be read is set aside under the key `bench.unread`, which the page can't open.

## Known bugs and limits

These bugs are open, under their numbers in REVIEWS.md:

- **4.** With a lot's dialog open, if another tab undoes adding that lot and adds a different one, saving the dialog overwrites the new lot.
- **5.** In a paste with no headings, a row of words such as `Wren,,,,POA` shuts out the rows below it. They're reported.
- **6.** Stretch cuts off a lot's long name above its column of grams.
- **9.** With one rating missing, the arithmetic for aroma calls the known notes' products unknown too.
- **10.** After a failed save, Undo can erase what another tab has saved since.

The reviews' questions are left as they were:

- A line of units below a paste's headings, such as `,lb,$/lb`, doesn't stop its figures from being read as kilos.
- Lots whose names differ only in the kind of apostrophe or space are two stocks, though they read alike. Rename one.
- Stretch suggests 2 batches for a lot that isn't rated.
- A plan may stop while there's old hop left, counts a batch that leaves no beer, and may say that a replacement takes batches that are all old hop.
- Removing a lot doesn't say if the plan went too, and a double click on an addition's Remove removes two.
- A German or Dutch browser refuses a gravity of 1.052, and takes 1,0520.

## The code

In site/src, rules/ has the brewing and the claims, workings/ writes out the arithmetic, store.stet has what's saved, and views/ draws it. The claims judge doses and stock by rules/matching.stet and rules/stock.stet. Those repeat some of the code's arithmetic on purpose, so don't merge them with it. The same goes for the model in rules/slow_plan.tests.

A Stretch card's batches are in rules/stretch_book.stet. The Plan screen goes from choices.stet, which is saved, through schedule.stet and brew_book.stet to order.stet. A page test can't split a page into sheets of paper, so test/printed_sheets.py has Chromium print them.

It uses Stet's look, data_table, dialog, tabs, toasts, tooltips, MultiSelect, undo and icons. These parts were left:

- **data_table, for the comparison itself.** There the records are the columns, and the rows are unlike figures with their own headings, so its sorting and its cards on a phone would run the wrong way. Every other table uses it.
- **data_table's grid, for editing lots.** A lot is also opened from its column in the comparison, so one dialog serves both places.
- **sortable.** The columns' order is the ranking, and isn't for dragging. A plan's three replacements are set and swapped by their selects.
