# Hop Substitution Bench

This page is for a brewer whose hop has run short. It doses each replacement lot or blend to match the house beer's bitterness and dry-hop oil, and only then scores it on aroma difference, beer lost, cost per packaged liter and batches covered. Once you've chosen, it gives the order and the brew sheets for the whole shortage. There's no server, and what you enter stays in your browser.

## Start it

You need Stet, and Node 22.15 or later. This serves the page at http://127.0.0.1:8080:

    stet run --watch

Stet's pages are experimental, and this one has only been tried in Chromium.

## From a shortage to an order

The page opens on an invented brewery. Its Towpath Pale needs Lodestar for 12 more batches, and only 38 kg is left.

1. On **Lots**, press "Paste lots", paste this new price, and press "Save 1 lot".

       Lot,Price
       Sunfleck,50

2. Open Sunfleck, give it a bag size of 5, and press "Save lot".
3. Go to **Compare**, which says "Sunfleck 40 + Tidewater 60 is the best fit". Here you can mix blends, and set four weights whose sliders say where the runner-up takes over. Any underlined figure opens to its arithmetic.
4. Go to **Stretch**, which compares three ways to spend the old hop over 5 batches. Press "Use this plan" on the Taper card.
5. **Plan** opens, says "It covers 12 of 12 batches", and gives this order, for $5,649.24 in all.

   | Lot | To order | Cost | Stock left |
   |-|-|-|-|
   | Sunfleck, in 12 bags of 5 kg | 60 kg | $3,000.00 | 90 kg |
   | Tidewater | 88.308 kg | $2,649.24 | 131.692 kg |

6. Below it are six brew sheets. Batch 1's dry hop is 6,666 g of Lodestar, 568 g of Sunfleck and 852 g of Tidewater, and batches 6–12 have no Lodestar. Press "Print" for the order and the sheets.

For your own beer, fill in **Recipe**, press "Remove all" on Lots, and paste your supplier's list with your own aroma ratings. **Estimates** states the rules of thumb behind the figures, which haven't been checked against real brews.

## What's proved, and what's only tested

`stet prove` checks the proofs. `stet test --scripts` runs the tests, and needs Chromium and Python 3.10 or later.

The proofs are about the calculations. They hold for any answer that's given, but don't promise that a calculation finishes. They rely on steps that are only tested: reading a paste, saving and Undo, giving each lot and blend its column as you saved it, planning from your choices, and all that the page draws, prints or writes out as arithmetic.

**Doses match the house beer.** It's proved that:

- In every column, Stretch batch and brew sheet, the hops at each stage and time bring at least the alpha acid (in the kettle) or the oil (in a dry hop) that the recipe's did, counting any old hop.
- Rounding up adds less than a gram of each replacement lot to an addition, and a blend keeps its shares to within a gram.
- On Plan, a long boil has only the bittering lot, if there is one. The other additions have only the old hop and one of the plan's replacements.

The IBUs and milliliters that are shown, and how much old hop each pace gives a batch, are only tested.

**Weights change rankings only.** It's proved that ranking adds no column, drops none, and changes no dose or figure. The compiler checks that only the sliders, the score and the page's store can read the weights, and that moving one never edits your recipe, lots or plan. That the doses reach the screen untouched is only tested.

**No plan uses more of a lot than exists.** It's proved that:

- On Stretch and on Plan, the batches together stay within the stock of every lot and of the old hop, however many jobs a lot has. An unknown stock is never drawn on.
- A card on Stretch stops early only if a lot is too short for the next batch, and it names that lot.
- Plan has each covered batch on just one sheet. It never has more than the batches to cover, and gives a reason if it has fewer.
- "Batches covered" is a number for which there's stock, with none for one more. It's unknown only if a dose or a stock is, or if the batch has no hops.
- Every lot, every blend and the old hop has its own id, so stocks can't be mixed up. No edit puts a lot in a blend twice, or leaves the plan naming something that has been removed.

The page checks that last rule as it opens a saved bench. It also checks a blend for repeats as it's saved, and a plan for lots that share an id or don't belong to it. It's only tested which replacement takes each batch, that Plan stops at the right batch for the right reason, and that the old hop is never the lot that runs out.

**The order has all that the sheets weigh out, and less than a bag more.** It's proved that:

- A line is exactly what the sheets weigh out, plus what it shows as spare. That's less than one bag, and nothing for a lot that's sold by weight. The old hop isn't ordered.
- The order never asks for more than exists, and "Stock left" is the rest of the stock.
- A line's bags add up to its kilograms. They're whole, unless the batches need more than the whole bags in stock, and then the line takes all of the stock.
- The total is unknown just when an ordered lot has no price.

Each line's cost and the total are only tested. So is the rule that a bag size changes no dose, brew sheet, ranking or cost per liter.

**A missing lab figure is shown as unknown, and never helps a candidate win.** It's proved that:

- A column uses its lots as they were saved, with no gap filled in.
- A dose is unknown just when it needs a missing figure, which is alpha acid in the kettle and oil for a dry hop.
- A column has no cost if one of its lots lacks a price, and no aroma difference if one lacks a rating. A figure has points just when it's known.
- Only a ranked candidate can win. It's ranked just when its lots all have alpha acid and oil, there's stock for one batch, that batch has hops and leaves some beer, and every figure with any weight is known.

Working out whether any beer is left is only tested. So are the rules that a figure is known when all that it needs is, and that blanking one of a lot's figures never makes a winner of that lot or a blend with it.

**The ranking is right, given each candidate's points.** It's proved that:

- A score is the weighted average of the points, to the nearest tenth. A ranked candidate with at least another's points on every figure is never behind it.
- The columns go by unrounded score, from the highest down, with the unranked last. A column with a score has a rank, which is one more than the number of candidates ahead of it.
- The winner beats every other candidate, comes first and is the only No. 1. The headline calls nobody else the best, and in a tie it lists all the leaders. Nobody wins while every weight is 0.
- There's a runner-up whenever two candidates are ranked. While there's any weight, only the winner can be ahead of it.
- A challenger wins at the weight that a slider gives for it, and at no nearer one. If the slider gives none, there's none from 0 to 100. Each colored part of a track has one winner throughout.
- The formulas for aroma, beer lost and cost give from 0 to 100 points, and never more for a worse figure. Cost earns 100 × par ÷ (par + what hops add to a liter), to the nearest tenth, so hops that add 10 or less always earn some.

It's only tested that a candidate's points come from those formulas. So are the pars, the points for batches covered, every screen's aroma difference, beer lost and cost per liter, the largest step, and which pace is the gentlest.

**The old hop never reads like a lot on offer.** It's proved that the name that's worked out for it matches no lot's, that it's the name you typed unless that matches one, and that nothing else in the recipe changes. What counts as a match, the words "(old stock)" and the screens' use of that name are only tested.

## The rules

### The recipe, lots and blends

- The recipe lists only the additions of the old hop, so its IBUs and losses leave out any others. That hop's figures can't be blank, though its price and the other costs may be 0. The currency is only a sign, and nothing is converted.
- While a lot on offer has the old hop's name, whatever its capitals or spacing, the old hop is "Lodestar (old stock)" on Compare, Stretch and Plan, and in print. If a lot has that name too, it's "Lodestar (old stock 2)". The other screens have the name as it was typed.
- A lot may have a bag size from 0.01 to 1,000 kg, with up to two decimals. Without one, it's sold by weight. The size shows only in the lot's dialog and the order, and the old hop has none.
- A blend has 2 to 4 of the lots on offer, in whole percents. The old hop is mixed in only on Stretch and Plan. Removing a lot removes its blends.

### Pasting a list

A preview shows how each row was read. A row that's left out is reported with its line number, unless it's empty.

- **A name that's already there updates that lot.** A blank cell makes its figure unknown, and a column that's absent leaves it alone. A paste never sets or clears a bag size. A name is read only once, even if it's in two tables.
- **A row with no figures or ratings is left out,** as a title is. Text in an ignored column doesn't count as one, but "n/a", "pending" and the like do.
- **A row with a doubtful cell is left out.** A range, a weight in pounds and "1,200" are doubtful. So is a stock or a price of "1.200", unless another figure in its row has a decimal point.
- **One known word, such as "Price", makes a row of words the headings.** A column that's headed with another unit or currency is ignored and reported. If none of a list's first headings is known, its rows are left out. With no headings, a row is read in the order of the Lots table, and leaves the ratings alone unless it has one.
- **A later row with a known heading begins a new table,** unless it has a figure that fits the headings above it. A year from 2010 to 2049 doesn't count as a figure.
- **"Available" and a note such as "Citrus" may describe a lot.** A row with no other known word is taken for a lot if it has any amount, or leaves the first figure blank. Otherwise it's read as headings, and reported.
- **A row with a ditto mark is left out.** That's a cell with only `"`, and two of them never make a quoted cell. If the row is headings, the rows below keep to its other headings.
- **So is each line of a quoted cell that can't be told from a ditto mark.** Such a cell is `""""`, or begins with a separator or a line break, or has several lines, a separator and its closing quote alone. The same goes for the lines from a ditto mark to a cell such as `5"`, if that has the next quote.
- **A whole list has one separator,** which is a tab if it has any.

### Comparing

- Points are measured against the house beer, so adding a lot never reorders the others. The par for cost, which earns 50 points, is what hops add to a liter of the house beer, or 0.010 if that's more, in any currency.
- A candidate with a gap is left unranked. Scoring the gap as zero could hand the worse of two blends the win. Its bitterness and dry-hop oil are each still shown, if all that they need is known.
- Candidates that tie share a rank. With every weight at 0, a column that could be ranked shows "–" for its rank and score, and one that's "Not ranked" keeps its reason.

### Stretching and planning

- Stretch follows the best candidate that can be dosed, until you choose one there. So a weight can change whose grams are shown, but never a plan.
- A plan has a replacement, a pace, a stretch length, up to two fallbacks and perhaps a bittering lot. "Use this plan" replaces them all. Choosing a replacement that's already in the plan swaps the two.
- As keys move one of Plan's closed lists, Plan shows what each choice would give. It saves only the one that you stop on, when you leave the list or press Enter.
- Removing a lot or a blend takes it out of the plan, and the rest move up. With no replacement left, there's no plan.
- A plan has as many batches as "Batches to cover", even if that cuts the stretch short. It spends the old hop as Stretch does, and one replacement makes up the rest of each batch. When a whole batch doesn't fit what's left, the next fallback with which it fits takes over for good. If there's none, the plan stops, and names the lots that were short for the last one tried.
- A replacement that lacks a lab figure for one of its additions is passed over. Plan names the figure, even if its turn never comes. If all are passed over, the plan covers no batch.
- A bittering lot supplies all of every boil longer than 20 minutes, in every batch, and the pace then treats the other additions as the whole recipe. The lot counts in aroma, beer lost and cost, and may also be a replacement or in one. The plan stops if it runs out or lacks alpha acid. With no long boil, or only one of 0 g, it's unused.
- Steps in aroma start from the house beer, and include changes of replacement. If one is unknown, so is the largest. A plan that stops gives the figures of the batches that it covers, but a card on Stretch has no largest step unless it's off the old hop by then.

### The order and the brew sheets

- The order has each lot on offer that the batches use, to the gram or rounded up once to whole bags. A line in bags also shows what's spare after the last batch.
- If whole bags would be more than the stock, the order takes all of the stock and says so, and the batches don't change. With 55 kg in stock and 47.757 kg to weigh out, 20 kg bags give 2 bags and 15 kg.
- A line's cost and its stock left go by the kilograms ordered. The cost is rounded to the cent once, and the total adds up the lines. The cost per liter counts just what the batches use, including the old hop. A missing price makes its line's cost, the total and the cost per liter unknown.
- Consecutive batches with the same grams share a sheet. A printout has the beer's name, the coverage, the order and the sheets, and no controls. A sheet that fits on a page is whole on one. A longer one breaks only between additions, and names its batches on every page.

### Saving

- The browser's storage has the only copy of the bench and its plan, and there's no export. If a saved bench can't be read, the page says so, and sets it aside under the key `bench.unread`, which it can't open.
- If a save fails, the change stays on the page, a notice says so, and nothing says that it was saved. The browser asks before you leave with anything unsaved.
- Saving a lot writes only the fields that you changed, so another tab's changes to the rest are kept. Escape drops a dialog's entries, as Cancel does.
- Undo covers the recipe, the lots, the blends and the plan, but not the weights. A reload clears it, and so does a change in another tab.

## Known bugs

- Saving a lot can overwrite another. It happens if, while its dialog is open, another tab undoes adding that lot and adds a different one.
- After a failed save, Undo can erase what another tab has saved since.
- In a paste with no headings, a row of words such as `Wren,,,,POA` shuts out the rows below it. They're reported.
- Stretch cuts off a lot's long name above its column of grams.
- With one rating missing, the arithmetic for aroma calls the known notes' products unknown too.

## Known limits

- A paste can be misread with no report, so check its preview. A "Total" row with a figure becomes a lot, and an unquoted 1,200 in a comma list is two cells. Figures are read as kilos even below a line of units such as `,lb,$/lb`. A later table is read under the earlier one's headings if it has no known heading, or has one such as "26" or "-" in a figure's column.
- The same hops under two names count as two stocks, even if the names differ only in an apostrophe or a space and read alike. Rename or remove one.
- Stretch suggests 2 batches for a lot that isn't rated.
- A plan may stop while there's old hop left, may count a batch that leaves no beer, and may say that a replacement takes batches that are all old hop. It also counts on your supplier selling a part bag.
- Removing a lot doesn't say if the plan went too, and a double click on an addition's Remove removes two.
- A German or Dutch browser refuses a gravity of 1.052, and takes 1,0520.
- A browser that's killed can lose its last minute of saves.
- With hundreds of lots, a paste or a move of a weight can take a second or more.

## The code

In site/src, rules/ has the brewing and the claims, workings/ writes out the arithmetic, store.stet has what's saved, and views/ draws it.

- Stretch's batches go from rules/stretch.stet into stretch_book.stet. Plan's go from choices.stet, through schedule.stet and brew_book.stet, to order.stet. Both get their costs and steps from series.stet.
- rules/offer.stet reads a paste, and `Row.kind` in offer_rows.stet tells its rows apart.
- rules/matching.stet, rules/stock.stet and rules/slow_plan.tests repeat some of the arithmetic in order to judge it, so don't merge them with the code.
- The page tests share views/pages.tests, editing.tests and planning.tests. test/printed_sheets.py checks page breaks by printing to PDF, on Letter and A4.

The page uses Stet's look, data_table, dialog, tabs, toasts, tooltips, MultiSelect, undo and icons. It leaves these parts:

- The comparison isn't a data_table. Its records are the columns, so sorting and a phone's cards would run the wrong way.
- Lots aren't edited in data_table's grid, since one dialog serves both Lots and Compare.
- Nothing is sortable by dragging. The columns' order is the ranking, and a plan's replacements are swapped by their lists.
