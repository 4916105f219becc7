# Hop Substitution Bench

A page for a brewer whose hop has run short. It doses each replacement lot or blend to match the house beer's bitterness and dry-hop oil, and only then scores it on aroma difference, beer lost, cost per packaged liter and batches covered. There's no server, and what you enter stays in your browser. It opens on an invented brewery, with invented hops.

It's written in Stet, whose pages are experimental. It has only been tried in Chromium.

    stet run --watch    # serves the page, and needs Node 22.15 or later
    stet test
    stet prove

## Using it

1. **Recipe:** enter the beer, the hop that's short and its additions.
2. **Lots:** paste a supplier's list from a spreadsheet or a CSV file, or add lots by hand. A preview shows how each row was read. Open a lot to give it a bag size.
3. **Compare:** read the columns, mix blends, and set the four weights. Each slider is colored by who wins along it, and says where the runner-up takes over. Press an underlined figure for its arithmetic.
4. **Stretch:** compare three ways to spend the old stock, with the grams for each addition of each batch.
5. **Plan:** press "Use this plan" on a Stretch card, then add fallbacks and a bittering lot. It gives the order and the brew sheets for the whole shortage, and prints them.
6. **Estimates:** read the rules of thumb behind it all. They haven't been checked against real brews.

## How a shortage is planned

- **Choices.** A plan has a replacement, a pace, a stretch length, up to two fallbacks and perhaps a bittering lot. They're saved with the bench, and "Use this plan" replaces them all. Choosing a replacement that's already in the plan swaps the two. Removing a lot or a blend takes it out of the plan, and the rest move up. With no replacement left, there's no plan.
- **Batches.** There are as many as "Batches to cover", even if that cuts the stretch short. The old hop is spent as on Stretch, and one replacement makes up the rest of each batch. When a whole batch doesn't fit what's left, the next fallback with which it fits takes over for good. If there's none, the plan stops, and names the lots that were short for the last one tried. An unknown stock is never drawn on.
- **Passed over.** A replacement that lacks a lab figure for one of its additions isn't tried, and Plan names the figure, even if its turn never comes. If all are passed over, the plan covers no batch.
- **Bittering lot.** It supplies all of every boil addition longer than 20 minutes, in every batch, matched on alpha acid. The pace then spends the old hop as if the other additions were the whole recipe. It counts in aroma, beer lost and cost, and may also be a replacement or in one. The plan stops if it runs out or lacks alpha acid. With no long boil, or only one of 0 g, it's unused.
- **Order.** It has each lot on offer that the batches use, to the gram unless the lot has a bag size. A line's cost is rounded to the cent once, and the total adds up the lines. A missing price makes its line's cost, the total and the cost per liter unknown. The old hop isn't ordered, but counts in the cost per liter, as on Stretch.
- **Bags.** A lot's dialog takes a bag size from 0.01 to 1,000 kg, with up to two decimals, and blank means that it's sold by weight. A paste neither sets nor clears it, and the old hop has none. All that the sheets weigh out of the lot is added up, and rounded up once to whole bags. Its line shows the bags, the kilograms ordered and what's spare after the last batch. Its cost, its stock left and the total go by the kilograms ordered, but the cost per liter counts only what the batches use.
- **Too little stock for the last bag.** The order never asks for more than exists. So if whole bags would come to more than the stock, it takes all of the stock, as whole bags and a part bag, and says so. With 55 kg in stock and 47.757 kg to weigh out, 20 kg bags give 2 bags and 15 kg, and not 3 bags. The batches don't change.
- **Largest step.** Steps start from the house beer and include changes of replacement, and if one is unknown, so is the largest. A plan that stops gives the figures of the batches that it covers, even if it isn't off the old hop by then.
- **Brew sheets.** Consecutive batches with the same grams share a sheet. A printout has the beer's name, the coverage, the order and the sheets, and no controls.

## The rules that it keeps

The proofs are about the code in rules/, and cover calls that return. None says what the page draws, so page tests read that back.

**Doses match the house beer.**
- Proved, for one addition, for each column's batch and for each stretch batch with its old hop counted in: at every stage and time, the doses bring at least the alpha acid (in the kettle) or the oil (in a dry hop) that the house hop did. They're over by less than a gram of each replacement lot for each addition. A blend's lots are in the ratio of their shares, to within a gram for each addition.
- Proved, on Plan: every addition of every brew sheet matches in the same way. If there's a bittering lot, a long boil has that lot alone. The other additions have only the old hop and one of the plan's replacements.
- Only tested: the IBUs and milliliters that are worked out from those doses, and how much old hop each pace gives a batch.

**Weights change rankings only.**
- Proved: whatever the weights, the columns are just the candidates that were appraised without them, with the same doses and figures.
- Checked by the compiler: only the store, the sliders and the score can read the weights (package.stet), and setting one never calls the function that edits the bench.
- Only tested: that the store passes the doses on untouched. Page tests take each weight to 0 and to 100, and read back every row but the score, all three stretch plans, and the whole of Plan.

**No plan uses more of a lot than exists.**
- Proved: a stretch plan's batches together stay within every lot's stock, the old hop's included, and an unknown stock isn't drawn on. A batch is refused only if it doesn't fit, and a plan has all its batches unless it names a lot that's too short for the next. When "batches covered" gives a number, there's stock for that many and not for one more. It's unknown only if a dose or a stock is, or if the batch has no hops.
- Proved, on Plan: the brew sheets together stay within every lot's stock, however many jobs it has, and an unknown stock isn't drawn on. Each batch that's covered is on just one sheet. There are never more than the batches to cover, and fewer just when the plan gives a reason for stopping.
- Proved, of the order: it never asks for more than exists, even to fill a bag. What's left is the rest of the stock. The total is unknown just when an ordered lot has no price.
- Proved, since stock is counted by id: no edit gives two lots or blends the same id, gives one the house hop's, or saves a blend that names a lot twice. Nor does one leave the plan naming a lot or a blend that has gone.
- Checked at run time: that a saved bench keeps those rules as it's read, or else the page says that it can't be read. Also that a blend which is offered for saving has no repeats, that a plan's lots have their own ids, and that a batch names only its plan's lots.
- Only tested: that it's never the old hop that runs out. Also which replacement takes each batch on Plan, and where and why it stops, which are compared with a plain model on generated benches.

**The order has all that the sheets weigh out, and less than a bag more.**
- Proved: of every lot but the old hop, which isn't ordered, it has just what the sheets weigh out and what it calls spare. Nothing is spare of a lot that's sold by weight, and less than one bag of any other.
- Proved: a line's bags come to just its kilograms. They're whole, unless the batches need more than the whole bags in stock, and then the line takes all of the stock.
- Only tested: that a bag size changes no dose, no brew sheet, no ranking and no cost per liter. That's tried on generated benches, and a page test reads back Compare, Stretch and the sheets.

**A missing lab figure is shown as unknown, and never helps a candidate win.**
- Proved: a column's lots are just as they were saved, with no gap filled in. A dose is unknown just when a lab figure that it needs is missing, so the kettle's doses need no oil, and the dry hops no alpha acid. A column has no cost if a lot in its batch lacks a price, and no aroma difference if one lacks a rating. Points are unknown just when their figure is. A candidate is ranked just when all its lots have alpha acid and oil, it has the stock for one batch, that batch has hops and leaves some beer, and no figure that has any weight is unknown. Only a ranked candidate can win.
- Only tested: working out whether any beer is left, that bitterness, dry-hop oil, aroma and cost are known when all that they need is, and that hiding any one figure never makes a winner of a candidate that has that lot in it.

**The ranking and the runner-up's weight are right.**
- Proved, of the scores: a total is the weighted sum of the points, and a score is their weighted average to the nearest tenth. Of two ranked candidates, one that has at least the other's points on every figure is never behind it.
- Proved, of the order: the columns go from the highest total down, with the unranked last, and a rank is one more than the number of candidates ahead. The winner is the one whose total beats every other's, and there's none while every weight is 0. It comes first and is the only No. 1. A column has a number just when it has a score. The headline's verdict is "best" for the winner alone, and a tie lists all the leaders. There's a runner-up whenever two are ranked, and while there's any weight, nobody but the winner is ahead of it.
- Proved, of the sliders: a challenger wins at the weight that's found for it, no nearer weight would do, and none is found only if there's none from 0 to 100. A track's runs cover it, and each has the one winner throughout.
- Proved, of cost: its points are 100 × par ÷ (par + what hops add to a liter), to the nearest tenth, with the par that's given below. However cheap the house beer is, hops that add up to 10 a liter get more than 0.
- Only tested: the house beer's costs that the par comes from, and turning the other figures into points, beyond that the formula for aroma, loss and cost stays from 0 to 100 and never gives a worse figure more.

The rest is only tested: the aroma, loss and cost figures, which are compared with a plain model on generated recipes; the order's costs, and a plan's cost per liter and largest step; that every lot and blend gets a column; the written arithmetic; reading a paste; saving; Undo; and the print styles, though not their page breaks.

## Where the brief was silent

- The recipe lists only the additions of the hop that's short, so its IBUs and losses leave out any other hops. That hop's own figures can't be left blank.
- A candidate with a gap is left unranked, and not scored as zero. A zero could cost the better of two blends more than the worse, and hand the worse one the win.
- Bitterness and dry-hop oil are each shown, with their arithmetic, whenever the doses and lab figures that they need are known, even if the candidate isn't ranked.
- Points are measured against the house beer, so adding a lot never reorders the others. Candidates that tie share a rank. With every weight at 0, a column that could be ranked shows "–" for its rank and its score, and one that's "Not ranked" keeps that, and its reason.
- The old hop's price and the other costs may be 0. The par for cost, which earns 50 points, is what hops add to the house beer's cost per liter, or 0.010 if that's more, in any currency.
- A blend has 2 to 4 of the lots on offer, in whole percents. The old hop is mixed in on Stretch and Plan alone. Removing a lot removes its blends.
- A pasted row whose figure and rating cells are all blank, such as a title, never adds or changes a lot. It's left out, and reported with its line number unless the whole row is empty. Text in an ignored column doesn't count, and a cell that says "n/a", "pending" or the like isn't blank.
- In any other row, a name that's already there updates that lot. A blank cell makes its figure unknown, and a column that's absent leaves it alone. A row with a doubtful cell, such as a range or a weight in pounds, is left out and reported.
- A pasted row with no headings is read in the order of the Lots table, and leaves the ratings alone unless it has one. One known word, such as "Price", makes a row of words the headings. If none of a list's first headings is known, its rows are left out. A later table with no known heading is read under the earlier one's, so check the preview.
- A column that's headed with another unit or currency is ignored and reported. "1,200" is doubtful, and so is a stock or a price of "1.200", unless another figure in its row has a decimal point.
- A paste has these limits: a "Total" row with a figure is read as a lot, an unquoted 1,200 in a comma list is two cells, and one tab makes a whole list tab-separated.
- The currency is only a sign, and nothing is converted.
- A bag size is shown in its lot's dialog and in the order, and not in the Lots table, whose columns are the ones that a paste can fill.
- Saving a lot writes only the fields that were changed, so another tab's changes to the rest are kept. The browser asks before you leave the page with anything unsaved.
- If a save fails, the change stays on the page, a notice says that saving failed, and nothing says that it was saved.
- Undo covers the recipe, the lots, the blends and the plan's choices, but not the weights. It's cleared by a reload, or by a change in another tab.
- Escape drops a dialog's entries, as Cancel does.
- Stretch follows the best candidate that can be dosed, until one is chosen there. So a weight can change whose grams are shown, though not what's in anyone's plan.
- The browser's storage is the only copy, and there's no export. A browser that's killed can lose its last minute of saves. A saved bench that can't be read is set aside under the key `bench.unread`, which the page can't open.

## The code

In site/src, rules/ has the brewing and the claims, workings/ writes out the arithmetic, store.stet has what's saved, and views/ draws it. The claims judge doses and stock by rules/matching.stet and rules/stock.stet. Those repeat some of the code's arithmetic on purpose, so don't merge them with it. The same goes for the model in rules/slow_plan.tests.

A Stretch card's batches are in rules/plan.stet. The Plan screen goes from choices.stet, which is saved, through schedule.stet and brew_book.stet to order.stet.

It uses Stet's look, data_table, dialog, tabs, toasts, tooltips, MultiSelect, undo and icons. These parts were left:

- **data_table, for the comparison itself.** There the records are the columns, and the rows are unlike figures with their own headings, so its sorting and its cards on a phone would run the wrong way. Every other table uses it.
- **data_table's grid, for editing lots.** A lot is also opened from its column in the comparison, so one dialog serves both places.
- **sortable.** The columns' order is the ranking, and isn't for dragging. A plan's three replacements are set and swapped by their selects.
