# Hop Substitution Bench

A page for a brewer whose hop has run short. It doses each replacement lot or blend to match the house beer's bitterness and dry-hop oil, and only then scores it on aroma difference, beer lost, cost per packaged liter and batches covered. There's no server, and what you enter stays in your browser. It opens on an invented brewery, with invented hops.

It's written in Stet, whose pages are experimental. It has only been tried in Chromium.

    stet run --watch    # serves the page, and needs Node 22.15 or later
    stet test
    stet prove

## Using it

1. **Recipe:** enter the beer, the hop that's short and its additions.
2. **Lots:** paste a supplier's list from a spreadsheet or a CSV file, or add lots by hand. A preview shows how each row was read.
3. **Compare:** read the columns, mix blends, and set the four weights. Each slider is colored by who wins along it, and says where the runner-up takes over. Press an underlined figure for its arithmetic.
4. **Stretch:** compare three ways to spend the old stock, with the grams for each addition of each batch.
5. **Estimates:** read the rules of thumb behind it all. They haven't been checked against real brews.

## The rules that it keeps

**Doses match the house beer.** It's proved that an addition's doses bring at least the alpha acid or oil that the house hop did, and are over by less than a gram of each lot. That the kettle goes by alpha acid and the dry hop by oil, that a blend is split by its shares, and that the additions are put together into a batch correctly, are only tested.

**Weights change rankings only.** The code for doses, figures and plans is never given the weights, which are saved apart from the recipe and the lots. There's no claim for this. A page test moves every weight and reads the doses back.

**No plan uses more of a lot than exists.** It's proved that a stretch plan's batches together stay within every lot's stock, the old hop's included, and that a batch is refused only if it doesn't fit. An unknown stock can't be drawn on. That a batch names only its plan's lots is checked on every call. It's also proved that when "batches covered" gives a number, there's stock for that many and not for one more. These proofs share two helpers with the code, which are only tested: adding up a lot's grams in one batch, and turning kilos into grams.

**A missing lab figure is shown as unknown, and never helps a candidate win.** It's proved that a dose is unknown just when a lab figure that it needs is missing. It's also proved that a candidate has no rank and can't be the winner if any of its lots lacks alpha acid or oil, if it hasn't the stock for one batch, or if its points are unknown for a figure that has any weight. That a missing price or rating leaves those points unknown is only tested, and so is the wider rule that hiding any one figure never makes a winner of a candidate that has that lot in it.

**The runner-up's weight is right.** It's proved that the winner is the candidate whose total beats every other's, that a challenger wins at the weight found for it, that no nearer weight would do, and that none is found only if there's none from 0 to 100. Working out the totals, numbering the ranks and the headline that's drawn from them are only tested.

The rest is only tested: the aroma, loss and cost figures, the written arithmetic, the three paces, reading a paste, saving, Undo, and all that the page draws.

## Where the brief was silent

- The recipe lists only the additions of the hop that's short, so its IBUs and losses leave out any other hops. That hop's own figures can't be left blank.
- A candidate with a gap is left unranked, and not scored as zero. A zero could cost the better of two blends more than the worse, and hand the worse one the win.
- Points are measured against the house beer, so adding a lot never reorders the others. Candidates that tie share a rank.
- A blend has 2 to 4 of the lots on offer, in whole percents. The old hop is mixed in on the Stretch screen alone. Removing a lot removes its blends.
- Pasting a name that's already there updates that lot. A blank cell makes its figure unknown, and a column that's absent leaves it alone. A row with a doubtful cell, such as a range or a weight in pounds, is left out and reported.
- The currency is only a sign, and nothing is converted.
- Undo covers the recipe, the lots and the blends, but not the weights. It's cleared by a reload, or by a change in another tab.

## The code

In site/src, rules/ has the brewing and the claims, workings/ writes out the arithmetic, store.stet has what's saved, and views/ draws it.

It uses Stet's look, data_table, dialog, tabs, toasts, tooltips, MultiSelect, undo and icons. These parts were left:

- **data_table, for the comparison itself.** There the records are the columns, and the rows are unlike figures with their own headings, so its sorting and its cards on a phone would run the wrong way. Every other table uses it.
- **data_table's grid, for editing lots.** A lot is also opened from its column in the comparison, so one dialog serves both places.
- **sortable.** The columns' order is the ranking, and isn't for dragging.
