# Reviews

Bugs 1, 2, 3, 7 and 8 have since been fixed. README.md lists those that are open.

## 2027-01-08, at 8232b2b

All of this was tried on the built page in Chromium, and the program wasn't changed.

- **No fault found in the brewing or the bags.** On 300 generated benches, some near the limits, the page's four figures, scores, ranks, brew sheets and order all matched a separate model in exact fractions.
- **Also sound:** odd numbers in the dialogs, in English and German; swapping fallbacks and undoing it; restoring the example and undoing that; full storage; a saved bench that's cut short or breaks a rule; a recipe with no hops; and Plan's print styles in dark mode. Page breaks weren't looked at.
- **Pastes and two tabs:** about 50 pastes, and edits that cross between two tabs, gave most of the bugs below.
- **Size:** with 500 lots, a paste's preview takes 2 s and a move of a weight 1 s. With 1,500, they take 13 s and 4 s.

### Bugs, worst first

Each starts from the example bench. "The blend's plan" is Sunfleck 40 + Tidewater 60, on Taper over 5 batches. In 1 and 2 the preview does show the wrong figure, but nothing marks it.

**1. A second table's known heading is missed, and its figures are saved as something else.** Use the blend's plan, then paste and save:

    Variety,Crop,Price
    Sunfleck,2026,48

    Product,Stock,Crop
    Tidewater,220,2026

- Right: Tidewater has 220 kg and keeps its price of $30, as it does when the second table is pasted alone. README.md says that one known word makes a row of words the headings, and excepts only a later table with none.
- Seen: line 4 is reported as a bad row ("“Crop” isn’t a price"), and Tidewater is saved at $2,026.00 a kilo. The order goes from $5,475.48 to $181,738.25.
- Likewise, `Product,Price,Crop` and `Tidewater,30,26` below a table headed `Lot,Origin,Alpha` save 26% alpha acid, and the sheets' kettle doses are halved. `Product,Stock (#)` and `Foxfire,121` below `Lot,Stock` save 121 pounds as 121 kg.

**2. Ditto marks give one lot another's figures, and a row goes unreported.** Use the blend's plan, then paste and save this, with a tab for each `→`:

    Lot→Origin→Alpha→Oil→Stock→Price
    Sunfleck→NZ→13.8→2.6→150→48
    Tidewater→"→9.2→1.4→220→30
    Ironbark→"→16.5→3.1→180→29

- Right: three lots with their own figures, or else a report on lines 3 and 4. README.md has a doubtful row left out and reported, and this isn't among a paste's stated limits.
- Seen: the only remark is that "Origin" is ignored. Two lots are saved, and Tidewater has Ironbark's 16.5%, 3.1, 180 kg and $29. The sheet for batches 6–12 dry-hops with 3,311 g of Tidewater, where 5,107 g is right. With Origin as the last column, the last row just vanishes.

**3. Brew sheets can't tell the old hop from a new lot of the same name.** A supplier may well offer another crop of the hop that's short. Paste and save `Lodestar,9.5,1.6,200,35` under the headings `Lot,Alpha,Oil,Stock,Price`, and use its Taper over 5 batches.

- Right: a sheet says which hops to weigh, or the name is refused, as it is when two lots on offer would share one. The two differ in strength, at 11.5% and 9.5% alpha acid.
- Seen: batch 1's long boil reads "1,000 g Lodestar, 243 g Lodestar", and every mixed addition is alike. The order has 172.075 kg of "Lodestar" with 27.925 kg left, above "Lodestar used 36.746 kg" and "Lodestar left 1.254 kg".

**4. Saving one lot can overwrite another, with two tabs open.** In tab A, add a lot named Marram. In tab B, open Marram and type a price of 99. In A, press Undo, and add a lot named Wren with a price of 20. In B, where the dialog still says Marram, press "Save lot".

- Right: Wren stays at $20, since nobody edited it. Marram comes back, as a lot does when the other tab has removed it, or else the save is refused.
- Seen: Wren costs $99 and there's no Marram, with no message.

**5. In a list with no headings, one row of words shuts out the good rows below it.** Paste:

    Marram,10.8,1.9,120,34
    Wren,,,,POA
    Larkspur,6.1,0.8,400,15
    Tern,12,2,90,31

- Right: Wren is left out and the other three are read. README.md leaves out a row with a doubtful cell, and the rows under unknown *first* headings, but this list began with a lot.
- Seen: only Marram is read. Lines 3 and 4 are each left out because "none of its headings is known". `Wren,TBC,TBC,TBC,TBC` does the same.

**6. Stretch cuts off the names above its columns of grams.** Rename Sunfleck and Tidewater to "Sunfleck T90 2026 lot 114" and "Sunfleck T90 2026 lot 207", and look at their blend on Stretch, 1,300 pixels wide.

- Right: the batch table says which lot each column is.
- Seen: both headings are cut at "Sunfleck T90 2026 lo". Opening a figure does give the whole name.

### For the owner to decide

These are stated in README.md, or could fairly be wanted, but each could cost you.

- **Should a lot that ends in a part bag be ordered whole?** The ticket asks for whole bags. With the blend's plan and 500 kg bags of Sunfleck, the line is "0 bags of 500 kg + 150 kg" for $7,200, though 58.88 kg would do and it's a part bag either way. Plan warns of it, but still counts those batches as covered, even if the supplier won't split a bag.
- **Should rows be left out after a line that names another unit?** `Lot,Stock,Price`, then `,lb,$/lb`, then `Foxfire,121,16.33` saves 121 kg at $16.33 a kilo, and says only that line 2 has no name. Foxfire's plan then covers 11 batches from stock that lasts 6. A later table headed `Product,Stock (lb)` is read as kilos too, which is the stated limit for a table with no known heading.
- **Are the other stated limits of a paste safe enough?** `Foxfire,1,200,36` under `Lot,Stock,Price,Notes` saves 1 kg at $200. A stock of `1.200` beside an alpha acid of `12.1` saves 1.2 kg. A "Total" row becomes a lot. None of these is reported.
- **Should a straight apostrophe match a curly one?** Pasting `Parson's Gold` offers a new lot, and leaves `Parson’s Gold` with its old stock. A plan could then draw on the same hops under both names.
- **Should a double click remove two additions?** On "Remove addition 1" it removes both boils, with no message. Undo covers it until a reload.

## 2027-01-08, a second review, at 0ab3170

This looked where the first review didn't, on the built page in Chromium. The program hasn't changed since then, so the six bugs above are still open.

- **No fault found in Stretch's figures.** On 114 generated benches, 1,710 cards matched a separate model in exact fractions: the largest step, cost, stock used, where a plan stops, "Gentlest" and the suggested length. All 51 "wins if you…" links made that candidate the best fit.
- **The written arithmetic adds up.** About 22,000 steps from Compare, Stretch and Plan were worked out again from their own text, and agreed to within their rounding. Bug 9 is about steps that give no number.
- **Also sound:** refused entries on Recipe; leaving a field by a tap on a tab, Undo or Remove; the Back button after another tab's change; blocked storage; sorting the lots; markup in a name; and a blend of four lots. With 1,000 batches and 40 additions, Plan opens in 0.4 s. About 25 more pastes showed no new bug.
- **Where the bugs were:** Plan by keyboard, printing to A4 and Letter, and a failed save with a second tab open.

### Bugs, worst first

Each starts from the example bench, and a plan is Taper over 5 batches. The numbers go on from the first review's.

**7. Choosing a fallback with the arrow keys throws out the replacement.** Use Foxfire's plan. Tab to "Fallback 1" and, without opening its list, press Down seven times to reach Sunfleck 40 + Tidewater 60. This was on Linux.

- Right: Foxfire takes batches 1–6 and the blend 7–12, for $5,177.09, as when the blend is picked from the list. README.md swaps two replacements when you choose one that's already in the plan, but Foxfire was only passed on the way, and a swap never drops one.
- Seen: the replacement is now Ironbark, which nobody chose, and Foxfire is nowhere in the plan. The order is 93.419 kg of Ironbark, for $2,709.15. It's saved, with no message.

**8. A printout splits the first brew sheet, even in the middle of an addition.** Use the blend's plan, and bitter with Ironbark. Give Sunfleck, Tidewater and Ironbark 5 kg bags. Print to Letter paper, with the default margins.

- Right: Batch 1's sheet is whole on one page, as the later sheets are. It takes a third of a page. At the least, what runs over says which batch and addition it's for.
- Seen: page 1 ends with "Dry hop: 6,666 g Lodestar, 568 g Sunfleck", which reads as complete. The other 852 g, of Tidewater, is at the top of page 2, above Batch 2, with no batch or addition beside it. Anyone who weighs from page 1 leaves it out.
- On A4, a recipe of ten additions with a blend of four lots had one addition under "Batch 1", and the other nine on a page with no title.

**9. With one rating missing, the arithmetic calls five known products unknown.** Clear Foxfire's Pine rating, and press its "Rating missing" on Compare.

- Right: Citrus is 4.5 × 1.008 = 4.54, and so on. Only Pine and the difference are unknown.
- Seen: "4.5 × 1.008 = unknown", and the same for every note. The figure itself is rightly unknown, so no ranking is affected.

**10. After a failed save, Undo erases what another tab has saved.** It loses data, but is last because it takes full storage and two tabs. With the storage full, add a lot named Marram in tab A, which says that it couldn't be saved. Make room, open tab B, and add a lot named Wren, which is saved. In A, press Undo.

- Right: Wren stays. README.md says that Undo is cleared by a change in another tab.
- Seen: A never shows Wren, and its Undo stays on. Pressing it removes Marram from A, and Wren from B and from the storage, with no message.

### For the owner to decide

- **Should Stretch suggest a length for a lot that you haven't rated?** No lot from a supplier's list has ratings at first. Paste `Marram,10.8,1.9,120,34` under `Lot,Alpha,Oil,Stock,Price`, and Stretch suggests 2 batches, the shortest there is, though no step in aroma is known. That Taper leaves 23.302 of your 38 kg of Lodestar unused, where 5 batches leave 1.254 kg.
- **Should a plan stop while there's old hop for more batches?** With 130 kg of Lodestar, Foxfire's plan covers 6 of 12 and says that there isn't enough Foxfire. It has 93.254 kg of Lodestar left, which would brew the other six.
- **Should Plan count a batch that leaves no beer?** Give Parson’s Gold an oil of 0.1 and 4,000 kg, and use its plan. Plan covers "12 of 12" and orders $27,950.06 of it, though from batch 6 the hops soak up the whole batch. The only sign on Plan is a cost of $9.183 a liter.
- **Should Plan say that a lot "takes" batches that have none of it?** Set Foxfire's stock to 0, and use its Old stock first over 5, with the blend as a fallback. Plan says "Foxfire takes batches 1–2", which are all Lodestar. The sheets and the order are right.
- **Should removing a lot say that the plan went too?** With the blend's plan, removing Sunfleck says "Removed Sunfleck and 1 blend that used it." Undo brings the plan back, but only until a reload.
- **Should a gravity of 1.052 be taken in every language?** A German or Dutch browser shows 1.050, but refuses both 1.052 and 1,052 as "could be two numbers", though 1052 is no gravity. It does take 1,0520, as its message says.
- **Should a no-break space match a plain one?** This goes with the apostrophe above. `Parson’s Gold` with a no-break space, as text from a web page may have, is saved as a second lot whose name looks just the same.
