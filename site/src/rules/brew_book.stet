// The brew sheets of a plan, which can't weigh out more of any lot than exists. Batches that are
// the same share a sheet, so a thousand of them are as quick to add up as a dozen.
import ./batch { Batch }
import ./hops { Lot, have_own_ids }
import ./series { Brew, Run, Series }
import ./stock { can_supply, drawn_by, weighed_out }

pub data Sheet { run: Run, batch: Batch }

fn draws_only_on(lots: [Lot], batch: Batch) -> Bool {
  batch.additions.all(hops => hops.doses.all(dose => lots.any(lot => lot.id == dose.lot.id)))
}

// Other files can't write these fields, so `add` is the only way for a batch to get in.
pub type BrewBook { pub readonly lots: List<Lot>, pub readonly sheets: List<Sheet> }
  // Grams are counted by id, so no two of its lots may share one.
  claim have_own_ids(@lots)
  claim every sheet in @sheets { draws_only_on(@lots, sheet.batch) }
  claim every lot in @lots { can_supply(lot, weighed_out(@sheets, lot)) }
  // Every batch is on just one sheet, and no sheet repeats the one before it.
  claim if not @sheets.is_empty() { @sheets[0].run.first == 1 }
  claim every at in 1..@sheets.size {
    @sheets[at].run.first == @sheets[at - 1].run.last + 1
      and @sheets[at].batch != @sheets[at - 1].batch
  }

pub fn BrewBook.new(take lots: List<Lot>) -> BrewBook {
  require have_own_ids(lots)

  BrewBook { lots, sheets: [] }
}

pub fn BrewBook.batch_count(self) -> Int { @sheets.last()?.run.last else 0 }

pub fn BrewBook.series(self) -> Series {
  Series { brews: @sheets.map(sheet => Brew { run: sheet.run, bill: sheet.batch.bill() }) }
}

pub fn BrewBook.grams_used(self, lot: Lot) -> Int {
  claim result == weighed_out(@sheets, lot)

  @sheets.sum(sheet => sheet.run.count() * sheet.batch.grams_of(lot))
}

// A stock that's unknown has none to give.
pub fn BrewBook.grams_left(self, lot: Lot) -> Int { lot.grams_available() - @grams_used(lot) }

pub spec fn BrewBook.is_short(self, lot: Lot, batch: Batch) -> Bool {
  not can_supply(lot, weighed_out(@sheets, lot) + drawn_by(batch, lot))
}

pub data Short { lots: List<Lot> }

pub fn BrewBook.add(edit self, batch: Batch) {
  require draws_only_on(@lots, batch)

  // A batch is refused only if it doesn't fit, and then just the lots that are short are named.
  claim succeeds == every lot in old @lots { not (old self).is_short(lot, batch) }
  claim if fails Short { lots } { lots == @lots.filter(lot => @is_short(lot, batch)) }

  claim @lots == old @lots
  claim if succeeds { @batch_count() == old @batch_count() + 1 } else { identical(self, old self) }
  claim every sheet in @sheets {
    sheet.batch == batch or (old @sheets).any(earlier => earlier.batch == sheet.batch)
  }

  short = @lots.filter(lot => batch.grams_of(lot) > @grams_left(lot))
  if not short.is_empty() { fail Short { lots: short } }

  number = @batch_count() + 1
  if @sheets.last() is some(latest) and latest.batch == batch {
    @sheets[@sheets.size - 1].run.last = number
  } else {
    @sheets.push(Sheet { run: Run { first: number, last: number }, batch })
  }
}

pub proof fn weighs_out_no_other(book: BrewBook, other: Lot) {
  claim book.lots.any(lot => lot.id == other.id) or weighed_out(book.sheets, other) == 0

  if book.lots.any(lot => lot.id == other.id) { return }
  prove every sheet in book.sheets {
    every hops in sheet.batch.additions { stock.drawn(hops, other) == 0 }
  }

  prove every sheet in book.sheets { drawn_by(sheet.batch, other) == 0 }
}
