// The batches of one card on Stretch, which can't use more of any lot than exists. Plan's are in
// brew_book.stet.
import ./dosing { Bill }
import ./hops { Lot, have_own_ids }
import ./series { Brew, Run, Series }
import ./stock { can_supply, drawn }

// Other files can't write these fields, so `add` is the only way for a batch to get in.
pub type StretchBook { pub readonly lots: List<Lot>, pub readonly batches: List<Bill> }
  // Grams are counted by id, so no two of its lots may share one.
  claim have_own_ids(@lots)
  claim every batch in @batches {
    every dose in batch.doses { @lots.has(dose.lot) }
  }
  claim every lot in @lots { can_supply(lot, @batches.sum(batch => drawn(batch, lot))) }

pub fn StretchBook.new(take lots: List<Lot>) -> StretchBook {
  require have_own_ids(lots)

  StretchBook { lots, batches: [] }
}

// Stretch shows every batch, so each is a brew by itself, even if it repeats the one before.
pub fn StretchBook.series(self) -> Series {
  brews = List.filled_by(@batches.size, at => Brew {
    run: Run { first: at + 1, last: at + 1 },
    bill: @batches[at],
  })

  Series { brews }
}

pub fn StretchBook.grams_used(self, lot: Lot) -> Int {
  claim result == @batches.sum(batch => drawn(batch, lot))

  @batches.sum(batch => batch.grams_of(lot))
}

pub data RunsOut { lot: Lot }

pub fn StretchBook.add(edit self, batch: Bill) {
  require batch.doses.all(dose => @lots.has(dose.lot))

  // A batch is refused only if it doesn't fit.
  claim succeeds == every lot in old @lots {
    can_supply(lot, (old @batches).sum(earlier => drawn(earlier, lot)) + drawn(batch, lot))
  }

  claim if fails RunsOut { lot } {
    @lots.has(lot)
      and not can_supply(lot, @batches.sum(earlier => drawn(earlier, lot)) + drawn(batch, lot))
  }

  claim @lots == old @lots
  claim @batches == if succeeds { old @batches + [batch] } else { old @batches }

  for lot in @lots {
    if @grams_used(lot) + batch.grams_of(lot) > lot.grams_available() { fail RunsOut { lot } }
  }

  @batches.push(batch)
}
