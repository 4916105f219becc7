// What it means to stay within a lot's stock, for the claims to judge by. Nothing here calls
// `grams_of` or `in_grams`, so a slip in those can't change these too.
import ./batch { Batch }
import ./brew_book { Sheet }
import ./dosing { Bill }
import ./hops { Lot }

// The grams that a batch takes from a lot.
pub spec fn drawn(bill: Bill, lot: Lot) -> Int {
  bill.doses.filter(dose => dose.lot.id == lot.id).sum(dose => dose.grams)
}

pub spec fn drawn_by(batch: Batch, lot: Lot) -> Int {
  batch.additions.sum(hops => drawn(hops, lot))
}

// The grams that the brewhouse takes from a lot, if it follows each sheet once for each batch on
// it.
pub spec fn weighed_out(sheets: [Sheet], lot: Lot) -> Int {
  sheets.sum(sheet => (sheet.run.last - sheet.run.first + 1) * drawn_by(sheet.batch, lot))
}

// Stock is counted in hundredths of a kilo, and a gram is a thousandth of one. A stock that's
// unknown can't be drawn on.
pub spec fn can_supply(lot: Lot, grams: Int) -> Bool {
  if lot.stock is some(kilos) { grams * 100 <= kilos.units * 1000 } else { grams <= 0 }
}

// Whether every lot in a bill is known to have the stock for this many batches.
pub spec fn has_stock_for(bill: Bill, batches: Int) -> Bool {
  every dose in bill.doses {
    dose.lot.stock is not none and can_supply(dose.lot, batches * drawn(bill, dose.lot))
  }
}

// There's stock for this many batches, and not for one more. The number is unknown only if a stock
// is, or if the batch has no hops to run out of.
pub spec fn covers_exactly(bill: Bill, covered: Int?) -> Bool {
  if covered is some(batches) {
    return has_stock_for(bill, batches) and not has_stock_for(bill, batches + 1)
  }

  bill.doses.any(dose => dose.lot.stock is none) or bill.doses.all(dose => dose.grams == 0)
}

pub proof fn is_counted_by_id(sheets: [Sheet], lot: Lot, other: Lot) {
  claim if lot.id == other.id { weighed_out(sheets, lot) == weighed_out(sheets, other) }
}

pub proof fn is_never_negative(sheets: [Sheet], lot: Lot) { claim weighed_out(sheets, lot) >= 0 }
