// What to buy for a plan's brew sheets.
import ./brew_book { BrewBook }
import ./figures
import ./hops { Hundredths, Lot }
import ./recipe { house_id }
import ./stock { can_supply, weighed_out }

pub data Purchase { lot: Lot, grams: Int, grams_left: Int }

pub fn Purchase.cost(self) -> Hundredths? { figures.cost_of(@lot, @grams) }

pub data Order { purchases: List<Purchase> }

spec fn ordered(purchases: [Purchase], lot: Lot) -> Int {
  purchases.sum(it => if it.lot.id == lot.id { it.grams } else { 0 })
}

pub fn Order.of(book: BrewBook) -> Order {
  // Of any lot but the old hop, it has just what the sheets weigh out.
  claim every lot: Lot {
    ordered(result.purchases, lot)
      == if lot.id == house_id { 0 } else { weighed_out(book.sheets, lot) }
  }

  // It never asks for more than exists, and what's left is the rest of the stock.
  claim every it in result.purchases {
    book.lots.has(it.lot) and can_supply(it.lot, ordered(result.purchases, it.lot))
  }

  claim every it in result.purchases {
    it.grams > 0 and it.lot.stock is some(kilos) and it.grams + it.grams_left == kilos.units * 10
  }

  var purchases = List<Purchase>()
  for at, lot in book.lots {
    invariant every other: Lot {
      is_done = other.id != house_id and book.lots[..at].any(it => it.id == other.id)
      ordered(purchases, other) == if is_done { weighed_out(book.sheets, other) } else { 0 }
    }

    grams = book.grams_used(lot)
    prove grams >= 0
    prove every other: Lot {
      if other.id == lot.id { weighed_out(book.sheets, other) == grams }
    } by {
      stock.is_counted_by_id(book.sheets, lot, other)
    }

    if lot.id != house_id and grams > 0 {
      purchases.push(Purchase { lot, grams, grams_left: book.grams_left(lot) })
    }
  }

  // Nothing is missed, since the sheets weigh out only the book's lots.
  prove every other: Lot {
    book.lots.any(it => it.id == other.id) or weighed_out(book.sheets, other) == 0
  } by {
    brew_book.weighs_out_no_other(book, other)
  }

  Order { purchases }
}

pub fn Order.total(self) -> Hundredths? {
  claim (result is none) == @purchases.any(it => it.lot.price is none)

  var total: Hundredths = 0
  for purchase in @purchases { total += try purchase.cost() }
  total
}
