// What to buy for a plan's brew sheets.
import ./brew_book { BrewBook }
import ./figures
import ./hops { BagSize, Hundredths, Lot, in_grams }
import ./recipe { house_id }
import ./stock { can_supply, weighed_out }

pub fn bags_to_hold(grams: Int, size: BagSize) -> Int { grams.ceil_div(in_grams(size)) }

// `grams` is what's ordered, and `grams_spare` is the part of it that no batch uses.
pub data Purchase { lot: Lot, grams: Int, grams_spare: Int = 0, grams_left: Int }

fn Purchase.of(lot: Lot, grams_used: Int) -> Purchase {
  proved require grams_used > 0 and can_supply(lot, grams_used)
  claim result.lot == lot and result.grams - result.grams_spare == grams_used
  claim is_rounded_up(result) and can_supply(lot, result.grams)

  var grams = grams_used
  if lot.bag_size is some(size) {
    // The batches fit the stock, but their last bag may not. Then it's just the rest of the stock.
    grams = min(bags_to_hold(grams_used, size) * in_grams(size), lot.grams_available())
  }

  Purchase {
    lot,
    grams,
    grams_spare: grams - grams_used,
    grams_left: lot.grams_available() - grams,
  }
}

pub fn Purchase.grams_used(self) -> Int { @grams - @grams_spare }

// `part_grams` is 0 unless the stock ends partway through the last bag.
pub data Bags { size: BagSize, whole: Int, part_grams: Int = 0 }

// This is none if the lot is sold by weight.
pub fn Purchase.bags(self) -> Bags? {
  claim result?.size == @lot.bag_size

  // The bags come to just what's ordered.
  claim if result is some(it) {
    it.whole * it.size.units * 10 + it.part_grams == @grams
      and 0 <= it.part_grams < it.size.units * 10
  }

  size = try @lot.bag_size
  Bags {
    size,
    whole: @grams.floor_div(in_grams(size)),
    part_grams: @grams.floor_mod(in_grams(size)),
  }
}

pub fn Purchase.cost(self) -> Hundredths? { figures.cost_of(@lot, @grams) }

pub data Order { purchases: List<Purchase> }

spec fn ordered(purchases: [Purchase], lot: Lot) -> Int {
  purchases.sum(it => if it.lot.id == lot.id { it.grams } else { 0 })
}

spec fn spare(purchases: [Purchase], lot: Lot) -> Int {
  purchases.sum(it => if it.lot.id == lot.id { it.grams_spare } else { 0 })
}

// By weight, nothing is spare. In bags, less than one is, and they're whole unless the batches
// need more than the whole bags in stock. Then the line takes all of the stock.
spec fn is_rounded_up(line: Purchase) -> Bool {
  size = line.lot.bag_size else return line.grams_spare == 0
  bag = size.units * 10
  part = line.grams % bag
  0 <= line.grams_spare < bag and (part == 0 or (line.grams_spare < part and line.grams_left == 0))
}

pub fn Order.of(book: BrewBook) -> Order {
  // Of any lot but the old hop, it has just what the sheets weigh out and what it calls spare.
  claim every lot: Lot {
    ordered(result.purchases, lot) - spare(result.purchases, lot)
      == if lot.id == house_id { 0 } else { weighed_out(book.sheets, lot) }
  }

  // A lot has one line, which is rounded up once.
  claim every it in result.purchases {
    it.grams == ordered(result.purchases, it.lot) and is_rounded_up(it)
  }

  // The brewhouse never runs short, and she never pays for a bag that stays shut.
  claim every lot: Lot {
    lot.id == house_id or ordered(result.purchases, lot) >= weighed_out(book.sheets, lot)
  }

  claim every it in result.purchases {
    extra = ordered(result.purchases, it.lot) - weighed_out(book.sheets, it.lot)
    it.lot.id != house_id
      and if it.lot.bag_size is some(size) { extra < size.units * 10 } else { extra == 0 }
  }

  // It never asks for more than exists, and what's left is the rest of the stock.
  claim every it in result.purchases {
    book.lots.has(it.lot) and can_supply(it.lot, ordered(result.purchases, it.lot))
  }

  claim every it in result.purchases {
    it.grams > 0 and it.lot.stock is some(kilos) and it.grams + it.grams_left == kilos.units * 10
  }

  var purchases = List<Purchase>()
  for at, lot in book.lots {
    invariant every other: Lot {
      is_done = other.id != house_id and book.lots[..at].any(it => it.id == other.id)
      ordered(purchases, other) - spare(purchases, other)
        == if is_done { weighed_out(book.sheets, other) } else { 0 }
    }

    invariant every other: Lot {
      book.lots[..at].any(it => it.id == other.id) or ordered(purchases, other) == 0
    }

    invariant every it in purchases {
      book.lots[..at].any(done => done.id == it.lot.id)
        and it.grams == ordered(purchases, it.lot)
        and it.grams - it.grams_spare == weighed_out(book.sheets, it.lot)
    }

    invariant every it in purchases { is_rounded_up(it) and can_supply(it.lot, it.grams) }

    used = book.grams_used(lot)
    proof stock.is_never_negative(book.sheets, lot)
    prove every other: Lot {
      if other.id == lot.id { weighed_out(book.sheets, other) == used }
    } by {
      stock.is_counted_by_id(book.sheets, lot, other)
    }

    if lot.id != house_id and used > 0 { purchases.push(Purchase.of(lot, used)) }
  }

  // Nothing is missed, since the sheets weigh out only the book's lots.
  prove every other: Lot {
    book.lots.any(it => it.id == other.id) or weighed_out(book.sheets, other) == 0
  } by {
    brew_book.weighs_out_no_other(book, other)
  }

  Order { purchases }
}

pub fn Order.total(self) -> Hundredths? {
  claim (result is none) == @purchases.any(it => it.lot.price is none)

  var total: Hundredths = 0
  for purchase in @purchases { total += try purchase.cost() }
  total
}
