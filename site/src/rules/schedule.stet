// The batches of the whole shortage, and which replacement makes up each of them.
import ./appraisal { Candidate }
import ./batch { Batch, is_long_boil, paced }
import ./brew_book { BrewBook }
import ./dosing { Part }
import ./hops { Fact, Lot, have_own_ids, in_grams }
import ./recipe { Recipe }
import ./series { Run }
import ./stretch { Pace, Span, allowances }

// A plan's choices, with the lots and blends that they name.
pub data Lineup { replacements: List<Candidate>, pace: Pace, span: Span, bittering: Lot? = none }

pub spec fn Lineup.names(self, lot: Lot) -> Bool {
  @bittering == lot or @replacements.any(it => it.parts.any(part => part.lot == lot))
}

// Each lot that the plan may draw on, once however many jobs it has.
fn Lineup.lots(self, recipe: Recipe) -> List<Lot> {
  claim have_own_ids(result)
  claim every lot in result { lot == recipe.hop.lot() or @names(lot) }

  var named = @replacements.flat_map(it => it.parts.map(part => part.lot))
  if @bittering is some(lot) { named.insert(0, lot) }

  var lots: List<Lot> = [recipe.hop.lot()]
  for lot in named {
    if not lots.any(other => other.id == lot.id) { lots.push(lot) }
  }

  lots
}

// A lab figure that a dose needs, and a lot lacks.
pub data Gap { lot: Lot, fact: Fact }

fn gaps(recipe: Recipe, parts: [Part]) -> List<Gap> {
  needs_alpha = recipe.additions.any(it => it.stage.is_kettle)
  needs_oil = recipe.additions.any(it => not it.stage.is_kettle)
  var found = List<Gap>()
  for part in parts {
    if needs_alpha and part.lot.alpha is none { found.push(Gap { lot: part.lot, fact: :alpha }) }
    if needs_oil and part.lot.oil is none { found.push(Gap { lot: part.lot, fact: :oil }) }
  }

  found
}

pub data PassedOver { name: Text, gaps: List<Gap> }

// The batches that one replacement makes up.
pub data Turn { name: Text, run: Run }

pub type Stop = short_of(List<Lot>) | cannot_bitter(Lot) | all_passed_over

pub data Schedule {
  book: BrewBook,
  turns: List<Turn> = [],
  passed_over: List<PassedOver>,
  stop: Stop?,
}

pub spec fn matches_throughout(book: BrewBook, recipe: Recipe, lineup: Lineup) -> Bool {
  every sheet in book.sheets {
    any it in lineup.replacements { sheet.batch.matches(recipe, it.parts, lineup.bittering) }
  }
}

pub fn Schedule.of(recipe: Recipe, lineup: Lineup) -> Schedule {
  // Every batch matches the house beer, with one of the replacements.
  claim matches_throughout(result.book, recipe, lineup)

  // It's held to the stock of these very lots.
  claim every lot in result.book.lots { lot == recipe.hop.lot() or lineup.names(lot) }

  // It has all the batches to cover unless it says why not, and never more.
  claim result.book.batch_count() <= recipe.batches_needed
  claim (result.stop is none) == (result.book.batch_count() == recipe.batches_needed)

  rest = paced(recipe, lineup.bittering)
  passed_over = lineup.replacements
    .map(it => PassedOver { name: it.name, gaps: gaps(rest, it.parts) })
    .filter(it => not it.gaps.is_empty())

  var book = BrewBook(lineup.lots(recipe))
  if lineup.bittering is some(lot) and lot.alpha is none and recipe.additions.any(is_long_boil) {
    return Schedule { book, passed_over, stop: :cannot_bitter(lot) }
  }

  shares = allowances(lineup.pace, in_grams(recipe.hop.stock), rest.total_grams(), lineup.span)
  var turns = List<Turn>(), stop = Stop.all_passed_over

  // Each replacement has one turn, which lasts for as long as its batches fit.
  for replacement in lineup.replacements {
    first = book.batch_count() + 1
    for number in first..=recipe.batches_needed {
      allowance = if number <= shares.size { shares[number - 1] } else { 0 }
      next = Batch.of(recipe, replacement.parts, lineup.bittering, allowance) else break
      book.add(next) catch short {
        stop = :short_of(short.lots)
        break
      }
    }

    last = book.batch_count()
    if first <= last {
      turns.push(Turn { name: replacement.name, run: Run { first, last } })
    }

    if last == recipe.batches_needed { return Schedule { book, turns, passed_over, stop: none } }
  }

  Schedule { book, turns, passed_over, stop }
}
