import ../rules/appraisal { Appraisal, Candidate }
import ../rules/fixtures { alone, mixed, pale }
import ../rules/ranking { Weights }
import ../rules/recipe { HouseHop }
import ../rules/scale { Criterion, Scale }
import ../rules/stretch { Pace, Span }
import ./of_figures
import ./of_scores

// Works out a candidate's score and a changeover to it, and checks that each weigh-out adds up.
fn work_through(beer: Recipe, parts: [Part], pace: Pace, span: Span) {
  entry = Appraisal(beer, Scale.of(beer) else return, Candidate { id: 1, name: "Any", parts })
  expect of_scores.score(beer, entry, Weights {}).answer is not none
  option = Changeover.of(beer, parts, pace, span) else return
  _ = (largest_step(beer, option), cost_per_liter(beer, option))
  for at, batch in option.book.batches {
    for criterion in Criterion.all { _ = of_figures.figure(beer, batch, criterion) }
    for lot in option.book.lots {
      lines = weigh_out(beer, parts, option, at, lot).steps
      expect lines[1..].sum(line => grams_in(line)) == batch.grams_of(lot)
    }
  }
}

fn grams_in(line: Step) -> Int {
  term(line.result).replace(",", "").replace(" g", "").to_int() else panic("it isn't in grams")
}

test "any recipe and blend can be worked through" (
  beer: Recipe,
  first: HouseHop,
  second: HouseHop,
  pace: Pace,
  span: Span,
) {
  work_through(beer, mixed(Lot { ..first.lot(), id: 1 }, Lot { ..second.lot(), id: 2 }), pace, span)
}

test "so can a lot with any of its figures missing" (lot: Lot, pace: Pace, span: Span) {
  work_through(pale, alone(Lot { ..lot, id: 1 }), pace, span)
}

test "the largest figures that can be entered don't overflow" {
  beer = Recipe {
    ..pale,
    liters: 200_000,
    other_costs: 10_000_000,
    hop: HouseHop { ..pale.hop, alpha: 40, oil: 0.1, stock: 1_000_000, price: 100_000 },
    additions: List.filled(16, Addition { stage: :whirlpool, minutes: 240, grams: 2_000_000 }),
  }

  work_through(beer, alone(Lot { ..beer.hop.lot(), id: 1, alpha: 0.5, oil: 10 }), :sudden, 12)
  work_through(beer, alone(Lot { ..beer.hop.lot(), id: 1, oil: 10 }), :taper, 12)
}
