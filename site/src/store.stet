// What's saved in the browser, and all that follows from it. The weights are kept apart from the
// bench, so moving one doesn't even recompute a dose.
import storage
import ./rules/example { example_bench }
import ./rules/ranking { Weight, Weights }
import ./rules/scale { Criterion }

live saved_bench = storage.slot("bench", example_bench())
live saved_weights = storage.slot("weights", Weights {})

pub live bench = @saved_bench.value
pub live weights = @saved_weights.value
pub live recipe = @bench.recipe
pub live field = @bench.field()
pub live places = ranking.places(@field, @weights)
pub live winner = ranking.winner(@field, @weights)

pub fn set_weight(criterion: Criterion, weight: Weight) {
  @saved_weights.change(it => it = it.changed(criterion, weight))
}
