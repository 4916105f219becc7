// What's saved in the browser, and all that follows from it. The weights are kept apart from the
// bench, so moving one doesn't even recompute a dose.
import storage
import extra/undo
import ./rules/bench { Bench }
import ./rules/example { example_bench }
import ./rules/ranking { Weight, Weights }
import ./rules/scale { Criterion }
import ./rules/standings

var history = undo.History<Bench>.new(max_steps: 100)

live saved_bench = storage.slot("bench", example_bench(), on.outside_change: @history.clear())
live saved_weights = storage.slot("weights", Weights {})

pub live bench = @saved_bench.value
pub live weights = @saved_weights.value
pub live field = @bench.field()
pub live places = ranking.places(@field, @weights)
pub live columns = standings.columns(@field, @weights)
pub live verdict = standings.verdict(@field, @weights)
pub live is_example = @bench == example_bench()
pub live is_unreadable = @saved_bench.is_unreadable
pub live has_failed_to_save = @saved_bench.has_failed
pub live can_undo = @history.can_undo()
pub live can_redo = @history.can_redo()

// These differ only in the old hop's name. Recipe edits it, so it needs the typed one. Whatever may
// show the old hop beside a lot on offer needs the marked one, which may end in "(old stock)".
pub live typed_recipe = @bench.recipe
pub live marked_recipe = @bench.marked_recipe()

pub fn set_weight(criterion: Criterion, weight: Weight) {
  claim never uses change

  @saved_weights.change(it => it = it.changed(criterion, weight))
}

// Every change to the bench comes through here, and is one step for Undo.
pub fn change(make_change: pure fn(edit Bench)) {
  before = @saved_bench.change(it => {
    was = copy it
    make_change(edit it)
    was
  })

  if before != @saved_bench.value { @history.record(before) }
}

pub fn undo_change() {
  var restored = copy @bench
  if @history.undo(edit restored) { @saved_bench.set(restored) }
}

pub fn redo_change() {
  var restored = copy @bench
  if @history.redo(edit restored) { @saved_bench.set(restored) }
}
