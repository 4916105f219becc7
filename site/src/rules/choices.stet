// What the brewer has chosen for her plan. It's saved, so it names lots and blends by their ids.
import ./stretch { Pace, Span }

pub const max_fallbacks = 2

// `replacement_ids` has the first replacement, and then its fallbacks in order.
pub data Choices { replacement_ids: List<Int>, pace: Pace, span: Span, bittering_id: Int? = none }
  where 1 <= replacement_ids.size <= 1 + max_fallbacks

pub type Choice =
  | pace(Pace)
  | span(Span)
  | replacement(at: Size, id: Int)
  | no_fallback(at: Size)
  | bittering(Int?)

pub fn Choices.apply(edit self, choice: Choice) {
  match choice {
    :pace(pace) => @pace = pace
    :span(span) => @span = span
    :replacement(at, id) => @replacement_ids = placed(@replacement_ids, at, id)
    :no_fallback(at) => if 0 < at < @replacement_ids.size { _ = @replacement_ids.remove(at) }
    :bittering(id) => @bittering_id = id
  }
}

// One that's already in the list changes places with the one that it replaces. A place past the
// end adds a fallback.
fn placed(take ids: List<Int>, at: Size, id: Int) -> List<Int> {
  if at < ids.size {
    if ids.find(id) is some(other) { ids.swap(at, other) } else { ids[at] = id }
  } else if ids.size <= max_fallbacks and not ids.has(id) {
    ids.push(id)
  }

  ids
}
