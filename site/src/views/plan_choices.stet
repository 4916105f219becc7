// The plan's controls. Each change is saved at once, and is one step for Undo.
import ../rules/choices { Choice, Choices, max_fallbacks }
import ../rules/stretch { Pace, longest_span, shortest_span }
import ../store

// These are in the bench's order and not the ranking's, so that no weight can move them.
live offered = store.bench.candidates()

fn choose(choice: Choice) { store.change(it => it.choose(choice)) }

pub view PlanChoices(chosen: Choices) {
  <div class="panel fields choices unprinted">
    for at in 0..=max_fallbacks { <Replacement ids={chosen.replacement_ids} at={at}/> }
    <label class="short">
      "Pace"
      <select value={chosen.pace} on.change={choose(:pace(value))}>
        for pace in Pace.all { <option value={pace.name}>{pace.label}</option> }
      </select>
    </label>
    <label class="short">
      "Stretch over"
      <select value={chosen.span} on.change={choose(:span(value))}>
        for span in shortest_span..=longest_span { <option value={span}>"{span} batches"</option> }
      </select>
    </label>
    <label>
      "Bittering lot"
      <select value={chosen.bittering_id} on.change={choose(:bittering(value))}>
        <option value="">"None"</option>
        for lot in store.bench.lots { <option value={lot.id}>{lot.name}</option> }
      </select>
    </label>
  </div>
}

view Replacement(ids: [Int], at: Size) {
  <label>
    if at == 0 { "Replacement" } else { "Fallback {at}" }
    <select
      disabled={at > ids.size}
      value={ids.get(at)}
      on.change={choose(if value is some(id) { :replacement(at, id) } else { :no_fallback(at) })}
    >
      if at > 0 { <option value="">"None"</option> }
      // An empty place has nothing to swap with one that's already in the plan.
      for candidate in @offered if at < ids.size or not ids.has(candidate.id) {
        <option value={candidate.id}>{candidate.name}</option>
      }
    </select>
  </label>
}
