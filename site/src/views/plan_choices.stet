// The plan's controls. plan_trial.stet decides when a choice is saved.
import ../rules/choices { Choices, max_fallbacks }
import ../rules/stretch { Pace, longest_span, shortest_span }
import ../store
import ./plan_trial { Trial, choose }

// These are in the bench's order and not the ranking's, so that no weight can move them.
live offered = store.bench.candidates()

pub view PlanChoices(chosen: Choices) {
  <Trial class="panel fields choices unprinted">
    for at in 0..=max_fallbacks {
      <Replacement tried_ids={chosen.replacement_ids} at={at}/>
    }
    <label class="short">
      "Pace"
      <select value={chosen.pace} on.change={choose(:pace(value))}>
        for pace in Pace.all { <option value={pace.name}>{pace.label}</option> }
      </select>
    </label>
    <label class="short">
      "Stretch over"
      <select value={chosen.span} on.change={choose(:span(value))}>
        for span in shortest_span..=longest_span { <option value={span}>"{span} batches"</option> }
      </select>
    </label>
    <label>
      "Bittering lot"
      <select value={chosen.bittering_id} on.change={choose(:bittering(value))}>
        <option value="">"None"</option>
        for lot in store.bench.lots { <option value={lot.id}>{lot.name}</option> }
      </select>
    </label>
  </Trial>
}

fn is_elsewhere(id: Int, ids: [Int], at: Size) -> Bool {
  ids.find(id) is some(place) and place != at
}

// `tried_ids` differ from the saved ones only while a choice is being tried.
view Replacement(tried_ids: [Int], at: Size) {
  saved_ids = store.bench.plan?.replacement_ids else return

  // While "None" is tried, the next fallback doesn't yet move up, or it would take the place of
  // the option that the keys are on.
  shown_id = match plan_trial.emptied_place {
    none => tried_ids.get(at)
    some(emptied) if emptied == at => none
    some(_) => saved_ids.get(at)
  }

  // One that's elsewhere in the plan is swapped with this one, so an empty place can't offer it.
  can_swap = at < saved_ids.size

  <label>
    if at == 0 { "Replacement" } else { "Fallback {at}" }
    <select
      disabled={at > tried_ids.size}
      value={shown_id}
      on.change={choose(if value is some(id) { :replacement(at, id) } else { :no_fallback(at) })}
    >
      if at > 0 { <option value="">"None"</option> }
      for candidate in @offered if can_swap or not is_elsewhere(candidate.id, tried_ids, at) {
        <option value={candidate.id}>{candidate.name}</option>
      }
    </select>
  </label>
}
