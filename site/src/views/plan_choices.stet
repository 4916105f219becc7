// The plan's controls. Each choice is saved once it's settled on, and is one step for Undo.
import ../rules/choices { Choice, Choices, max_fallbacks }
import ../rules/stretch { Pace, longest_span, shortest_span }
import ../store

// These are in the bench's order and not the ranking's, so that no weight can move them.
live offered = store.bench.candidates()

// A closed list reports each option that a key moves it to. Such a choice is only tried out, in
// place of the one before it, until the brewer leaves the list or presses Enter.
var tried: Choice? = none
var is_key_down = false

pub live shown_bench = store.bench.trying(@tried)

fn choose(choice: Choice) {
  @tried = choice
  if not @is_key_down { settle() }
}

fn settle() {
  @is_key_down = false
  choice = @tried.take() else return
  store.change(it => it.choose(choice))
}

// A key moves a closed list at once. One that opens the list sends no keyup, so it's given up on.
action hear_key(key: Text) {
  restart if running

  if key == "Enter" {
    settle()
  } else {
    @is_key_down = true
    await sleep(100ms)
    @is_key_down = false
  }
}

pub view PlanChoices(chosen: Choices) {
  // Leaving the screen or the page leaves the list too.
  task settle_on_leaving {
    on_exit(() => settle())
    loop {
      await Window.wait_for(["pagehide"])
      settle()
    }
  }

  <div
    class="panel fields choices unprinted"
    on.keydown={hear_key(event.key)}
    on.keyup={@is_key_down = false}
    on.focusout={settle()}
  >
    for at in 0..=max_fallbacks { <Replacement ids={chosen.replacement_ids} at={at}/> }
    <label class="short">
      "Pace"
      <select value={chosen.pace} on.change={choose(:pace(value))}>
        for pace in Pace.all { <option value={pace.name}>{pace.label}</option> }
      </select>
    </label>
    <label class="short">
      "Stretch over"
      <select value={chosen.span} on.change={choose(:span(value))}>
        for span in shortest_span..=longest_span { <option value={span}>"{span} batches"</option> }
      </select>
    </label>
    <label>
      "Bittering lot"
      <select value={chosen.bittering_id} on.change={choose(:bittering(value))}>
        <option value="">"None"</option>
        for lot in store.bench.lots { <option value={lot.id}>{lot.name}</option> }
      </select>
    </label>
  </div>
}

view Replacement(ids: [Int], at: Size) {
  saved_ids = store.bench.plan?.replacement_ids else return

  // While "None" is tried out, the fallback after it doesn't yet move up into this list.
  shown_id = match @tried {
    some(:no_fallback(place)) => if place == at { none } else { saved_ids.get(at) }
    else => ids.get(at)
  }

  <label>
    if at == 0 { "Replacement" } else { "Fallback {at}" }
    <select
      disabled={at > ids.size}
      value={shown_id}
      on.change={choose(if value is some(id) { :replacement(at, id) } else { :no_fallback(at) })}
    >
      if at > 0 { <option value="">"None"</option> }
      // An empty place has nothing to swap with one that's already in the plan.
      for candidate in @offered if at < saved_ids.size or (ids.find(candidate.id) else at) == at {
        <option value={candidate.id}>{candidate.name}</option>
      }
    </select>
  </label>
}
