// Lets the keys try out a choice in one of Plan's lists, before it's saved.
//
// A closed list reports each option that a key moves it to, just as if it had been picked. Saving
// them all would swap or drop each replacement that was only passed on the way. So a choice that
// comes while a key is down is only tried: Plan shows what it would give, and the next one takes
// its place. It's saved, as one step for Undo, when the brewer presses Enter or leaves the list.
import ../rules/choices { Choice }
import ../store

// A key moves a closed list well within this time. One that opens the list sends no keyup, so it's
// then taken to be up, and a pick from the open list is saved at once.
const longest_key_press = 100ms

var tried: Choice? = none
var is_key_down = false

// The choice is tried afresh on whatever is saved, so another tab's changes show through it.
live tried_bench = store.bench.trying(@tried)

// The plan as it would be if the choice were saved.
pub live chosen = @tried_bench.plan
pub live lineup = @tried_bench.lineup()

// The place of the fallback whose list is on "None", while that's only being tried.
pub live emptied_place = if @tried is some(:no_fallback(at)) { some(at) } else { none }

pub fn choose(choice: Choice) {
  @tried = choice
  if not @is_key_down { settle() }
}

// Saves the choice that's being tried, if there is one.
fn settle() {
  @is_key_down = false
  choice = @tried.take() else return
  store.change(it => it.choose(choice))
}

action hear_key(key: Text) {
  restart if running

  if key == "Enter" {
    settle()
  } else {
    @is_key_down = true
    await sleep(longest_key_press)
    @is_key_down = false
  }
}

// Goes round the lists that call `choose`, to hear their keys and their focus.
pub view Trial(children: view(), ...div) {
  // Leaving the screen or the page leaves the list too, though no focusout says so.
  task settle_on_leaving {
    on_exit(() => settle())
    loop {
      await Window.wait_for(["pagehide"])
      settle()
    }
  }

  <div on.keydown={hear_key(event.key)} on.keyup={@is_key_down = false} on.focusout={settle()} ...>
    children()
  </div>
}
