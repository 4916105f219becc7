// The main screen: the verdict, and the columns behind it.
import ../store
import ./blend_form { BlendButton }
import ./matrix { Matrix }
import ./paste { PasteButton }
import ./weights { WeightPanel }

pub view Compare() {
  <div class="screen">
    <header class="screen-title">
      <hgroup>
        <h2 id="verdict">{verdict()}</h2>
        <p>
          "Every column is dosed to the house beer’s bitterness and dry-hop oil. Open any underlined figure to see its arithmetic."
        </p>
      </hgroup>
      <BlendButton/>
      <PasteButton/>
    </header>
    if not store.field.is_empty() {
      <WeightPanel/>
      <Matrix/>
    }
  </div>
}

fn verdict() -> Text {
  if store.bench.lots.is_empty() { return "Paste the lots on offer to begin" }
  if store.field.is_empty() {
    return "Check the recipe: it has no hops, or so many that they soak up the batch"
  }

  match store.verdict {
    :no_weight => "Give some weight to at least one figure"
    :none_ranked => "Nothing on offer can be ranked yet"
    :best(at) => "{name_at(at)} is the best fit"
    :tied(leaders) => "{leaders.map(at => name_at(at)).join(" and ")} are tied"
  }
}

fn name_at(at: Size) -> Text { store.field[at].candidate.name }
