// The main screen: the verdict, and the columns behind it.
import ../rules/ranking
import ../store
import ./blend_form { BlendButton }
import ./matrix { Matrix }
import ./paste { PasteButton }
import ./weights { WeightPanel }

pub view Compare() {
  <div class="screen">
    <header class="screen-title">
      <hgroup>
        <h2 id="verdict">{verdict()}</h2>
        <p>
          "Every column is dosed to the house beer’s bitterness and dry-hop oil. Open any underlined figure to see its arithmetic."
        </p>
      </hgroup>
      <BlendButton/>
      <PasteButton/>
    </header>
    if not store.field.is_empty() {
      <WeightPanel/>
      <Matrix/>
    }
  </div>
}

fn verdict() -> Text {
  if store.bench.lots.is_empty() { return "Paste the lots on offer to begin" }
  if store.field.is_empty() {
    return "Check the recipe: it has no hops, or so many that they soak up the batch"
  }

  if store.weights.sum() == 0 { return "Give some weight to at least one figure" }

  leaders =
    store.places.filter(place => place.rank == 1).map(place => store.field[place.at].candidate.name)
  match leaders {
    [] => "Nothing on offer can be ranked yet"
    [leader] => "{leader} is the best fit"
    else => "{leaders.join(" and ")} are tied"
  }
}
