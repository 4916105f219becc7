// A candidate's score. It's apart from the other cells, since they may not read the weights.
import ../rules/appraisal { Appraisal }
import ../rules/ranking
import ../rules/recipe { house_id }
import ../store
import ../workings/of_scores
import ./figure { Figure, show_working }

pub view Score(entry: Appraisal) {
  fn open() {
    show_working(entry.candidate.name, of_scores.score(store.marked_recipe, entry, store.weights))
  }

  if entry.candidate.id == house_id {
    <small>"The target"</small>
  } else {
    is_ranked = ranking.obstacle(entry, store.weights) is none
    <Figure
      class={if is_ranked { "score" } else { "obstacle" }}
      text={ranking.standing(entry, store.weights)}
      on.click={open()}
    />
  }
}

// The same as plain text, for a blend that's still being mixed.
pub view Standing(entry: Appraisal) { {ranking.standing(entry, store.weights)} }
