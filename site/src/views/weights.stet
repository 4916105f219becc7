// The four weights. Each slider's track is colored by who would win there, and says where the
// runner-up would take over.
import ../rules/ranking { Weight, max_weight }
import ../rules/scale { Criterion }
import ../rules/standings
import ../rules/tipping
import ../store
import ./colors { hue }

pub view WeightPanel() {
  // This is the id of a candidate to ask about in place of the runner-up.
  var chosen: Int? = none

  live ranked = store.places.filter(place => place.rank is not none).map(place => place.at)
  live asked_about = @ranked.first_where(at => store.field[at].candidate.id == @chosen)
  live challenger = if @asked_about is none {
    standings.runner_up(store.field, store.weights)
  } else {
    @asked_about
  }

  <section class="panel" aria-labelledby="weights-title">
    <header>
      <h3 id="weights-title">"What matters to you"</h3>
      <p class="muted">
        "Weights change the ranking, never a dose. Each track is colored by who wins there."
      </p>
      if @ranked.size > 2 {
        <label>
          "What would it take for"
          <select
            value={if @asked_about is not none { @chosen } else { none }}
            on.change={@chosen = value}
          >
            <option value="">"the runner-up"</option>
            for at in @ranked.sorted() {
              <option value={store.field[at].candidate.id}>{store.field[at].candidate.name}</option>
            }
          </select>
        </label>
      }
    </header>
    <div class="sliders">
      for criterion in Criterion.all { <Slider criterion={criterion} challenger={@challenger}/> }
    </div>
  </section>
}

view Slider(criterion: Criterion, challenger: Size?) {
  live weight = store.weights.get(criterion)
  live winners = tipping.sweep(store.field, store.weights, criterion)
  live turning = tipping.tipping_weight(@winners, @weight, try challenger)

  <div class="slider" data-criterion={criterion.name}>
    <div class="reading">
      <span>{criterion.label}</span><b>"{@weight}"</b>
    </div>
    <div class="track">
      <Reigns winners={@winners} turning={@turning}/>
      <input
        type="range"
        aria-label="Weight on {criterion.noun}"
        aria-description={describe_reigns(@winners)}
        data-tip={describe_reigns(@winners)}
        data-tip-side="top"
        min="0"
        max={max_weight}
        value={@weight}
        on.input={store.set_weight(criterion, value)}
      />
    </div>
    if challenger is some(at) {
      <Tip criterion={criterion} challenger={at} turning={@turning}/>
    }
  </div>
}

// The track's colors in words, since two candidates' colors may be hard to tell apart.
fn describe_reigns(winners: [Size?]) -> Text {
  runs = tipping.reigns(winners).map(reign => {
    name = if reign.winner is some(at) { store.field[at].candidate.name } else { "nobody" }
    if reign.first == reign.last {
      "{name} at {reign.first}"
    } else {
      "{name} from {reign.first} to {reign.last}"
    }
  })

  "Who wins: {runs.join(", ")}"
}

view Reigns(winners: [Size?], turning: Weight?) {
  <div class="reigns" aria-hidden="true">
    for reign in tipping.reigns(winners) {
      length = reign.last - reign.first + 1
      if reign.winner is some(at) {
        <div
          class="reign tinted"
          style.flex-grow={length}
          style.--hue={hue(store.field[at].candidate.id)}
        ></div>
      } else {
        <div class="reign" style.flex-grow={length}></div>
      }
    }
    if turning is some(weight) { <div class="notch" style.left="{weight}%"></div> }
  </div>
}

view Tip(criterion: Criterion, challenger: Size, turning: Weight?) {
  live candidate = store.field[challenger].candidate
  live current = store.weights.get(criterion)

  <p class="tip tinted" style.--hue={hue(@candidate.id)}>
    <span class="swatch">{@candidate.name}</span>
    match turning {
      none => " can’t win by this weight alone."
      some(weight) if weight == @current => " wins as it is."
      some(weight) => {
        " wins if you "
        <button class="link" on.click={store.set_weight(criterion, weight)}>
          if weight > @current { "raise this to {weight}" } else { "lower this to {weight}" }
        </button>
      }
    }
  </p>
}
