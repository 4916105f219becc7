// Three ways to spend the old stock, side by side, and the batches of the one that's chosen.
import ../rules/appraisal { Candidate }
import ../rules/choices { Choices }
import ../rules/stretch {
  Changeover, Pace, Span, gentlest, gentlest_span, longest_span, shortest_span,
}
import ../rules/units
import ../store
import ./stretch_batches { StretchBatches }
import ./colors { hue }
import ./stretch_card { StretchCard }

// Until the brewer chooses, these follow the best candidate and its gentlest taper.
var chosen_id: Int? = none
var chosen_span: Span? = none
var shown_pace = Pace.taper

// Only a candidate whose doses are known can be changed to.
live usable = store.places
  .map(place => store.field[place.at])
  .filter(entry => entry.bill is not none)
  .map(entry => entry.candidate)

pub view Stretch(on.planned) {
  <div class="screen">
    <header class="screen-title">
      <hgroup>
        <h2>
          hop = store.marked_recipe.hop
          if hop.stock == 0 {
            "There’s no {hop.name} left to stretch"
          } else {
            "Stretch the last {units.kilos(hop.stock)} of {hop.name}"
          }
        </h2>
        <p>
          "Regulars notice a jump from one batch to the next more than a slow drift. Every batch here still matches on bitterness and oil."
        </p>
      </hgroup>
    </header>
    if @usable.first() is some(best) {
      <Changeovers
        candidate={@usable.first_where(it => it.id == @chosen_id) else best}
        on.planned={on.planned()}
      />
    } else {
      <p class="panel">
        "Nothing on offer can be dosed yet. The Compare tab shows what’s missing."
      </p>
    }
  </div>
}

view Changeovers(candidate: Candidate, on.planned) {
  live suggested = gentlest_span(store.marked_recipe, candidate.parts)
  live span: Span = @chosen_span else @suggested
  live options =
    Pace.all.filter_map(pace => Changeover.of(store.marked_recipe, candidate.parts, pace, @span))
  live best_pace = gentlest(store.marked_recipe, @options)
  live ceiling = stretch_card.highest_difference(@options)

  fn use_plan(pace: Pace) {
    chosen = Choices { replacement_ids: [candidate.id], pace, span: @span }
    store.change(it => it.use_plan(chosen))
    on.planned()
  }

  <div class="panel choices">
    <label>
      "Changing to"
      <select value={candidate.id} on.change={@chosen_id = value}>
        for choice in @usable { <option value={choice.id}>{choice.name}</option> }
      </select>
    </label>
    <label>
      <span class="span">"over {@span} batches"</span>
      <input
        type="range"
        aria-label="Batches to stretch over"
        min={shortest_span}
        max={longest_span}
        value={@span}
        on.input={@chosen_span = value}
      />
    </label>
    if @span != @suggested {
      <button class="link" on.click={@chosen_span = none}>
        "Go back to the suggested {@suggested}"
      </button>
    }
  </div>
  <div class="changeovers tinted" style.--hue={hue(candidate.id)}>
    for option in @options {
      <StretchCard
        option={option}
        ceiling={@ceiling}
        is_gentlest={@best_pace == option.pace}
        is_shown={@shown_pace == option.pace}
        on.show={@shown_pace = option.pace}
        on.use={use_plan(option.pace)}
      />
    }
  </div>
  if @options.first_where(it => it.pace == @shown_pace) is some(option) {
    <StretchBatches option={option} parts={candidate.parts}/>
  }
}
