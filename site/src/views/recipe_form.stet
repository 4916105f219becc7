// The house beer and its hop. Each field is saved as it's left.
import widgets/dialog
import ../rules/aroma
import ../rules/example { example_bench }
import ../rules/hops { Note }
import ../rules/recipe { Currency, HouseHop, Recipe }
import ../store
import ./additions { Additions }
import ./radar { Radar }
import ./unsaved { Unsaved }

fn restore_example() {
  also = if store.bench.plan is none { "" } else { " Your plan goes too." }
  question = "Replace your recipe, lots and blends with the example?{also}"
  if await dialog.confirm(question, accept: "Replace them", is_destructive: true) {
    store.change(it => it = example_bench())
  }
}

pub view RecipeForm() {
  var is_typing = false

  <div
    class="screen"
    on.input={@is_typing = true}
    on.change={@is_typing = false}
    on.focusout={@is_typing = false}
  >
    if @is_typing { <Unsaved/> }
    <header class="screen-title">
      <hgroup>
        <h2>"The house beer"</h2>
        <p>
          "This is what every replacement has to match."
          if not store.has_failed_to_save { " Changes are saved in this browser as you go." }
        </p>
      </hgroup>
      <button disabled={store.is_example} on.click={await restore_example()}>
        "Restore the example"
      </button>
    </header>
    <div class="pair">
      <div class="screen">
        <Beer beer={store.typed_recipe}/>
        <Hop hop={store.typed_recipe.hop}/>
      </div>
      <Additions/>
    </div>
  </div>
}

view Beer(beer: Recipe) {
  <section class="panel stack">
    <h3>"The batch"</h3>
    <div class="fields">
      <label>
        "Beer"
        <input value={beer.name} on.change={store.change(it => it.recipe.name = copy value)}/>
      </label>
      <label>
        "Original gravity"
        <input
          inputmode="decimal"
          value={beer.gravity}
          on.change={store.change(it => it.recipe.gravity = value)}
        />
      </label>
      <label>
        "Currency sign"
        <select value={beer.currency} on.change={store.change(it => it.recipe.currency = value)}>
          for currency in Currency.all { <option value={currency.name}>{currency.sign}</option> }
        </select>
      </label>
      <label>
        "Liters"
        <input
          aria-label="Liters"
          aria-describedby="liters-hint"
          inputmode="numeric"
          value={beer.liters}
          on.change={store.change(it => it.recipe.liters = value)}
        />
        <small id="liters-hint">"What you’d package if the hops soaked up nothing"</small>
      </label>
      <label>
        "Batches to cover"
        <input
          aria-label="Batches to cover"
          aria-describedby="batches-hint"
          inputmode="numeric"
          value={beer.batches_needed}
          on.change={store.change(it => it.recipe.batches_needed = value)}
        />
        <small id="batches-hint">
          "Until the shortage ends. Stock beyond that earns no points"
        </small>
      </label>
      <label>
        "Other costs"
        <input
          aria-label="Other costs"
          aria-describedby="costs-hint"
          inputmode="decimal"
          value={beer.other_costs}
          on.change={store.change(it => it.recipe.other_costs = value)}
        />
        <small id="costs-hint">"Malt, yeast, energy and labor for one batch"</small>
      </label>
    </div>
  </section>
}

view Hop(hop: HouseHop) {
  <section class="panel stack">
    <h3>"The hop that’s running short"</h3>
    <div class="fields tight">
      <label>
        "Hop"
        <input value={hop.name} on.change={store.change(it => it.recipe.hop.name = copy value)}/>
      </label>
      <label>
        "Alpha acid, %"
        <input
          inputmode="decimal"
          value={hop.alpha}
          on.change={store.change(it => it.recipe.hop.alpha = value)}
        />
      </label>
      <label>
        "Oil, mL/100 g"
        <input
          inputmode="decimal"
          value={hop.oil}
          on.change={store.change(it => it.recipe.hop.oil = value)}
        />
      </label>
      <label>
        "Stock left, kg"
        <input
          inputmode="decimal"
          value={hop.stock}
          on.change={store.change(it => it.recipe.hop.stock = value)}
        />
      </label>
      <label>
        "Price per kg"
        <input
          inputmode="decimal"
          value={hop.price}
          on.change={store.change(it => it.recipe.hop.price = value)}
        />
      </label>
    </div>
    <div class="ratings tinted house">
      <fieldset class="fields tight">
        <legend>"Your aroma ratings, from 0 to 5"</legend>
        for note in Note.all {
          <label>
            {note.label}
            <input
              inputmode="decimal"
              value={hop.ratings[Int(note)]}
              on.change={store.change(it => it.recipe.hop.ratings[Int(note)] = value)}
            />
          </label>
        }
      </fieldset>
      profile = aroma.house_profile(store.typed_recipe)
      <Radar profile={profile} house={profile} has_labels={true}/>
    </div>
  </section>
}
