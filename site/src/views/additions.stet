// The recipe's additions of the house hop.
import fields
import icons { Icon }
import extra/data_table
import ../rules/dosing { house_bill }
import ../rules/estimates
import ../rules/recipe { Addition, Stage }
import ../rules/units
import ../store

data Line { at: Size, addition: Addition }
pub Line is fields.Fields

live columns = [
  data_table.column("addition.stage", "Stage", sortable: false),
  data_table.column("addition.minutes", "Minutes", sortable: false),
  data_table.column("addition.grams", "Grams", sortable: false),
  data_table.actions_column("Remove"),
]

fn add_addition() {
  store.change(it => it.recipe.additions.push(Addition {
    stage: :whirlpool,
    minutes: 20,
    grams: 0,
  }))
}

pub view Additions() {
  live additions = store.typed_recipe.additions
  live lines = List.filled_by(@additions.size, at => Line { at, addition: @additions[at] })
  live table = data_table.table(@lines, line => "{line.at}", @columns, is_paged: false)
  live bill = house_bill(store.typed_recipe)

  <section class="panel stack">
    <h3>"Additions of {store.typed_recipe.hop.name}"</h3>
    <data_table.Table table={@table} label="Additions" empty="There are no additions yet.">
      view cell(line, field) {
        <Cell at={line.at} addition={line.addition} field={field}/>
      }
    </data_table.Table>
    <div class="row">
      <button on.click={add_addition()}><Icon name={icons.plus}/>"Add an addition"</button>
      if units.ibu(estimates.bitterness(store.typed_recipe, @bill)) is some(ibu)
          and units.milliliters(estimates.dry_hop_oil(@bill)) is some(oil) {
        weight = units.grams_as_kilos(@bill.grams_of(store.typed_recipe.hop.lot()))
        <span class="end" id="recipe-totals">
          "{weight} a batch, for {ibu} and {oil} of dry-hop oil"
        </span>
      }
    </div>
  </section>
}

view Cell(at: Size, addition: Addition, field: Str) {
  match field {
    "addition.stage" => <select
      aria-label="Stage of addition {at + 1}"
      value={addition.stage}
      on.change={store.change(it => it.recipe.additions[at].stage = value)}
    >
      for stage in Stage.all { <option value={stage.name}>{stage.label}</option> }
    </select>
    "addition.minutes" => if addition.stage.is_kettle {
      <input
        aria-label="Minutes of addition {at + 1}"
        inputmode="numeric"
        value={addition.minutes}
        on.change={store.change(it => it.recipe.additions[at].minutes = value)}
      />
    }
    "addition.grams" => <input
      aria-label="Grams of addition {at + 1}"
      inputmode="numeric"
      value={addition.grams}
      on.change={store.change(it => it.recipe.additions[at].grams = value)}
    />
    else => <button
      class="ghost icon"
      aria-label="Remove addition {at + 1}"
      on.click={store.change(it => _ = it.recipe.additions.remove(at))}
    >
      <Icon name={icons.trash}/>
    </button>
  }
}
