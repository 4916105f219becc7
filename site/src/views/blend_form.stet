// The dialog in which a blend is mixed, with its figures following each move.
import icons { Icon }
import text_search
import widgets/combobox { MultiSelect, Option }
import widgets/dialog
import ../rules/appraisal { Appraisal }
import ../rules/aroma
import ../rules/bench { unsaved_id }
import ../rules/blend { Blend, Ingredient, max_lots, search_step }
import ../rules/scale { Criterion }
import ../rules/units
import ../store
import ./colors { hue }
import ./figure { Known }
import ./radar { Radar }
import ./score { Standing }
import ./unsaved { Unsaved }

// The id of the blend that's open, its mix as it was then, and the mix as it stands.
var opened: Int? = none
var opened_mix: List<Ingredient> = []
var mix: List<Ingredient> = []

live trial = store.bench.try_mix(@mix)
live is_repeat = store.bench.blends.any(other => other.id != @opened and other.is_mix_of(@mix))
live can_save = @mix.size >= 2 and @trial is not none and not @is_repeat

pub fn open_blend(id: Int) {
  @mix = store.bench.blends.first_where(it => it.id == id)?.ingredients else []
  @opened_mix = @mix
  @opened = id
}

fn save(id: Int) {
  if not @can_save { return }
  saved = Blend { id, ingredients: @mix }

  // A mix that's untouched mustn't undo what another tab has made of it since.
  if @mix != @opened_mix or not store.bench.blends.any(it => it.id == id) {
    store.change(it => it.save_blend(saved))
  }

  @opened = none
}

fn remove(id: Int) {
  store.change(it => it.remove(id))
  @opened = none
}

fn find_closest() {
  @mix = store.bench.closest_mix(@mix.map(it => it.lot_id)) else return
}

// Another tab may remove a lot while it's in the mix.
fn lot_name(id: Int) -> Text { store.bench.lot(id)?.name else "A removed lot" }

pub view BlendButton() {
  <button disabled={store.field.size < 2} on.click={open_blend(unsaved_id)}>
    <Icon name={icons.blend}/>"Mix a blend"
  </button>
}

pub view BlendDialog() {
  id = @opened else return

  <dialog.AlertDialog class="blend" aria-label="Blend" on.close={@opened = none}>
    <form
      class="tinted"
      style.--hue={hue(if id == unsaved_id { store.bench.next_id } else { id })}
      on.submit={save(id)}
    >
      if @mix != @opened_mix { <Unsaved/> }
      <hgroup>
        <h2>"A blend"</h2>
        <p>"Choose 2 to {max_lots} lots. Shares are by weight, and the same in every addition."</p>
      </hgroup>
      <LotPicker/>
      if @mix.size >= 2 {
        <Shares/>
        if @trial is some(entry) { <Preview entry={entry}/> }
      }
      if @is_repeat {
        <p class="danger" role="alert">"That blend is already on the bench."</p>
      }
      <footer>
        if id != unsaved_id {
          <button type="button" class="ghost danger apart" on.click={remove(id)}>"Remove"</button>
        }
        <button type="button" on.click={@opened = none}>"Cancel"</button>
        <button class="primary" disabled={not @can_save}>"Save blend"</button>
      </footer>
    </form>
  </dialog.AlertDialog>
}

view LotPicker() {
  var search = ""

  live is_full = @mix.size >= max_lots
  live matches =
    store.bench.lots.filter(lot => not @is_full and text_search.contains(lot.name, @search))

  <MultiSelect
    aria-label="Lots to blend"
    placeholder="Add a lot"
    chosen={@mix.map(it => Option { value: "{it.lot_id}", label: lot_name(it.lot_id) })}
    options={@matches.map(lot => Option { value: "{lot.id}", label: lot.name })}
    no_options={if @is_full { "The blend is full." } else { "There’s no other such lot." }}
    on.search={@search = value}
    on.change={@mix = blend.evenly(value.filter_map(option => option.value.to_int()))}
  />
}

view Shares() {
  for at, ingredient in @mix {
    name = lot_name(ingredient.lot_id)
    <div class="share tinted" style.--hue={hue(ingredient.lot_id)}>
      <span class="swatch">{name}</span>
      <input
        type="range"
        aria-label="Share of {name}"
        min="1"
        max="99"
        value={ingredient.share}
        on.input={blend.set_share(edit @mix, at, value)}
      />
      <b>"{ingredient.share}%"</b>
    </div>
  }
}

view Preview(entry: Appraisal) {
  <button type="button" disabled={entry.figures.aroma_difference is none} on.click={find_closest()}>
    <Icon name={icons.wand_sparkles}/>"Find the closest aroma, in steps of {search_step}%"
  </button>
  <div class="preview">
    <Radar
      profile={entry.profile(store.marked_recipe)}
      house={aroma.house_profile(store.marked_recipe)}
      has_labels={true}
    />
    <dl>
      for criterion in Criterion.all {
        <dt>{criterion.label}</dt>
        <dd>
          <Known text={units.figure(entry.figures, criterion, store.marked_recipe.currency)}/>
        </dd>
      }
      <dt>"Score"</dt>
      <dd><Standing entry={entry}/></dd>
    </dl>
  </div>
}
