// The dialog in which one lot is added, corrected or removed.
import unicode
import widgets/dialog
import widgets/toasts
import ../rules/bench { unsaved_id }
import ../rules/hops { Lot, Note }
import ../rules/names { lot_meant_by }
import ../store
import ./unsaved { Unsaved }

var opened: Lot? = none

pub fn open_lot(take lot: Lot) { @opened = lot }

pub fn open_new_lot() { @opened = Lot { id: unsaved_id, name: "New lot" } }

fn remove(lot: Lot) {
  blends = store.bench.blends.count(mix => mix.has_lot(lot.id))
  also = if blends > 0 { " and {blends.with_noun("blend")} that used it" } else { "" }
  toasts.show("Removed {lot.name}{also}.")
  store.change(it => it.remove(lot.id))
  @opened = none
}

pub view LotDialog() {
  if @opened is some(lot) {
    <dialog.AlertDialog aria-label="Lot" on.close={@opened = none}>
      <Form key={lot.id} lot={lot}/>
    </dialog.AlertDialog>
  }
}

fn starting_name(lot: Lot) -> Text {
  if lot.id == unsaved_id { "" } else { lot.name }
}

view Form(lot: Lot) {
  var name = starting_name(lot)
  var draft = copy lot

  live is_taken = lot_meant_by(@name, store.bench.lots) is some(other) and other.id != lot.id

  fn save() {
    trimmed = unicode.trim(@name)
    if trimmed.is_blank() or @is_taken { return }
    (original, edited) = (copy lot, Lot { ..@draft, name: trimmed })
    store.change(it => it.save_edits(original, edited))
    @opened = none
  }

  <form on.submit={save()}>
    if @draft != lot or @name != starting_name(lot) { <Unsaved/> }
    <hgroup>
      <h2>{lot.name}</h2>
      <p>"Leave a figure blank if you don’t know it."</p>
    </hgroup>
    <label>"Name" <input required value={edit @name}/></label>
    if @is_taken {
      <p class="danger" role="alert">"Another lot has that name."</p>
    }
    <div class="fields">
      <label>
        "Alpha acid, %" <input inputmode="decimal" placeholder="unknown" value={edit @draft.alpha}/>
      </label>
      <label>
        "Oil, mL/100 g" <input inputmode="decimal" placeholder="unknown" value={edit @draft.oil}/>
      </label>
      <label>
        "Stock, kg" <input inputmode="decimal" placeholder="unknown" value={edit @draft.stock}/>
      </label>
      <label>
        "Price per kg" <input inputmode="decimal" placeholder="unknown" value={edit @draft.price}/>
      </label>
      <label>
        "Bag size, kg"
        <input inputmode="decimal" placeholder="sold by weight" value={edit @draft.bag_size}/>
      </label>
      <p class="refusal danger" role="alert">
        "A bag size is from 0.01 to 1,000 kg, with up to two decimals."
      </p>
    </div>
    <div class="ratings">
      <fieldset class="fields">
        <legend>"Your aroma ratings, from 0 to 5"</legend>
        for note in Note.all {
          <label>
            {note.label} <input
              inputmode="decimal"
              placeholder="unknown"
              value={edit @draft.ratings[Int(note)]}
            />
          </label>
        }
      </fieldset>
    </div>
    <footer>
      if lot.id != unsaved_id {
        <button type="button" class="ghost danger apart" on.click={remove(lot)}>"Remove"</button>
      }
      <button type="button" on.click={@opened = none}>"Cancel"</button>
      <button class="primary" disabled={@is_taken or @name.is_blank()}>"Save lot"</button>
    </footer>
  </form>
}
