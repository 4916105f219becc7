// The dialog that takes a supplier's list, and shows how it was read before anything is saved.
import icons { Icon }
import widgets/dialog
import widgets/toasts
import ../rules/bench { unsaved_id }
import ../rules/offer { Offer, read_offer }
import ../store
import ./lot_table { LotTable }
import ./unsaved { Unsaved }

const sample = """
  Lot, Alpha, Oil, Stock, Price, Citrus, Tropical, Stone fruit, Floral, Herbal, Pine
  Marram, 10.8, 1.9, 120, 34, 4, 2.5, 2, 2.5, 1, 2
  Copper Wren, 14.2, pending, 90, 39, 5, 3.5, 1, 1, 0.5, 3
  """

var is_open = false

pub view PasteButton() {
  <button class="primary" on.click={@is_open = true}>
    <Icon name={icons.clipboard_paste}/>"Paste lots"
  </button>
}

pub view PasteDialog() {
  if @is_open {
    <dialog.AlertDialog
      class="paste"
      aria-label="Paste the lots on offer"
      on.close={@is_open = false}
    >
      <Form/>
    </dialog.AlertDialog>
  }
}

fn accept(offer: Offer) {
  store.change(it => for lot in offer.lots { it.save_lot(lot) })
  if not store.has_failed_to_save { toasts.show("Saved {offer.lots.size.with_noun("lot")}.") }
  @is_open = false
}

view Form() {
  var text = ""

  live offer = read_offer(@text, store.bench)

  <form on.submit={accept(@offer)}>
    if not @text.is_blank() { <Unsaved/> }
    <hgroup>
      <h2>"Paste the lots on offer"</h2>
      <p>
        "Copy rows from a spreadsheet or a CSV file. With headings, the columns can be in any order. "
        "Alpha acid is in %, oil in mL/100 g, stock in kg, price per kg, and ratings from 0 to 5. "
        "A blank stays unknown, and a name that’s already here updates that lot."
      </p>
    </hgroup>
    <textarea
      aria-label="Rows"
      autofocus
      rows="5"
      spellcheck="false"
      placeholder={sample}
      value={edit @text}
    ></textarea>
    if not @offer.problems.is_empty() {
      <ul class="problems" aria-live="polite">
        for at, problem in @offer.problems key at { <li>{problem}</li> }
      </ul>
    }
    if not @offer.lots.is_empty() {
      <LotTable lots={@offer.lots} label="Lots as they were read">
        view title(lot) {
          "{lot.name} "
          <span class="badge">
            if lot.id == unsaved_id { "new" } else { "update" }
          </span>
        }
      </LotTable>
    }
    <footer>
      if @text.is_blank() {
        <button type="button" class="ghost apart" on.click={@text = sample}>"Try a sample"</button>
      }
      <button type="button" on.click={@is_open = false}>"Cancel"</button>
      <button class="primary" disabled={@offer.lots.is_empty()}>
        "Save {@offer.lots.size.with_noun("lot")}"
      </button>
    </footer>
  </form>
}
