// The lots on offer.
import icons { Icon }
import widgets/toasts
import ../store
import ./colors { hue }
import ./lot_form { open_lot, open_new_lot }
import ./lot_table { LotTable }
import ./paste { PasteButton }

fn remove_all() {
  toasts.show("Removed every lot and blend. Undo, at the top, brings them back.")
  store.change(it => it.remove_all())
}

pub view Lots() {
  <div class="screen">
    <header class="screen-title">
      <hgroup>
        <h2>"{store.bench.lots.size.with_noun("lot")} on offer"</h2>
        <p>"Open a lot to correct it, to fill in a lab figure or to remove it."</p>
      </hgroup>
      <button class="ghost" disabled={store.bench.lots.is_empty()} on.click={remove_all()}>
        "Remove all"
      </button>
      <button on.click={open_new_lot()}><Icon name={icons.plus}/>"Add a lot"</button>
      <PasteButton/>
    </header>
    <div class="panel">
      <LotTable lots={store.bench.lots} label="Lots on offer">
        view title(lot) {
          <button
            class="link tinted"
            style.--hue={hue(lot.id)}
            aria-label="Edit {lot.name}"
            on.click={open_lot(lot)}
          >
            <span class="swatch">{lot.name}</span>
          </button>
        }
      </LotTable>
    </div>
  </div>
}
