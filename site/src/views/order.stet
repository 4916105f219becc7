// What to order for a plan, and the whole plan's figures.
import extra/data_table { Column }
import ../rules/brew_book { BrewBook }
import ../rules/order { Order, Purchase }
import ../rules/units
import ../store
import ../workings/of_orders
import ../workings/of_plan
import ./figure { Figure, show_working }
import ./tables { Line, figure_column }

const subject = "The whole plan"

live columns: List<Column> = [
  data_table.column("name", "Lot", sortable: false),
  figure_column("ordered", "To order"),
  figure_column("cost", "Cost"),
  figure_column("left", "Stock left"),
]

pub view OrderPanel(book: BrewBook) {
  live bought = Order.of(book)
  live lines =
    List.filled_by(@bought.purchases.size, at => Line { at, name: @bought.purchases[at].lot.name })
  live table = data_table.table(@lines, line => "{line.at}", @columns, is_paged: false)

  <section class="panel stack order">
    <h3>"Order"</h3>
    <data_table.Table table={@table} label="Order" empty="There’s nothing to order.">
      view cell(line, field) {
        purchase = @bought.purchases.get(line.at) else return
        <Cell book={book} purchase={purchase} field={field}/>
      }
    </data_table.Table>
    for purchase in @bought.purchases key purchase.lot.id { <PartBag purchase={purchase}/> }
    <Totals book={book} bought={@bought}/>
  </section>
}

view Cell(book: BrewBook, purchase: Purchase, field: Str) {
  currency = store.marked_recipe.currency

  match field {
    "ordered" => <Figure
      text={units.grams_as_kilos(purchase.grams)}
      on.click={show_working(subject, of_orders.ordered(book, purchase))}
    />
    "cost" => <Figure
      text={units.money_if_known(purchase.cost(), currency)}
      on.click={show_working(subject, of_orders.cost(purchase, currency))}
    />
    "left" => <Figure
      text={units.grams_as_kilos(purchase.grams_left)}
      on.click={show_working(subject, of_orders.left_on_offer(purchase))}
    />
    else => <div class="lot">{purchase.lot.name}<InBags book={book} purchase={purchase}/></div>
  }
}

// These go under the lot's name, since six columns fit neither the panel nor paper.
view InBags(book: BrewBook, purchase: Purchase) {
  packed = purchase.bags() else return

  <div class="bags">
    " "
    <Figure
      text={units.bags(packed)}
      on.click={show_working(subject, of_orders.bags(book, purchase, packed))}
    />
    " "
    <Figure
      text="{units.grams_as_kilos(purchase.grams_spare)} spare"
      on.click={show_working(subject, of_orders.spare(purchase))}
    />
  </div>
}

view PartBag(purchase: Purchase) {
  if purchase.bags() is some(packed) and packed.part_grams > 0 {
    <p class="part-bag">
      "Whole bags of {purchase.lot.name} would be more than its stock. So the order takes all "
      "{units.grams_as_kilos(purchase.grams)}, with {units.grams_as_kilos(packed.part_grams)} as a "
      "part bag. Check that your supplier will sell that."
    </p>
  }
}

view Total(label: Str, children: view()) {
  <div><dt>{label}</dt><dd>children()</dd></div>
}

view Totals(book: BrewBook, bought: Order) {
  (beer, old_hop, brewed) = (store.marked_recipe, store.marked_recipe.hop.lot(), book.series())

  <dl>
    <Total label="Total cost">
      <Figure
        text={units.money_if_known(bought.total(), beer.currency)}
        on.click={show_working(subject, of_orders.total(bought, beer.currency))}
      />
    </Total>
    <Total label="{old_hop.name} used">
      <Figure
        text={units.grams_as_kilos(book.grams_used(old_hop))}
        on.click={show_working(subject, of_orders.used(book, old_hop))}
      />
    </Total>
    <Total label="{old_hop.name} left">
      <Figure
        text={units.grams_as_kilos(book.grams_left(old_hop))}
        on.click={show_working(subject, of_orders.left(book, old_hop))}
      />
    </Total>
    if not book.sheets.is_empty() {
      <Total label="Cost per liter">
        <Figure
          text={units.money_if_known(brewed.cost_per_liter(beer), beer.currency)}
          on.click={show_working(subject, of_plan.cost_per_liter(beer, brewed))}
        />
      </Total>
      <Total label="Largest step in aroma">
        largest = brewed.largest_step(beer)
        <Figure
          text={largest?.size.text()}
          on.click={show_working(subject, of_plan.largest_step(beer, brewed))}
        />
        if largest is some(step) { <small>" at batch {step.batch_number.with_commas()}"</small> }
      </Total>
    }
  </dl>
}
