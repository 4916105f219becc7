// A sortable table of lots.
import fields
import extra/data_table
import ../rules/hops { Fact, Hundredths, Lot, Note }
import ../rules/units
import ../store
import ./figure { Known }

// `at` is the lot's position, and the rest is what the table sorts by.
data Line {
  at: Size,
  name: Text,
  alpha: Hundredths?,
  oil: Hundredths?,
  stock: Hundredths?,
  price: Hundredths?,
}

pub Line is fields.Fields

live columns = list_columns()

fn list_columns() -> List<data_table.Column> {
  var all: List<data_table.Column> = [data_table.column("name", "Lot")]
  for fact in Fact.all {
    all.push(data_table.column(fact.name, fact.label, width: if fact == :oil { 134 } else { 112 }))
  }

  for note in Note.all {
    all.push(data_table.column(note.name, note.label, width: 82, numeric: true, has_data: false))
  }

  all
}

fn line_for(at: Size, lot: Lot) -> Line {
  Line { at, name: lot.name, alpha: lot.alpha, oil: lot.oil, stock: lot.stock, price: lot.price }
}

// `title` draws a lot's first cell.
pub view LotTable(lots: [Lot], label: Str, title: view(Lot)) {
  live lines = List.filled_by(lots.size, at => line_for(at, lots[at]))
  live table = data_table.table(@lines, line => "{line.at}", @columns, is_paged: false)

  <data_table.Table
    table={@table}
    label={label}
    class="lots"
    empty="No lots yet. Paste your supplier’s list, or add one by hand."
  >
    view cell(line, field) {
      lot = lots.get(line.at) else return
      if Fact.from_name(field) is some(fact) {
        <Known text={units.fact(lot, fact, store.typed_recipe.currency)}/>
      } else if Note.from_name(field) is some(note) {
        <Known text={lot.rating(note)?.text()}/>
      } else {
        title(lot)
      }
    }
  </data_table.Table>
}
