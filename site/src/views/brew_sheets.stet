// What the brewhouse weighs out. These are read at the scale, so there's nothing to open.
import extra/data_table
import ../rules/brew_book { Sheet }
import ../rules/dosing { Bill }
import ../rules/units
import ../store
import ./tables { Line }

live additions = store.marked_recipe.additions
live lines = List.filled_by(@additions.size, at => Line { at, name: @additions[at].label() })

// A batch may have six lots. They share a cell, since six columns fit neither paper nor a phone.
live columns = [
  data_table.column("name", "Addition", sortable: false, width: 140),
  data_table.column("hops", "Weigh out", sortable: false, has_data: false),
]

pub view BrewSheets(sheets: [Sheet]) {
  if sheets.is_empty() { return }

  <hgroup>
    <h3>"Brew sheets"</h3>
    <p>"The grams are for one batch."</p>
  </hgroup>
  <div class="sheets">
    for sheet in sheets key sheet.run.first { <BrewSheet sheet={sheet}/> }
  </div>
}

view BrewSheet(sheet: Sheet) {
  live table = data_table.table(@lines, line => "{line.at}", @columns, is_paged: false)
  live title = units.batches(sheet.run)

  <section class="panel brew-sheet" data-first={sheet.run.first}>
    <h4>{@title}</h4>
    <data_table.Table table={@table} label={@title} cards={false} empty="There are no additions.">
      view header(index, column) {
        if column.field == "name" {
          <data_table.Header table={@table} index={index} column={column}/>
        } else {
          // A table's headings are printed again on each page that it runs on to.
          <th scope="col">
            {column.label}
            <span class="batches">
              " for " if sheet.run.count() > 1 { "each of " } {@title}
            </span>
          </th>
        }
      }
      view cell(line, field) {
        hops = sheet.batch.additions.get(line.at) else return
        if field == "name" { {line.name} } else { <Weighings hops={hops}/> }
      }
    </data_table.Table>
  </section>
}

view Weighings(hops: Bill) {
  <ul>
    for dose in hops.doses key dose.lot.id {
      <li><b>"{units.grams(dose.grams)} "</b>{dose.lot.name}</li>
    }
    if hops.doses.is_empty() { <li class="muted">"Nothing"</li> }
  </ul>
}
