// A changeover, batch by batch.
import extra/data_table { Column }
import ../rules/dosing { Part }
import ../rules/figures { Figures }
import ../rules/hops { Lot }
import ../rules/scale { Criterion }
import ../rules/series { Series }
import ../rules/stretch { Changeover }
import ../rules/units
import ../store
import ../workings/of_figures
import ../workings/of_stretch
import ./figure { Figure, show_working }
import ./tables { Line, figure_column }

fn field_for(lot: Lot) -> Text { "lot-{lot.id}" }

fn list_columns(lots: [Lot]) -> List<Column> {
  var all: List<Column> = [data_table.column("name", "Batch", sortable: false)]
  for lot in lots { all.push(figure_column(field_for(lot), lot.name)) }
  all.push(figure_column("step", "Step in aroma"))
  for criterion in [Criterion.aroma, :loss, :cost] {
    all.push(figure_column(criterion.name, criterion.label))
  }

  all
}

pub view StretchBatches(option: Changeover, parts: [Part]) {
  live lines = List.filled_by(option.book.batches.size, at => Line { at, name: "Batch {at + 1}" })
  live brewed = option.book.series()
  live columns = list_columns(option.book.lots)
  live table = data_table.table(@lines, line => line.name, @columns, is_paged: false)

  <section class="panel stack">
    <hgroup>
      <h3>"{option.pace.label}, batch by batch"</h3>
      <p>"Open a lot’s grams to see what goes into each addition."</p>
    </hgroup>
    <data_table.Table
      table={@table}
      label="Batches"
      class="batches"
      empty="There isn’t the stock for this plan’s first batch."
    >
      view cell(line, field) {
        if field == "name" {
          {line.name}
        } else {
          <Cell option={option} brewed={@brewed} parts={parts} at={line.at} field={field}/>
        }
      }
    </data_table.Table>
  </section>
}

view Cell(option: Changeover, brewed: Series, parts: [Part], at: Size, field: Str) {
  batch = option.book.batches.get(at) else return
  beer = store.marked_recipe
  subject = "{option.pace.label}, batch {at + 1}"

  if Criterion.from_name(field) is some(criterion) {
    <Figure
      text={units.figure(Figures.of(beer, batch), criterion, beer.currency)}
      on.click={show_working(subject, of_figures.figure(beer, batch, criterion))}
    />
  } else if option.book.lots.first_where(it => field_for(it) == field) is some(lot) {
    <Figure
      text={units.grams(batch.grams_of(lot))}
      on.click={show_working(subject, of_stretch.weigh_out(beer, parts, option, at, lot))}
    />
  } else {
    <Figure
      text={brewed.step(beer, at)?.text()}
      on.click={show_working(subject, of_stretch.step(beer, brewed, at))}
    />
  }
}
