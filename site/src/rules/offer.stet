// Reads a pasted list of lots. A row that can't be read is reported and left out, and never
// guessed at.
import csv
import unicode
import ./bench { Bench, unsaved_id }
import ./hops { Lot }
import ./names { lot_meant_by }
import ./offer_cells { BadCell, Column, fill, has_foreign_sign, may_group_thousands }
import ./offer_quotes { ditto, quote_dittos, separator_of }
import ./offer_rows { Above, Kind, Layout, Row }
import ./recipe { Currency }

// A lot that's already on the bench has its id here, and keeps any figure that has no column.
pub data Offer { lots: List<Lot> = [], problems: List<Text> = [] }

pub fn read_offer(text: Str, bench: Bench) -> Offer {
  separator = separator_of(text)
  leniency = csv.Leniency { quotes: :allow_bare, trim_around_quotes: true }
  repaired = csv.repair(quote_dittos(text, separator), separator, leniency)
  var rows = csv.reader(repaired, separator), offer = Offer {}, above = Above.nothing
  loop {
    has_row = rows.next() catch e {
      offer.report(e.line, :bad_quotes)
      break
    }

    if not has_row { break }
    row = Row.of(rows.row.map(cell => Text(unicode.trim(cell)))) else continue
    offer.read_row(row, rows.line, edit above, bench)
  }

  offer
}

fn Offer.read_row(edit self, row: Row, line: Int, edit above: Above, bench: Bench) {
  kind = row.kind(above, bench.recipe.currency)
  doubts = doubts_about(row, kind)
  for doubt in doubts { @report(line, doubt) }

  // Headings govern the rows below even if they're in doubt, but a lot in doubt is left out.
  if kind is :headings | :headings_or_lot {
    above = :headings(@read_headings(row, bench.recipe.currency))
  } else if doubts.is_empty() {
    @add_lot(row, row.layout_under(above), bench) catch e { @report(line, :bad_row(e.reason)) }
  }

  if kind == :lot_or_unknown_headings { above = :unknown_headings(row.width) }
}

type Problem = bad_quotes | ditto | may_be_a_lot | unknown_headings | bad_row(reason: Text)

fn doubts_about(row: Row, kind: Kind) -> List<Problem> {
  var doubts = List<Problem>()
  if row.has_ditto { doubts.push(:ditto) }
  if kind == :headings_or_lot { doubts.push(:may_be_a_lot) }
  if kind == :under_unknown_headings { doubts.push(:unknown_headings) }
  doubts
}

fn Offer.report(edit self, line: Int, problem: Problem) {
  @problems.push(match problem {
    :bad_quotes => "Reading stopped at line {line}. Check its quotation marks."
    :ditto => "Line {line} is left out: a lone {ditto} may be a ditto mark, so write that cell out."
    :may_be_a_lot => "Line {line} is read as headings. If it’s a lot, remove it."
    :unknown_headings =>
      "Line {line} is left out: none of its headings is known, so use “Lot”, “Alpha” and so on."
    :bad_row(reason) => "Line {line} is left out: {reason}."
  })
}

fn Offer.read_headings(edit self, row: Row, currency: Currency) -> Layout {
  has_names = row.known.has(Column.name)
  var layout: Layout = []
  for at, heading in row.cells {
    var column = row.known[at]
    if at == 0 and column is none and not has_names { column = Column.name }
    if column is some(:fact(fact)) and has_foreign_sign(heading, fact, currency) { column = none }
    if column != Column.name and layout.has(column) { column = none }
    if column is none and not heading.is_empty() {
      @problems.push("Column {at + 1}, “{heading}”, is ignored.")
    }

    layout.push(column)
  }

  layout
}

fn Offer.add_lot(edit self, row: Row, layout: Layout, bench: Bench) {
  if row.has_cells_beyond(layout) {
    fail BadCell { reason: "it has more cells than there are columns" }
  }

  name = name_in(row.cells, layout)
  if name.is_blank() {
    fail BadCell { reason: "it has no name, which goes first or under the heading “Lot”" }
  }

  if layout.size == 1 {
    fail BadCell { reason: "put tabs, commas or semicolons between its cells" }
  }

  // Such a row is a title, or a variety's name above its lots.
  if row.has_blank_figures(layout) { fail BadCell { reason: "it has no figures or ratings" } }

  if lot_meant_by(name, @lots) is not none {
    fail BadCell { reason: "{name} is listed twice, and each lot needs its own name" }
  }

  check_points(row.cells, layout)
  var lot = lot_meant_by(name, bench.lots) else Lot { id: unsaved_id, name }
  for at, column in layout {
    fill(edit lot, column else continue, row.cells.get(at) else "", bench.recipe.currency)
  }

  @lots.push(lot)
}

// A stock or a price of "1.200" may be in the thousands, unless another of the row's figures shows
// that a point marks decimals. No other figure can be that large.
fn check_points(cells: [Text], layout: Layout) {
  var doubtful: Text? = none
  for at, column in layout {
    cell = cells.get(at) else break
    if column is none or column == Column.name or not cell.has('.') { continue }
    if column is not some(:fact(:stock | :price)) or not may_group_thousands(cell) { return }
    doubtful = cell
  }

  if doubtful is some(cell) {
    fail BadCell {
      reason: "the point in “{cell}” could mark thousands or decimals, so write it as in 1200 or 1.2",
    }
  }
}

// A list may have both a variety and a lot number, which make one name.
fn name_in(cells: [Text], layout: Layout) -> Text {
  var words = List<Text>()
  for at, column in layout {
    if column == Column.name and cells.get(at) is some(cell) and not cell.is_empty() {
      words.push(cell)
    }
  }

  words.join(" ")
}
