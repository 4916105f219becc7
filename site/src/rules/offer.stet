// Reads a pasted list of lots. A row that can't be read is reported and left out, and never
// guessed at.
import csv
import unicode
import ./bench { Bench, unsaved_id }
import ./hops { Fact, Lot, Note }
import ./names { lot_meant_by }
import ./offer_cells {
  BadCell, Column, can_fill, column_headed, fill, has_foreign_sign, is_amount, is_figure, is_year,
  may_group_thousands,
}
import ./offer_quotes { ditto, quote_dittos, separator_of }
import ./recipe { Currency }

// A lot that's already on the bench has its id here, and keeps any figure that has no column.
pub data Offer { lots: List<Lot> = [], problems: List<Text> = [] }

// What each cell of a row holds. Those that are none are ignored.
type Layout = List<Column?>

pub fn read_offer(text: Str, bench: Bench) -> Offer {
  separator = separator_of(text)
  leniency = csv.Leniency { quotes: :allow_bare, trim_around_quotes: true }
  repaired = csv.repair(quote_dittos(text, separator), separator, leniency)
  var rows = csv.reader(repaired, separator), offer = Offer {}
  var headings: Layout? = none

  // The width of the last row that may be headings, though none of its words is known.
  var doubtful_width = 0
  loop {
    has_row = rows.next() catch e {
      offer.problems.push("Reading stopped at line {e.line}. Check its quotation marks.")
      break
    }

    if not has_row { break }
    written = rows.row.map(cell => Text(unicode.trim(cell)))
    width = 1 + (written.find_last_where(cell => not cell.is_empty()) else continue)
    has_ditto = written.has(ditto)
    if has_ditto {
      offer.problems.push(
        "Line {rows.line} is left out: a lone {ditto} may be a ditto mark, so write that cell out."
      )
    }

    // A row of headings still governs the rows below it, even with a ditto mark for one.
    cells = written.map(cell => if cell == ditto { Text("") } else { cell })
    if are_headings(cells, headings, bench.recipe.currency) {
      if headings is not none and not cells.any(cell => is_only_a_heading(cell)) {
        offer.problems.push("Line {rows.line} is read as headings. If it’s a lot, remove it.")
      }

      headings = offer.read_headings(cells, bench.recipe.currency)
    } else if headings is none and width <= doubtful_width {
      offer.problems.push(
        "Line {rows.line} is left out: none of its headings is known, so use “Lot”, “Alpha” and so on."
      )
    } else {
      if has_only_words(cells) { doubtful_width = width }
      if has_ditto { continue }
      offer.add_row(cells, (copy headings) else usual_layout(cells), bench) catch e {
        offer.problems.push("Line {rows.line} is left out: {e.reason}.")
      }
    }
  }

  offer
}

// After its first cell, the row has words and no figure.
fn has_only_words(cells: [Text]) -> Bool {
  cells[1..].any(cell => not cell.is_empty()) and not cells[1..].any(cell => is_figure(cell))
}

fn are_headings(cells: [Text], above: Layout?, currency: Currency) -> Bool {
  if begins_a_table(cells, above else usual_layout(cells), currency) { return true }
  if above is not none { return false }
  known = cells.filter_map(cell => column_headed(cell))
  if has_only_words(cells) { return not known.is_empty() }

  // A heading may be a number, and a lot may be described by notes.
  if cells.get(1) is some(second) and column_headed(second) is not none { return true }
  known.size >= 2 and known.any(column => column is not :rating(_))
}

// A row with a known heading does, unless it's a title or a lot under the headings above.
fn begins_a_table(cells: [Text], above: Layout, currency: Currency) -> Bool {
  known = cells.filter_map(cell => column_headed(cell))
  if known.is_empty() { return false }

  // A title may be a word such as "Variety" or "Citrus".
  is_title =
    cells[1..].all(cell => column_headed(cell) is none) or not known.any(it => holds_figures(it))
  if is_title and are_figures_blank(cells, above) { return false }

  for at, cell in cells {
    column = (above.get(at) else break) else continue
    if can_fill(column, cell, currency) and not is_year(cell) { return false }
  }

  // A lot's figure may also be doubtful or missing, but a column seldom lacks a heading.
  has_gap = above.find_where(it => holds_figures(it)) is some(at) and cells.get(at) == ""
  has_amount = cells[1..].any(cell => is_amount(cell))
  not ((has_gap or has_amount) and only_describes_a_lot(cells, above))
}

// A lot may be described as "Citrus", and its stock given as "Available".
fn is_only_a_heading(cell: Str) -> Bool {
  column_headed(cell) is some(:name | :fact(_)) and cell.lower_ascii() != "available"
}

// Each known word may describe a lot, and none stands where some other figure should.
fn only_describes_a_lot(cells: [Text], above: Layout) -> Bool {
  every at, cell in cells {
    (word, column) = (column_headed(cell), above.get(at) else none)
    not is_only_a_heading(cell) and (word is none or word == column or not holds_figures(column))
  }
}

// Without headings, the cells are in the order of the page's own table.
fn usual_layout(cells: [Text]) -> Layout {
  var layout: Layout = [Column.name]
  for fact in Fact.all { layout.push(Column.fact(fact)) }

  // A supplier's row may end in spare cells, which say nothing of the brewer's ratings.
  if has_cells_beyond(cells, layout) {
    for note in Note.all { layout.push(Column.rating(note)) }
  }

  layout[..min(cells.size, layout.size)]
}

fn has_cells_beyond(cells: [Text], layout: Layout) -> Bool {
  cells[min(layout.size, cells.size)..].any(cell => not cell.is_empty())
}

fn holds_figures(column: Column?) -> Bool { column is some(:fact(_) | :rating(_)) }

// A cell that says "n/a" or the like isn't blank.
fn are_figures_blank(cells: [Text], layout: Layout) -> Bool {
  every at, cell in cells {
    cell.is_empty() or not holds_figures(layout.get(at) else none)
  }
}

fn Offer.read_headings(edit self, cells: [Text], currency: Currency) -> Layout {
  has_names = cells.any(heading => column_headed(heading) == Column.name)
  var layout: Layout = []
  for at, heading in cells {
    var column = column_headed(heading)
    if at == 0 and column is none and not has_names { column = Column.name }
    if column is some(:fact(fact)) and has_foreign_sign(heading, fact, currency) { column = none }
    if column != Column.name and layout.has(column) { column = none }
    if column is none and not heading.is_empty() {
      @problems.push("Column {at + 1}, “{heading}”, is ignored.")
    }

    layout.push(column)
  }

  layout
}

fn Offer.add_row(edit self, cells: [Text], layout: Layout, bench: Bench) {
  if has_cells_beyond(cells, layout) {
    fail BadCell { reason: "it has more cells than there are columns" }
  }

  name = name_in(cells, layout)
  if name.is_blank() {
    fail BadCell { reason: "it has no name, which goes first or under the heading “Lot”" }
  }

  if layout.size == 1 {
    fail BadCell { reason: "put tabs, commas or semicolons between its cells" }
  }

  // Such a row is a title, or a variety's name above its lots.
  if are_figures_blank(cells, layout) { fail BadCell { reason: "it has no figures or ratings" } }

  if lot_meant_by(name, @lots) is not none {
    fail BadCell { reason: "{name} is listed twice, and each lot needs its own name" }
  }

  check_points(cells, layout)
  var lot = lot_meant_by(name, bench.lots) else Lot { id: unsaved_id, name }
  for at, column in layout {
    fill(edit lot, column else continue, cells.get(at) else "", bench.recipe.currency)
  }

  @lots.push(lot)
}

// A stock or a price of "1.200" may be in the thousands, unless another of the row's figures shows
// that a point marks decimals. No other figure can be that large.
fn check_points(cells: [Text], layout: Layout) {
  var doubtful: Text? = none
  for at, column in layout {
    cell = cells.get(at) else break
    if column is none or column == Column.name or not cell.has('.') { continue }
    if column is not some(:fact(:stock | :price)) or not may_group_thousands(cell) { return }
    doubtful = cell
  }

  if doubtful is some(cell) {
    fail BadCell {
      reason: "the point in “{cell}” could mark thousands or decimals, so write it as in 1200 or 1.2",
    }
  }
}

// A list may have both a variety and a lot number, which make one name.
fn name_in(cells: [Text], layout: Layout) -> Text {
  var words = List<Text>()
  for at, column in layout {
    if column == Column.name and cells.get(at) is some(cell) and not cell.is_empty() {
      words.push(cell)
    }
  }

  words.join(" ")
}
