// The kinds of row that a paste has, and how they're told apart.
import ./hops { Fact, Note }
import ./offer_cells { Column, column_headed, is_year, shape_of }
import ./offer_quotes { ditto }
import ./recipe { Currency }

// What each cell of a row holds. Those that are none are ignored.
pub type Layout = List<Column?>

// `known` has the column that each cell would name, if it were a heading. `width` goes as far as
// the last cell with anything in it.
pub data Row { cells: List<Text>, known: List<Column?>, width: Size, has_ditto: Bool }

// This is none if the row is empty. A ditto mark is taken as a blank, so that the headings beside
// one still govern the rows below.
pub fn Row.of(written: [Text]) -> Row? {
  width = 1 + try written.find_last_where(cell => not cell.is_empty())
  cells = written.map(cell => if cell == ditto { Text("") } else { cell })
  Row { cells, known: cells.map(cell => column_headed(cell)), width, has_ditto: written.has(ditto) }
}

// The last row before this one that was, or may have been, headings.
pub type Above = nothing | unknown_headings(width: Size) | headings(Layout)

pub type Kind =
  | headings
  | headings_or_lot          // It's read as headings, and reported.
  | lot_or_unknown_headings  // It's read as a lot, but rows no wider are taken to be under it.
  | under_unknown_headings   // It's left out.
  | lot                      // Or a title, which is left out for having no figures.

// The first line that fits decides. Once a list has headings, it takes more to begin another table.
pub fn Row.kind(self, above: Above, currency: Currency) -> Kind {
  match above {
    :headings(layout) if @belongs_under(layout, currency) => :lot
    :headings(_) if @has_a_sure_heading() => :headings
    :headings(_) => :headings_or_lot
    _ if @can_be_first_headings() => :headings
    _ if not @belongs_under(@usual_layout(), currency) => :headings
    :unknown_headings(width) if @width <= width => :under_unknown_headings
    _ if @has_only_words() => :lot_or_unknown_headings
    else => :lot
  }
}

// Whether the row goes on with a table of these columns.
fn Row.belongs_under(self, layout: Layout, currency: Currency) -> Bool {
  @known.all(word => word is none)
    or @is_a_title(layout)
    or @has_a_fitting_figure(layout, currency)
    or @is_a_described_lot(layout)
}

// A title may be a known word, such as "Variety" or "Citrus".
fn Row.is_a_title(self, layout: Layout) -> Bool {
  heads_no_figures = @known[1..].all(word => word is none) or not @known.any(holds_figures)
  heads_no_figures and @has_blank_figures(layout)
}

// A year may be a heading, as in "2026 price", so it doesn't count.
fn Row.has_a_fitting_figure(self, layout: Layout, currency: Currency) -> Bool {
  any at, cell in @cells {
    column_at(layout, at) is some(column) and column.accepts(cell, currency) and not is_year(cell)
  }
}

// A lot whose figures are doubtful or missing, and whose known words only describe it. A blank
// first figure is a sign of one, since a column seldom lacks a heading.
fn Row.is_a_described_lot(self, layout: Layout) -> Bool {
  has_gap = layout.find_where(holds_figures) is some(at) and @cells.get(at) == ""
  has_amount = @cells[1..].any(cell => shape_of(cell) == :amount)

  // A known word stands where some other figure should.
  has_a_stray_word = any at, word in @known {
    word is not none and word != column_at(layout, at) and holds_figures(column_at(layout, at))
  }

  (has_gap or has_amount) and not (has_a_stray_word or @has_a_sure_heading())
}

// A word that can't describe a lot, as "Citrus" can its aroma and "Available" its stock.
fn Row.has_a_sure_heading(self) -> Bool {
  any at, word in @known {
    word is some(:name | :fact(_)) and @cells[at].lower_ascii() != "available"
  }
}

// One known word makes a row of words the headings. A row with numbers needs more, since a heading
// may be a number, but a lot may be described by notes.
fn Row.can_be_first_headings(self) -> Bool {
  words = @known.filter_map(word => word)
  if @has_only_words() { return not words.is_empty() }
  column_at(@known, 1) is not none
    or (words.size >= 2 and words.any(word => word is not :rating(_)))
}

// After its first cell, the row has words and no figure.
fn Row.has_only_words(self) -> Bool {
  rest = @cells[1..]
  rest.any(cell => not cell.is_empty()) and rest.all(cell => shape_of(cell) is :blank | :words)
}

// The columns that a lot's row is read by.
pub fn Row.layout_under(self, above: Above) -> Layout {
  if above is :headings(layout) { layout } else { @usual_layout() }
}

// Without headings, the cells are in the order of the page's own table.
fn Row.usual_layout(self) -> Layout {
  var layout: Layout = [Column.name]
  for fact in Fact.all { layout.push(Column.fact(fact)) }

  // A supplier's row may end in spare cells, which say nothing of the brewer's ratings.
  if @has_cells_beyond(layout) {
    for note in Note.all { layout.push(Column.rating(note)) }
  }

  layout[..min(@cells.size, layout.size)]
}

pub fn Row.has_cells_beyond(self, layout: Layout) -> Bool {
  @cells[min(layout.size, @cells.size)..].any(cell => not cell.is_empty())
}

// A cell that says "n/a" or the like isn't blank.
pub fn Row.has_blank_figures(self, layout: Layout) -> Bool {
  every at, cell in @cells { cell.is_empty() or not holds_figures(column_at(layout, at)) }
}

fn column_at(layout: Layout, at: Size) -> Column? { layout.get(at) else none }

fn holds_figures(column: Column?) -> Bool { column is some(:fact(_) | :rating(_)) }
