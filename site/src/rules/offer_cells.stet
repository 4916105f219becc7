// Reads one heading or one cell of a supplier's list.
import unicode
import ./hops { Alpha, Fact, Hundredths, Lot, Note, Oil, Price, Rating, Stock, Tenths }
import ./recipe { Currency }

pub type Column = name | fact(Fact) | rating(Note)

// The column that a heading's words name. They may include the unit that the page uses. One with
// another unit, such as "Stock (lb)", isn't recognized, so that pounds are never taken for kilos.
pub fn column_headed(heading: Str) -> Column? {
  var letters = ""
  for char in unicode.lower(heading).chars {
    if is_in_a_word(char) { letters.push_char(char) }
  }

  for note in Note.all {
    if letters == note.name.replace("_", "") { return :rating(note) }
  }

  match letters {
    "name" | "lot" | "hop" | "variety" | "lotname" | "lotno" | "lotnumber" | "hopname" =>
      Column.name
    "alpha" | "alphaacid" | "alphaacids" | "aa" | "α" | "αacid" => Column.fact(:alpha)
    "oil" | "totaloil" | "oilml100g" | "totaloilml100g" => Column.fact(:oil)
    "stock" | "stockkg" | "available" | "availablekg" | "qty" | "qtykg" => Column.fact(:stock)
    "price" | "pricekg" | "priceperkg" | "priceperkilo" | "costkg" => Column.fact(:price)
    else => none
  }
}

fn is_in_a_word(char: Char) -> Bool { char is 'a'..='z' | '0'..='9' | 'α' }

// A unit may also be a sign, as in "Price (€)", or in "Stock (#)" for pounds.
pub fn has_foreign_sign(heading: Str, fact: Fact, currency: Currency) -> Bool {
  var signs = ""
  for char in unicode.lower(heading).chars {
    if not is_in_a_word(char) and not "()[]/.,:*_-–—".contains("{char}") { signs.push_char(char) }
  }

  sign = unicode.trim(signs)
  not sign.is_empty() and match fact {
    :alpha | :oil => sign != "%"
    :stock => true
    :price => sign != currency.sign
  }
}

fn says_unknown(cell: Str) -> Bool {
  cell.lower_ascii() is "?" | "-" | "–" | "—" | "n/a" | "na" | "tbd" | "pending" | "unknown"
}

// What a cell looks like, whichever column it's in.
pub type Shape =
  | blank
  | words  // "Citrus" or "POA"
  | numbered_words  // "2026" or "5 kg bags", which may be a heading
  | amount  // "12", "11-13", "100 lb" or "n/a", which is meant as a figure even if it can't be read

pub fn shape_of(cell: Str) -> Shape {
  if cell.is_empty() { return :blank }
  var text: Text = cell
  for currency in Currency.all { text = without_unit(text, currency.sign) }
  if not says_unknown(cell) and text.bytes.first() is not some('0'..='9') { return :words }
  if is_year(cell) or cell.words().list().size > 2 { :numbered_words } else { :amount }
}

// Whether a cell begins with a crop's year, as a heading such as "2026 price" does.
pub fn is_year(cell: Str) -> Bool {
  digits = cell.bytes.find_where(byte => not byte.is_digit()) else cell.size
  cell.first_bytes(digits).to_int() is some(2010..=2049)
}

// Whether a cell's point stands where a mark for thousands would, as in "€1.200/kg".
pub fn may_group_thousands(cell: Str) -> Bool {
  (before, some(after)) = cell.cut('.') else return false
  whole = before.bytes.filter(byte => byte.is_digit())
  group = after.cut(',').0.bytes.count(byte => byte.is_digit())
  group == 3 and 1 <= whole.size <= 3 and whole[0] != '0'
}

pub data BadCell { reason: Text }

// Sets one of a lot's figures. A cell that's blank, or says as much, makes it unknown.
pub fn fill(edit lot: Lot, column: Column, cell: Str, currency: Currency) {
  match column {
    :name => {}
    :fact(:alpha) => lot.alpha = read_cell(
      cell,
      ["%"],
      "an alpha acid from 0.5 to 40%",
      n => Alpha.of(try Hundredths.from_float(n, :half_up)),
    )
    :fact(:oil) => lot.oil = read_cell(
      cell,
      ["ml/100g", "ml/100 g", "ml"],
      "an oil from 0.1 to 10 mL/100 g",
      n => Oil.of(try Hundredths.from_float(n, :half_up)),
    )
    :fact(:stock) => lot.stock =
      read_cell(cell, ["kg"], "a stock in kg", n => Stock.of(try Hundredths.from_float(n, :down)))
    :fact(:price) => lot.price = read_cell(
      cell,
      ["/kg", currency.sign],
      "a price in {currency.sign} per kg",
      n => Price.of(try Hundredths.from_float(n, :half_up)),
    )
    :rating(note) => lot.ratings[Int(note)] = read_cell(
      cell,
      [],
      "a rating from 0 to 5",
      n => Rating.of(try Tenths.from_float(n, :half_up)),
    )
  }
}

// Whether `fill` would take this cell as the column's figure. That goes by its unit and its range.
pub fn Column.accepts(self, cell: Str, currency: Currency) -> Bool {
  var lot = Lot { id: 0, name: "Any" }
  fill(edit lot, self, cell, currency) catch _ { return false }
  self != Column.name and not cell.is_empty()
}

fn read_cell<T: Owned>(cell: Str, units: [Str], wanted: Str, check: fn(F64) -> T?) -> T?
    fails BadCell {
  var text = cell.lower_ascii()
  if text.is_empty() or says_unknown(cell) { return none }
  for unit in units { text = without_unit(text, unit) }
  if text.cut_last(',').1 is some(after)
      and after.size == 3
      and after.parse_digits(10) is not none {
    fail BadCell {
      reason: "the comma in “{cell}” could mark thousands or decimals, so write it without one",
    }
  }

  if number_in(text) is some(number) and check(number) is some(figure) { return figure }
  fail BadCell { reason: "“{cell}” isn’t {wanted}" }
}

fn without_unit(text: Str, unit: Str) -> Text {
  unicode.trim(text.strip_suffix(unit) else (text.strip_prefix(unit) else text))
}

// Reads 12.4, 12,4 or 1,200.50.
fn number_in(text: Str) -> F64? {
  (whole, some(fraction)) = text.cut('.') else return text.replace(",", ".").to_float()
  digits = whole.replace(",", "")
  if whole.has(',') and digits.with_commas() != whole { return none }
  "{digits}.{fraction}".to_float()
}
