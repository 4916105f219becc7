// Tells a ditto mark from the quote that opens a cell. A CSV reader takes one for the other, and
// then swallows every row up to the next quote.
import csv { Separator }
import unicode

pub const ditto = `"`

// What lies before the next separator or line break. A quoted cell may be several pieces.
data Piece { text: Str, ending: Str }

// A ditto mark would hide the separators after it from the guess.
pub fn separator_of(text: Str) -> Separator {
  if text.has('\t') { return '\t' }
  others: List<Separator> = [',', ';', '|']
  for separator in others {
    quoted = quote_dittos(text, separator)
    if quoted != text and csv.guess_separator(quoted) == separator { return separator }
  }

  csv.guess_separator(text)
}

// Puts each ditto mark in quotes, so that it's read as a cell. Every line keeps its number.
pub fn quote_dittos(text: Str, separator: Separator) -> Text {
  pieces = pieces_of(text, separator)
  var quoted = "", first = 0
  while first < pieces.size {
    cell = pieces[first..=last_of_cell(pieces, first)]
    is_doubtful = may_have_a_ditto(cell)
    for piece in cell {
      quoted.add(if is_doubtful and not piece.text.is_blank() { `""""` } else { piece.text })
      quoted.add(piece.ending)
    }

    first += cell.size
  }

  quoted
}

fn pieces_of(text: Str, separator: Separator) -> List<Piece> {
  var pieces = List<Piece>(), start = 0
  for at, byte in text.bytes {
    if byte == separator or byte is '\r' | '\n' {
      pieces.push(Piece { text: text[start..at], ending: text[at..at + 1] })
      start = at + 1
    }
  }

  pieces.push(Piece { text: text[start..], ending: "" })
  pieces
}

fn Piece.is_ditto(self) -> Bool { unicode.trim(@text) == ditto }

fn Piece.ends_a_line(self) -> Bool { @ending is "\r" | "\n" }

// The piece that closes the quote which this one opens, or else this one.
fn last_of_cell(pieces: [Piece], first: Size) -> Size {
  opening = unicode.trim(pieces[first].text).strip_prefix(`"`) else return first
  for at in first..pieces.size {
    inside = if at == first { opening } else { unicode.trim(pieces[at].text) }
    undoubled = inside.replace(`""`, "")
    (_, some(after)) = undoubled.cut('"') else continue
    are_two_dittos = pieces[first].is_ditto() and pieces[at].is_ditto()
    return if after.is_empty() and not are_two_dittos { at } else { first }
  }

  first
}

// A closing quote that stands alone may be a ditto too, if a stray quote has run on over some rows.
fn may_have_a_ditto(cell: [Piece]) -> Bool {
  (inner, last) = (cell[..cell.size - 1], cell[cell.size - 1])
  spans_rows = inner.any(it => it.ends_a_line()) and inner.any(it => not it.ends_a_line())
  cell[0].is_ditto() or (last.is_ditto() and spans_rows)
}
