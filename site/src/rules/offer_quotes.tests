// Ditto marks among quoted cells.
import ./bench { Bench, unsaved_id }
import ./fixtures { pale }
import ./hops { Hundredths, Lot }
import ./offer { Offer, read_offer }

fn offer_in(text: Str) -> Offer { read_offer(text, Bench(pale, [], [], next_id: 1)) }

fn lines_left_out(offer: Offer) -> List<Int> {
  offer.problems.filter_map(it => (try it.strip_prefix("Line ")).cut(' ').0.to_int())
}

// A supplier's remarks, in which each comma stands for the list's separator.
const remarks: List<Text> = [
  "", "NZ", "Citrus", `""`, `"NZ"`, `"a,b"`, `"a,"`, `"say ""hi"", twice"`, "\"two\nlines\"",
  "\"a,b\nPrice,3\"", "\"ends\n\"",
]

type Remark = Int where 0 <= it < remarks.size

// A row has five cells, so one with a ditto mark further on than that has none.
type Place = Int where 0 <= it < 12
data Row { before: Remark, after: Remark, dittos: [Place; 2], is_padded: Bool }
type Rows = List<Row> where it.size <= 8

test "a row with a ditto mark is reported by its line, and every other is read as its own" (
  rows: Rows,
) {
  (separator, line_break) = (each("\t", ",", ";", "|"), each("\n", "\r\n"))
  var text = "Lot,Origin,Stock,Price,Notes", lots = List<Lot>(), left_out = List<Int>()
  for at, row in rows {
    lot = Lot { id: unsaved_id, name: "No{at}", stock: Hundredths.units(at), price: 30 }
    var cells: List<Text> = [lot.name, remarks[row.before], "0.0{at}", "30", remarks[row.after]]
    for place in row.dittos {
      if place < cells.size {
        cells[place] = if row.is_padded { ` " ` } else { `"` }
      }
    }

    if row.dittos.any(place => place < cells.size) {
      left_out.push(text.lines().size + 1)
    } else {
      lots.push(lot)
    }

    text.add("\n{cells.join(",")}")
  }

  offer = offer_in(text.replace(",", separator).replace("\n", line_break))
  expect offer.lots == lots and lines_left_out(offer) == left_out
}

fn names_in(offer: Offer) -> List<Text> { offer.lots.map(lot => Text(lot.name)) }

test "a list with no headings is read around its ditto marks" {
  rows = ["Wren,12,2,9,30", `Lark,",",",31`, `Tern,9,",8,"`, "Rook,8,1,7,32"]
  (first, separator) = (each(0..3), each("\t", ",", ";", "|"))
  offer = offer_in((rows[first..] + rows[..first]).join("\n").replace(",", separator))
  expect names_in(offer).sorted() == ["Rook", "Wren"] and offer.problems.size == 2
}

test "headings with a ditto mark are reported, and the rows below keep to them" {
  offer = offer_in("{each("\n", "Lot,Alpha,Oil\n")}Lot,\",Price\nWren,9,3")
  expect offer.lots == [Lot { id: unsaved_id, name: "Wren", price: 3 }]
  expect lines_left_out(offer) == [2]
}

test "a quoted cell that can't be told from ditto marks is left out, on all of its lines" {
  cell = each(`""""`, `","`, `", x"`, "\"\nx\"", "\"\nTern,x,5\nx\"", "\"x,5\nTern,\"")
  offer = offer_in("Lot,Notes,Price,Stock\nLark,{cell},37,9\nWren,x,30,8")
  expect names_in(offer) == ["Wren"]
  expect lines_left_out(offer) == List.filled_by(cell.lines().size, at => 2 + at)
}

test "two lone quotes are ditto marks, and the lines between them are rows" {
  offer = offer_in("Lot,Price\nLark,\"\nTern,5\n\"")
  expect names_in(offer) == ["Tern"] and lines_left_out(offer) == [2, 4]
}

type Mark = quote | comma | line_break | space | word | figure

test "text with no lone quote is passed on as it is, and any text keeps its lines" (
  marks: List<Mark>,
) {
  text = marks.map(mark => Text([`"`, ",", "\n", " ", "é", "3"][Int(mark)])).join("")
  quoted = quote_dittos(text, ',')
  expect quoted.lines().size == text.lines().size
  if not text.replace("\n", ",").split(',').list().any(cell => cell.trim() == ditto) {
    expect quoted == text
  }

  _ = offer_in(text)
}
