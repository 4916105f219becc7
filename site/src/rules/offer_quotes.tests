// Ditto marks among quoted cells.
import ./bench { Bench, unsaved_id }
import ./fixtures { pale }
import ./hops { Hundredths, Lot }
import ./offer { Offer, read_offer }

fn offer_in(text: Str) -> Offer { read_offer(text, Bench(pale, [], [], next_id: 1)) }

fn lines_left_out(offer: Offer) -> List<Int> {
  offer.problems.filter_map(it => (try it.strip_prefix("Line ")).cut(' ').0.to_int())
}

// A supplier's remarks, in which each comma stands for the list's separator.
const remarks: List<Text> = [
  "", "NZ", "Citrus", `""`, `"NZ"`, `"a,b"`, `"a,"`, `"say ""hi"", twice"`, "\"two\nlines\"",
  "\"a,b\nPrice,3\"", "\"ends\n\"",
]

type Remark = Int where 0 <= it < remarks.size

// A row has five cells, so one with a ditto mark further on than that has none.
type Place = Int where 0 <= it < 12
data Row { before: Remark, after: Remark, dittos: [Place; 2], is_padded: Bool }
type Rows = List<Row> where it.size <= 8

test "a row with a ditto mark is reported by its line, and every other is read as its own" (
  rows: Rows,
) {
  (separator, line_break) = (each("\t", ",", ";", "|"), each("\n", "\r\n"))
  var text = "Lot,Origin,Stock,Price,Notes", lots = List<Lot>(), left_out = List<Int>()
  for at, row in rows {
    lot = Lot { id: unsaved_id, name: "No{at}", stock: Hundredths.units(at), price: 30 }
    var cells: List<Text> = [lot.name, remarks[row.before], "0.0{at}", "30", remarks[row.after]]
    for place in row.dittos {
      if place < cells.size {
        cells[place] = if row.is_padded { ` " ` } else { `"` }
      }
    }

    if row.dittos.any(place => place < cells.size) {
      left_out.push(text.lines().size + 1)
    } else {
      lots.push(lot)
    }

    text.add("\n{cells.join(",")}")
  }

  offer = offer_in(text.replace(",", separator).replace("\n", line_break))
  expect offer.lots == lots and lines_left_out(offer) == left_out
}
