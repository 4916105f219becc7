import ./fixtures { bold, pale }
import ./recipe { Currency, Recipe }

const stocked = Bench(pale, [bold], [], next_id: 2)
const wren = Lot { id: unsaved_id, name: "Wren", alpha: 12.4, oil: 1.8, stock: 1200.5, price: 31 }

fn offer_in(text: Str) -> Offer { read_offer(text, stocked) }

fn no_figures_on(line: Int) -> Text { "Line {line} is left out: it has no figures or ratings." }

test "tabs, commas and semicolons are read, with or without headings and units" {
  for text in [
    "Wren\t12.4\t1.8\t1,200.5\t31",
    "\nWren, 12.4%, 1.8 mL/100g, 1200.5 kg, $31/kg\r\n,,\n",
    "Product;Alpha;Oil;Qty;Price\nWren;12,4;1,8;1200,5;31",
    "Price ($/kg)\tVariety\tTotal oil\tAA %\tStock (kg)\n31\tWren\t1.8\t12.4\t1200.509",
  ] {
    expect offer_in(text) == Offer { lots: [wren] }
  }
}

test "a figure that's blank or pending is unknown, and the rest stay in their columns" {
  expect offer_in("Wren\t12.4\t{each("", "?", "N/A", "pending")}\t1200.5\t31").lots
    == [Lot { ..wren, oil: none }]
}

test "a row with a doubtful cell is left out, and the others are kept" {
  cell = each("0", "41", "11-13", "-5", "1%2", "1,2.4", "NaN", "1e999", "high")
  offer = offer_in("Odd\t{cell}\nWren\t12.4\t1.8\t1200.5\t31")
  expect offer.lots == [wren]
  expect offer.problems == ["Line 1 is left out: “{cell}” isn’t an alpha acid from 0.5 to 40%."]
}

test "other units and currencies are never taken for the page's own" {
  offer = offer_in("Lot,Alpha,Stock (lb)\nWren,12.4,100")
  expect offer.lots[0].stock is none and offer.problems == ["Column 3, “Stock (lb)”, is ignored."]
  expect offer_in("Wren,12,2,100 lb").lots.is_empty()
    and offer_in("Wren,12,2,100,€9").lots.is_empty()
}

test "each kind of bad row gets one problem" {
  offer =
    offer_in(each("Wren\t12\t2\t1,200", ",12,2", "Wren 12 2", "Lot,Alpha\nWren,12,4", "\"Wren,12"))
  expect offer.lots.is_empty() and offer.problems.size == 1
}

test "a name that's listed twice is only read once" {
  offer = offer_in("Wren,12\nWREN,13")
  expect offer.lots.map(lot => lot.alpha) == [12] and offer.problems.size == 1
}

test "a lot that's on the bench is updated, and keeps what the list has no column for" {
  expect offer_in("Lot,Price,Oil\nbold,35,").lots == [Lot { ..bold, price: 35, oil: none }]
}

test "any lot's figures read back as they were written" (given: Lot) {
  lot = Lot { ..given, id: unsaved_id, name: "Wren", bag_size: none }
  facts = [lot.alpha?.text(), lot.oil?.text(), lot.stock?.text(), lot.price?.text()]
  cells = (facts + lot.ratings.map(rating => rating?.text())).map(cell => Text(cell else ""))
  expect offer_in("Wren\t{cells.join("\t")}")
    == if cells.all(cell => cell.is_empty()) {
      Offer { problems: [no_figures_on(1)] }
    } else {
      Offer { lots: [lot] }
    }
}

test "no text makes the reader panic" (text: Text) { _ = offer_in(text) }

test "a heading's unit counts even when it's only a sign" {
  offer = offer_in("Lot,α/β,Alpha,Stock (#),Price (€/kg)\nWren,2.5,12.4,100,31")
  expect offer.lots == [Lot { id: unsaved_id, name: "Wren", alpha: 12.4 }]
  expect offer.problems.size == 3
}

test "a figure's column is read just when its heading has the page's own unit, or none" {
  currency = Currency.all[each(0..3)]
  (open, close) = each((" (", ")"), (" – ", ""), ("* [", "]"))
  bench = Bench(Recipe { ..pale, currency }, [], [], next_id: 1)
  units = ["", "%", "kg", "$", "€", "£", "¥", "¢", "#", "‰", "lb", "фунт", "斤"]
  for (word, own) in [("Alpha", "%"), ("Oil", "%"), ("Stock", "kg"), ("Price", currency.sign)] {
    accepted = units.filter(unit => {
      offer = read_offer("Lot #\tCitrus\t{word}{open}{unit}{close}\nWren\t?\t5", bench)
      offer.lots != [Lot { id: unsaved_id, name: "Wren" }]
    })

    expect accepted == units.filter(it => it == "" or it == own or (word, it) == ("Price", "kg"))
  }
}

test "a price list's prices are never saved as alpha acid" {
  expect offer_in("Product,Price\nBold,35") == Offer { lots: [Lot { ..bold, price: 35 }] }
  expect offer_in("Lot,Price (lb)\nBold,14")
    == Offer { problems: ["Column 2, “Price (lb)”, is ignored.", no_figures_on(2)] }
  expect offer_in("Sorte;Preis;Menge\nBold;31;5").lots.is_empty()
}

test "a lot that's described as citrus and pine isn't taken for headings" {
  offer = offer_in("Lot,Alpha,Oil,Aroma 1,Aroma 2\nWren,12.4,1.8,Citrus,Pine\nBold,19,4,,")
  expect offer.lots == [Lot { ..wren, stock: none, price: none }, Lot { ..bold, alpha: 19 }]
}

// A heading, and what a supplier might put under it.
const supplier_columns: List<(Text, Text)> = [
  ("Alpha", "12.4"),
  ("Oil", "pending"),
  ("Available", "9"),
  ("Price", "7"),
  ("Citrus", "4"),
  ("Beta", "5"),
  ("Price (lb)", "3"),
  ("Aroma 1", "Floral"),
  ("Aroma 2", "Pine"),
  ("Status", "Available"),
]

type Pick = Int where 0 <= it < supplier_columns.size
type Picks = List<Pick> where 1 <= it.size <= 6

test "under headings, each figure comes from its own column and no other" (picks: Picks) {
  (corner, separator) = (each("Lot", "Product", ""), each("\t", ",", ";"))
  columns = Map.of(picks, at => supplier_columns[at])
  (headings, cells) = (columns.keys().join(separator), columns.values().join(separator))
  offer = offer_in("{corner}{separator}{headings}\nWren{separator}{cells}\nLark{separator}{cells}")

  var lot = Lot { id: unsaved_id, name: "Wren" }
  if columns.has("Alpha") { lot.alpha = 12.4 }
  if columns.has("Available") { lot.stock = 9 }
  if columns.has("Price") { lot.price = 7 }
  if columns.has("Citrus") { lot.ratings[0] = 4 }

  // The page knows the first five of the supplier's headings.
  if picks.any(at => at < 5) {
    expect offer.lots == [lot, Lot { ..lot, name: "Lark" }]
  } else {
    expect offer.lots.is_empty() and not offer.problems.is_empty()
  }
}

test "a heading may be a year, and a second table has headings of its own" {
  expect offer_in("Product,Price,2025\nBold,35,33").lots == [Lot { ..bold, price: 35 }]
  offer = offer_in("Lot,2025,Alpha\nWren,11,12.4\n\nPrice,Lot,Pine\n35,Bold,2")
  expect offer.lots == [
    Lot { id: unsaved_id, name: "Wren", alpha: 12.4 },
    Lot { ..bold, price: 35, ratings: [4, 5, 2, 1, 1, 2] },
  ]
}

test "1.200 kg in a list with decimal commas isn't read as 1.2 kg" {
  offer = offer_in("Lot;Alpha;Oil;Stock;Price\nWren;12,4;1,8;1.200;31")
  expect offer.lots.is_empty() and offer.problems.size == 1
}

type Kilos = Int where 0 <= it <= 100_000

test "in either style of writing numbers, an amount is read as it was meant or is reported" (
  kilos: Kilos,
) {
  (point, group) = each((".", ","), (",", "."))
  fraction = each("", "{point}0", "{point}000")
  amount = kilos.with_commas().replace(",", group) + fraction
  offer = offer_in("Wren\t12{point}4\t1{point}8\t{amount}\t{amount}")
  if offer.lots is [lot] {
    expect lot.stock?.units == kilos * 100 and lot.price?.units == kilos * 100
  } else {
    // A row that has only decimal points is never in doubt.
    expect offer.problems.size == 1 and (point == "," or amount.has(','))
  }
}

test "a comma after the price doesn't erase a rating" {
  expect offer_in("Bold,20,4,20,35,").lots == [Lot { ..bold, price: 35 }]
}

test "a list that says nothing of ratings leaves them, and the bag size, as they were" (
  given: Lot,
) {
  lot = Lot { ..given, id: bold.id, name: bold.name, ratings: bold.ratings }
  headings = each("", "Lot,Alpha,Oil,Stock,Price")
  spare = ",".repeat(each(0, 1, 9))
  facts = [lot.alpha?.text(), lot.oil?.text(), lot.stock?.text(), lot.price?.text()]
  row = "Bold,{facts.map(cell => Text(cell else "")).join(",")}"
  bagged = Bench(pale, [Lot { ..bold, bag_size: given.bag_size }], [], next_id: 2)
  offer = read_offer("{headings}{spare}\n{row}{spare}".replace(",", each(",", "\t")), bagged)
  expect offer
    == if facts.all(cell => cell is none) {
      Offer { problems: [no_figures_on(2)] }
    } else {
      Offer { lots: [lot] }
    }
}

test "one known heading is enough to begin a second table" {
  first = "Lot,Alpha,Stock\nLark,,Available\nWren,12.4,5\n"
  expect offer_in("{first}Product,Price\nBold,35").lots[1..] == [Lot { ..bold, price: 35 }]
  in_pounds = offer_in("{first}Lot,Price (lb)\nBold,14")
  expect in_pounds.lots == offer_in(first).lots and in_pounds.problems.last() == no_figures_on(5)
  expect offer_in(first).lots.map(lot => lot.alpha) == [12.4]
}

// These have figures under them, so a table that's read under another's headings saves something.
const more_columns: List<(Text, Text)> = [
  ("Stock", "8"),
  ("Stock (#)", "2"),
  ("Crop", "2026"),
  ("2026", "1"),
  ("2025 price", "6"),
  ("5 kg bags", "3"),
]

type WidePick = Int where 0 <= it < supplier_columns.size + more_columns.size
type WidePicks = List<WidePick> where it.size <= 4

// A table of two lots. It has the column `known`, at the given place among the others.
fn table_of(corner: Str, known: Pick, place: u8, others: WidePicks, names: [Str]) -> Text {
  var picks = List<Int>()
  for at in others { picks.push(at) }
  picks.insert(Int(place) % (others.size + 1), known)
  columns = Map.of(picks, at => (supplier_columns + more_columns)[at])
  rows = names.map(name => "{name},{columns.values().join(",")}\n")
  "{corner},{columns.keys().join(",")}\n{rows.join("")}"
}

test "a later table with a known heading is read as it would be alone" (
  upper: WidePicks,
  lower: WidePicks,
  place: u8,
) {
  first = table_of("Lot", each(0, 2), place, upper, ["Wren", "Lark"])
  second = table_of(each("Lot", "Product"), each(0..5), place, lower, ["Bold", "Tern"])
  alone = offer_in(second).lots
  expect alone.size == 2 and offer_in(first + second).lots == offer_in(first).lots + alone
}

test "a heading that begins with a number doesn't hide the known one beside it" {
  above = each("", "Lot,Available\n", "Lot,Crop,Price\n")
  second = each("Product,Available,5 kg bags\nBold,9,3", "Product,2026,Stock\nBold,3,9")
  expect offer_in(above + second).lots == [Lot { ..bold, stock: 9 }]
}

test "a lot that has a known word beside its figure, or in place of it, doesn't begin a table" {
  row = each("Lark,Oil,20", "Lark,Citrus,2000", "Lark,Citrus,11-13", "Lark,Available,", "Pine,,")
  offer = offer_in("Lot,Notes,Price\n{row}\nBold,,35")
  expect offer.lots.last() == Lot { ..bold, price: 35 }
  expect offer.lots.size + offer.problems.count(it => it.starts_with("Line 2 is left out")) == 2
}

test "a row that's read as headings is reported if it could be a lot" {
  offer = offer_in("Lot,Notes,Price\nLark,{each("Citrus", "Available")},{each("POA", "2026")}")
  expect offer.problems.has("Line 2 is read as headings. If it’s a lot, remove it.")
}

// Blanks are most of these, so that a drawn row often has nothing else.
const cell_texts: List<Text> = ["", " ", "\u{a0}", `""`, "n/a", "3"]

type CellPick = Int where 0 <= it < cell_texts.size
type CellPicks = List<CellPick> where 1 <= it.size <= 10

test "a row is reported and changes nothing just when its figures and ratings are all blank" (
  picks: CellPicks,
) {
  (name, separator) = (each("Bold", "Spring offer", "Variety"), each("\t", ",", ";"))
  cells = picks.map(at => cell_texts[at])
  labels = "Alpha,Oil,Stock,Price,Citrus,Tropical,Stone fruit,Floral,Herbal,Pine".split(',').list()
  (headings, remark) =
    each(("", ""), ("Lot,{labels[..cells.size].join(",")},Crop,Remarks", ",2027,see below"))
  row = "{name},{cells.join(",")}{remark}"
  offer = offer_in("{headings}\n{row}\nWren,12.4".replace(",", separator))

  below = Lot { id: unsaved_id, name: "Wren", alpha: 12.4 }
  left_out = offer.problems.filter(problem => problem.starts_with("Line"))
  if cells.has("n/a") or cells.has("3") {
    expect left_out.is_empty() and offer.lots.size == 2 and offer.lots[1] == below
    lot = offer.lots[0]
    are_unknown = [lot.alpha is none, lot.oil is none, lot.stock is none, lot.price is none]
      + lot.ratings.map(rating => rating is none)

    // With no headings, a row has columns for ratings only if it has a rating.
    is_rated = any at, cell in cells { at >= 4 and cell is "n/a" | "3" }
    width = if headings.is_empty() and not is_rated { min(cells.size, 4) } else { cells.size }
    expect lot.name == name and are_unknown[..width] == cells[..width].map(cell => cell != "3")
  } else {
    expect offer.lots == [below]
    expect left_out == [no_figures_on(2)]
  }
}

test "a variety's name doesn't count as a listing of the lot below it" {
  expect offer_in("Lot,Price\n\nBold,\nBold,35")
    == Offer { lots: [Lot { ..bold, price: 35 }], problems: [no_figures_on(3)] }
}

test "the limits that README.md gives for a paste are the reader's" {
  expect offer_in("Lot,Stock\nTotal,500").lots
    == [Lot { id: unsaved_id, name: "Total", stock: 500 }]
  expect offer_in("Wren,12.4,1.8,1,200").lots == [Lot { ..wren, stock: 1, price: 200 }]
  expect offer_in("Wren,12.4\nLark,9\t2").lots == [Lot { id: unsaved_id, name: "Lark,9", alpha: 2 }]
  expect offer_in("Lot,Price\nBold,35\nLot,Stock\nBold,9").lots == [Lot { ..bold, price: 35 }]
  expect offer_in("Lot,Crop,Price\nProduct,Stock,26\nBold,9,35").lots[1..]
    == [Lot { ..bold, price: 35 }]
}

test "a paste neither sets nor clears a bag size" {
  bagged = Bench(pale, [Lot { ..bold, bag_size: 5 }], [], next_id: 2)
  offer = read_offer("Name\tPrice\tBag size, kg\nBold\t50\t{each("", "20")}\nWren\t31\t20", bagged)
  expect offer.lots.map(lot => (lot.price, lot.bag_size)) == [(50, 5), (31, none)]
  expect offer.problems == ["Column 3, “Bag size, kg”, is ignored."]
}
