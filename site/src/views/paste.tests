import test_tabs { BrowserTab, css, open_tab }
import ../rules/fixtures { bold }
import ./editing { paste, preview, reports }
import ./pages { column_names, fifth_bold, open_bench, row }
import ./planning { open_plan, plan_totals, the_blend }

with test_tabs

test "pasted rows are previewed with their problems, and then become columns" {
  tab = open_bench([bold])
  tab.click("Paste lots")
  expect tab.is_disabled("Save 0 lots")
  tab.type("Rows", "Mild,5,1,140,15,4,2,2,1,1,3\nOdd,5,99\nbold,20,4,40")
  expect reports(tab) == ["Line 2 is left out: “99” isn’t an oil from 0.1 to 10 mL/100 g."]
  expect tab.texts(css(".lots tbody td:first-child")) == ["Mild new", "Bold update"]
  tab.click("Save 2 lots")
  expect column_names(tab) == ["Old", "Bold", "Mild"]
  expect row(tab, "Batches covered") == ["2", "11", "10"]
}

test "pasting the same list twice adds its lots once, and keeps the blends" {
  tab = open_bench(blends: [fifth_bold])
  for _ in 0..2 {
    tab.click("Paste lots")
    tab.click("Try a sample")
    tab.click("Save 2 lots")
    expect column_names(tab).size == 6 and column_names(tab).last() == "Copper Wren"
  }
}

test "a paste that's canceled changes nothing" {
  tab = open_bench()
  tab.click("Paste lots")
  tab.click("Try a sample")
  tab.click("Cancel")
  expect column_names(tab) == ["Old", "Mild", "Bold"] and tab.is_disabled("Undo")
}

fn open_lots() -> BrowserTab {
  tab = open_tab("/")
  tab.click("Lots")
  tab
}

// A lot's alpha acid, oil, stock and price, from the Lots table.
fn facts(tab: BrowserTab, name: Str) -> List<Text>? {
  cells = tab.texts(css(".lots tbody td"))
  at = try cells.find_where(cell => cell == name)
  cells[at + 1..at + 5]
}

test "a title isn't saved as a lot, and a variety's name doesn't wipe one" {
  tab = open_lots()
  lines = [
    "Spring offer 2027,,,,",
    "Lot,Alpha,Oil,Stock,Price",
    "Sunfleck,,,,",
    "SF-101,13,2.5,80,47",
  ]
  preview(tab, lines.join("\n"))
  expect tab.texts(css(".paste tbody td:first-child")) == ["SF-101 new"]
  expect reports(tab) == [
    "Line 1 is left out: it has no figures or ratings.",
    "Line 3 is left out: it has no figures or ratings.",
  ]
  tab.click("Save 1 lot")
  expect facts(tab, "Sunfleck") == ["13.8%", "2.6", "150 kg", "$48.00"]
}

test "a remark isn't a figure, but a lone stock or “pending” is" {
  tab = open_lots()
  lines = [
    "Lot,Alpha,Oil,Stock,Price,Remarks",
    "Ironbark,,,,,see below",
    "Foxfire,,,60,,",
    "Umber,pending,,,,",
  ]
  preview(tab, lines.join("\n"))
  expect reports(tab)
    == ["Column 6, “Remarks”, is ignored.", "Line 2 is left out: it has no figures or ratings."]
  tab.click("Save 2 lots")
  expect facts(tab, "Ironbark") == ["16.5%", "3.1", "180 kg", "$29.00"]
  expect facts(tab, "Foxfire") == ["unknown", "unknown", "60 kg", "unknown"]
  expect facts(tab, "Umber") == List.filled(4, "unknown")
}

test "a paste says that it was saved only if the browser had room" {
  is_full = each(true, false)
  tab = open_lots()
  preview(tab, "Citrine,12,2,100,14\nUmber,9,1.5,200,20")
  tab.set_storage_full(is_full)
  tab.click("Save 2 lots")
  expect tab.texts(css(".lots .swatch"))[6..] == ["Citrine", "Umber"]
  expect tab.has_text(css("body"), "couldn't be saved") == is_full
  expect tab.is_visible("Saved 2 lots.") == not is_full
}

test "pasting again after a failed save says that it's saved only once it is" {
  tab = open_bench()
  for is_full in [true, true, false] {
    tab.set_storage_full(is_full)
    preview(tab, "Citrine,12")
    tab.click("Save 1 lot")
    expect tab.stored(:local, "bench")?.contains("Citrine") == not is_full
    expect tab.is_visible("Saved 1 lot.") == not is_full
    tab.click("Recipe")
    expect tab.has_text(css("main"), "Changes are saved") == not is_full
    tab.click("Compare")
  }
}

test "a second table's figures are saved under its own headings" {
  tab = open_plan(the_blend)
  expect paste(
    tab,
    "Variety,Crop,Price\nSunfleck,2026,48\n\nProduct,Stock,Crop\nTidewater,210,2026",
  ) == ["Column 2, “Crop”, is ignored.", "Column 3, “Crop”, is ignored."]
  expect plan_totals(tab)[0] == "$5,475.48"
  _ = paste(tab, "Lot,Origin,Alpha\nSunfleck,NZ,13.8\nProduct,Price,Crop\nTidewater,31,26")
  expect plan_totals(tab)[0] == "$5,563.79"
  tab.click("Lots")
  expect facts(tab, "Tidewater") == ["9.2%", "1.4", "210 kg", "$31.00"]
}

test "a second table's pounds aren't saved as kilos" {
  tab = open_lots()
  expect paste(tab, "Lot,Stock\nSunfleck,140\nProduct,Stock (#)\nFoxfire,121")
    == ["Column 2, “Stock (#)”, is ignored.", "Line 4 is left out: it has no figures or ratings."]
  expect facts(tab, "Sunfleck") == ["13.8%", "2.6", "140 kg", "$48.00"]
  expect facts(tab, "Foxfire") == ["12.1%", "2.2", "55 kg", "$36.00"]
}

test "rows with ditto marks are reported, and the rows around them are saved" {
  rows = [
    ("Lot", "Origin", "Alpha,Oil,Stock,Price"),
    ("Sunfleck", "NZ", "13.8,2.6,150,49"),
    ("Tidewater", `"`, "9.2,1.4,220,31"),
    ("Ironbark", `"`, "16.5,3.1,180,28"),
    ("Foxfire", "US", "12.1,2.2,60,37"),
  ]
  (separator, is_origin_last) = each(("\t", false), (",", false), ("\t", true))
  lines = rows.map(((name, origin, figures)) => {
    if is_origin_last { "{name},{figures},{origin}" } else { "{name},{origin},{figures}" }
  })

  tab = open_lots()
  problems = paste(tab, lines.join("\n").replace(",", separator))
  expect problems[1..].map(it => Text(it.cut(':').0))
    == ["Line 3 is left out", "Line 4 is left out"]
  expect facts(tab, "Sunfleck") == ["13.8%", "2.6", "150 kg", "$49.00"]
  expect facts(tab, "Tidewater") == ["9.2%", "1.4", "220 kg", "$30.00"]
  expect facts(tab, "Ironbark") == ["16.5%", "3.1", "180 kg", "$29.00"]
  expect facts(tab, "Foxfire") == ["12.1%", "2.2", "60 kg", "$37.00"]
}

test "a quoted cell may run over two lines" {
  tab = open_lots()
  expect paste(tab, "Lot,Notes,Price\nFoxfire,\"two\nlines\",37\nIronbark,x,30")
    == ["Column 2, “Notes”, is ignored."]
  expect facts(tab, "Foxfire")?.last() == "$37.00" and facts(tab, "Ironbark")?.last() == "$30.00"
}

test "a list with every kind of row is read and reported in order" {
  tab = open_lots()
  lines = [
    "Spring offer,,,",
    "Lot,Aroma,Alpha,Price",
    "Wren,Citrus,12,30",
    "Lark,Citrus,11-13,POA",
    `Tern,",9,25`,
    "Rook,Pine,pending,22",
    "Product,Stock,2026 crop",
    "Foxfire,70,yes",
    "Wren,40,yes",
  ]
  preview(tab, lines.join("\n"))
  expect tab.texts(css(".paste tbody td")).chunks(11).map(cells => cells[..5].join(" | ")) == [
    "Wren new | 12% | unknown | unknown | $30.00",
    "Rook new | unknown | unknown | unknown | $22.00",
    "Foxfire update | 12.1% | 2.2 | 70 kg | $36.00",
  ]
  expect reports(tab) == [
    "Line 1 is left out: it has no figures or ratings.",
    "Column 2, “Aroma”, is ignored.",
    "Line 4 is left out: “11-13” isn’t an alpha acid from 0.5 to 40%.",
    `Line 5 is left out: a lone " may be a ditto mark, so write that cell out.`,
    "Column 3, “2026 crop”, is ignored.",
    "Line 9 is left out: Wren is listed twice, and each lot needs its own name.",
  ]
}
