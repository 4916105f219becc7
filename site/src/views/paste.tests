import test_tabs { css }
import ../rules/fixtures { bold }
import ./pages { column_names, fifth_bold, open_bench, row }

with test_tabs

test "pasted rows are previewed with their problems, and then become columns" {
  tab = open_bench([bold])
  tab.click("Paste lots")
  expect tab.is_disabled("Save 0 lots")
  tab.type("Rows", "Mild,5,1,140,15,4,2,2,1,1,3\nOdd,5,99\nbold,20,4,40")
  expect tab.texts(css(".problems li"))
    == ["Line 2 is left out: “99” isn’t an oil from 0.1 to 10 mL/100 g."]
  expect tab.texts(css(".lots tbody td:first-child")) == ["Mild new", "Bold update"]
  tab.click("Save 2 lots")
  expect column_names(tab) == ["Old", "Bold", "Mild"]
  expect row(tab, "Batches covered") == ["2", "11", "10"]
}

test "pasting the same list twice adds its lots once, and keeps the blends" {
  tab = open_bench(blends: [fifth_bold])
  for _ in 0..2 {
    tab.click("Paste lots")
    tab.click("Try a sample")
    tab.click("Save 2 lots")
    expect column_names(tab).size == 6 and column_names(tab).last() == "Copper Wren"
  }
}

test "a paste that's canceled changes nothing" {
  tab = open_bench()
  tab.click("Paste lots")
  tab.click("Try a sample")
  tab.click("Cancel")
  expect column_names(tab) == ["Old", "Mild", "Bold"] and tab.is_disabled("Undo")
}
