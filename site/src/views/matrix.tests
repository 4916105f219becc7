import test_tabs { css, open_tab }
import ../rules/fixtures { bold, mild }
import ../rules/hops { Lot }
import ./pages { column_names, fifth_bold, open_bench, row }

with test_tabs

test "a first visit shows the example, with its untested lot left out" {
  tab = open_tab("/")
  expect tab.is_visible("Sunfleck 40 + Tidewater 60 is the best fit")
  expect column_names(tab).last() == "Quillon" and row(tab, "Score").last() == "Lab figure missing"
}

test "each lot and blend has a column, in order of score" {
  tab = open_bench(blends: [fifth_bold])
  expect tab.is_visible("Mild is the best fit")
  expect column_names(tab) == ["Old", "Mild", "Bold 20 + Mild 80", "Bold"]
  expect tab.texts(css(".matrix .rank")) == ["House", "No. 1", "No. 2", "No. 3"]
  expect tab.texts(css(".winner .name")) == ["Mild"]
  expect row(tab, "Score") == ["The target", "67.4", "62.9", "55.3"]
  expect row(tab, "Aroma difference") == ["0.00", "0.00", "2.50", "5.00"]
  expect row(tab, "Beer lost") == ["66.00 L", "132.00 L", "82.50 L", "33.00 L"]
  expect row(tab, "Cost per liter") == ["$1.006", "$1.164", "$1.044", "$0.936"]
  expect row(tab, "Batches covered") == ["2", "10", "11", "5"]
}

test "the doses differ, and the bitterness and oil don't" {
  tab = open_bench(blends: [fifth_bold])
  expect row(tab, "Boil 60 min") == ["1,000 g", "2,000 g", "250 + 1,000 g", "500 g"]
  expect row(tab, "Whirlpool 20 min") == ["2,000 g", "4,000 g", "500 + 2,000 g", "1,000 g"]
  expect row(tab, "Dry hop") == ["4,000 g", "8,000 g", "1,000 + 4,000 g", "2,000 g"]
  expect row(tab, "Bitterness") == List.filled(4, "32.8 IBU")
  expect row(tab, "Dry-hop oil") == List.filled(4, "80.0 mL")
}

test "a missing lab figure shows as unknown, and so does all that needs it" {
  tab = open_bench([Lot { ..mild, oil: none }, bold])
  expect tab.is_visible("Bold is the best fit")
  expect row(tab, "Alpha acid") == ["10%", "20%", "5%"]
  expect row(tab, "Oil, mL/100 g") == ["2", "4", "unknown"]
  expect row(tab, "Price per kg") == ["$20.00", "$30.00", "$15.00"]
  expect row(tab, "Stock") == ["14 kg", "20 kg", "140 kg"]
  expect row(tab, "Boil 60 min")[2] == "2,000 g" and row(tab, "Dry hop")[2] == "unknown"
  for criterion in Criterion.all { expect row(tab, criterion.label)[2] == "unknown" }
}

test "a column that isn't ranked says why" {
  sponge = Lot { ..mild, id: 4, alpha: 0.5, oil: 0.1, stock: 900 }
  tab = open_bench([Lot { ..mild, stock: 13 }, Lot { ..bold, price: none }, sponge])
  expect tab.is_visible("Nothing on offer can be ranked yet")
  expect row(tab, "Score")[1..] == ["Short of one batch", "Price missing", "Soaks up the batch"]
  expect row(tab, "Cost per liter")[2..] == ["unknown", "no beer left"]
}

test "a tie is called a tie" {
  tab = open_bench([mild, Lot { ..mild, id: 4, name: "Twin" }])
  expect tab.is_visible("Mild and Twin are tied") and tab.count(css(".winner")) == 0
}

test "candidates that tie share a number, and the next one skips it" {
  tab = open_bench([
    Lot { ..bold, id: 5, name: "Untested", oil: none },
    bold,
    mild,
    Lot { ..mild, id: 4, name: "Twin" },
  ])
  expect column_names(tab) == ["Old", "Mild", "Twin", "Bold", "Untested"]
  expect tab.texts(css(".matrix .rank")) == ["House", "No. 1", "No. 1", "No. 3", "Not ranked"]
}

test "the aroma shape is drawn from the candidate's levels, over the house beer's" {
  tab = open_bench([bold])

  // A level is 8 units, and the six notes go clockwise from the top.
  expect tab.attribute(css(".winner .shape"), "points")
    == "50.0,18.0 84.6,30.0 63.9,58.0 50.0,58.0 43.1,54.0 43.1,46.0"
  expect tab.attribute(css(".winner .target"), "points")
    == "50.0,18.0 63.9,42.0 63.9,58.0 50.0,58.0 43.1,54.0 29.2,38.0"
}

test "a figure that has the focus is never hidden behind the row headings" {
  tab = open_tab("/")
  tab.resize(each(390, 800), 800)
  tab.focus(css("tr[data-row='Beer lost'] td:last-child button"))
  for _ in 0..8 {
    tab.press("shift+tab")
    heading = tab.bounding_box(css("tr[data-row='Beer lost'] th"))
    expect tab.bounding_box(css(":focus")).x >= heading.x + heading.width
  }
}
