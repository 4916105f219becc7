import test_tabs { BrowserTab, css }
import ../rules/fixtures { bold, mild }
import ../rules/hops { Lot }
import ./pages { arithmetic, fifth_bold, open_bench }

with test_tabs

fn open_stretch(lots: [Lot]) -> BrowserTab {
  tab = open_bench(lots)
  tab.click("Stretch")
  tab
}

fn totals(tab: BrowserTab, pace: Pace) -> List<Text> {
  tab.texts(css("[data-pace={pace.name}] dd"))
}

fn batch_column(tab: BrowserTab, number: Int) -> List<Text> {
  tab.texts(css(".batches td:nth-child({number})"))
}

test "the three plans are compared by their largest step, cost and stock" {
  tab = open_stretch([bold])
  expect tab.is_visible("Stretch the last 14 kg of Old") and tab.is_visible("over 4 batches")

  // Each plan comes to two batches of Old and three of Bold, which is $4,595 for 4,769 L.
  expect totals(tab, :sudden) == ["5.00", "$0.964", "14 kg", "10.5 kg"]
  expect totals(tab, :even) == ["2.50", "$0.964", "14 kg", "10.5 kg"]
  expect totals(tab, :taper) == ["1.00", "$0.964", "14 kg", "10.5 kg"]
  expect tab.count(css(".badge")) == 1 and tab.is_visible(css("[data-pace=taper] .badge"))
}

test "a chart draws its own plan" {
  tab = open_stretch([bold])
  expect tab.attribute(css("[data-pace=even] polyline"), "points")
    == "30.0,92.0 90.0,63.0 150.0,63.0 210.0,63.0 270.0,63.0 330.0,34.0"
  expect tab.attribute(css("[data-pace=taper] [data-batch='1']"), "height") == "41.6"
  expect tab.texts(css("[data-pace=taper] .level"))
    == ["0.00", "1.00", "2.00", "3.00", "4.00", "5.00"]
}

test "the table follows the candidate, the span and the plan that are chosen" {
  tab = open_stretch([bold, mild])
  expect batch_column(tab, 3).last() == "14,000 g"
  tab.type("Changing to", "Bold")
  expect batch_column(tab, 2) == ["5,600 g", "4,200 g", "2,800 g", "1,400 g", "0 g"]
  tab.type("Batches to stretch over", "3")
  tab.click("Show batches for Old stock first")
  expect batch_column(tab, 3) == ["0 g", "0 g", "3,500 g", "3,500 g"]
  expect batch_column(tab, 4) == ["0.00", "0.00", "5.00", "0.00"]
  expect batch_column(tab, 5) == ["0.00", "0.00", "5.00", "5.00"]
  expect batch_column(tab, 6) == ["66.00 L", "66.00 L", "33.00 L", "33.00 L"]
  expect batch_column(tab, 7) == ["$1.006", "$1.006", "$0.936", "$0.936"]
  tab.click("Go back to the suggested 4")
  expect tab.is_visible("over 4 batches")
}

test "a batch's grams open to what goes into each addition" {
  tab = open_stretch([bold])
  tab.click("700 g")
  expect tab.texts(css(".step")) == [
    "14,000 g × 4 ÷ 10 = 5,600 g",
    "(1,000 g − 800 g) × 10% ÷ 20% = 100 g",
    "(2,000 g − 1,600 g) × 10% ÷ 20% = 200 g",
    "(4,000 g − 3,200 g) × 2 mL/100 g ÷ 4 mL/100 g = 400 g",
  ]
  tab.click("Close")
  tab.click("4,200 g")
  expect tab.texts(css(".step"))[1] == "1,000 g × 4,200 g ÷ 7,000 g = 600 g"
}

test "a plan's totals open to their arithmetic" {
  tab = open_stretch([bold])
  expect arithmetic(tab, "[data-pace=even] dd:nth-of-type(1) button")[5]
    .starts_with("|4.00 − 4.00| + |5.00 − 3.50|")
  expect arithmetic(tab, "[data-pace=even] dd:nth-of-type(2) button")[3]
    == "$4,595.00 ÷ 4,769.00 L = $0.964"
  expect arithmetic(tab, "[data-pace=even] dd:nth-of-type(4) button")[2]
    == "20 kg − 10.5 kg = 9.5 kg"
}

test "a plan stops where a lot would run out, and says so" {
  tab = open_stretch([Lot { ..bold, stock: 5 }])
  tab.type("Batches to stretch over", "4")
  expect batch_column(tab, 3) == ["700 g", "1,400 g", "2,100 g"]
  expect tab.texts(css(".shortfall"))
    == [4, 3, 4].map(batch => "It stops before batch {batch}: there isn’t enough Bold.")
  expect tab.count(css(".badge")) == 0
}

test "there's no plan for a lot that can't be dosed" {
  tab = open_stretch([Lot { ..bold, oil: none }])
  expect tab.is_visible("Nothing on offer can be dosed yet. The Compare tab shows what’s missing.")
}
