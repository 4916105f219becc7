import test_tabs { css }
import ./editing { edit_lot, edit_recipe, remove_lot }
import ./pages { arithmetic }
import ./planning { coverage_lines, open_plan, order_lines, plan_totals, the_blend }

with test_tabs

test "the blend's plan is ordered for all 12 batches, or for just 3" {
  tab = open_plan(the_blend)
  expect coverage_lines(tab)[0] == "It covers 12 of 12 batches"
  expect order_lines(tab) == [
    "Sunfleck | 58.88 kg | $2,826.24 | 91.12 kg",
    "Tidewater | 88.308 kg | $2,649.24 | 131.692 kg",
  ]
  expect plan_totals(tab) == ["$5,475.48", "36.746 kg", "1.254 kg", "$0.917", "0.33 at batch 4"]
  edit_recipe(tab, "Batches to cover", "3")
  expect order_lines(tab)
    == ["Sunfleck | 6.202 kg | $297.70 | 143.798 kg", "Tidewater | 9.299 kg | $278.97 | 210.701 kg"]
  expect plan_totals(tab)[0] == "$576.67"
}

test "Foxfire lasts 6 batches, and the blend takes the rest as a fallback" {
  tab = open_plan("Foxfire")
  foxfire = "Foxfire | 47.757 kg | $1,719.25 | 7.243 kg"
  expect coverage_lines(tab) == [
    "It covers 6 of 12 batches",
    "Foxfire takes batches 1–6.",
    "It stops before batch 7: there isn’t enough Foxfire.",
  ]
  expect order_lines(tab) == [foxfire]
  tab.type("Fallback 1", the_blend)
  expect coverage_lines(tab) == [
    "It covers 12 of 12 batches",
    "Foxfire takes batches 1–6.",
    "{the_blend} takes batches 7–12.",
  ]
  expect order_lines(tab) == [
    foxfire,
    "Sunfleck | 37.182 kg | $1,784.74 | 112.818 kg",
    "Tidewater | 55.77 kg | $1,673.10 | 164.23 kg",
  ]
  expect plan_totals(tab) == ["$5,177.09", "36.746 kg", "1.254 kg", "$0.901", "2.36 at batch 7"]
}

test "a lot that bitters, is in a blend and is a fallback has one line and one stock" {
  tab = open_plan("Tidewater")
  edit_recipe(tab, "Batches to cover", "30")
  tab.type("Fallback 1", the_blend)
  tab.type("Fallback 2", "Sunfleck")
  tab.type("Bittering lot", "Sunfleck")
  expect coverage_lines(tab) == [
    "It covers 26 of 30 batches",
    "Tidewater takes batches 1–14.",
    "{the_blend} takes batch 15.",
    "Sunfleck takes batches 16–26.",
    "Sunfleck supplies every boil longer than 20 minutes.",
    "It stops before batch 27: there isn’t enough Sunfleck (the bittering lot).",
  ]
  expect order_lines(tab) == [
    "Sunfleck | 149.815 kg | $7,191.12 | 0.185 kg",
    "Tidewater | 219.05 kg | $6,571.50 | 0.95 kg",
  ]
  expect plan_totals(tab)[0] == "$13,762.62"
}

test "a bittering lot is ordered without an oil figure or a price, but not without a stock" {
  tab = open_plan(the_blend)
  tab.type("Bittering lot", "Quillon")
  expect order_lines(tab)[0] == "Quillon | 13.356 kg | $320.54 | 286.644 kg"
  expect plan_totals(tab)[0] == "$5,354.17" and plan_totals(tab)[3..] == ["$0.907", "unknown"]
  edit_lot(tab, "Quillon", "Price per kg", "")
  expect order_lines(tab)[0] == "Quillon | 13.356 kg | unknown | 286.644 kg"
  expect plan_totals(tab)[0] == "unknown" and plan_totals(tab)[3] == "unknown"
  expect arithmetic(tab, ".order dl div:nth-child(1) button")[1] == "13.356 kg × unknown = unknown"
  edit_lot(tab, "Quillon", "Stock, kg", "")
  expect coverage_lines(tab) == [
    "It covers 0 of 12 batches",
    "It stops before batch 1: the stock of Quillon (the bittering lot) is unknown.",
  ]
  expect order_lines(tab).is_empty() and tab.is_visible("There’s nothing to order.")
  expect plan_totals(tab) == ["$0.00", "0 kg", "38 kg"]
}

test "removing lots moves the fallback up and then ends the plan, and Undo brings it back" {
  tab = open_plan("Foxfire")
  tab.type("Fallback 1", the_blend)
  remove_lot(tab, "Foxfire")
  expect coverage_lines(tab)[1] == "{the_blend} takes batches 1–12."
  expect tab.value("Fallback 1") == "" and plan_totals(tab)[0] == "$5,475.48"
  remove_lot(tab, "Sunfleck")
  expect tab.is_visible("There’s no plan yet") and tab.has_text(css("main"), "To start one")
  for _ in 0..2 { tab.click("Undo") }
  expect plan_totals(tab)[0] == "$5,177.09"
}

test "every figure opens to arithmetic that ends in it" {
  tab = open_plan("Foxfire")
  in_line = [2, 3, 4].map(column => arithmetic(tab, ".order td:nth-child({column}) button"))
  expect in_line.map(lines => lines[0]) == ["47.757 kg", "$1,719.25", "7.243 kg"]
  expect in_line[0][6] == "1 × (1,141 + 1,426 + 3,802 + 7,273 g) = 13.642 kg"
  expect in_line[1][1] == "47.757 kg × $36.00 = $1,719.25"
  expect in_line[2][1] == "55 kg − 47.757 kg = 7.243 kg"

  tab.type("Fallback 1", the_blend)
  below = [1, 2, 3, 4, 5].map(place => arithmetic(tab, ".order dl div:nth-child({place}) button"))
  expect below.map(lines => lines[0]) == ["$5,177.09", "36.746 kg", "1.254 kg", "$0.901", "2.36"]
  expect below[0][4] == "$1,719.25 + $1,784.74 + $1,673.10 = $5,177.09"
  expect below[1][1] == "1 × (1,000 + 1,250 + 3,333 + 6,666 g) = 12.249 kg"
  expect below[2][1] == "38 kg − 36.746 kg = 1.254 kg"

  // A batch of the blend has 6.197 kg at $48 and 9.295 kg at $30, and 8.512 kg of that are dry
  // hops.
  expect below[3][13..15]
    == ["$297.46 + $278.85 + $1,150.00 = $1,726.31", "2,000 L − 144.02 L = 1,855.98 L"]
  expect below[3][15].contains("+ 6 × $1,726.31 =") and below[3][17].ends_with("= $0.901")
  expect below[4].size == 8 and below[4][7].ends_with("= 2.36")
}
