// The figures that both Stretch and Plan give, where they agree and where they're meant to differ.
import test_tabs { BrowserTab, css, open_tab }
import ./editing { edit_lot, edit_recipe }
import ./pages { arithmetic }
import ./planning {
  choose_on_stretch, coverage_lines, open_plan, order_lines, plan_totals, the_blend,
}

with test_tabs

const card_step = "[data-pace=taper] dd:nth-of-type(1) button"
const card_cost = "[data-pace=taper] dd:nth-of-type(2) button"
const plan_cost = ".order dl div:nth-child(4) button"
const plan_step = ".order dl div:nth-child(5) button"

fn use_taper(tab: BrowserTab) { tab.click("Use this plan: Taper") }

test "batches that stop before they're off the old hop have a largest step on Plan alone" {
  tab = open_tab("/")
  edit_lot(tab, "Foxfire", "Stock, kg", "15")
  choose_on_stretch(tab, "Foxfire")
  stop = "It stops before batch 4: there isn’t enough Foxfire."
  expect tab.texts(css("[data-pace=taper] .shortfall")) == [stop]
  expect tab.texts(css("[data-pace=taper] dd"))[..2] == ["unknown", "$0.871"]

  use_taper(tab)
  expect coverage_lines(tab) == ["It covers 3 of 12 batches", "Foxfire takes batches 1–3.", stop]
  expect plan_totals(tab)[3..] == ["$0.871", "0.19 at batch 3"]
  expect order_lines(tab) == ["Foxfire | 13.648 kg | $491.33 | 1.352 kg"]
}

test "the cost per liter adds up batches on Stretch, and sheets on Plan" {
  tab = open_tab("/")
  edit_recipe(tab, "Currency sign", "€")
  choose_on_stretch(tab, the_blend)
  by_batch = arithmetic(tab, card_cost)
  expect by_batch[1]
    == "€1,638.18 + €1,655.79 + €1,673.44 + €1,691.06 + €1,708.75 + €1,726.31 = €10,093.53"
  expect by_batch.last() == "€10,093.53 ÷ 11,155.35 L = €0.905"

  use_taper(tab)
  by_sheet = arithmetic(tab, plan_cost)
  expect by_sheet[13]
    == "1 × €1,638.18 + 1 × €1,655.79 + 1 × €1,673.44 + 1 × €1,691.06 + 1 × €1,708.75 + "
      + "7 × €1,726.31 = €20,451.39"
  expect by_sheet.last() == "€20,451.39 ÷ 22,291.23 L = €0.917"
}

test "a missing price or rating is unknown in the same words on both" {
  tab = open_tab("/")
  for field in ["Price per kg", "Pine"] { edit_lot(tab, "Foxfire", field, "") }
  per_liter = "unknown ÷ 11,220.25 L = unknown"
  steps = List.filled(6, Text("a rating or an oil figure is missing = unknown"))
  choose_on_stretch(tab, "Foxfire")
  expect arithmetic(tab, card_cost).last() == per_liter and arithmetic(tab, card_step)[1..] == steps
  use_taper(tab)
  expect arithmetic(tab, plan_cost).last() == per_liter and arithmetic(tab, plan_step)[1..] == steps
}

test "a recipe with no hops keeps its plan, which takes no step, and has no cards on Stretch" {
  tab = open_plan(the_blend)
  for number in 1..=4 { edit_recipe(tab, "Grams of addition {number}", "0") }
  expect tab.texts(css(".brew-sheet h4")) == ["Batches 1–12"]
  expect tab.texts(css(".brew-sheet li")) == List.filled(4, "Nothing")
  expect plan_totals(tab) == ["$0.00", "0 kg", "38 kg", "$0.575", "unknown"]
  expect arithmetic(tab, plan_step) == ["unknown", "there are no hops = unknown"]
  tab.click("Stretch")
  expect tab.is_visible("Nothing on offer can be dosed yet. The Compare tab shows what’s missing.")
}
