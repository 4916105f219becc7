import test_tabs { BrowserTab, css }
import ./editing { edit_lot, edit_recipe }
import ./planning { coverage_lines, open_plan, order_lines, plan_totals, the_blend }

with test_tabs

fn titles(tab: BrowserTab) -> List<Text> { tab.texts(css(".brew-sheet h4")) }

// Each addition on the sheet that starts with this batch.
fn weighed(tab: BrowserTab, first: Int) -> List<Text> {
  var found = List<Text>()
  for text in tab.texts(css("[data-first='{first}'] tr:has(li) :is(td:first-child, li)")) {
    is_addition = ["Boil", "Whirlpool", "Dry hop"].any(stage => text.starts_with(stage))
    if is_addition { found.push(text) } else { found[found.size - 1].add(", {text}") }
  }

  found
}

test "the batches after the taper share a sheet, which has nothing to open" {
  tab = open_plan(the_blend)
  expect titles(tab) == ["Batch 1", "Batch 2", "Batch 3", "Batch 4", "Batch 5", "Batches 6–12"]
  expect weighed(tab, 6) == [
    "Boil 60 min, 500 g Sunfleck, 750 g Tidewater",
    "Boil 10 min, 625 g Sunfleck, 938 g Tidewater",
    "Whirlpool 20 min, 1,667 g Sunfleck, 2,500 g Tidewater",
    "Dry hop, 3,405 g Sunfleck, 5,107 g Tidewater",
  ]
  expect tab.count(css(".brew-sheet button")) == 0
  tab.type("Bittering lot", "Quillon")
  for first in 1..=6 {
    expect weighed(tab, first)[0] == "Boil 60 min, 1,113 g Quillon"
  }
}

test "an even split that's bittered with Ironbark has two sheets" {
  tab = open_plan(the_blend, pace: "Even split")
  tab.type("Bittering lot", "Ironbark")
  expect titles(tab) == ["Batches 1–5", "Batches 6–12"]
  expect weighed(tab, 1) == [
    "Boil 60 min, 837 g Ironbark",
    "Boil 10 min, 844 g Lodestar, 274 g Sunfleck, 410 g Tidewater",
    "Whirlpool 20 min, 2,251 g Lodestar, 729 g Sunfleck, 1,094 g Tidewater",
    "Dry hop, 4,503 g Lodestar, 1,489 g Sunfleck, 2,233 g Tidewater",
  ]
  expect weighed(tab, 6)[0] == "Boil 60 min, 837 g Ironbark"
  expect order_lines(tab) == [
    "Ironbark | 10.044 kg | $291.28 | 169.956 kg",
    "Sunfleck | 52.339 kg | $2,512.27 | 97.661 kg",
    "Tidewater | 78.5 kg | $2,355.00 | 141.5 kg",
  ]
  expect plan_totals(tab) == ["$5,158.55", "37.99 kg", "0.01 kg", "$0.904", "1.05 at batch 6"]
}

test "a replacement that's passed over leaves the whole plan to its fallback" {
  tab = open_plan(the_blend)
  of_blend = tab.texts(css(".order, .brew-sheet"))
  tab.type("Replacement", "Foxfire")
  tab.type("Fallback 1", the_blend)
  expect tab.texts(css(".order, .brew-sheet")) != of_blend
  edit_lot(tab, "Foxfire", "Oil, mL/100 g", "")
  expect coverage_lines(tab) == [
    "It covers 12 of 12 batches",
    "{the_blend} takes batches 1–12.",
    "Foxfire is passed over for a missing lab figure: oil in Foxfire.",
  ]
  expect tab.texts(css(".order, .brew-sheet")) == of_blend and plan_totals(tab)[0] == "$5,475.48"
}

test "two dry hops keep their own rows, and so does an empty addition" {
  tab = open_plan("Foxfire")
  edit_recipe(tab, "Stage of addition 3", "Dry hop")
  edit_recipe(tab, "Grams of addition 2", "0")
  expect weighed(tab, 6) == [
    "Boil 60 min, 1,141 g Foxfire",
    "Boil 10 min, Nothing",
    "Dry hop, 3,637 g Foxfire",
    "Dry hop, 7,273 g Foxfire",
  ]
}
