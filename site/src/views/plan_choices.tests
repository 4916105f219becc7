import test_tabs { css, open_tab }
import ./editing { edit_lot, edit_recipe, remove_lot }
import ./planning { coverage_lines, open_plan, plan_lists, shown_choices, the_blend, use_plan }

with test_tabs

test "each choice is saved, and is one step for Undo" {
  tab = open_plan("Foxfire", pace: "Even split")
  expect shown_choices(tab) == ["Foxfire", "None", "None", "Even split", "5 batches", "None"]
  expect tab.is_disabled("Fallback 2")
  changes: List<Text> = [
    "Tidewater",
    the_blend,
    "Sunfleck",
    "Old stock first",
    "12 batches",
    "Ironbark",
  ]
  for at, list in plan_lists {
    before = shown_choices(tab)
    tab.type(list, changes[at])
    tab.click("Undo")
    expect shown_choices(tab) == before
    tab.click("Redo")
  }

  tab.reload()
  tab.click("Plan")
  expect shown_choices(tab) == changes
}

test "fallbacks swap and move up, and a card replaces the whole plan" {
  tab = open_plan("Foxfire")
  tab.type("Fallback 1", "Sunfleck")
  tab.type("Fallback 2", "Tidewater")
  tab.type("Bittering lot", "Ironbark")
  tab.type("Replacement", "Tidewater")
  expect shown_choices(tab)
    == ["Tidewater", "Sunfleck", "Foxfire", "Taper", "5 batches", "Ironbark"]
  tab.type("Fallback 1", "None")
  expect shown_choices(tab) == ["Tidewater", "Foxfire", "None", "Taper", "5 batches", "Ironbark"]
  use_plan(tab, the_blend, pace: "Old stock first")
  expect shown_choices(tab) == [the_blend, "None", "None", "Old stock first", "5 batches", "None"]
}

test "Plan says when the bittering lot runs out, lacks alpha acid or is unused" {
  tab = open_plan(the_blend)
  tab.type("Bittering lot", "Ironbark")
  edit_lot(tab, "Ironbark", "Stock, kg", "2")
  expect coverage_lines(tab) == [
    "It covers 2 of 12 batches",
    "{the_blend} takes batches 1–2.",
    "Ironbark supplies every boil longer than 20 minutes.",
    "It stops before batch 3: there isn’t enough Ironbark (the bittering lot).",
  ]
  edit_lot(tab, "Ironbark", "Alpha acid, %", "")
  expect coverage_lines(tab) == [
    "It covers 0 of 12 batches",
    "It stops before batch 1: the alpha acid of Ironbark (the bittering lot) is unknown.",
  ]
  edit_recipe(tab, "Minutes of addition 1", "20")
  expect coverage_lines(tab) == [
    "It covers 12 of 12 batches",
    "{the_blend} takes batches 1–12.",
    "The bittering lot, Ironbark, is unused: there’s no boil longer than 20 minutes.",
  ]
}

test "both of a blend's lots are named if both are short" {
  tab = open_plan(the_blend)
  edit_lot(tab, "Sunfleck", "Stock, kg", "0")
  edit_lot(tab, "Tidewater", "Stock, kg", "")
  expect tab.texts(css(".coverage p")) == [
    "It stops before batch 1: there isn’t enough Sunfleck, and the stock of Tidewater is unknown.",
  ]
}

test "two tabs edit the one plan, and keep each other's changes" {
  tab = open_plan("Foxfire")
  other = open_tab("/")
  other.click("Plan")
  other.type("Fallback 1", "Sunfleck")
  tab.type("Bittering lot", "Ironbark")
  remove_lot(other, "Foxfire")
  tab.type("Pace", "Even split")
  expect shown_choices(tab) == ["Sunfleck", "None", "None", "Even split", "5 batches", "Ironbark"]
  expect shown_choices(other) == shown_choices(tab)
}

test "only a list that has a replacement offers the plan's others, to swap with" {
  tab = open_plan("Foxfire")
  tab.type("Fallback 1", "Tidewater")
  options = [1, 2, 3].map(place => tab.texts(css(".choices > :nth-child({place}) option")))
  expect options.map(names => names.count(name => name is "Foxfire" | "Tidewater")) == [2, 2, 0]
  expect options[2] == ["None", "Sunfleck", "Parson’s Gold", "Quillon", "Ironbark", the_blend]
}
