import test_tabs { BrowserTab, css, open_tab }
import ./planning {
  coverage_lines, edit_lot, edit_recipe, open_plan, remove_lot, the_blend, use_plan,
}

with test_tabs

// A lot or a blend is given by its id in rules/example.stet.
fn shown_choices(tab: BrowserTab) -> List<Text> {
  labels = ["Replacement", "Fallback 1", "Fallback 2", "Pace", "Stretch over", "Bittering lot"]
  labels.map(label => tab.value(label))
}

test "each choice is saved, and is one step for Undo" {
  tab = open_plan("Foxfire", pace: "Even split")
  expect shown_choices(tab) == ["6", "", "", "even", "5", ""] and tab.is_disabled("Fallback 2")
  changes = [
    ("Replacement", "Tidewater"),
    ("Fallback 1", the_blend),
    ("Fallback 2", "Sunfleck"),
    ("Pace", "Old stock first"),
    ("Stretch over", "12 batches"),
    ("Bittering lot", "Ironbark"),
  ]
  for (field, entry) in changes {
    before = shown_choices(tab)
    tab.type(field, entry)
    tab.click("Undo")
    expect shown_choices(tab) == before
    tab.click("Redo")
  }

  tab.reload()
  tab.click("Plan")
  expect shown_choices(tab) == ["2", "7", "1", "sudden", "12", "5"]
}

test "fallbacks swap and move up, and a card replaces the whole plan" {
  tab = open_plan("Foxfire")
  tab.type("Fallback 1", "Sunfleck")
  tab.type("Fallback 2", "Tidewater")
  tab.type("Bittering lot", "Ironbark")
  tab.type("Replacement", "Tidewater")
  expect shown_choices(tab) == ["2", "1", "6", "taper", "5", "5"]
  tab.type("Fallback 1", "None")
  expect shown_choices(tab) == ["2", "6", "", "taper", "5", "5"]
  use_plan(tab, the_blend, pace: "Old stock first")
  expect shown_choices(tab) == ["7", "", "", "sudden", "5", ""]
}

test "Plan says when the bittering lot runs out, lacks alpha acid or is unused" {
  tab = open_plan(the_blend)
  tab.type("Bittering lot", "Ironbark")
  edit_lot(tab, "Ironbark", "Stock, kg", "2")
  expect coverage_lines(tab) == [
    "It covers 2 of 12 batches",
    "{the_blend} takes batches 1–2.",
    "Ironbark supplies every boil longer than 20 minutes.",
    "It stops before batch 3: there isn’t enough Ironbark (the bittering lot).",
  ]
  edit_lot(tab, "Ironbark", "Alpha acid, %", "")
  expect coverage_lines(tab) == [
    "It covers 0 of 12 batches",
    "It stops before batch 1: the alpha acid of Ironbark (the bittering lot) is unknown.",
  ]
  edit_recipe(tab, "Minutes of addition 1", "20")
  expect coverage_lines(tab) == [
    "It covers 12 of 12 batches",
    "{the_blend} takes batches 1–12.",
    "The bittering lot, Ironbark, is unused: there’s no boil longer than 20 minutes.",
  ]
}

test "both of a blend's lots are named if both are short" {
  tab = open_plan(the_blend)
  edit_lot(tab, "Sunfleck", "Stock, kg", "0")
  edit_lot(tab, "Tidewater", "Stock, kg", "")
  expect tab.texts(css(".coverage p")) == [
    "It stops before batch 1: there isn’t enough Sunfleck, and the stock of Tidewater is unknown.",
  ]
}

test "two tabs edit the one plan, and keep each other's changes" {
  tab = open_plan("Foxfire")
  other = open_tab("/")
  other.click("Plan")
  other.type("Fallback 1", "Sunfleck")
  tab.type("Bittering lot", "Ironbark")
  remove_lot(other, "Foxfire")
  tab.type("Pace", "Even split")
  expect shown_choices(tab) == ["1", "", "", "even", "5", "5"]
  expect shown_choices(other) == shown_choices(tab)
}
