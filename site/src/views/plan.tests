import test_tabs { css, open_tab }
import ../rules/scale { Criterion }
import ./editing { edit_lot, edit_recipe }
import ./planning { coverage_lines, open_plan, the_blend }

with test_tabs

test "Plan says how to start, and a card on Stretch opens it" {
  tab = open_tab("/")
  tab.click("Plan")
  expect tab.is_visible("To start one, press “Use this plan” on one of the cards on Stretch.")
  tab.click("Go to Stretch")
  tab.click("Use this plan: Taper")
  expect tab.is_focused(css("h2", text: "The plan for Towpath Pale"))
  expect coverage_lines(tab) == ["It covers 12 of 12 batches", "{the_blend} takes batches 1–12."]
}

test "the coverage follows the recipe and the lots" {
  tab = open_plan("Foxfire")
  edit_recipe(tab, "Batches to cover", "1000")
  expect coverage_lines(tab) == [
    "It covers 6 of 1,000 batches",
    "Foxfire takes batches 1–6.",
    "It stops before batch 7: there isn’t enough Foxfire.",
  ]
  edit_recipe(tab, "Batches to cover", "1")
  expect coverage_lines(tab) == ["It covers 1 of 1 batch", "Foxfire takes batch 1."]
  edit_lot(tab, "Foxfire", "Alpha acid, %", "")
  expect coverage_lines(tab) == [
    "It covers 0 of 1 batch",
    "Foxfire is passed over for a missing lab figure: alpha acid in Foxfire.",
    "It stops before batch 1: no replacement can be dosed.",
  ]
}

test "restoring the example warns that the plan goes too" {
  tab = open_plan("Foxfire")
  tab.click("Recipe")
  tab.click("Restore the example")
  expect tab.screen().contains("with the example? Your plan goes too.")
  tab.click("Replace them")
  tab.click("Plan")
  expect tab.is_visible("There’s no plan yet")
}

test "Plan is the same after a weight makes Foxfire win, and after a reload" {
  tab = open_plan(the_blend)
  before = tab.screen()
  expect before.contains("$5,475.48")
  tab.click("Compare")
  tab.type("Weight on aroma", "100")
  expect tab.is_visible("Foxfire is the best fit")
  tab.reload()
  tab.click("Plan")
  expect tab.screen() == before.replace("[Undo]", "[Undo, disabled]")
}

test "no weight changes anything on Plan, even if Stretch was following the winner" {
  set_time_limit(120s)
  tab = open_tab("/")
  tab.click("Stretch")
  tab.click("Use this plan: Taper")
  tab.type("Bittering lot", "Ironbark")
  before = (tab.screen(), tab.texts(css("select")))
  for criterion in Criterion.all {
    for weight in ["100", "0"] {
      tab.click("Compare")
      tab.type("Weight on {criterion.noun}", weight)
      tab.click("Plan")
      expect (tab.screen(), tab.texts(css("select"))) == before
    }
  }
}

test "the plan follows an edit of its blend" {
  tab = open_plan(the_blend)
  tab.click("Compare")
  tab.click("Edit {the_blend}")
  tab.type("Share of Sunfleck", "50")
  tab.click("Save blend")
  tab.click("Plan")
  expect coverage_lines(tab)[1] == "Sunfleck 50 + Tidewater 50 takes batches 1–12."

  // Half and half has Lodestar's own oil, so they share its 8 kg of dry hops.
  expect tab.texts(css("[data-first='6'] li"))[6..] == ["4,000 g Sunfleck", "4,000 g Tidewater"]
}

test "the page survives random use with a plan" {
  set_time_limit(180s)
  tab = open_plan("Foxfire")
  tab.type("Fallback 1", the_blend)
  tab.type("Bittering lot", "Sunfleck")
  tab.run_random_steps(40)
}
