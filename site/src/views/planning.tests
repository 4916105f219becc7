// What the tests of Plan share. They open the example bench, as the brewer's own cases do.
import test_tabs { BrowserTab, css, open_tab }

pub const the_blend = "Sunfleck 40 + Tidewater 60"

pub fn use_plan(tab: BrowserTab, replacement: Str, pace: Str = "Taper") {
  tab.click("Stretch")
  tab.type("Changing to", replacement)
  tab.type("Batches to stretch over", "5")
  tab.click("Use this plan: {pace}")
}

pub fn open_plan(replacement: Str, pace: Str = "Taper") -> BrowserTab {
  tab = open_tab("/")
  use_plan(tab, replacement, pace: pace)
  tab
}

// These four edit the bench, and come back to Plan.
pub fn edit_recipe(tab: BrowserTab, field: Str, entry: Str) {
  tab.click("Recipe")
  tab.type(field, entry)
  tab.click("Plan")
}

pub fn edit_lot(tab: BrowserTab, name: Str, field: Str, entry: Str) {
  tab.click("Lots")
  tab.click("Edit {name}")
  tab.type(field, entry)
  tab.click("Save lot")
  tab.click("Plan")
}

pub fn remove_lot(tab: BrowserTab, name: Str) {
  tab.click("Lots")
  tab.click("Edit {name}")
  tab.click("Remove")
  tab.click("Plan")
}

// This gives what the paste's preview reported.
pub fn paste(tab: BrowserTab, rows: Str) -> List<Text> {
  tab.click("Lots")
  tab.click("Paste lots")
  tab.type("Rows", rows)
  problems = tab.texts(css(".problems li"))
  tab.click(css(".paste button.primary"))
  tab.click("Plan")
  problems
}

pub fn coverage_lines(tab: BrowserTab) -> List<Text> { tab.texts(css(".coverage > *")) }

// Each line has the lot, its kilograms, their cost and what's left.
pub fn order_lines(tab: BrowserTab) -> List<Text> {
  tab.texts(css(".order tr:has(.figure) td")).chunks(4).map(cells => cells.join(" | "))
}

// The total, the old hop that's used and left, the cost per liter and the largest step.
pub fn plan_totals(tab: BrowserTab) -> List<Text> { tab.texts(css(".order dd")) }
