// What the tests of Plan share. They open the example bench, as the brewer's own cases do.
import test_tabs { BrowserTab, css, open_tab }

pub const the_blend = "Sunfleck 40 + Tidewater 60"

pub fn choose_on_stretch(tab: BrowserTab, replacement: Str) {
  tab.click("Stretch")
  tab.type("Changing to", replacement)
  tab.type("Batches to stretch over", "5")
}

pub fn use_plan(tab: BrowserTab, replacement: Str, pace: Str = "Taper") {
  choose_on_stretch(tab, replacement)
  tab.click("Use this plan: {pace}")
}

pub fn open_plan(replacement: Str, pace: Str = "Taper") -> BrowserTab {
  tab = open_tab("/")
  use_plan(tab, replacement, pace: pace)
  tab
}

pub const plan_lists: List<Text> = [
  "Replacement", "Fallback 1", "Fallback 2", "Pace", "Stretch over", "Bittering lot",
]

// The option that each of those lists shows.
pub fn shown_choices(tab: BrowserTab) -> List<Text> { tab.texts(css(".choices option:checked")) }

pub fn shown_in(tab: BrowserTab, list: Str) -> Text {
  shown_choices(tab)[plan_lists.find(list) else panic("Plan has no such list")]
}

pub fn coverage_lines(tab: BrowserTab) -> List<Text> { tab.texts(css(".coverage > *")) }

// Each line has the lot, its kilograms, their cost and what's left.
pub fn order_lines(tab: BrowserTab) -> List<Text> {
  tab.texts(css(".order tr:has(.figure) td")).chunks(4).map(cells => cells.join(" | "))
}

// The total, the old hop that's used and left, the cost per liter and the largest step.
pub fn plan_totals(tab: BrowserTab) -> List<Text> { tab.texts(css(".order dd")) }
