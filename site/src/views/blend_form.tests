import test_tabs { BrowserTab, css }
import ../rules/fixtures { bold, mild, pale }
import ../rules/hops { Lot }
import ./pages { column_names, fifth_bold, open_bench, row }

with test_tabs

fn start_blend(tab: BrowserTab, names: [Str]) {
  tab.click("Mix a blend")
  for name in names {
    tab.type("Lots to blend", name)
    tab.click(css("[role=option]", text: name))
  }
}

test "a blend is previewed as it's mixed, and gets a column" {
  tab = open_bench()
  start_blend(tab, ["Bold", "Mild"])
  tab.type("Share of Bold", "20")
  expect tab.texts(css(".share b")) == ["20%", "80%"]
  expect tab.texts(css(".preview dd")) == ["2.50", "82.50 L", "$1.044", "11", "62.9"]
  tab.click("Save blend")
  expect row(tab, "Dry hop")[2] == "1,000 + 4,000 g"
}

test "one lot isn't a blend, and nor is a repeat of another" {
  tab = open_bench(blends: [fifth_bold])
  start_blend(tab, ["Bold"])
  expect tab.is_disabled("Save blend")
  tab.click("Cancel")
  start_blend(tab, ["Mild", "Bold"])
  tab.type("Share of Mild", "80")
  expect tab.is_visible("That blend is already on the bench.") and tab.is_disabled("Save blend")
}

test "a blend can be changed and removed from its column" {
  tab = open_bench(blends: [fifth_bold])
  tab.click("Edit Bold 20 + Mild 80")
  tab.type("Share of Mild", "70")
  tab.click("Save blend")
  expect column_names(tab).size == 4
  tab.click("Edit Bold 30 + Mild 70")
  tab.click("Remove")
  expect column_names(tab) == ["Old", "Mild", "Bold"]
}

test "the closest aroma balances two lots that miss in opposite directions" {
  // The house hop's tropical rating is 2.
  over = Lot { ..pale.hop.lot(), id: 1, name: "Over", ratings: [4, 5, 2, 1, 1, 3] }
  under = Lot { ..pale.hop.lot(), id: 2, name: "Under", ratings: [4, 1, 2, 1, 1, 3] }
  tab = open_bench([over, under])
  start_blend(tab, ["Over", "Under"])
  tab.click("Find the closest aroma, in steps of 5%")
  expect tab.texts(css(".share b")) == ["25%", "75%"] and tab.texts(css(".preview dd"))[0] == "0.00"
}

test "even 1% of an untested lot makes a blend unknown" {
  tab = open_bench([Lot { ..bold, alpha: none }, mild])
  start_blend(tab, ["Bold", "Mild"])
  tab.type("Share of Bold", "1")
  expect tab.texts(css(".preview dd"))
    == ["unknown", "unknown", "unknown", "unknown", "Lab figure missing"]
}

test "a blend can't be saved once another tab has removed one of its lots" {
  tab = open_bench()
  start_blend(tab, ["Bold", "Mild"])
  other = test_tabs.open_tab("/")
  other.click("Edit Mild")
  other.click("Remove")
  expect tab.is_disabled("Save blend")
}

test "a lot that's in the blend isn't offered again" {
  tab = open_bench()
  start_blend(tab, ["Bold"])
  tab.type("Lots to blend", "ld")
  expect tab.texts(css("[role=option]")) == ["Mild"]
}

test "saving a blend untouched keeps another tab's change to it" {
  tabs = [open_bench(blends: [fifth_bold]), test_tabs.open_tab("/")]
  for tab in tabs { tab.click("Edit Bold 20 + Mild 80") }
  tabs[0].type("Share of Mild", "70")
  for tab in tabs { tab.click("Save blend") }
  expect column_names(tabs[1]).has("Bold 30 + Mild 70") and column_names(tabs[1]).size == 4
}
