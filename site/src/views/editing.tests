// How a page test edits the bench. Each edit comes back to the screen that it started from.
import test_tabs { BrowserTab, css }

fn on_screen(tab: BrowserTab, screen: Str, steps: fn()) {
  before = tab.texts(css(".masthead [aria-selected=true]"))[0]
  tab.click(screen)
  steps()
  tab.click(before)
}

pub fn edit_recipe(tab: BrowserTab, field: Str, entry: Str) {
  on_screen(tab, "Recipe", () => tab.type(field, entry))
}

pub fn edit_lot(tab: BrowserTab, name: Str, field: Str, entry: Str) {
  on_screen(tab, "Lots", () => {
    tab.click("Edit {name}")
    tab.type(field, entry)
    tab.click("Save lot")
  })
}

pub fn remove_lot(tab: BrowserTab, name: Str) {
  on_screen(tab, "Lots", () => {
    tab.click("Edit {name}")
    tab.click("Remove")
  })
}

// This starts on Compare or Lots, and leaves the dialog open.
pub fn preview(tab: BrowserTab, rows: Str) {
  tab.click("Paste lots")
  tab.type("Rows", rows)
}

pub fn reports(tab: BrowserTab) -> List<Text> { tab.texts(css(".problems li")) }

// Saves a paste, and gives what its preview reported.
pub fn paste(tab: BrowserTab, rows: Str) -> List<Text> {
  var reported = List<Text>()
  on_screen(tab, "Lots", () => {
    preview(tab, rows)
    reported = reports(tab)
    tab.click(css(".paste button.primary"))
  })

  reported
}
