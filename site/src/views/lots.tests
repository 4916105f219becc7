import test_tabs { BrowserTab, css }
import ../rules/fixtures { bold, mild }
import ../rules/hops { Lot, Note }
import ./pages { column_names, fifth_bold, open_bench, row }

with test_tabs

test "the table has every figure, and marks those that are missing" {
  tab = open_bench([Lot { ..bold, oil: none, stock: 25, ratings: [4, 5, 2, none, 0, 1] }])
  tab.click("Lots")
  expect tab.texts(css(".lots tbody td"))
    == ["Bold", "20%", "unknown", "25 kg", "$30.00", "4.0", "5.0", "2.0", "unknown", "0.0", "1.0"]
}

test "filling in a lab figure from its column lets a lot win, and blanking it takes that away" {
  tab = open_bench([bold, Lot { ..mild, oil: none }])
  for (oil, best) in [("1", "Mild"), ("", "Bold")] {
    tab.click("Edit Mild")
    tab.type("Oil, mL/100 g", oil)
    tab.click("Save lot")
    expect tab.is_visible("{best} is the best fit")
  }
}

test "a half-filled new lot is saved with its gaps unknown" {
  tab = open_bench([bold])
  tab.click("Lots")
  tab.click("Add a lot")
  expect tab.is_disabled("Save lot")
  tab.type("Name", " BOLD")
  expect tab.is_visible("Another lot has that name.") and tab.is_disabled("Save lot")
  tab.type("Name", "Fresh")
  tab.type("Alpha acid, %", "8")
  tab.click("Save lot")
  tab.click("Compare")
  expect column_names(tab) == ["Old", "Bold", "Fresh"]
  expect row(tab, "Boil 60 min")[2] == "1,250 g" and row(tab, "Dry hop")[2] == "unknown"
}

test "a figure that's out of range isn't saved, and Cancel forgets the draft" {
  tab = open_bench([bold])
  tab.click("Edit Bold")
  tab.type("Price per kg", "99")
  tab.type("Alpha acid, %", "0")
  tab.click("Save lot")
  tab.click("Cancel")
  expect tab.is_disabled("Undo")
  tab.click("Edit Bold")
  expect tab.value("Price per kg") == "30.00"
}

test "a lot takes its blends with it, and Undo brings them back" {
  tab = open_bench(blends: [fifth_bold])
  tab.click("Edit Mild")
  tab.click("Remove")
  expect tab.is_visible("Removed Mild and 1 blend that used it.")
  expect column_names(tab) == ["Old", "Bold"]
  tab.click("Undo")
  expect column_names(tab).size == 4
}

test "an empty bench says how to begin" {
  tab = open_bench()
  tab.click("Lots")
  tab.click("Remove all")
  expect tab.is_visible("0 lots on offer")
  tab.click("Compare")
  expect tab.is_visible("Paste the lots on offer to begin")
}

test "each field of the form is saved as its own figure" {
  tab = open_bench([bold])
  tab.click("Lots")
  tab.click("Edit Bold")
  for at, label in ["Alpha acid, %", "Oil, mL/100 g", "Stock, kg", "Price per kg"] {
    tab.type(label, "{at + 6}")
  }

  for at, note in Note.all { tab.type(note.label, "{at}") }
  tab.click("Save lot")
  expect tab.texts(css(".lots tbody td")).join(" ")
    == "Bold 6% 7 8 kg $9.00 0.0 1.0 2.0 3.0 4.0 5.0"
}

test "the table sorts by the figure whose heading is pressed" {
  tab = open_bench()
  tab.click("Lots")
  for (heading, lowest) in [("Price per kg", "Mild"), ("Stock", "Bold"), ("Alpha acid", "Mild")] {
    tab.click(heading)
    expect tab.texts(css(".lots .swatch")).first() == lowest
  }
}

test "two tabs that add a lot at the same time each keep theirs" {
  tabs = [open_bench([bold]), test_tabs.open_tab("/")]
  for at, tab in tabs {
    tab.click("Lots")
    tab.click("Add a lot")
    tab.type("Name", "Fresh {at}")
  }

  for tab in tabs { tab.click("Save lot") }
  for tab in tabs {
    expect tab.texts(css(".lots .swatch")) == ["Bold", "Fresh 0", "Fresh 1"]
  }

  tabs[0].click("Edit Fresh 0")
  tabs[0].click("Remove")
  expect tabs[1].texts(css(".lots .swatch")) == ["Bold", "Fresh 1"]
}

test "saving a rating doesn't bring back stock that another tab has written off" {
  (first, second) = (open_bench([bold]), test_tabs.open_tab("/"))
  first.click("Edit Bold")
  first.type("Citrus", "3")
  second.click("Edit Bold")
  second.type("Stock, kg", "4")
  second.click("Save lot")
  first.click("Save lot")
  expect row(first, "Stock")[1] == "4 kg" and row(first, "Batches covered")[1] == "1"
}

test "two tabs that edit different fields of a lot each keep theirs" {
  tabs = [open_bench([bold]), test_tabs.open_tab("/")]
  for tab in tabs { tab.click("Edit Bold") }
  var labels: List<Text> = ["Name", "Alpha acid, %", "Oil, mL/100 g", "Stock, kg", "Price per kg"]
  for note in Note.all { labels.push(note.label) }
  entries = ["Brash", "6", "", "8", "9", "0", "1", "", "3", "4", "5"]
  turn = each(0, 1)
  for at, label in labels { tabs[(at + turn) % 2].type(label, entries[at]) }
  for tab in tabs { tab.click("Save lot") }
  tabs[0].click("Lots")
  expect tabs[0].texts(css(".lots tbody td")).join(" ")
    == "Brash 6% unknown 8 kg $9.00 0.0 1.0 unknown 3.0 4.0 5.0"
}

fn saved_bag_size(tab: BrowserTab) -> Text {
  tab.click("Edit Bold")
  size = tab.value("Bag size, kg")
  tab.click("Cancel")
  size
}

test "a bag size is saved with its lot, and a blank clears it" {
  set_time_limit(120s)
  (entry, saved) = each(("0.01", "0.01"), ("4.99", "4.99"), ("1,000", "1000.00"), ("", ""))
  tab = open_bench([Lot { ..bold, bag_size: 5 }])
  tab.click("Edit Bold")
  tab.type("Bag size, kg", entry)
  tab.click("Save lot")
  tab.click("Undo")
  expect saved_bag_size(tab) == "5.00"
  tab.click("Redo")
  tab.reload()
  expect saved_bag_size(tab) == saved
}

test "any other bag size is refused with a message, and the lot keeps the one that it had" {
  set_time_limit(120s)
  message = "A bag size is from 0.01 to 1,000 kg, with up to two decimals."
  tab = open_bench([Lot { ..bold, bag_size: 5 }])
  for entry in ["0", "-5", "1000.01", "big", "4.999", "0.001"] {
    tab.click("Edit Bold")
    expect not tab.is_visible(message)
    tab.type("Bag size, kg", entry)
    tab.click("Save lot")
    expect tab.is_visible(message)
    tab.click("Cancel")
    expect saved_bag_size(tab) == "5.00" and tab.is_disabled("Undo")
  }
}

test "a new lot is sold by weight" {
  tab = open_bench([Lot { ..bold, bag_size: 5 }])
  tab.click("Lots")
  tab.click("Add a lot")
  expect tab.value("Bag size, kg") == ""
}

test "one tab's bag size and another's price are both kept, whichever saves first" {
  tabs = [open_bench([bold]), test_tabs.open_tab("/")]
  for tab in tabs { tab.click("Edit Bold") }
  turn = each(0, 1)
  tabs[turn].type("Bag size, kg", "5")
  tabs[1 - turn].type("Price per kg", "9")
  for tab in tabs { tab.click("Save lot") }
  expect saved_bag_size(tabs[0]) == "5.00" and row(tabs[0], "Price per kg")[1] == "$9.00"
}
