// Plan's lists, worked by the keyboard without opening them.
import test_tabs { BrowserTab, css, open_tab }
import ./planning { coverage_lines, open_plan, plan_totals, the_blend }

with test_tabs

// A lot or a blend is given by its id in rules/example.stet.
fn step_to(tab: BrowserTab, list: Str, key: Str, wanted: Str) {
  tab.focus(list)
  for _ in 0..12 {
    if tab.value(list) == wanted { break }
    tab.press(key)
  }

  expect tab.value(list) == wanted
}

test "the arrow keys pass over the replacement, and swap with it only by stopping there" {
  tab = open_plan("Foxfire")
  stops = [
    ("down", "7", ["Foxfire", the_blend], "$5,177.09"),
    ("up", "2", ["Foxfire", "Tidewater"], "$5,283.97"),
  ]
  for (key, id, names, total) in stops {
    step_to(tab, "Fallback 1", key, id)
    tab.press("tab")
    expect coverage_lines(tab)[1..]
      == ["{names[0]} takes batches 1–6.", "{names[1]} takes batches 7–12."]
    expect plan_totals(tab)[0] == total
  }

  step_to(tab, "Fallback 1", "down", "6")
  tab.press("tab")
  expect tab.value("Replacement") == "2" and tab.value("Fallback 1") == "6"
  expect plan_totals(tab)[0] == "$5,644.41"
}
