// Plan's lists, worked by the keyboard without opening them.
import json
import test_tabs { BrowserTab, open_tab, wait }
import ../rules/bench { Bench }
import ./editing { remove_lot }
import ./planning {
  coverage_lines, open_plan, plan_lists, plan_totals, shown_choices, shown_in, the_blend,
}

with test_tabs

fn step_to(tab: BrowserTab, list: Str, key: Str, wanted: Str) {
  tab.focus(list)
  for _ in 0..12 {
    if shown_in(tab, list) == wanted { break }
    tab.press(key)
  }

  expect shown_in(tab, list) == wanted
}

test "the arrow keys pass over the replacement, and swap with it only by stopping there" {
  tab = open_plan("Foxfire")
  stops = [("down", the_blend, "$5,177.09"), ("up", "Tidewater", "$5,283.97")]
  for (key, name, total) in stops {
    step_to(tab, "Fallback 1", key, name)
    tab.press("tab")
    expect coverage_lines(tab)[1..] == ["Foxfire takes batches 1–6.", "{name} takes batches 7–12."]
    expect plan_totals(tab)[0] == total
  }

  step_to(tab, "Fallback 1", "down", "Foxfire")
  tab.press("tab")
  expect shown_choices(tab)[..2] == ["Tidewater", "Foxfire"]
  expect plan_totals(tab)[0] == "$5,644.41"
}

fn saved(tab: BrowserTab) -> Text? { tab.stored(:local, "bench") }

fn saved_replacements(tab: BrowserTab) -> List<Text>? {
  lineup = try json.try_decode<Bench>(try saved(tab))?.lineup()
  lineup.replacements.map(it => it.name)
}

fn shown(tab: BrowserTab) -> List<Text> { shown_choices(tab) + plan_totals(tab) }

fn open_full_plan() -> BrowserTab {
  tab = open_plan("Foxfire")
  tab.type("Fallback 1", "Tidewater")
  tab.type("Fallback 2", "Ironbark")
  tab
}

test "any way through a list ends as picking its last choice does, and is one step for Undo" {
  set_time_limit(120s)
  list = plan_lists[each(0..plan_lists.size)]
  tab = open_full_plan()
  before = saved(tab)
  for route in ["home down down down", "end up up up up", "up up up down", "f t i s e n end"] {
    tab.focus(list)
    for key in route.words() { tab.press(key) }
    (choice, on_stopping) = (shown_in(tab, list), shown(tab))
    tab.press("tab")
    by_keys = saved(tab)
    expect shown(tab) == on_stopping or choice == "None"  // Then a later fallback moves up.
    if by_keys != before { tab.click("Undo") }
    expect saved(tab) == before

    tab.type(list, choice)
    expect saved(tab) == by_keys
    if by_keys != before { tab.click("Undo") }
  }
}

test "a choice that a key has reached is shown at once, and saved however the list is left" {
  tab = open_plan("Foxfire")
  before = saved(tab)
  step_to(tab, "Fallback 1", "down", the_blend)
  expect plan_totals(tab)[0] == "$5,177.09" and saved(tab) == before
  match each("tab", "enter", "Lots", "reload") {
    "tab" => {
      tab.press("tab")
      expect tab.is_focused("Fallback 2")
    }
    "enter" => tab.press("enter")
    "Lots" => tab.click("Lots")
    else => tab.reload()
  }

  expect saved_replacements(tab) == ["Foxfire", the_blend]
}

test "a choice that's being tried keeps another tab's change, and lapses if its lot is removed" {
  tab = open_plan("Foxfire")
  other = open_tab("/")
  other.click("Plan")
  step_to(tab, "Replacement", "up", "Ironbark")
  other.type("Pace", "Even split")
  is_removed = each(true, false)
  if is_removed { remove_lot(other, "Ironbark") }
  tab.press("tab")
  expect shown(tab)[..4]
    == [if is_removed { "Foxfire" } else { "Ironbark" }, "None", "None", "Even split"]
  expect shown(other) == shown(tab)
}

test "a pick from a list that a key has opened is saved at once" {
  tab = open_plan("Foxfire")
  tab.focus("Fallback 1")
  tab.key_down("shift")  // Like the key that opens a list, it's never seen to come up.
  wait(1s)
  tab.type("Fallback 1", the_blend)
  expect saved_replacements(tab) == ["Foxfire", the_blend]
}

test "while “None” is tried, the next fallback takes its batches but stays in its own list" {
  tab = open_full_plan()
  step_to(tab, "Fallback 1", "up", "None")
  expect shown_choices(tab)[..3] == ["Foxfire", "None", "Ironbark"]
  expect coverage_lines(tab)[2] == "Ironbark takes batches 7–12."
    and plan_totals(tab)[0] == "$3,430.19"
  tab.press("enter")
  expect shown_choices(tab)[..3] == ["Foxfire", "Ironbark", "None"]
  tab.click("Undo")
  expect shown_choices(tab)[..3] == ["Foxfire", "Tidewater", "Ironbark"]
  expect plan_totals(tab)[0] == "$5,283.97"
}
