import test_tabs { css, open_tab }
import ./views/editing { edit_lot, paste }
import ./views/planning { coverage_lines, order_lines, plan_totals }

with test_tabs

test "README.md's example runs as shown" {
  tab = open_tab("/")
  expect paste(tab, "Lot,Price\nSunfleck,50").is_empty()
  edit_lot(tab, "Sunfleck", "Bag size, kg", "5")
  expect tab.is_visible("Sunfleck 40 + Tidewater 60 is the best fit")
  tab.click("Stretch")
  expect tab.is_visible("over 5 batches")
  tab.click("Use this plan: Taper")
  expect coverage_lines(tab)[0] == "It covers 12 of 12 batches"
    and plan_totals(tab)[0] == "$5,649.24"
  expect order_lines(tab) == [
    "Sunfleck 12 bags of 5 kg 1.12 kg spare | 60 kg | $3,000.00 | 90 kg",
    "Tidewater | 88.308 kg | $2,649.24 | 131.692 kg",
  ]
  expect tab.count(css(".brew-sheet")) == 6 and tab.is_visible("Batches 6–12")
  expect tab.texts(css("[data-first='1'] li"))[9..]
    == ["6,666 g Lodestar", "568 g Sunfleck", "852 g Tidewater"]
  expect not tab.has_text(css("[data-first='6']"), "Lodestar")
}

test "the estimates are stated on the page" {
  tab = open_tab("/")
  tab.click("Estimates")
  expect tab.is_visible("6 L per kg in the kettle, 12 L per kg of dry hops")
  expect tab.has_text(css("main"), "25% up to 5 minutes, 10% up to 20, and 2% beyond")
  expect tab.has_text(css("main"), "cost per liter, or 0.010 if that’s more, in any currency")
  expect tab.has_text(css("main"), "the next fallback with which it fits takes over for good")
  expect tab.has_text(css("main"), "all of every boil addition longer than 20 minutes")
  expect tab.is_visible("all that the brew sheets weigh out ÷ bag size, rounded up")
  expect tab.has_text(css("main"), "the order takes all of the stock, and ends in a part bag")
}

test "the example says that it's one, and can be brought back" {
  tab = open_tab("/")
  expect tab.has_text(css(".masthead p"), "invented example")
  tab.click("Lots")
  tab.click("Remove all")
  expect not tab.has_text(css(".masthead p"), "invented example")
  tab.click("Recipe")
  tab.click("Restore the example")
  tab.click("Cancel")
  expect not tab.has_text(css(".masthead p"), "invented example")
  tab.click("Restore the example")
  tab.click("Replace them")
  expect tab.has_text(css(".masthead p"), "invented example")
}

test "a saved bench that can't be read is owned up to" {
  tab = open_tab("/")
  tab.store(:local, "bench", "[")
  expect tab.has_text(css("main [role=alert]"), "couldn’t be read")
}

// The page wrote this before it had plans. It's the example, with the beer renamed.
const bench_before_plans: List<Text> = [
  `{"recipe":{"name":"Lock Keeper","liters":2000,"gravity":1.050,"other_costs":1150.00,`,
  `"currency":"dollar","batches_needed":12,"hop":{"name":"Lodestar","alpha":11.50,"oil":2.00,`,
  `"stock":38.00,"price":32.00,"ratings":[4.5,3.0,2.0,1.5,1.0,2.5]},"additions":[`,
  `{"stage":"boil","minutes":60,"grams":1200},{"stage":"boil","minutes":10,"grams":1500},`,
  `{"stage":"whirlpool","minutes":20,"grams":4000},{"stage":"dry_hop","minutes":0,"grams":8000}]},`,
  `"lots":[{"id":1,"name":"Sunfleck","alpha":13.80,"oil":2.60,"stock":150.00,"price":48.00,`,
  `"ratings":[3.5,4.5,3.0,1.0,0.5,1.0]},{"id":2,"name":"Tidewater","alpha":9.20,"oil":1.40,`,
  `"stock":220.00,"price":30.00,"ratings":[4.0,1.5,1.0,1.0,2.0,4.0]},{"id":3,`,
  `"name":"Parson’s Gold","alpha":5.90,"oil":0.90,"stock":400.00,"price":17.00,`,
  `"ratings":[4.0,2.0,1.5,2.5,1.5,2.0]},{"id":4,"name":"Quillon","alpha":12.40,"stock":300.00,`,
  `"price":24.00,"ratings":[4.5,3.0,2.0,1.5,1.0,2.0]},{"id":5,"name":"Ironbark","alpha":16.50,`,
  `"oil":3.10,"stock":180.00,"price":29.00,"ratings":[3.0,1.5,1.0,0.5,2.0,4.5]},{"id":6,`,
  `"name":"Foxfire","alpha":12.10,"oil":2.20,"stock":55.00,"price":36.00,`,
  `"ratings":[4.5,3.0,2.5,1.5,1.0,2.0]}],"blends":[{"id":7,"ingredients":[`,
  `{"lot_id":1,"share":40},{"lot_id":2,"share":60}]}],"next_id":8}`,
]

test "a bench that was saved before there were plans opens whole, with no plan" {
  tab = open_tab("/")
  tab.store(:local, "bench", bench_before_plans.join(""))
  tab.reload()
  expect tab.count(css("main [role=alert]")) == 0
  expect tab.texts(css(".masthead p")) == ["Replacing Lodestar in Lock Keeper"]
  tab.click("Plan")
  expect tab.is_visible("There’s no plan yet")

  // It's called the example only if every figure is the example's, and there's no plan.
  tab.click("Recipe")
  tab.type("Beer", "Towpath Pale")
  tab.press("enter")
  expect tab.has_text(css(".masthead p"), "invented example")
}

test "a bench that was saved before there were bags opens with its plan, and no bag sizes" {
  // The page wrote a plan like this, after all the rest.
  with_plan = `"next_id":8,"plan":{"replacement_ids":[7],"pace":"taper","span":5}`
  tab = open_tab("/")
  tab.store(:local, "bench", bench_before_plans.join("").replace(`"next_id":8`, with_plan))
  tab.reload()
  tab.click("Plan")
  expect tab.is_visible("The plan for Lock Keeper") and plan_totals(tab)[0] == "$5,475.48"
  tab.click("Lots")
  for name in tab.texts(css(".lots .swatch")) {
    tab.click("Edit {name}")
    expect tab.value("Bag size, kg") == ""
    tab.click("Cancel")
  }
}

test "every screen fits a phone" {
  tab = open_tab("/")
  tab.resize(360, 740)
  for item in Screen.all {
    tab.click(item.label)
    expect not tab.overflows_horizontally(css("html"))
  }
}

test "the page survives random use from any screen" {
  set_time_limit(180s)
  tab = open_tab("/")
  tab.click(Screen.all[each(0..5)].label)
  tab.run_random_steps(40)
}

test "a reload doesn't silently drop a half-entered lot" {
  tab = open_tab("/")
  tab.click("Edit Quillon")
  tab.type("Oil, mL/100 g", "2.1")
  tab.reload()
  expect tab.browser_messages() == ["Leave site?"]
}

// The presses that lead to a field, the field, an entry for it, and the press that saves it.
const editors: List<(List<Text>, Text, Text, Text)> = [
  (["Edit Quillon"], "Pine", "3", "Save lot"),
  (["Lots", "Add a lot"], "Name", "Wren", "Save lot"),
  (["Paste lots"], "Rows", "Wren,12", "Save 1 lot"),
  (["Edit Sunfleck 40 + Tidewater 60"], "Share of Sunfleck", "45", "Save blend"),
  (["Recipe"], "Liters", "1500", "Beer"),
  (["Recipe"], "Grams of addition 1", "900", "Compare"),
]

test "the browser asks before a reload just when there's something to lose" {
  set_time_limit(120s)
  (presses, field, entry, save) = editors[each(0..editors.size)]
  progress = each("opened", "typed", "saved", "failed to save")
  tab = open_tab("/")
  tab.set_storage_full(progress == "failed to save")
  for press in presses { tab.click(press) }
  if progress != "opened" { tab.type(field, entry) }
  if progress is "saved" | "failed to save" { tab.click(save) }
  tab.reload()
  expect tab.browser_messages().is_empty() == (progress is "opened" | "saved")
}

test "after a failed save from any editor, only the notice says “saved”, on any screen" {
  set_time_limit(120s)
  (presses, field, entry, save) = editors[each(0..editors.size)]
  tab = open_tab("/")
  tab.set_storage_full(true)
  for press in presses { tab.click(press) }
  tab.type(field, entry)
  tab.click(save)
  for item in Screen.all {
    tab.click(item.label)
    expect tab.screen().lines().filter(line => line.lower_ascii().contains("saved"))
      == ["Your changes couldn't be saved on this device. [Dismiss]"]
  }
}

test "every tooltip is on a control that the keyboard can reach" {
  tab = open_tab("/")
  expect tab.count(css("[data-tip]")) > 0
  for item in Screen.all {
    tab.click(item.label)
    expect tab.count(css("[data-tip]:not(button, input, select)")) == 0
  }
}
