// Plan on paper and on a phone, with as many lots and sheets as a plan can have.
import json
import test_tabs { BrowserTab, css, open_tab }
import ../rules/bench { Bench }
import ../rules/blend { Blend, evenly }
import ../rules/choices { Choices }
import ../rules/fixtures { bold, pale }
import ../rules/hops { BagSize, Lot }
import ../rules/recipe { Recipe }
import ./editing { edit_lot, remove_lot }
import ./planning { coverage_lines, open_plan, the_blend }

with test_tabs

// Three blends of four lots each, and a bittering lot, for 1,000 batches.
fn open_crowded(bag_size: BagSize? = none) -> BrowserTab {
  lots = List.filled_by(13, at => Lot {
    ..bold,
    id: at + 1,
    name: "Hallertauer Mittelfrüh pellets, 2026 harvest, lot {at + 1}",
    stock: if at == 12 { 500 } else { 300 },
    bag_size,
  })

  blends = List.filled_by(3, at => Blend {
    id: 14 + at,
    ingredients: evenly([1, 2, 3, 4].map(id => id + 4 * at)),
  })

  var crowded = Bench(Recipe { ..pale, batches_needed: 1000 }, lots, blends, next_id: 17)
  crowded.use_plan(Choices {
    replacement_ids: [14, 15, 16],
    pace: :taper,
    span: 12,
    bittering_id: 13,
  })

  tab = open_tab("/")
  tab.click("Plan")
  tab.store(:local, "bench", json.encode(crowded))
  tab
}

test "a printout has the beer, the coverage, the order and the sheets, and no controls" {
  tab = open_plan(the_blend)
  remove_lot(tab, "Quillon")
  controls = ["Print", "Undo", "Compare", "Replacement", "Bittering lot", "Removed Quillon."]
  expect controls.all(label => tab.is_visible(label))
  tab.set_printing(true)
  expect controls.filter(label => tab.is_visible(label)) == []
  printed = ["The plan for Towpath Pale", "It covers 12 of 12 batches", "58.88 kg", "$5,475.48"]
  expect printed.all(text => tab.is_visible(text))
  expect tab.is_visible("Batches 6–12") and tab.is_visible(css("li", text: "5,107 g Tidewater"))
}

test "no name or figure of the largest plan is cut off, on a phone or on paper" {
  set_time_limit(120s)
  (width, is_printing) = each((360, false), (700, true), (1280, false))
  tab = open_crowded()
  tab.resize(width, 740)
  tab.set_printing(is_printing)
  expect coverage_lines(tab)[0] == "It covers 1,000 of 1,000 batches"

  // Each of the taper's 12 sheets has 1 + 5 + 5 weighings, and each blend's own has 1 + 4 + 4.
  expect tab.count(css(".brew-sheet li")) == 12 * 11 + 3 * 9
  for part in ["html", ".order", ".order div:has(> table)", "[data-first='1'] div:has(> table)"] {
    expect not tab.overflows_horizontally(css(part))
  }

  last_lot = "Hallertauer Mittelfrüh pellets, 2026 harvest, lot 13"
  expect not tab.overflows_horizontally(css(".order td", text: last_lot))
}

test "a printout has the bags, what's spare and the warning of a part bag" {
  tab = open_plan("Foxfire")
  edit_lot(tab, "Foxfire", "Bag size, kg", "20")
  tab.set_printing(true)
  expect ["2 bags of 20 kg + 15 kg", "7.243 kg spare", "55 kg"].all(text => tab.is_visible(text))
  expect tab.is_visible(css(".part-bag"))
}

test "the largest plan's bags all show, on a phone or on paper" {
  set_time_limit(120s)
  (width, is_printing) = each((360, false), (700, true), (1280, false))
  tab = open_crowded(bag_size: 123.45)
  tab.resize(width, 740)
  tab.set_printing(is_printing)
  expect tab.count(css(".bags")) == 13 and tab.is_visible("2 bags of 123.45 kg + 53.1 kg")
  for part in ["html", ".order", ".order div:has(> table)"] {
    expect not tab.overflows_horizontally(css(part))
  }

  cells = tab.bounding_boxes(css(".order td:has(.bags)"))
  for at, figure in tab.bounding_boxes(css(".bags button")) {
    cell = cells[at / 2]
    expect cell.y <= figure.y and figure.y + figure.height <= cell.y + cell.height
    expect figure.x + figure.width <= cell.x + cell.width + 4.0  // The figure's own padding.
  }
}

test "on a phone, Plan opens at its title, and all the tabs fit" {
  tab = open_tab("/")
  tab.resize(360, 740)
  tab.click("Stretch")
  tab.click("Use this plan: Taper")
  expect 0.0 <= tab.bounding_box(css("h2")).y < 700.0
  expect not tab.overflows_horizontally(css("[role=tablist]"))
}
