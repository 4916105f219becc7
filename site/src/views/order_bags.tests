// The order of lots that are sold in bags.
import test_tabs { BrowserTab, css }
import ./editing { edit_lot, edit_recipe, paste }
import ./pages { arithmetic }
import ./planning { coverage_lines, open_plan, order_lines, plan_totals, the_blend }

with test_tabs

const sunfleck_by_weight = "Sunfleck | 58.88 kg | $2,826.24 | 91.12 kg"
const sunfleck_in_fives = "Sunfleck 12 bags of 5 kg 1.12 kg spare | 60 kg | $2,880.00 | 90 kg"

fn set_bags(tab: BrowserTab, name: Str, size: Str) { edit_lot(tab, name, "Bag size, kg", size) }

test "both of the blend's lots are ordered in bags, for 12 batches or for 3" {
  tab = open_plan(the_blend)
  sheets = tab.texts(css(".brew-sheet"))
  set_bags(tab, "Sunfleck", "5")
  set_bags(tab, "Tidewater", "20")
  expect order_lines(tab) == [
    sunfleck_in_fives,
    "Tidewater 5 bags of 20 kg 11.692 kg spare | 100 kg | $3,000.00 | 120 kg",
  ]
  expect plan_totals(tab) == ["$5,880.00", "36.746 kg", "1.254 kg", "$0.917", "0.33 at batch 4"]
  expect sheets.size == 6 and tab.texts(css(".brew-sheet")) == sheets
  edit_recipe(tab, "Batches to cover", "3")
  expect order_lines(tab) == [
    "Sunfleck 2 bags of 5 kg 3.798 kg spare | 10 kg | $480.00 | 140 kg",
    "Tidewater 1 bag of 20 kg 10.701 kg spare | 20 kg | $600.00 | 200 kg",
  ]
  expect plan_totals(tab)[0] == "$1,080.00"
}

test "a lot with no bag size is still ordered by weight" {
  tab = open_plan(the_blend)
  set_bags(tab, "Sunfleck", "4.99")
  expect order_lines(tab) == [
    "Sunfleck 12 bags of 4.99 kg 1 kg spare | 59.88 kg | $2,874.24 | 90.12 kg",
    "Tidewater | 88.308 kg | $2,649.24 | 131.692 kg",
  ]
  expect plan_totals(tab)[0] == "$5,523.48"
  set_bags(tab, "Sunfleck", "")
  expect order_lines(tab)[0] == sunfleck_by_weight and plan_totals(tab)[0] == "$5,475.48"
}

test "bags that fit exactly leave nothing spare, and slightly smaller ones take another" {
  tab = open_plan(the_blend)
  set_bags(tab, "Sunfleck", "7.36")
  expect order_lines(tab)[0]
    == "Sunfleck 8 bags of 7.36 kg 0 kg spare | 58.88 kg | $2,826.24 | 91.12 kg"
  expect plan_totals(tab)[0] == "$5,475.48"
  set_bags(tab, "Sunfleck", "7.35")
  expect order_lines(tab)[0]
    == "Sunfleck 9 bags of 7.35 kg 7.27 kg spare | 66.15 kg | $3,175.20 | 83.85 kg"
}

test "a lot with two jobs is rounded up once" {
  tab = open_plan(the_blend)
  tab.type("Bittering lot", "Sunfleck")
  set_bags(tab, "Sunfleck", "10")
  expect order_lines(tab).filter(line => line.starts_with("Sunfleck"))
    == ["Sunfleck 7 bags of 10 kg 3.872 kg spare | 70 kg | $3,360.00 | 80 kg"]
  expect plan_totals(tab)[0] == "$5,795.49"
  expect arithmetic(tab, ".bags button:last-child") == ["3.872 kg", "70 kg − 66.128 kg = 3.872 kg"]
}

test "bags don't move a fallback's turn, and need no price" {
  tab = open_plan("Foxfire")
  tab.type("Fallback 1", the_blend)
  set_bags(tab, "Foxfire", "5")
  expect coverage_lines(tab)[1] == "Foxfire takes batches 1–6."
  expect order_lines(tab)[0] == "Foxfire 10 bags of 5 kg 2.243 kg spare | 50 kg | $1,800.00 | 5 kg"
  expect plan_totals(tab)[0] == "$5,257.84" and plan_totals(tab)[3] == "$0.901"
  edit_lot(tab, "Foxfire", "Price per kg", "")
  expect order_lines(tab)[0] == "Foxfire 10 bags of 5 kg 2.243 kg spare | 50 kg | unknown | 5 kg"
  expect plan_totals(tab)[0] == "unknown"
}

test "a bag size outlasts a paste, and follows Undo, Redo and a reload" {
  tab = open_plan(the_blend)
  set_bags(tab, "Sunfleck", "5")
  expect paste(tab, "Name, Price\nSunfleck, 50").is_empty()
  expect order_lines(tab)[0] == "Sunfleck 12 bags of 5 kg 1.12 kg spare | 60 kg | $3,000.00 | 90 kg"
  expect plan_totals(tab)[0] == "$5,649.24"
  for _ in 0..2 { tab.click("Undo") }
  expect order_lines(tab)[0] == sunfleck_by_weight and plan_totals(tab)[0] == "$5,475.48"
  tab.click("Redo")
  tab.reload()
  tab.click("Plan")
  expect order_lines(tab)[0] == sunfleck_in_fives
}

test "if whole bags would be more than the stock, the order takes the stock and says so" {
  tab = open_plan("Foxfire")
  set_bags(tab, "Foxfire", "20")
  expect coverage_lines(tab)[1] == "Foxfire takes batches 1–6."
  expect order_lines(tab)
    == ["Foxfire 2 bags of 20 kg + 15 kg 7.243 kg spare | 55 kg | $1,980.00 | 0 kg"]
  expect tab.texts(css(".part-bag")) == [
    "Whole bags of Foxfire would be more than its stock. So the order takes all 55 kg, with 15 kg "
      + "as a part bag. Check that your supplier will sell that.",
  ]

  // These take all of the stock too, but they're whole.
  set_bags(tab, "Foxfire", "11")
  expect order_lines(tab) == ["Foxfire 5 bags of 11 kg 7.243 kg spare | 55 kg | $1,980.00 | 0 kg"]
  expect tab.count(css(".part-bag")) == 0
}

test "every figure of a line in bags opens to its arithmetic" {
  tab = open_plan("Foxfire")
  set_bags(tab, "Foxfire", "5")
  (bags, spare) =
    (arithmetic(tab, ".bags button:first-child"), arithmetic(tab, ".bags button:last-child"))
  in_line = [2, 3, 4].map(column => arithmetic(tab, ".order td:nth-child({column}) button"))
  expect bags[0] == "10 bags of 5 kg" and bags[7].ends_with("+ 13.642 kg = 47.757 kg")
  expect bags[8..] == ["47.757 kg ÷ 5 kg = 10 bags", "10 × 5 kg = 50 kg"]
  expect spare == ["2.243 kg", "50 kg − 47.757 kg = 2.243 kg"]
  expect in_line[0][0] == "50 kg" and in_line[0][1..] == bags[1..]
  expect in_line[1] == ["$1,800.00", "50 kg × $36.00 = $1,800.00"]
  expect in_line[2] == ["5 kg", "55 kg − 50 kg = 5 kg"]
  expect arithmetic(tab, ".order dl div:nth-child(1) button")[1] == "50 kg × $36.00 = $1,800.00"
}

fn all_but_the_order(tab: BrowserTab) -> List<Text> {
  var shown = tab.texts(css(".coverage, .brew-sheet")) + plan_totals(tab)[1..]
  for screen in ["Compare", "Stretch"] {
    tab.click(screen)
    shown.push(tab.screen())
  }

  tab.click("Plan")
  shown
}

test "bag sizes change nothing on Compare or Stretch, and no batch or brew sheet" {
  set_time_limit(120s)
  tab = open_plan("Foxfire")
  tab.type("Fallback 1", the_blend)
  before = all_but_the_order(tab)
  for (name, size) in [("Foxfire", "20"), ("Sunfleck", "1000"), ("Tidewater", "0.07")] {
    set_bags(tab, name, size)
  }

  expect tab.count(css(".bags")) == 3 and all_but_the_order(tab) == before
}
