import test_tabs { BrowserTab, css, open_tab }
import ../rules/fixtures { bold, mild }
import ../rules/hops { Lot }
import ./pages { column_names, fifth_bold, open_bench, row }

with test_tabs

test "each weight says where the runner-up wins" {
  expect open_bench().texts(css(".tip")) == [
    "Bold wins if you lower this to 1",
    "Bold wins if you raise this to 25",
    "Bold wins if you raise this to 30",
    "Bold wins if you lower this to 0",
  ]
}

test "the runner-up does win at that weight, and not a step sooner" {
  tab = open_bench()
  tab.type("Weight on cost", "29")
  expect tab.is_visible("Mild is the best fit")
  tab.click("raise this to 30")
  expect tab.is_visible("Bold is the best fit")
  expect tab.texts(css(".tip"))[2] == "Mild wins if you lower this to 29"
  tab.reload()
  expect tab.value("Weight on cost") == "30"
}

test "a track is divided where the winner changes" {
  tab = open_bench()
  expect tab.count(css("[data-criterion=cost] .reign")) == 2
  expect tab.attribute(css("[data-criterion=cost] input"), "data-tip")
    == "Who wins: Mild from 0 to 29, Bold from 30 to 100"
  expect tab.attribute(css("[data-criterion=cost] .notch"), "style") == "left: 30%;"
  first = tab.attribute(css("[data-criterion=cost] .reign:first-child"), "style") else ""
  expect first.contains("flex-grow: 30;") and first.contains("--hue: {hue(2)}")
}

test "any ranked candidate can be asked about" {
  tab = open_bench(blends: [fifth_bold])
  expect tab.texts(css(".tip"))[3] == "Bold 20 + Mild 80 can’t win by this weight alone."
  tab.type("What would it take for", "Bold")
  expect tab.texts(css(".tip"))[1] == "Bold wins if you raise this to 25"
}

test "with no weight on anything, nobody is called the best" {
  tab = open_bench()
  for criterion in Criterion.all { tab.type("Weight on {criterion.noun}", "0") }
  expect tab.is_visible("Give some weight to at least one figure")
  expect row(tab, "Score") == ["The target", "–", "–"]
}

test "nor is a lone candidate marked as the winner while there's no weight" {
  tab = open_bench([bold])
  expect tab.texts(css(".winner .name")) == ["Bold"]
  for criterion in Criterion.all { tab.type("Weight on {criterion.noun}", "0") }
  expect tab.is_visible("Give some weight to at least one figure")
  expect tab.count(css(".winner")) == 0
  expect tab.attribute(css("[data-criterion=cost] input"), "data-tip")
    == "Who wins: nobody at 0, Bold from 1 to 100"
}

fn doses_and_figures(tab: BrowserTab) -> List<Text> {
  var cells = List<Text>()
  names = column_names(tab)
  for label in tab.texts(css(".matrix th[scope=row]")) {
    if label == "Score" { continue }
    for at, cell in row(tab, label) { cells.push("{names[at]} {label} {cell}") }
  }

  cells.sorted()
}

test "weights reorder the columns, and each keeps its doses and figures" {
  tab = open_bench(blends: [fifth_bold])
  before = doses_and_figures(tab)
  tab.type("Weight on beer lost", "100")
  expect column_names(tab) == ["Old", "Bold", "Bold 20 + Mild 80", "Mild"]
  for criterion in Criterion.all {
    tab.type("Weight on {criterion.noun}", "77")
    expect doses_and_figures(tab) == before
  }
}

// These two are ranked only while the figure that they lack has no weight.
const unpriced = Lot { ..mild, id: 4, name: "Unpriced", alpha: 8, stock: 90, price: none }
const unrated = Lot { ..bold, id: 5, name: "Unrated", oil: 5, stock: 70, ratings: [none; 6] }

// Takes each weight to 0 in turn and then to 100, with the number of candidates that are left out.
const moves: List<(Text, Int, Int)> = [
  ("cost", 0, 1),
  ("aroma", 0, 0),
  ("batches", 0, 0),
  ("beer lost", 0, 0),
  ("aroma", 100, 1),
  ("batches", 100, 1),
  ("cost", 100, 2),
  ("beer lost", 100, 2),
]

test "a weight of 0 changes who is ranked, and no dose or figure" {
  tab = open_bench([bold, mild, unpriced, unrated], [fifth_bold])
  before = doses_and_figures(tab)
  expect before.size == 6 * 13 and before.has("Unpriced Batches covered 7")
  for (noun, weight, left_out) in moves {
    tab.type("Weight on {noun}", "{weight}")
    expect tab.count(css(".rank", text: "Not ranked")) == left_out
    expect doses_and_figures(tab) == before
  }

  expect tab.is_disabled("Undo")
}

// The span, every card's totals and every card's batches.
fn stretch_cards(tab: BrowserTab) -> List<Text> {
  tab.click("Stretch")
  var shown = tab.texts(css(".choices .span, .changeover dt, .changeover dd, .shortfall"))
  for pace in ["Old stock first", "Even split", "Taper"] {
    tab.click("Show batches for {pace}")
    shown += tab.texts(css(".batches td"))
  }

  tab.click("Compare")
  shown
}

test "no weight changes the stretch plans for a chosen candidate" {
  set_time_limit(120s)
  tab = open_bench([bold, mild, unpriced, unrated], [fifth_bold])
  (name, last_batch) = each(("Bold 20 + Mild 80", "1,750 g"), ("Unpriced", "11,750 g"))
  tab.click("Stretch")
  tab.type("Changing to", name)
  before = stretch_cards(tab)
  expect before.has(last_batch)
  for (noun, weight, _) in moves {
    tab.type("Weight on {noun}", "{weight}")
    expect stretch_cards(tab) == before
  }
}

test "the runner-up isn't promised a win at 0, if a candidate that's ranked only there takes it" {
  // Without Unrated, Bold wins once aroma is at 0.
  tab = open_bench([bold, mild, unrated])
  tab.type("Weight on batches", "11")
  expect tab.attribute(css("[data-criterion=aroma] input"), "data-tip")
    == "Who wins: Unrated at 0, Mild from 1 to 100"
  expect tab.texts(css(".tip"))[0] == "Bold can’t win by this weight alone."
}

test "who wins along a track can be read with the keyboard alone" {
  tab = open_bench()
  tab.focus("raise this to 25")
  tab.press("tab")
  test_tabs.wait(1s)
  expect tab.is_focused("Weight on cost")
  expect tab.texts(css("[role=tooltip]")) == ["Who wins: Mild from 0 to 29, Bold from 30 to 100"]
}

// Opens the example, with no weight on anything but cost.
fn example_weighing_cost(weight: Int) -> BrowserTab {
  tab = open_tab("/")
  for criterion in Criterion.all {
    tab.type("Weight on {criterion.noun}", if criterion == :cost { "{weight}" } else { "0" })
  }

  tab
}

fn scores(tab: BrowserTab) -> List<Text> {
  (names, cells) = (column_names(tab), row(tab, "Score"))
  List.filled_by(names.size, at => "{names[at]}: {cells[at]}")
}

test "cost still counts when the house beer is free, or nearly" {
  tab = example_weighing_cost(100)
  tab.click("Recipe")
  tab.type("Price per kg", each("0", "0.01"))
  tab.type("Other costs", "0")
  tab.click("Compare")
  expect scores(tab)[1..7] == [
    "Ironbark: 6.3",
    "Foxfire: 3.7",
    "Sunfleck: 3.2",
    "Parson’s Gold: 3.2",
    "Sunfleck 40 + Tidewater 60: 3.1",
    "Tidewater: 3.0",
  ]
  expect tab.is_visible("Ironbark is the best fit")
}

test "at the example's own prices, cost is measured against the house beer" {
  expect scores(example_weighing_cost(100))[1..3] == ["Ironbark: 62.6", "Foxfire: 49.5"]
}

test "with every weight at 0, no column is No. 1, and one that isn't ranked still says why" {
  tab = example_weighing_cost(0)
  expect tab.texts(css(".matrix .rank")) == ["House", "–", "–", "–", "–", "–", "–", "Not ranked"]
  expect scores(tab).last() == "Quillon: Lab figure missing"
}
