import test_tabs { BrowserTab, css }
import ../rules/fixtures { bold }
import ./pages { column_names, fifth_bold, open_bench, row }

with test_tabs

test "each weight says where the runner-up wins" {
  expect open_bench().texts(css(".tip")) == [
    "Bold wins if you lower this to 1",
    "Bold wins if you raise this to 25",
    "Bold wins if you raise this to 30",
    "Bold wins if you lower this to 0",
  ]
}

test "the runner-up does win at that weight, and not a step sooner" {
  tab = open_bench()
  tab.type("Weight on cost", "29")
  expect tab.is_visible("Mild is the best fit")
  tab.click("raise this to 30")
  expect tab.is_visible("Bold is the best fit")
  expect tab.texts(css(".tip"))[2] == "Mild wins if you lower this to 29"
  tab.reload()
  expect tab.value("Weight on cost") == "30"
}

test "a track is divided where the winner changes" {
  tab = open_bench()
  expect tab.count(css("[data-criterion=cost] .reign")) == 2
  expect tab.attribute(css("[data-criterion=cost] .reading"), "data-tip")
    == "Who wins: Mild from 0 to 29, Bold from 30 to 100"
  expect tab.attribute(css("[data-criterion=cost] .notch"), "style") == "left: 30%;"
  first = tab.attribute(css("[data-criterion=cost] .reign:first-child"), "style") else ""
  expect first.contains("flex-grow: 30;") and first.contains("--hue: {hue(2)}")
}

test "any ranked candidate can be asked about" {
  tab = open_bench(blends: [fifth_bold])
  expect tab.texts(css(".tip"))[3] == "Bold 20 + Mild 80 can’t win by this weight alone."
  tab.type("What would it take for", "Bold")
  expect tab.texts(css(".tip"))[1] == "Bold wins if you raise this to 25"
}

test "with no weight on anything, nobody is called the best" {
  tab = open_bench()
  for criterion in Criterion.all { tab.type("Weight on {criterion.noun}", "0") }
  expect tab.is_visible("Give some weight to at least one figure")
  expect row(tab, "Score") == ["The target", "–", "–"]
}

test "nor is a lone candidate marked as the winner while there's no weight" {
  tab = open_bench([bold])
  expect tab.texts(css(".winner .name")) == ["Bold"]
  for criterion in Criterion.all { tab.type("Weight on {criterion.noun}", "0") }
  expect tab.is_visible("Give some weight to at least one figure")
  expect tab.count(css(".winner")) == 0
  expect tab.attribute(css("[data-criterion=cost] .reading"), "data-tip")
    == "Who wins: nobody at 0, Bold from 1 to 100"
}

fn doses_and_figures(tab: BrowserTab) -> List<Text> {
  var cells = List<Text>()
  for label in ["Boil 60 min", "Whirlpool 20 min", "Dry hop", "Beer lost", "Cost per liter"] {
    for at, name in column_names(tab) { cells.push("{name} {label} {row(tab, label)[at]}") }
  }

  cells.sorted()
}

test "weights reorder the columns, and each keeps its doses and figures" {
  tab = open_bench(blends: [fifth_bold])
  before = doses_and_figures(tab)
  tab.type("Weight on beer lost", "100")
  expect column_names(tab) == ["Old", "Bold", "Bold 20 + Mild 80", "Mild"]
  for criterion in Criterion.all {
    tab.type("Weight on {criterion.noun}", "77")
    expect doses_and_figures(tab) == before
  }
}
