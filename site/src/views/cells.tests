import test_tabs { css, open_tab }
import ../rules/fixtures { bold, mild }
import ../rules/hops { Lot }
import ./pages { arithmetic, column_names, fifth_bold, open_bench, row }

with test_tabs

// The figure in the second candidate's column.
fn second(label: Str) -> Text { "tr[data-row='{label}'] td:nth-of-type(3) button" }

test "a blend's doses open to their arithmetic" {
  tab = open_bench(blends: [fifth_bold])
  expect arithmetic(tab, second("Boil 60 min")) == [
    "250 + 1,000 g",
    "20% × 20% + 80% × 5% = 8%",
    "1,000 g × 10% ÷ 8% × 20% = 250 g",
    "1,000 g × 10% ÷ 8% × 80% = 1,000 g",
  ]
  expect arithmetic(tab, second("Dry hop"))[2]
    == "4,000 g × 2 mL/100 g ÷ 1.6 mL/100 g × 20% = 1,000 g"
  expect arithmetic(tab, second("Bitterness"))[1]
    == "250 g × 20% × 23.07% × 1,000 ÷ 1,000 L = 11.5 IBU"
  expect arithmetic(tab, second("Dry-hop oil"))
    == ["80.0 mL", "1,000 g × 4 mL/100 g = 40.0 mL", "4,000 g × 1 mL/100 g = 40.0 mL"]
}

test "beer lost, cost and batches open to their arithmetic" {
  tab = open_bench(blends: [fifth_bold])
  expect arithmetic(tab, second("Beer lost")) == [
    "82.50 L",
    "1.25 kg boil × 6 L/kg + 2.5 kg whirlpool × 6 L/kg + 5 kg dry hop × 12 L/kg = 82.50 L",
  ]
  expect arithmetic(tab, second("Cost per liter")) == [
    "$1.044",
    "1.75 kg × $30.00 = $52.50",
    "7 kg × $15.00 = $105.00",
    "$52.50 + $105.00 + $800.00 = $957.50",
    "1,000 L − 82.50 L = 917.50 L",
    "$957.50 ÷ 917.50 L = $1.044",
  ]
  expect arithmetic(tab, second("Batches covered")) == [
    "11",
    "20 kg ÷ 1.75 kg a batch, rounded down = 11",
    "140 kg ÷ 7 kg a batch, rounded down = 20",
  ]
}

test "the aroma difference opens to its arithmetic" {
  lines = arithmetic(open_bench(blends: [fifth_bold]), second("Aroma difference"))
  expect lines[..4] == [
    "2.50",
    "(1,000 g × 2% + 2,000 g × 40% + 4,000 g × 100%) × 2 mL/100 g = 96.4 mL",
    "(250 g × 2% + 500 g × 40% + 1,000 g × 100%) × 4 mL/100 g = 48.2 mL",
    "48.2 mL ÷ 96.4 mL = 0.5",
  ]
  expect lines[7] == "5 × 0.5 + 2 × 0.5 = 3.50"
  expect lines[12].starts_with("|4.00 − 4.00| + |3.50 − 2.00|")
    and lines[12].ends_with("|2.00 − 3.00| = 2.50")
}

test "a score opens to its points and weights" {
  tab = open_bench()
  tab.type("Weight on aroma", "20")
  expect arithmetic(tab, second("Score")) == [
    "53.1",
    "100 × 4.00 ÷ (4.00 + 5.00) = 44.4",
    "100 × 66.00 ÷ (66.00 + 33.00) = 66.7",
    "$800.00 ÷ 1,000 L = $0.800",
    "the greater of ($1.006 − $0.800) and $0.010 = $0.206",
    "100 × 0.206 ÷ (0.206 + (0.936 − 0.800)) = 60.2",
    "100 × 5 covered ÷ 10 needed = 50.0",
    "(20 × 44.4 + 10 × 66.7 + 10 × 60.2 + 10 × 50.0) ÷ 50 = 53.1",
  ]
  expect tab.attribute(css("{second("Beer lost")} + .points"), "aria-label") == "66.7 points"
}

test "a score shows the least par for cost when that's the one used, in any currency" {
  sign = each("$", "€", "£")
  tab = open_bench()
  tab.click("Recipe")
  tab.type("Currency sign", sign)
  for label in ["Price per kg", "Other costs"] { tab.type(label, "0") }
  tab.click("Compare")
  expect arithmetic(tab, second("Score"))[4..6] == [
    "the greater of ({sign}0.000 − {sign}0.000) and {sign}0.010 = {sign}0.010",
    "100 × 0.010 ÷ (0.010 + (0.109 − 0.000)) = 8.4",
  ]
}

test "an unknown figure opens to what's missing" {
  tab = open_bench([bold, Lot { ..mild, oil: none }])
  expect arithmetic(tab, second("Dry hop"))
    == ["unknown", "4,000 g × 2 mL/100 g ÷ unknown = unknown"]
  tab.click(css(second("Cost per liter")))
  expect tab.texts(css(".working small")) == ["Oil in Mild"]
  tab.press("escape")
  expect tab.count(css(".working")) == 0
}

test "every figure's sheet agrees with its cell, whatever is missing" {
  set_time_limit(120s)
  for lot in [
    Lot { ..mild, alpha: none },
    Lot { ..mild, price: none, ratings: [none; 6] },
    Lot { ..mild, stock: none },
    Lot { ..mild, stock: 1 },
  ] {
    tab = open_bench([bold, lot])
    for label in tab.texts(css(".weighed th[scope=row], .doses th[scope=row]")) {
      expect arithmetic(tab, second(label))[0] == row(tab, label)[2]
    }

    tab.close()
  }
}

test "the bar under a figure is as long as its points" {
  expect open_bench().attribute(css("{second("Beer lost")} + .points div"), "style")
    == "width: 66.7%;"
}

test "a lot that lacks only its oil has a bitterness, and no rank" {
  tab = open_tab("/")
  expect column_names(tab)[7] == "Quillon" and tab.texts(css(".rank"))[7] == "Not ranked"
  expect arithmetic(tab, "tr[data-row='Bitterness'] td:last-child button") == [
    "34.4 IBU",
    "1,113 g × 12.4% × 23.07% × 1,000 ÷ 2,000 L = 15.9 IBU",
    "1,392 g × 12.4% × 8.36% × 1,000 ÷ 2,000 L = 7.2 IBU",
    "3,710 g × 12.4% × 4.89% × 1,000 ÷ 2,000 L = 11.2 IBU",
  ]
  expect row(tab, "Dry-hop oil")[7] == "unknown"
  for criterion in Criterion.all { expect row(tab, criterion.label)[7] == "unknown" }
}

test "a lot that lacks only its alpha acid has a dry-hop oil, and no rank" {
  tab = open_tab("/")
  tab.click("Edit Foxfire")
  tab.type("Alpha acid, %", "")
  tab.click("Save lot")
  expect column_names(tab)[7] == "Foxfire" and tab.texts(css(".rank"))[7] == "Not ranked"
  expect arithmetic(tab, "tr[data-row='Dry-hop oil'] td:last-child button")
    == ["160.0 mL", "7,273 g × 2.2 mL/100 g = 160.0 mL"]
  expect row(tab, "Bitterness")[7] == "unknown"
  for criterion in Criterion.all { expect row(tab, criterion.label)[7] == "unknown" }
}

test "in any lot or blend, bitterness needs just the alpha acids, and dry-hop oil just the oils" {
  lots = [
    Lot { ..bold, alpha: each(bold.alpha, none), oil: each(bold.oil, none) },
    Lot { ..mild, alpha: each(mild.alpha, none), oil: each(mild.oil, none) },
  ]
  tab = open_bench(lots, [fifth_bold])
  (names, ranks) = (column_names(tab), tab.texts(css(".rank")))
  for at in 1..=3 {
    used = lots.filter(lot => names[at].contains(lot.name))
    has_alpha = used.all(lot => lot.alpha is not none)
    has_oil = used.all(lot => lot.oil is not none)
    expect row(tab, "Bitterness")[at] == if has_alpha { "32.8 IBU" } else { "unknown" }
    expect row(tab, "Dry-hop oil")[at] == if has_oil { "80.0 mL" } else { "unknown" }
    expect (ranks[at] != "Not ranked") == (has_alpha and has_oil)
  }
}
