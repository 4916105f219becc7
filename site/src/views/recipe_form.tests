import test_tabs { BrowserTab, css, open_tab }
import ../rules/fixtures { bold }
import ./editing { edit_recipe }
import ./pages { open_bench, row }

with test_tabs

test "each of the house hop's figures reaches the comparison" {
  tab = open_bench([bold])
  edit_recipe(tab, "Price per kg", "40")
  expect row(tab, "Cost per liter") == ["$1.156", "$0.936"]
  edit_recipe(tab, "Tropical", "4.5")
  expect row(tab, "Aroma difference") == ["0.00", "2.50"]
  edit_recipe(tab, "Stock left, kg", "21")
  expect row(tab, "Batches covered") == ["3", "5"]
  edit_recipe(tab, "Alpha acid, %", "12")
  expect row(tab, "Boil 60 min") == ["1,000 g", "600 g"]
  edit_recipe(tab, "Oil, mL/100 g", "3")
  expect row(tab, "Dry hop") == ["4,000 g", "3,000 g"]
}

test "each of the batch's figures reaches the comparison" {
  tab = open_bench([bold])
  edit_recipe(tab, "Batches to cover", "5")
  expect row(tab, "Score")[1] == "67.8"
  edit_recipe(tab, "Original gravity", "1.08")
  expect row(tab, "Bitterness")[1] == "25.1 IBU"
  edit_recipe(tab, "Liters", "533")
  edit_recipe(tab, "Other costs", "395")
  edit_recipe(tab, "Currency sign", "€")
  expect row(tab, "Cost per liter")[1] == "€1.000"
  edit_recipe(tab, "Beer", "Bitter")
  edit_recipe(tab, "Hop", "Ancient")
  expect tab.is_visible("Replacing Ancient in Bitter")
}

test "additions can be added, changed and removed" {
  tab = open_bench([bold])
  tab.click("Recipe")
  tab.click("Remove addition 2")
  expect tab.value("Grams of addition 2") == "4000"
  expect tab.is_visible("5 kg a batch, for 23.1 IBU and 80.0 mL of dry-hop oil")
  tab.click("Add an addition")
  tab.click("Compare")
  edit_recipe(tab, "Stage of addition 3", "Boil")
  edit_recipe(tab, "Minutes of addition 3", "5")
  edit_recipe(tab, "Grams of addition 3", "300")
  expect row(tab, "Boil 5 min") == ["300 g", "150 g"] and row(tab, "Whirlpool 20 min").is_empty()
}

test "an entry that's blank or out of range changes nothing" {
  tab = open_bench([bold])
  for text in ["", "0", "115", "ten"] { edit_recipe(tab, "Alpha acid, %", text) }
  edit_recipe(tab, "Hop", " ")
  expect row(tab, "Alpha acid") == ["10%", "20%"] and tab.is_disabled("Undo")
}

test "a recipe that makes no beer is pointed out, and can be undone and redone" {
  tab = open_bench([bold])
  edit_recipe(tab, "Liters", "20")
  expect tab.has_text(css("#verdict"), "Check the recipe")
  tab.click("Undo")
  expect tab.is_visible("Bold is the best fit")
  tab.click("Redo")
  tab.reload()
  expect tab.has_text(css("#verdict"), "Check the recipe")
}

test "Undo can't erase another tab's work" {
  first = open_bench([bold])
  edit_recipe(first, "Liters", "500")
  edit_recipe(open_tab("/"), "Beer", "Bitter")
  expect first.is_visible("Replacing Old in Bitter") and first.is_disabled("Undo")
}
