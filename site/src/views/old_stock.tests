// The old hop, while a lot on offer has its name.
import test_tabs { BrowserTab, css, open_tab }
import ./editing { edit_lot, edit_recipe, paste, preview }
import ./pages { column_names }
import ./planning { open_plan, order_lines, plan_totals, use_plan }

with test_tabs

fn first_long_boil(tab: BrowserTab) -> List<Text> { tab.texts(css("[data-first='1'] li"))[..2] }

test "a new crop of the old hop is told from it, until it's renamed" {
  tab = open_tab("/")
  _ = paste(tab, "Lot,Alpha,Oil,Stock,Price\nLodestar,9.5,1.6,200,35")
  use_plan(tab, "Lodestar")
  expect first_long_boil(tab) == ["1,000 g Lodestar (old stock)", "243 g Lodestar"]
  expect order_lines(tab) == ["Lodestar | 172.075 kg | $6,022.63 | 27.925 kg"]
  expect tab.texts(css(".order dt"))[1..3]
    == ["Lodestar (old stock) used", "Lodestar (old stock) left"]
  totals = plan_totals(tab)
  expect totals[..3] == ["$6,022.63", "36.746 kg", "1.254 kg"]

  edit_lot(tab, "Lodestar", "Name", "Lodestar 2026")
  expect first_long_boil(tab) == ["1,000 g Lodestar", "243 g Lodestar 2026"]
  expect plan_totals(tab) == totals and not tab.screen().contains("(old stock)")
}

test "an old hop that's given a lot's name is told from it, and Recipe keeps what was typed" {
  tab = open_plan("Foxfire")
  edit_recipe(tab, "Hop", "foxfire")
  for _ in 0..2 {
    tab.click("Plan")
    expect first_long_boil(tab) == ["1,000 g foxfire (old stock)", "191 g Foxfire"]
    tab.click("Recipe")
    expect tab.value("Hop") == "foxfire" and not tab.screen().contains("(old stock)")
    tab.reload()
  }
}

// A screen, and the arithmetic of the figures in some parts of it.
fn read_through(tab: BrowserTab, screen: Str, parts: [Str]) -> List<Text> {
  tab.click(screen)
  var read = tab.texts(css(".masthead p, main"))
  for part in parts {
    tab.click(css("{part} .figure"))
    read += tab.texts(css(".working"))
    tab.click("Close")
  }

  read
}

test "each screen and its arithmetic read as if the old hop had been named “… (old stock)”" {
  set_time_limit(120s)
  column = "td:nth-child({each(2, 3)})"
  (screen, parts) = each(
    (
      "Compare",
      ["Aroma difference", "Cost per liter", "Dry hop", "Bitterness"].map(
        row => "[data-row='{row}'] {column}"
      ),
    ),
    ("Stretch", [".batches [aria-rowindex='2'] {column}", "[data-pace=taper] dd:nth-of-type(3)"]),
    ("Plan", [2, 3, 4].map(at => ".order dl > :nth-child({at})")),
  )
  tab = open_plan("Foxfire")
  edit_recipe(tab, "Hop", "FOXFIRE")
  with_same_name = read_through(tab, screen, parts)
  edit_recipe(tab, "Hop", "FOXFIRE (old stock)")
  expect with_same_name == read_through(tab, screen, parts)
}

test "“(old stock)” isn't cut off above Stretch's column of grams" {
  tab = open_plan("Parson’s Gold")
  edit_recipe(tab, "Hop", "Parson’s Gold")
  tab.click("Stretch")
  heading = css(".batches th", text: "Parson’s Gold (old stock)")
  expect tab.is_visible(heading) and not tab.overflows_horizontally(heading)
}

test "the masthead marks the old hop just on the screens that set it beside the lots" {
  tab = open_tab("/")
  _ = paste(
    tab,
    "Lot,Alpha,Oil,Stock,Price\nLODESTAR,9.5,1.6,200,35\nLodestar (old stock),10,1.8,50,20",
  )
  marked = "Lodestar (old stock 2)"
  expect column_names(tab)[0] == marked
  for screen in ["Compare", "Stretch", "Plan"] {
    tab.click(screen)
    expect tab.texts(css(".masthead p")) == ["Replacing {marked} in Towpath Pale"]
  }

  for screen in ["Lots", "Estimates", "Recipe"] {
    tab.click(screen)
    expect tab.texts(css(".masthead p")) == ["Replacing Lodestar in Towpath Pale"]
  }

  expect tab.is_visible("Additions of Lodestar")
}

test "an extra space makes another lot, but doesn't tell the old hop from one" {
  tab = open_tab("/")
  preview(tab, "Lot,Price\nParson’s  Gold,18")
  expect tab.texts(css(".paste .badge")) == ["new"]
  tab.click("Cancel")
  edit_recipe(tab, "Hop", "Parson’s  Gold")
  expect column_names(tab)[0].ends_with("Gold (old stock)")
}
