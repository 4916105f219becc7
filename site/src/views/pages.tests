// What the page tests share. They open the brewery of rules/fixtures.tests.
import json
import test_tabs { BrowserTab, css, open_tab }
import ../rules/bench { Bench }
import ../rules/blend { Blend, Ingredient }
import ../rules/fixtures { bold, even_weights, mild, pale }
import ../rules/hops { Lot }

pub const fifth_bold = Blend {
  id: 3,
  ingredients: [Ingredient { lot_id: 1, share: 20 }, Ingredient { lot_id: 2, share: 80 }],
}

// Opens the page with every weight at 10.
pub fn open_bench(lots: [Lot] = [bold, mild], blends: [Blend] = []) -> BrowserTab {
  tab = open_tab("/")
  tab.store(:local, "bench", json.encode(Bench(pale, lots, blends, next_id: 10)))
  tab.store(:local, "weights", json.encode(even_weights))
  tab
}

pub fn column_names(tab: BrowserTab) -> List<Text> { tab.texts(css(".matrix .name")) }

// A row of the comparison, from the house column on.
pub fn row(tab: BrowserTab, label: Str) -> List<Text> {
  tab.texts(css("tr[data-row='{label}'] td"))
}

// Opens a figure, reads its answer and then its steps, and closes it again.
pub fn arithmetic(tab: BrowserTab, figure: Str) -> List<Text> {
  tab.click(css(figure))
  lines = tab.texts(css(".working .answer")) + tab.texts(css(".working .step"))
  tab.click("Close")
  lines
}
