// How each kind of amount is written.
import ./dosing { Dose }
import ./figures { Figures }
import ./hops { Fact, Hundredths, Lot, Thousandths }
import ./order { Bags }
import ./recipe { Currency }
import ./scale { Criterion }
import ./series { Run }

pub const unknown = "unknown"

pub fn plain<D: Decimal>(amount: D) -> Text { amount.text().without_trailing_zeros().with_commas() }

pub fn grams(amount: Int) -> Text { "{amount.with_commas()} g" }
pub fn kilos<D: Decimal>(amount: D) -> Text { "{plain(amount)} kg" }
pub fn grams_as_kilos(amount: Int) -> Text { kilos(Thousandths.units(amount)) }
pub fn liters(amount: Hundredths) -> Text { "{amount.text().with_commas()} L" }
pub fn percent(amount: Hundredths) -> Text { "{plain(amount)}%" }

pub fn money<D: Decimal>(amount: D, currency: Currency) -> Text {
  "{currency.sign}{amount.text().with_commas()}"
}

pub fn money_if_known<D: Decimal>(amount: D?, currency: Currency) -> Text? {
  money(try amount, currency)
}

pub fn stock(lot: Lot) -> Text? { kilos(try lot.stock) }

pub fn figure(found: Figures, criterion: Criterion, currency: Currency) -> Text? {
  match criterion {
    :aroma => (try found.aroma_difference).text()
    :loss => liters(try found.beer_lost)
    :cost if found.is_all_lost => "no beer left"
    :cost => money(try found.cost_per_liter, currency)
    :supply => (try found.batches_covered).with_commas()
  }
}

pub fn doses(weighed: [Dose]) -> Text {
  "{weighed.map(dose => dose.grams.with_commas()).join(" + ")} g"
}

pub fn batches(run: Run) -> Text {
  if run.count() == 1 { return "Batch {run.first.with_commas()}" }
  "Batches {run.first.with_commas()}–{run.last.with_commas()}"
}

pub fn bags(packed: Bags) -> Text {
  whole = "{packed.whole.with_noun("bag")} of {kilos(packed.size)}"
  if packed.part_grams == 0 { whole } else { "{whole} + {grams_as_kilos(packed.part_grams)}" }
}

pub fn ibu(amount: F64?) -> Text? { "{(try amount).to_fixed(1)} IBU" }
pub fn milliliters(amount: F64?) -> Text? { "{(try amount).to_fixed(1)} mL" }

pub fn fact(lot: Lot, wanted: Fact, currency: Currency) -> Text? {
  match wanted {
    :alpha => percent(try lot.alpha)
    :oil => plain(try lot.oil)
    :stock => stock(lot)
    :price => money(try lot.price, currency)
  }
}
