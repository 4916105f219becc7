// How a card on Stretch and the whole plan say why they go no further.
import ../rules/hops { Lot }

pub fn stops_after(batches: Int, why: Str) -> Text {
  "It stops before batch {(batches + 1).with_commas()}: {why}."
}

// Only Plan has a bittering lot.
pub fn shortage(lot: Lot, bittering: Lot? = none) -> Text {
  name = if lot.id == bittering?.id { "{lot.name} (the bittering lot)" } else { lot.name }
  if lot.stock is none { "the stock of {name} is unknown" } else { "there isn’t enough {name}" }
}
