// A mix of lots, by weight.
import ./dosing { Part, Share }

pub const max_lots = 4

pub data Ingredient { key lot_id: Int, share: Share }

pub data Blend { key id: Int, ingredients: List<Ingredient> }
  where 2 <= ingredients.size <= max_lots and ingredients.sum(it => Int(it.share)) == 100

// Gives a name such as "Sunfleck 60 + Tidewater 40".
pub fn name_of(parts: [Part]) -> Text {
  parts.map(part => "{part.lot.name} {part.share}").join(" + ")
}

pub fn Blend.has_lot(self, id: Int) -> Bool { @ingredients.any(it => it.lot_id == id) }
