// A mix of lots, by weight.
import ./dosing { Part, Share }

pub const max_lots = 4

pub data Ingredient { key lot_id: Int, share: Share }

pub data Blend { key id: Int, ingredients: List<Ingredient> }
  where 2 <= ingredients.size <= max_lots and ingredients.sum(it => Int(it.share)) == 100

pub fn has_no_repeats(mix: [Ingredient]) -> Bool {
  every later in 0..mix.size {
    every earlier in 0..later { mix[earlier].lot_id != mix[later].lot_id }
  }
}

// Gives a name such as "Sunfleck 60 + Tidewater 40".
pub fn name_of(parts: [Part]) -> Text {
  parts.map(part => "{part.lot.name} {part.share}").join(" + ")
}

pub fn Blend.has_lot(self, id: Int) -> Bool { @ingredients.any(it => it.lot_id == id) }

pub fn Blend.is_mix_of(self, others: [Ingredient]) -> Bool {
  @ingredients.sorted_by(it => it.lot_id) == others.sorted_by(it => it.lot_id)
}

// Shares 100 among some lots as evenly as it will go.
pub fn evenly(lot_ids: [Int]) -> List<Ingredient> {
  require lot_ids.size <= max_lots

  count = lot_ids.size
  List.filled_by(count, at => Ingredient { lot_id: lot_ids[at], share: (100 + at) / count })
}

// Moves one share as near to `wanted` as it can go. The lots after it give way first, so a mix can
// be set from the top down without upsetting what's already set.
pub fn set_share(edit mix: List<Ingredient>, at: Size, wanted: Share) {
  require at < mix.size
  claim mix.sum(it => Int(it.share)) == (old mix).sum(it => Int(it.share))

  for distance in 1..mix.size {
    other = if at + distance < mix.size { at + distance } else { at + distance - mix.size }
    moved = (wanted - mix[at].share).clamp(mix[other].share - 100, mix[other].share - 1)
    mix[other].share -= moved
    mix[at].share += moved
  }
}

pub const search_step = 5

// Every way to share `total` among some lots, in whole steps.
pub fn mixes(lot_ids: [Int], total: Int = 100) -> List<List<Ingredient>> {
  lot_id = lot_ids.first() else return []
  if lot_ids.size == 1 { return [[Ingredient { lot_id, share: total }]] }

  var found = List<List<Ingredient>>()
  for share in search_step..total by search_step {
    for rest in mixes(lot_ids[1..], total: total - share) {
      found.push([Ingredient { lot_id, share }] + rest)
    }
  }

  found
}
