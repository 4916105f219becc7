// All that the brewer has entered, apart from her weights.
import json { Json }
import unicode
import ./appraisal { Appraisal, Candidate }
import ./blend { Blend, Ingredient, mixes, name_of }
import ./dosing { Part }
import ./hops { Lot }
import ./recipe { Recipe }
import ./scale { Scale }

// Lots and blends take their ids from the one counter, so an id also names a candidate.
pub data Bench { recipe: Recipe, lots: List<Lot>, blends: List<Blend>, next_id: Int }
pub Bench is Json

pub fn Bench.lot(self, id: Int) -> Lot? { @lots.first_where(lot => lot.id == id) }

// This is none if the mix is empty, or one of its lots has gone.
fn Bench.blended(self, id: Int, mix: [Ingredient]) -> Candidate? {
  var parts = List<Part>()
  for ingredient in mix {
    parts.push(Part { lot: try @lot(ingredient.lot_id), share: ingredient.share })
  }

  if parts.is_empty() { return none }
  Candidate { id, name: name_of(parts), parts }
}

fn Bench.candidates(self) -> List<Candidate> {
  @lots.map(lot => Candidate.of(lot)) + @blends.filter_map(mix => @blended(mix.id, mix.ingredients))
}

// Every candidate, dosed and appraised. It's empty if the recipe gives nothing to measure by.
pub fn Bench.field(self) -> List<Appraisal> {
  claim every entry in result { entry.is_dosed_for(@recipe) }

  measure = Scale.of(@recipe) else return []
  @candidates().map(candidate => Appraisal(@recipe, measure, candidate))
}

// The house hop, appraised as if it were a candidate.
pub fn Bench.house(self) -> Appraisal? {
  Appraisal(@recipe, try Scale.of(@recipe), Candidate.of(@recipe.hop.lot()))
}

// Names are compared as people read them, so "Foxfire " is "foxfire".
pub fn Bench.lot_named(self, name: Str) -> Lot? {
  wanted = unicode.name_key(name)
  @lots.first_where(lot => unicode.name_key(lot.name) == wanted)
}

// The id of a lot or a blend that isn't on the bench yet.
pub const unsaved_id = -1

fn Bench.new_id(edit self) -> Int {
  @next_id += 1
  @next_id - 1
}

// Replaces the lot that has this id, or else adds it under a new one.
pub fn Bench.save_lot(edit self, take lot: Lot) {
  if @lots.find_where(other => other.id == lot.id) is some(at) {
    @lots[at] = lot
  } else {
    lot.id = @new_id()
    @lots.push(lot)
  }
}

// Removes a lot or a blend. A blend goes with any of its lots.
pub fn Bench.remove(edit self, id: Int) {
  @lots.retain(lot => lot.id != id)
  @blends.retain(mix => mix.id != id and not mix.has_lot(id))
}

pub fn Bench.save_blend(edit self, take mix: Blend) {
  if @blends.find_where(other => other.id == mix.id) is some(at) {
    @blends[at] = mix
  } else {
    mix.id = @new_id()
    @blends.push(mix)
  }
}

// Appraises a mix that needn't be on the bench.
pub fn Bench.try_mix(self, mix: [Ingredient]) -> Appraisal? {
  Appraisal(@recipe, try Scale.of(@recipe), try @blended(unsaved_id, mix))
}

// The mix of these lots that smells most like the house beer, or none if that can't be known.
pub fn Bench.closest_mix(self, lot_ids: [Int]) -> List<Ingredient>? {
  tried = mixes(lot_ids).filter_map(mix => some((try @try_mix(mix)?.figures.aroma_difference, mix)))
  (try tried.min_by(((difference, _)) => difference)).1
}
