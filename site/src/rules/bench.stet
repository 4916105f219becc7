// All that the brewer has entered, apart from her weights.
import json { Json }
import ./appraisal { Appraisal, Candidate }
import ./blend { Blend, Ingredient, name_of }
import ./dosing { Part }
import ./hops { Lot }
import ./recipe { Recipe }
import ./scale { Scale }

// Lots and blends take their ids from the one counter, so an id also names a candidate.
pub data Bench { recipe: Recipe, lots: List<Lot>, blends: List<Blend>, next_id: Int }
pub Bench is Json

pub fn Bench.lot(self, id: Int) -> Lot? { @lots.first_where(lot => lot.id == id) }

// This is none if one of the lots has gone.
pub fn Bench.parts(self, ingredients: [Ingredient]) -> List<Part>? {
  var parts = List<Part>()
  for ingredient in ingredients {
    parts.push(Part { lot: try @lot(ingredient.lot_id), share: ingredient.share })
  }

  parts
}

pub fn Bench.candidates(self) -> List<Candidate> {
  var found = @lots.map(lot => Candidate.of(lot))
  for mix in @blends {
    parts = @parts(mix.ingredients) else continue
    found.push(Candidate { id: mix.id, name: name_of(parts), parts })
  }

  found
}

// Every candidate, dosed and appraised. It's empty if the recipe gives nothing to measure by.
pub fn Bench.field(self) -> List<Appraisal> {
  measure = Scale.of(@recipe) else return []
  @candidates().map(candidate => Appraisal(@recipe, measure, candidate))
}

// The house hop, appraised as if it were a candidate.
pub fn Bench.house(self) -> Appraisal? {
  Appraisal(@recipe, try Scale.of(@recipe), Candidate.of(@recipe.hop.lot()))
}
