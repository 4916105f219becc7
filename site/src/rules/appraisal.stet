// All that can be said of a candidate before any weight is chosen. Nothing here or in the files
// that it imports knows of the weights, so they can't change a dose or a figure.
import ./aroma
import ./dosing { Bill, Part, matched_bill }
import ./figures { Figures }
import ./hops { Lot, Tenths }
import ./recipe { Recipe }
import ./scale { Criterion, Scale }

// A lot or a blend that might replace the house hop.
pub data Candidate { key id: Int, name: Text, parts: List<Part> } where not parts.is_empty()

pub fn Candidate.of(lot: Lot) -> Candidate {
  Candidate { id: lot.id, name: lot.name, parts: [Part { lot, share: 100 }] }
}

pub fn Candidate.is_blend(self) -> Bool { @parts.size > 1 }

pub type Appraisal {
  pub readonly candidate: Candidate,
  pub readonly bill: Bill?,
  pub readonly figures: Figures,
  pub readonly scale: Scale,
}
  // It never promises more batches than there's stock for.
  claim if @figures.batches_covered is some(batches) {
    @bill is some(bill) and figures.has_stock_for(bill, batches)
  }
  // While a dose is unknown, so is every figure.
  claim if @bill is none { @figures == Figures {} }

pub fn Appraisal.new(recipe: Recipe, scale: Scale, take candidate: Candidate) -> Appraisal {
  bill = matched_bill(recipe, candidate.parts)
  found = if bill is some(known) { Figures.of(recipe, known) } else { Figures {} }
  Appraisal { candidate, bill, figures: found, scale }
}

pub fn Appraisal.points(self, criterion: Criterion) -> Tenths? {
  @scale.points(@figures, criterion)
}

pub fn Appraisal.profile(self, recipe: Recipe) -> aroma.Profile? {
  aroma.profile(recipe, try @bill)
}
