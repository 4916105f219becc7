// All that can be said of a candidate before any weight is chosen. Nothing here or in the files
// that it imports knows of the weights, so they can't change a dose or a figure.
import ./aroma
import ./dosing { Bill, Part, matched_bill }
import ./figures { Figures }
import ./hops { Lot, Tenths }
import ./matching { can_be_dosed, is_matched, names_each_once }
import ./recipe { Recipe }
import ./scale { Criterion, Scale, is_unknown }
import ./stock { covers_exactly }

// A lot or a blend that might replace the house hop.
pub data Candidate { key id: Int, name: Text, parts: List<Part> }
  where not parts.is_empty() and names_each_once(parts)

pub fn Candidate.of(lot: Lot) -> Candidate {
  Candidate { id: lot.id, name: lot.name, parts: [Part { lot, share: 100 }] }
}

pub fn Candidate.is_blend(self) -> Bool { @parts.size > 1 }

pub type Appraisal {
  pub readonly candidate: Candidate,
  pub readonly bill: Bill?,
  pub readonly figures: Figures,
  pub readonly scale: Scale,
}
  // It promises just the batches that there's stock for.
  claim if @bill is some(bill) { covers_exactly(bill, @figures.batches_covered) }
  // While a dose is unknown, so is every figure.
  claim if @bill is none { @figures == Figures {} }
  claim if @bill is some(bill) { @figures.guess_nothing(bill) }

// A column's batch matches this recipe, unless a lab figure that it needs is missing.
pub spec fn Appraisal.is_dosed_for(self, recipe: Recipe) -> Bool {
  parts = @candidate.parts
  bill = @bill else return not can_be_dosed(recipe, parts)
  can_be_dosed(recipe, parts) and is_matched(recipe, parts, bill.doses)
}

pub fn Appraisal.new(recipe: Recipe, scale: Scale, take candidate: Candidate) -> Appraisal {
  claim result.candidate == old candidate and result.is_dosed_for(recipe)

  bill = matched_bill(recipe, candidate.parts)
  found = if bill is some(known) { Figures.of(recipe, known) } else { Figures {} }
  Appraisal { candidate, bill, figures: found, scale }
}

pub fn Appraisal.points(self, criterion: Criterion) -> Tenths? {
  // A figure that's unknown earns no points. The ranking's claims take that from here.
  claim (result is none) == is_unknown(@figures, criterion)

  @scale.points(@figures, criterion)
}

pub fn Appraisal.profile(self, recipe: Recipe) -> aroma.Profile? {
  aroma.profile(recipe, try @bill)
}
