// All that the brewer has entered, apart from her weights.
import json { Json }
import unicode
import ./appraisal { Appraisal, Candidate }
import ./blend { Blend, Ingredient, has_no_repeats, mixes, name_of }
import ./choices { Choice, Choices }
import ./dosing { Part }
import ./hops { Lot, have_own_ids }
import ./matching { are_replacements }
import ./names { look_alike }
import ./recipe { HouseHop, Recipe, house_id }
import ./scale { Scale }
import ./schedule { Lineup }

// Lots and blends take their ids from the one counter, so an id also names a candidate.
pub type Bench {
  pub recipe: Recipe,
  pub readonly lots: List<Lot>,
  pub readonly blends: List<Blend>,
  pub readonly next_id: Int,
  pub readonly plan: Choices? = none,
}
  // Stock is counted by id, so two lots that shared one would be taken for the same hops.
  claim are_told_apart(@lots, @blends, @next_id)
  // No blend names a lot twice.
  claim every mix in @blends { has_no_repeats(mix.ingredients) }
  // The plan names nothing that has been removed.
  claim if @plan is some(chosen) { names_only(chosen, @lots, @blends) }

pub Bench is Json

// No id is used twice, is the house hop's, or is one that the counter has yet to give out.
fn are_told_apart(lots: [Lot], blends: [Blend], next_id: Int) -> Bool {
  are_counted = house_id < next_id
    and lots.all(lot => house_id < lot.id < next_id)
    and blends.all(mix => house_id < mix.id < next_id)

  are_counted and have_own_ids(lots) and every at, mix in blends {
    lots.all(lot => lot.id != mix.id) and every earlier in 0..at { blends[earlier].id != mix.id }
  }
}

fn is_on_offer(id: Int, lots: [Lot], blends: [Blend]) -> Bool {
  lots.any(lot => lot.id == id) or blends.any(mix => mix.id == id)
}

fn names_only(chosen: Choices, lots: [Lot], blends: [Blend]) -> Bool {
  chosen.replacement_ids.all(id => is_on_offer(id, lots, blends))
    and (chosen.bittering_id is none or lots.any(lot => lot.id == chosen.bittering_id))
}

// The plan without whatever isn't among these lots and blends. It needs a replacement to be one.
fn narrowed(plan: Choices?, lots: [Lot], blends: [Blend]) -> Choices? {
  claim if result is some(left) { names_only(left, lots, blends) }

  chosen = try plan
  replacement_ids = chosen.replacement_ids.filter(id => is_on_offer(id, lots, blends))
  if replacement_ids.is_empty() { return none }
  bittering_id = lots.first_where(lot => lot.id == chosen.bittering_id)?.id
  Choices { ..chosen, replacement_ids, bittering_id }
}

pub fn Bench.new(
  take recipe: Recipe,
  take lots: List<Lot>,
  take blends: List<Blend>,
  next_id: Int,
) -> Bench {
  require are_told_apart(lots, blends, next_id)
  require blends.all(mix => has_no_repeats(mix.ingredients))

  Bench { recipe, lots, blends, next_id }
}

pub fn Bench.lot(self, id: Int) -> Lot? { @lots.first_where(lot => lot.id == id) }

// This is none if the mix is empty, names a lot twice, or names one that has gone.
fn Bench.blended(self, id: Int, mix: [Ingredient]) -> Candidate? {
  claim (result is not none)
    == (not mix.is_empty()
      and has_no_repeats(mix)
      and mix.all(it => @lots.any(lot => lot.id == it.lot_id)))

  // A blend is dosed from the lots that it names, in the shares that it gives them.
  claim if result is some(found) {
    found.id == id and found.parts.size == mix.size and every at, part in found.parts {
      @lots.has(part.lot) and part.lot.id == mix[at].lot_id and part.share == mix[at].share
    }
  }

  if not has_no_repeats(mix) { return none }
  var parts = List<Part>()
  for ingredient in mix {
    parts.push(Part { lot: try @lot(ingredient.lot_id), share: ingredient.share })
  }

  if parts.is_empty() { return none }
  Candidate { id, name: name_of(parts), parts }
}

pub fn Bench.candidates(self) -> List<Candidate> {
  claim every candidate in result { are_replacements(candidate.parts) }
  claim every candidate in result { candidate.parts.all(part => @lots.has(part.lot)) }

  @lots.map(lot => Candidate.of(lot)) + @blends.filter_map(mix => @blended(mix.id, mix.ingredients))
}

// Every candidate, dosed and appraised. It's empty if the recipe gives nothing to measure by.
pub fn Bench.field(self) -> List<Appraisal> {
  claim every entry in result { entry.is_dosed_for(@recipe) }
  claim every entry in result { are_replacements(entry.candidate.parts) }

  // Its lots are just as they were entered, with no gap filled in and no stock added.
  claim every entry in result { entry.candidate.parts.all(part => @lots.has(part.lot)) }

  measure = Scale.of(@recipe) else return []
  @candidates().map(candidate => Appraisal(@recipe, measure, candidate))
}

// This is none if there's no plan.
pub fn Bench.lineup(self) -> Lineup? {
  // Its lots are just as they were entered, with no gap filled in and no stock added.
  claim if result is some(found) {
    found.replacements.all(it => it.parts.all(part => @lots.has(part.lot)))
      and if found.bittering is some(lot) { @lots.has(lot) }
  }

  chosen = try @plan
  offered = @candidates()
  Lineup {
    replacements: chosen.replacement_ids.filter_map(id => offered.first_where(it => it.id == id)),
    pace: chosen.pace,
    span: chosen.span,
    bittering: @lots.first_where(lot => lot.id == chosen.bittering_id),
  }
}

// The recipe as it's shown wherever the old hop stands beside the lots on offer. `recipe` has its
// name as it was typed, and this one marks it "(old stock)" if a lot's looks like it.
pub fn Bench.marked_recipe(self) -> Recipe {
  // The old hop never reads like a lot on offer.
  claim every lot in @lots { not look_alike(lot.name, result.hop.name) }

  // Only its name changes, and only if that's needed.
  claim result == Recipe { ..@recipe, hop: HouseHop { ..@recipe.hop, name: result.hop.name } }
  claim if @lots.all(lot => not look_alike(lot.name, @recipe.hop.name)) { result == @recipe }

  var marked = copy @recipe, tries = 0
  while @lots.any(lot => look_alike(lot.name, marked.hop.name)) {
    // Another lot may even be named "Lodestar (old stock)".
    tries += 1
    number = if tries == 1 { "" } else { " {tries}" }
    marked.hop.name = "{unicode.trim(@recipe.hop.name)} (old stock{number})"
  }

  marked
}

// The house hop, appraised as if it were a candidate.
pub fn Bench.house(self) -> Appraisal? {
  Appraisal(@recipe, try Scale.of(@recipe), Candidate.of(@marked_recipe().hop.lot()))
}

// The id of a lot or a blend that isn't on the bench yet.
pub const unsaved_id = -1

fn Bench.new_id(edit self) -> Int {
  @next_id += 1
  @next_id - 1
}

// Replaces the lot that has this id, or else adds it under a new one.
pub fn Bench.save_lot(edit self, take lot: Lot) {
  if @lots.find_where(other => other.id == lot.id) is some(at) {
    @lots[at] = lot
  } else {
    lot.id = @new_id()
    @lots.push(lot)
  }
}

// Saves only what was edited, since another tab may have changed the lot after it was opened. One
// that's new, or has been removed since, is added.
pub fn Bench.save_edits(edit self, opened: Lot, edited: Lot) {
  var lot = @lot(opened.id) else opened
  lot.apply_changes(opened, edited)
  @save_lot(lot)
}

// Removes a lot or a blend. A blend goes with any of its lots, and both leave the plan.
pub fn Bench.remove(edit self, id: Int) {
  @lots.retain(lot => lot.id != id)
  @blends.retain(mix => mix.id != id and not mix.has_lot(id))
  @plan = narrowed(@plan, @lots, @blends)
}

pub fn Bench.remove_all(edit self) {
  @lots.clear()
  @blends.clear()
  @plan = none
}

pub fn Bench.save_blend(edit self, take mix: Blend) {
  require has_no_repeats(mix.ingredients)

  if @blends.find_where(other => other.id == mix.id) is some(at) {
    @blends[at] = mix
  } else {
    mix.id = @new_id()
    @blends.push(mix)
  }
}

// Replaces any earlier plan. Another tab may just have removed something that it names.
pub fn Bench.use_plan(edit self, take chosen: Choices) { @plan = narrowed(chosen, @lots, @blends) }

// A choice of something that another tab has removed leaves the plan as it is.
pub fn Bench.choose(edit self, choice: Choice) {
  var chosen = copy @plan else return
  chosen.apply(choice)
  if names_only(chosen, @lots, @blends) { @plan = chosen }
}

// The bench as it would be after this choice.
pub fn Bench.trying(self, choice: Choice?) -> Bench {
  var tried = copy self
  if choice is some(made) { tried.choose(made) }
  tried
}

// Appraises a mix that needn't be on the bench.
pub fn Bench.try_mix(self, mix: [Ingredient]) -> Appraisal? {
  Appraisal(@recipe, try Scale.of(@recipe), try @blended(unsaved_id, mix))
}

// The mix of these lots that smells most like the house beer, or none if that can't be known.
pub fn Bench.closest_mix(self, lot_ids: [Int]) -> List<Ingredient>? {
  tried = mixes(lot_ids).filter_map(mix => some((try @try_mix(mix)?.figures.aroma_difference, mix)))
  (try tried.min_by(((difference, _)) => difference)).1
}
