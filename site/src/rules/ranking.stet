// Who wins, for a given set of weights.
import json { Json }
import ./appraisal { Appraisal }
import ./hops { Tenths }
import ./scale { Criterion }
import ./stock { has_stock_for }

pub const max_weight = 100

pub type Weight = Int where 0 <= it <= max_weight

// How much each Criterion matters, in that order.
pub data Weights { values: [Weight; 4] = [45, 15, 25, 15] }
pub Weights is Json

pub fn Weights.get(self, criterion: Criterion) -> Weight { @values[Int(criterion)] }

pub fn Weights.changed(self, criterion: Criterion, weight: Weight) -> Weights {
  claim every other: Criterion {
    result.get(other) == if other == criterion { weight } else { @get(other) }
  }

  var values = @values
  values[Int(criterion)] = weight
  Weights { values }
}

pub fn Weights.sum(self) -> Int { Criterion.all.sum(criterion => Int(@get(criterion))) }

// Why a candidate is left out of the ranking.
pub type Obstacle =
  | lab_figure_missing
  | all_lost
  | stock_unknown
  | short_of_stock
  | figure_unknown(Criterion)

pub fn Obstacle.label(self) -> Text {
  match self {
    :lab_figure_missing | :figure_unknown(:loss) => "Lab figure missing"
    :all_lost => "Soaks up the batch"
    :stock_unknown | :figure_unknown(:supply) => "Stock missing"
    :short_of_stock => "Short of one batch"
    :figure_unknown(:aroma) => "Rating missing"
    :figure_unknown(:cost) => "Price missing"
  }
}

// Scoring an unknown as zero wouldn't be enough. If two blends shared the lot, it could cost the
// better one more points than the worse, and so hand the worse one the win.
pub fn obstacle(entry: Appraisal, weights: Weights) -> Obstacle? {
  if not entry.candidate.parts.all(part => part.lot.has_lab_figures()) {
    return :lab_figure_missing
  }

  if entry.figures.is_all_lost { return :all_lost }
  batches = entry.figures.batches_covered else return :stock_unknown
  if batches < 1 { return :short_of_stock }
  for criterion in Criterion.all {
    if weights.get(criterion) > 0 and entry.points(criterion) is none {
      return :figure_unknown(criterion)
    }
  }

  none
}

// The sum of each weight times its points, or none for a candidate that isn't ranked.
pub fn total(entry: Appraisal, weights: Weights) -> Tenths? {
  claim (result is not none) == is_fit_to_win(entry, weights)
  claim if result is some(sum) { sum.units == weighted_points(entry, weights) }

  if obstacle(entry, weights) is not none { return none }

  // Any points that are still unknown have no weight.
  Criterion.all.sum(criterion => (entry.points(criterion) else 0) * weights.get(criterion))
}

// In tenths of a point.
spec fn weighted_points(entry: Appraisal, weights: Weights) -> Int {
  weights.values[0] * (entry.points(:aroma)?.units else 0)
    + weights.values[1] * (entry.points(:loss)?.units else 0)
    + weights.values[2] * (entry.points(:cost)?.units else 0)
    + weights.values[3] * (entry.points(:supply)?.units else 0)
}

// None of its lots lacks a lab figure, and no figure that counts toward its score is unknown. It
// has the stock for a batch, which has some hops in it and leaves some beer.
pub spec fn is_fit_to_win(entry: Appraisal, weights: Weights) -> Bool {
  is_tested = every part in entry.candidate.parts {
    part.lot.alpha is not none and part.lot.oil is not none
  }

  bill = entry.bill else return false
  makes_beer = bill.doses.any(dose => dose.grams > 0) and not entry.figures.is_all_lost
  is_tested and makes_beer and has_stock_for(bill, 1) and every criterion: Criterion {
    weights.get(criterion) == 0 or entry.points(criterion) is not none
  }
}

// No choice of weights puts a candidate ahead of one that's at least as good in every way.
pub proof fn the_worse_is_never_ahead(better: Appraisal, worse: Appraisal, weights: Weights) {
  require every criterion: Criterion {
    not is_ahead(worse.points(criterion), better.points(criterion))
  }

  claim if total(better, weights) returns some(high) and total(worse, weights) returns some(low) {
    low <= high
  }
}

// The weighted average of the points. Ranks go by the total, which isn't rounded.
pub fn score(entry: Appraisal, weights: Weights) -> Tenths? {
  spec whole = weights.values.sum()
  claim (result is not none) == (whole > 0 and is_fit_to_win(entry, weights))
  claim if result is some(average) {
    -whole <= 2 * (average.units * whole - weighted_points(entry, weights)) <= whole
  }

  if weights.sum() <= 0 { return none }
  (try total(entry, weights)).div(weights.sum(), :half_up)
}

// The score as it's shown, or the reason that there isn't one.
pub fn standing(entry: Appraisal, weights: Weights) -> Text {
  if obstacle(entry, weights) is some(reason) { return reason.label() }
  score(entry, weights)?.text() else "–"
}

pub fn totals(field: [Appraisal], weights: Weights) -> List<Tenths?> {
  claim result.size == field.size
    and every at, entry in field { result[at] == total(entry, weights) }

  field.map(entry => total(entry, weights))
}

// The position of the candidate that beats all the others. There's none in a tie, or while every
// weight is 0.
pub fn winner(field: [Appraisal], weights: Weights) -> Size? {
  claim if result is some(at) { at < field.size and is_fit_to_win(field[at], weights) }
  claim every at in 0..field.size {
    (result == at) == (weights.sum() > 0 and beats_the_rest(totals(field, weights), at))
  }

  if weights.sum() == 0 { return none }
  highest(totals(field, weights))
}

fn beats(mine: Tenths?, theirs: Tenths?) -> Bool {
  own = mine else return false
  own > (theirs else return true)
}

// This says what `beats` should, so that the claims don't depend on it.
pub spec fn is_ahead(mine: Tenths?, theirs: Tenths?) -> Bool {
  match (mine, theirs) {
    (some(own), some(other)) => own.units > other.units
    (some(_), none) => true
    (none, _) => false
  }
}

pub spec fn beats_the_rest(scores: [Tenths?], at: Int) -> Bool {
  scores[at] is not none
    and every other in 0..scores.size { other == at or is_ahead(scores[at], scores[other]) }
}

fn highest(scores: [Tenths?]) -> Size? {
  claim if result is some(at) { at < scores.size and beats_the_rest(scores, at) }
  claim if result is none {
    every at in 0..scores.size { not beats_the_rest(scores, at) }
  }

  if scores.is_empty() { return none }
  var best: Size = 0
  for at, contender in scores {
    invariant best < scores.size
      and every earlier in 0..at { not beats(scores[earlier], scores[best]) }

    if beats(contender, scores[best]) { best = at }
  }

  for at, contender in scores {
    if at != best and contender == scores[best] { return none }
  }

  if scores[best] is not none { best } else { none }
}

// `at` is a position in the field. Candidates that tie share a rank.
pub data Place { key at: Size, rank: Int? }

// The field from best to worst, and then those that aren't ranked.
pub fn places(field: [Appraisal], weights: Weights) -> List<Place> {
  claim result.size == field.size
  claim every place in result {
    place.at < field.size and (place.rank is not none) == is_fit_to_win(field[place.at], weights)
  }

  claim is_ranking_of(result, totals(field, weights))

  in_order(totals(field, weights))
}

// Each candidate has one place, and is never after one that it's ahead of. Its rank counts those
// that are ahead of it.
pub spec fn is_ranking_of(order: [Place], scores: [Tenths?]) -> Bool {
  if order.size != scores.size or order.any(place => place.at >= scores.size) { return false }
  has_all = every at in 0..scores.size { order.any(place => place.at == at) }
  is_in_order = every later, place in order {
    every earlier in 0..later {
      order[earlier].at != place.at and not is_ahead(scores[place.at], scores[order[earlier].at])
    }
  }

  has_all and is_in_order and every place in order {
    if place.rank is some(rank) {
      scores[place.at] is not none and rank == 1 + count_ahead(scores, scores[place.at])
    } else {
      scores[place.at] is none
    }
  }
}

pub spec fn count_ahead(scores: [Tenths?], own: Tenths?) -> Int {
  scores.count(other => is_ahead(other, own))
}

fn in_order(scores: [Tenths?]) -> List<Place> {
  claim is_ranking_of(result, scores)

  var found = List<Place>()
  for at, own in scores {
    rank = own.map(_ => 1 + scores.count(other => beats(other, own)))
    found.push(Place { at, rank })
  }

  // A higher total has a smaller rank, so sorting by rank puts the totals in order.
  prove every better in scores {
    every worse in scores {
      if is_ahead(better, worse) { count_ahead(scores, better) < count_ahead(scores, worse) }
    }
  }

  found.sorted_by(place => place.rank else Int.max_value())
}
