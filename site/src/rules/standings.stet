// What the page says of the ranking: its headline, and who the runner-up is.
import ./appraisal { Appraisal }
import ./ranking { Place, Weights, is_ahead, is_fit_to_win, is_ranking_of, places, totals, winner }
import ./hops { Tenths }

// A candidate is named by its position in the field.
pub type Verdict = no_weight | none_ranked | best(Size) | tied(List<Size>)

pub fn verdict(field: [Appraisal], weights: Weights) -> Verdict {
  spec scores = totals(field, weights)
  claim (result is :no_weight) == (weights.sum() == 0)

  // The headline calls a candidate the best just when it's the winner.
  claim if result is :best(at) {
    winner(field, weights) == at
  } else {
    winner(field, weights) is none
  }

  claim if result is :none_ranked { scores.all(own => own is none) }
  claim if result is :tied(leaders) { leaders.size >= 2 and are_the_leaders(leaders, scores) }

  if weights.sum() == 0 { return :no_weight }
  first = in_first_place(places(field, weights), proof_only(scores))
  prove if first.size >= 2 {
    first[0] != first[1] and leads(scores, first[0]) and leads(scores, first[1])
  }

  match first {
    [] => :none_ranked
    [leader] => :best(leader)
    else => :tied(first)
  }
}

// It's ranked, and nobody is ahead of it.
spec fn leads(scores: [Tenths?], at: Int) -> Bool {
  0 <= at < scores.size
    and scores[at] is not none
    and every other in scores { not is_ahead(other, scores[at]) }
}

spec fn are_the_leaders(found: [Size], scores: [Tenths?]) -> Bool {
  has_all = every at in 0..scores.size { not leads(scores, at) or found.has(at) }
  has_all and every later, at in found {
    leads(scores, at) and every earlier in 0..later { found[earlier] != at }
  }
}

fn in_first_place(order: [Place], scores: ProofOnly<List<Tenths?>>) -> List<Size> {
  proved require is_ranking_of(order, scores)
  claim are_the_leaders(result, scores)
  claim if result.is_empty() { scores.all(own => own is none) }

  prove every place in order { (place.rank == 1) == leads(scores, place.at) }
  prove if order.first() is some(top) and scores[top.at] is not none { leads(scores, top.at) }
  order.filter(place => place.rank == 1).map(place => place.at)
}

// The best of the rest, once the first column is set aside.
pub fn runner_up(field: [Appraisal], weights: Weights) -> Size? {
  spec scores = totals(field, weights)
  claim if result is some(at) {
    at < field.size and scores[at] is not none and winner(field, weights) != at
  }

  // Nobody but the winner is ahead of it.
  claim if result is some(at) and weights.sum() > 0 {
    every other in 0..field.size {
      not is_ahead(scores[other], scores[at]) or winner(field, weights) == other
    }
  }

  // There's one whenever two candidates are ranked.
  claim if result is none {
    every later in 0..field.size {
      every earlier in 0..later { scores[earlier] is none or scores[later] is none }
    }
  }

  second = try places(field, weights).get(1)
  if second.rank is none { none } else { second.at }
}
