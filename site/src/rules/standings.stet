// What the page says of the ranking: its columns, its headline, and who the runner-up is.
import ./appraisal { Appraisal }
import ./ranking {
  Place, Weights, beats_the_rest, count_ahead, is_ahead, is_ranking_of, places, totals, winner,
}
import ./hops { Tenths }

pub data Column {
  key id: Int,
  entry: Appraisal,
  can_be_ranked: Bool = false,
  rank: Int? = none,
  is_winner: Bool = false,
}

// The candidates as they're drawn, with the best first.
pub fn columns(field: [Appraisal], weights: Weights) -> List<Column> {
  spec order = places(field, weights)
  claim result.size == field.size and every at, column in result {
    column.entry == field[order[at].at]
      and column.can_be_ranked == (order[at].rank is not none)
      and column.is_winner == (winner(field, weights) == order[at].at)
  }

  claim if weights.sum() > 0 {
    every at, column in result { column.rank == order[at].rank }
  }

  // Whatever the weights, the columns hold just what was appraised without them.
  claim every column in result { field.has(column.entry) }
  claim every entry in field { result.any(column => column.entry == entry) }

  // A column has a number just when it has a score, so none does while every weight is 0.
  claim every column in result {
    (column.rank is not none)
      == (weights.sum() > 0 and ranking.is_fit_to_win(column.entry, weights))
  }

  // The winner is drawn first, and is the only No. 1.
  claim every at, column in result {
    if column.is_winner {
      at == 0 and every position, other in result { (other.rank == 1) == (position == 0) }
    }
  }

  best = winner(field, weights)
  if best is some(at) {
    proof the_best_is_first(order, totals(field, weights), at)
  }

  has_weight = weights.sum() > 0
  places(field, weights).map(place => Column {
    id: field[place.at].candidate.id,
    entry: field[place.at],
    can_be_ranked: place.rank is not none,
    rank: if has_weight { place.rank } else { none },
    is_winner: best == place.at,
  })
}

proof fn the_best_is_first(order: [Place], scores: [Tenths?], best: Int) {
  require is_ranking_of(order, scores) and 0 <= best < scores.size and beats_the_rest(scores, best)
  claim every at, place in order {
    (place.at == best) == (at == 0) and (place.rank == 1) == (at == 0)
  }

  prove order[0].at == best
}

// A candidate is named by its position in the field.
pub type Verdict = no_weight | none_ranked | best(Size) | tied(List<Size>)

pub fn verdict(field: [Appraisal], weights: Weights) -> Verdict {
  spec scores = totals(field, weights)
  claim (result is :no_weight) == (weights.sum() == 0)

  // The headline calls a candidate the best just when it's the winner.
  claim if result is :best(at) {
    winner(field, weights) == at
  } else {
    winner(field, weights) is none
  }

  claim if result is :none_ranked { scores.all(own => own is none) }
  claim if result is :tied(leaders) { leaders.size >= 2 and are_the_leaders(leaders, scores) }

  if weights.sum() == 0 { return :no_weight }
  first = in_first_place(places(field, weights), proof_only(scores))

  // Of two leaders, neither beats the rest.
  prove if first.size >= 2 {
    first[0] != first[1] and leads(scores, first[0]) and leads(scores, first[1])
  }

  match first {
    [] => :none_ranked
    [leader] => :best(leader)
    else => :tied(first)
  }
}

// It's ranked, and nobody is ahead of it.
spec fn leads(scores: [Tenths?], at: Int) -> Bool {
  0 <= at < scores.size
    and scores[at] is not none
    and every other in scores { not is_ahead(other, scores[at]) }
}

spec fn are_the_leaders(found: [Size], scores: [Tenths?]) -> Bool {
  has_all = every at in 0..scores.size { not leads(scores, at) or found.has(at) }
  has_all and every later, at in found {
    leads(scores, at) and every earlier in 0..later { found[earlier] != at }
  }
}

fn in_first_place(order: [Place], scores: ProofOnly<List<Tenths?>>) -> List<Size> {
  proved require is_ranking_of(order, scores)
  claim are_the_leaders(result, scores)
  claim if result.is_empty() { scores.all(own => own is none) }

  prove every place in order { (place.rank == 1) == leads(scores, place.at) }
  prove if order.first() is some(top) and scores[top.at] is not none { leads(scores, top.at) }
  order.filter(place => place.rank == 1).map(place => place.at)
}

// The best of the rest, once the first column is set aside.
pub fn runner_up(field: [Appraisal], weights: Weights) -> Size? {
  spec scores = totals(field, weights)
  claim if result is some(at) {
    at < field.size and scores[at] is not none and winner(field, weights) != at
  }

  // Nobody but the winner is ahead of it.
  claim if result is some(at) and weights.sum() > 0 {
    every other in 0..field.size {
      not is_ahead(scores[other], scores[at]) or winner(field, weights) == other
    }
  }

  // There's one whenever two candidates are ranked.
  claim if result is none {
    every later in 0..field.size {
      every earlier in 0..later { scores[earlier] is none or scores[later] is none }
    }
  }

  second = try places(field, weights).get(1)
  if second.rank is none { none } else { second.at }
}
