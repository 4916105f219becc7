// How the result depends on one weight, while the other three stay where they are.
import ./appraisal { Appraisal }
import ./ranking { Weight, Weights, max_weight, winner }
import ./scale { Criterion }

// The winner at each value of one weight, from 0 up.
pub fn sweep(field: [Appraisal], weights: Weights, criterion: Criterion) -> List<Size?> {
  claim result.size == max_weight + 1
  claim every weight: Weight {
    result[weight] == winner(field, weights.changed(criterion, weight))
  }

  var winners = List<Size?>()
  for weight in 0..=max_weight {
    winners.push(winner(field, weights.changed(criterion, weight)))
  }

  winners
}

// The weight nearest to `current` at which the challenger wins a sweep. Passing the leader isn't
// enough, since a third candidate may be ahead of both by then.
pub fn tipping_weight(winners: [Size?], current: Weight, challenger: Size) -> Weight? {
  require winners.size == max_weight + 1
  claim if result is some(found) { winners[found] == challenger }
  claim every weight: Weight {
    if winners[weight] == challenger {
      result is some(found) and (found - current).abs() <= (weight - current).abs()
    }
  }

  var nearest: Weight? = none
  for weight in 0..=max_weight {
    if winners[weight] != challenger { continue }
    if nearest is some(found) and (found - current).abs() <= (weight - current).abs() { continue }
    nearest = weight
  }

  nearest
}

// A run of weights that have the same winner, with both ends included.
pub data Reign { key first: Int, last: Int, winner: Size? }

pub fn reigns(winners: [Size?]) -> List<Reign> {
  claim every reign in result {
    0 <= reign.first <= reign.last < winners.size
      and every weight in reign.first..=reign.last { winners[weight] == reign.winner }
  }

  // The runs follow one another, from the first weight to the last.
  claim every at, reign in result {
    reign.first == if at == 0 { 0 } else { result[at - 1].last + 1 }
  }

  claim (result.last()?.last else -1) == winners.size - 1

  var found = List<Reign>()
  for weight, leader in winners {
    if edit found.last() is some(reign) and reign.winner == leader {
      reign.last = weight
    } else {
      found.push(Reign { first: weight, last: weight, winner: leader })
    }
  }

  found
}
