import ./fixtures { bold, even_weights, field_of, mild }
import ./hops { Lot }

const untested = Lot { ..mild, oil: none }

fn outcome(lots: [Lot]) -> (Verdict, Size?) {
  (verdict(field_of(lots), even_weights), runner_up(field_of(lots), even_weights))
}

// With even weights, Mild is ahead of Bold.
test outcome {
  []                     => (:none_ranked, none)
  [untested]             => (:none_ranked, none)
  [untested, bold]       => (:best(1), none)
  [untested, bold, mild] => (:best(2), 1)
  [bold, bold, mild]     => (:best(2), 0)
  [mild, bold, mild]     => (:tied([0, 2]), 2)
}
