// How many batches a plan covers, who makes them up, and why it goes no further.
import ../rules/batch { is_long_boil, long_boil_minutes }
import ../rules/hops { Lot }
import ../rules/schedule { PassedOver, Schedule, Stop }
import ../rules/units
import ../store
import ./stops { shortage, stops_after }

pub view Coverage(planned: Schedule, bittering: Lot?) {
  (beer, covered) = (store.marked_recipe, planned.book.batch_count())

  <section class="panel coverage" aria-live="polite">
    <h3>
      "It covers {covered.with_commas()} of {beer.batches_needed.with_noun("batch", "batches")}"
    </h3>
    for at, turn in planned.turns key at {
      <p>"{turn.name} takes {units.batches(turn.run).lower_ascii()}."</p>
    }
    if bittering is some(lot) {
      long_boil = "boil longer than {long_boil_minutes} minutes"
      if not beer.additions.any(is_long_boil) {
        <p class="caution">"The bittering lot, {lot.name}, is unused: there’s no {long_boil}."</p>
      } else if covered > 0 {
        <p>"{lot.name} supplies every {long_boil}."</p>
      }
    }
    for at, passed in planned.passed_over key at {
      <p class="caution">{why_passed_over(passed)}</p>
    }
    if planned.stop is some(stop) {
      <p class="caution">{stops_after(covered, why_stopped(stop, bittering))}</p>
    }
  </section>
}

fn why_passed_over(passed: PassedOver) -> Text {
  missing = passed.gaps.map(
    gap => "{if gap.fact == :alpha { "alpha acid" } else { "oil" }} in {gap.lot.name}"
  )
  "{passed.name} is passed over for a missing lab figure: {missing.join(" and ")}."
}

fn why_stopped(stop: Stop, bittering: Lot?) -> Text {
  match stop {
    :short_of(lots) => lots.map(lot => shortage(lot, bittering: bittering)).join(", and ")
    :cannot_bitter(lot) => "the alpha acid of {lot.name} (the bittering lot) is unknown"
    :all_passed_over => "no replacement can be dosed"
  }
}
