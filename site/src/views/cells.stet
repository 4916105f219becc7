// The cells of one candidate's column. Each opens its own arithmetic.
import ../rules/appraisal { Appraisal }
import ../rules/dosing { Bill, dry_hop_bill, kettle_bill, match_addition }
import ../rules/estimates
import ../rules/recipe { Addition }
import ../rules/scale { Criterion }
import ../rules/units
import ../store
import ../workings/of_doses
import ../workings/of_figures
import ../workings/working { Working }
import ./figure { Figure, show_working }

// Opens a working from the doses that it needs, or else says which lab figures are missing.
fn explain(entry: Appraisal, needed: Bill?, title: Str, work_out: fn(Bill) -> Working) {
  shown = if needed is some(bill) {
    work_out(bill)
  } else {
    working.without_doses(title, entry.candidate.parts)
  }

  show_working(entry.candidate.name, shown)
}

pub view Weighed(entry: Appraisal, criterion: Criterion) {
  <Figure
    text={units.figure(entry.figures, criterion, store.marked_recipe.currency)}
    on.click={explain(
      entry,
      entry.bill,
      criterion.label,
      bill => of_figures.figure(store.marked_recipe, bill, criterion),
    )}
  />
  if entry.points(criterion) is some(points) {
    <div class="points" role="img" aria-label="{points} points">
      <div style.width="{F64(points)}%"></div>
    </div>
  }
}

pub view Dose(entry: Appraisal, addition: Addition) {
  parts = entry.candidate.parts

  <Figure
    text={match_addition(store.marked_recipe.hop, addition, parts).map(doses => units.doses(doses))}
    on.click={show_working(
      entry.candidate.name,
      of_doses.dose(store.marked_recipe, addition, parts),
    )}
  />
}

pub view Bitterness(entry: Appraisal) {
  kettle = kettle_bill(store.marked_recipe, entry.candidate.parts)
  ibu = if kettle is some(bill) { estimates.bitterness(store.marked_recipe, bill) } else { none }

  <Figure
    text={units.ibu(ibu)}
    on.click={explain(
      entry,
      kettle,
      "Bitterness",
      bill => of_doses.bitterness(store.marked_recipe, bill),
    )}
  />
}

pub view DryHopOil(entry: Appraisal) {
  dry_hops = dry_hop_bill(store.marked_recipe, entry.candidate.parts)
  oil = if dry_hops is some(bill) { estimates.dry_hop_oil(bill) } else { none }

  <Figure
    text={units.milliliters(oil)}
    on.click={explain(entry, dry_hops, "Dry-hop oil", bill => of_doses.dry_hop_oil(bill))}
  />
}
