// Ways to spend the last of the old hop, on the way to a replacement.
import ./dosing { Bill, Dose, Part, match_addition }
import ./hops { Hundredths, Lot, in_grams }
import ./matching { are_replacements, can_be_dosed, is_on_target, is_split_by_shares }
import ./recipe { Addition, HouseHop, Recipe }
import ./stock { can_supply, drawn }
import ./stretch_book { StretchBook }

pub const shortest_span = 2
pub const longest_span = 12

// How many batches may have some of the old hop.
pub type Span = Int where shortest_span <= it <= longest_span

pub table Pace | label: Str        | summary: Str {
  sudden       | "Old stock first" | "Brew as usual until the stock or the stretch ends."
  even         | "Even split"      | "Give each batch the same amount of the old hop."
  taper        | "Taper"           | "Give each batch a little less than the one before."
}

// The grams of the old hop in each batch of the span.
pub fn allowances(pace: Pace, stock: Int, full_batch: Int, span: Span) -> List<Int> {
  require stock >= 0 and full_batch >= 0
  claim every grams in result { 0 <= grams <= full_batch }

  List.filled_by(span, at => match pace {
    :sudden => (stock - at * full_batch).clamp(0, full_batch)
    :even => min(full_batch, stock / span)
    // An even ramp from a full batch down to nothing takes half of the span's hops. Any more would
    // make the last step steeper, so it's left over.
    :taper => min(2 * stock, span * full_batch) * (span - at) / (span * (span + 1))
  })
}

// The grams of an addition that stay the old hop. Every addition keeps the same fraction.
pub fn kept_grams(recipe: Recipe, addition: Addition, allowance: Int) -> Int {
  if allowance == 0 { 0 } else { addition.grams * allowance / recipe.total_grams() }
}

// With the old hop counted in, the doses match the house beer, and a blend keeps its shares.
pub spec fn is_topped_up(
  hop: HouseHop,
  additions: [Addition],
  parts: [Part],
  doses: [Dose],
) -> Bool {
  is_on_target(hop, additions, parts, doses)
    and if are_replacements(parts) { is_split_by_shares(additions, parts, doses) }
}

// Only the parts are weighed out, and the old hop if there's an allowance of it.
pub spec fn has_no_others(hop: HouseHop, allowance: Int, parts: [Part], doses: [Dose]) -> Bool {
  every dose in doses {
    parts.any(part => dose.lot == part.lot) or (dose.lot == hop.lot() and allowance != 0)
  }
}

// A batch in which the parts make up the bitterness and oil that the allowance doesn't bring.
pub fn topped_up(recipe: Recipe, parts: [Part], allowance: Int) -> Bill? {
  claim (result is not none) == can_be_dosed(recipe, parts)
  claim if result is some(batch) {
    is_topped_up(recipe.hop, recipe.additions, parts, batch.doses)
  }

  claim if result is some(batch) { has_no_others(recipe.hop, allowance, parts, batch.doses) }

  var doses = List<Dose>()
  for at, addition in recipe.additions {
    invariant is_topped_up(recipe.hop, recipe.additions[..at], parts, doses)
    invariant has_no_others(recipe.hop, allowance, parts, doses.filter(dose => dose.grams > 0))

    kept = kept_grams(recipe, addition, allowance)
    doses.push(Dose { lot: recipe.hop.lot(), addition, grams: kept })

    // The old hop isn't one of the parts, so it leaves their split alone.
    prove if are_replacements(parts) { is_split_by_shares(recipe.additions[..at], parts, doses) }
    rest = Addition { ..addition, grams: addition.grams - kept }
    matched = try match_addition(recipe.hop, rest, parts)
    proof matching.one_addition_is_split(rest, parts, matched)
    prove if are_replacements(parts) { is_split_by_shares([addition], parts, matched) }
    proof matching.splits_add_up(recipe.additions, at, parts, doses, matched)
    doses.append(matched)
  }

  Bill { doses: doses.filter(dose => dose.grams > 0) }
}

// The span's batches, and then one of the replacement alone. If a lot runs out first, the
// changeover stops there and `short_of` names it.
pub data Changeover {
  key pace: Pace,
  allowances: List<Int>,
  book: StretchBook,
  short_of: Lot? = none,
}

// This is none if a dose is unknown.
pub fn Changeover.of(recipe: Recipe, parts: [Part], pace: Pace, span: Span) -> Changeover? {
  claim (result is not none) == can_be_dosed(recipe, parts)

  // However much of the old hop a batch has, it matches the house beer.
  claim if result is some(option) {
    every batch in option.book.batches {
      is_topped_up(recipe.hop, recipe.additions, parts, batch.doses)
    }
  }

  // It's held to the stock of these very lots, and has every batch unless it names one that ran
  // out.
  claim if result is some(option) {
    option.book.lots == [recipe.hop.lot()] + parts.map(part => part.lot)
      and (option.short_of is none) == (option.book.batches.size == span + 1)
  }

  // The lot that it names hasn't the stock for the next batch.
  claim if result is some(option) and option.short_of is some(lot) {
    brewed = option.book.batches
    brewed.size < option.allowances.size
      and option.book.lots.has(lot)
      and topped_up(recipe, parts, option.allowances[brewed.size]) is some(next)
      and not can_supply(lot, brewed.sum(batch => drawn(batch, lot)) + drawn(next, lot))
  }

  shares = allowances(pace, in_grams(recipe.hop.stock), recipe.total_grams(), span) + [0]
  var book = StretchBook([recipe.hop.lot()] + parts.map(part => part.lot))
  for allowance in shares {
    book.add(try topped_up(recipe, parts, allowance)) catch short {
      return Changeover { pace, allowances: shares, book, short_of: short.lot }
    }
  }

  Changeover { pace, allowances: shares, book }
}

// The cards are compared by this, so one that stops before it's off the old hop has none: its
// largest step may be one that it never takes. Plan gives the largest step that's taken.
pub fn Changeover.largest_step(self, recipe: Recipe) -> Hundredths? {
  is_off_the_old_hop = @allowances[..@book.batches.size].has(0)
  if is_off_the_old_hop { @book.series().largest_step(recipe)?.size } else { none }
}

// The pace whose largest step is smaller than any other's, provided that its stock holds out.
pub fn gentlest(recipe: Recipe, options: [Changeover]) -> Pace? {
  least = try options.filter_map(option => option.largest_step(recipe)).min()
  best = options.filter(option => option.largest_step(recipe) == least)
  if best.size == 1 and best[0].short_of is none { best[0].pace } else { none }
}

// The shortest span over which a taper is at its gentlest.
pub fn gentlest_span(recipe: Recipe, parts: [Part]) -> Span {
  var tried = List<(Hundredths, Span)>()
  for span in shortest_span..=longest_span {
    tried.push(
      (Changeover.of(recipe, parts, :taper, span)?.largest_step(recipe) else continue, span)
    )
  }

  tried.min()?.1 else shortest_span
}
