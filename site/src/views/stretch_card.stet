// One way to spend the old stock, as a picture and its totals.
import ../rules/dosing { Bill }
import ../rules/figures { Figures }
import ../rules/stretch { Changeover }
import ../rules/units
import ../store
import ../workings/of_stretch
import ./figure { Figure, show_working }
import ./stops { shortage, stops_after }

// The chart has the aroma's line above, and a bar for each batch below.
const chart_width = 360.0
const line_floor = 92.0
const line_height = 58.0
const bar_floor = 172.0
const bar_height = 52.0

fn difference(batch: Bill) -> F64? {
  F64(try Figures.of(store.marked_recipe, batch).aroma_difference)
}

// The charts share one scale, so that their slopes can be compared.
pub fn highest_difference(options: [Changeover]) -> F64 {
  var highest = 1.0
  for option in options {
    for batch in option.book.batches { highest = max(highest, difference(batch) else continue) }
  }

  highest
}

pub view StretchCard(
  option: Changeover,
  ceiling: F64,
  is_gentlest: Bool,
  is_shown: Bool,
  on.show,
  on.use,
) {
  <section class="panel changeover" class.shown={is_shown} data-pace={option.pace.name}>
    <header>
      <h3>{option.pace.label}</h3>
      if is_gentlest { <span class="badge success">"Gentlest"</span> }
      <button
        class="small"
        aria-label="Show batches for {option.pace.label}"
        aria-pressed={is_shown}
        on.click={on.show()}
      >
        if is_shown { "Shown below" } else { "Show batches" }
      </button>
    </header>
    <p class="muted">{option.pace.summary}</p>
    <Chart option={option} ceiling={ceiling}/>
    if not option.book.batches.is_empty() { <Totals option={option}/> }
    if option.short_of is some(lot) {
      <p class="shortfall">{stops_after(option.book.batches.size, shortage(lot))}</p>
    }
    <button class="use" aria-label="Use this plan: {option.pace.label}" on.click={on.use()}>
      "Use this plan"
    </button>
  </section>
}

view Totals(option: Changeover) {
  (beer, subject) = (store.marked_recipe, option.pace.label)

  <dl>
    <dt>"Largest step in aroma"</dt>
    <dd class="headline">
      <Figure
        text={option.largest_step(beer)?.text()}
        on.click={show_working(subject, of_stretch.largest_step(beer, option))}
      />
    </dd>
    <dt>"Cost per liter"</dt>
    <dd>
      <Figure
        text={units.money_if_known(option.book.series().cost_per_liter(beer), beer.currency)}
        on.click={show_working(subject, of_stretch.cost_per_liter(beer, option))}
      />
    </dd>
    for lot in option.book.lots {
      <dt>
        "{lot.name} used" if units.stock(lot) is some(stock) { ", of {stock}" }
      </dt>
      <dd>
        <Figure
          text={units.grams_as_kilos(option.book.grams_used(lot))}
          on.click={show_working(subject, of_stretch.stock_used(option, lot))}
        />
      </dd>
    }
  </dl>
}

view Chart(option: Changeover, ceiling: F64) {
  // The first slot is for the house beer as it is now.
  slot = chart_width / F64(option.allowances.size + 1)

  <svg
    viewBox="0 0 360 188"
    role="img"
    aria-label="Aroma difference and share of old stock in each batch"
  >
    <text class="caption" x="0" y="12">"Aroma difference from the house beer"</text>
    <line class="axis" x1="0" x2={chart_width} y1={line_floor} y2={line_floor}/>
    <Drift
      differences={option.book.batches.map(batch => difference(batch))}
      ceiling={ceiling}
      slot={slot}
    />
    <text class="caption" x="0" y="113">"Share of the hopping, with old stock in gray"</text>
    <Bar left={0.0} slot={slot} old_share={1.0} label="Now"/>
    for at, allowance in option.allowances key at {
      share = if at < option.book.batches.size {
        some(F64(allowance) / F64(store.marked_recipe.total_grams()))
      } else {
        none
      }
      <Bar left={F64(at + 1) * slot} slot={slot} old_share={share} label="{at + 1}"/>
    }
  </svg>
}

// The line ends at the first batch whose aroma is unknown.
view Drift(differences: [F64?], ceiling: F64, slot: F64) {
  known = differences.find(none) else differences.size
  levels = [0.0] + differences[..known].filter_map(it => it)
  points = List.filled_by(
    levels.size,
    at => ((F64(at) + 0.5) * slot, line_floor - levels[at] / ceiling * line_height),
  )

  <polyline points={points.map(((x, y)) => "{x.to_fixed(1)},{y.to_fixed(1)}").join(" ")}/>
  for at, (x, y) in points key at {
    <circle cx={x} cy={y} r="3"/>
    <text class="level" x={x} y={y - 8.0}>{levels[at].to_fixed(2)}</text>
  }
  for at in known..differences.size {
    <text x={(F64(at) + 1.5) * slot} y={line_floor - 8.0}>"?"</text>
  }
}

// A batch that can't be brewed has no share, and is drawn as an outline.
view Bar(left: F64, slot: F64, old_share: F64?, label: Str) {
  (x, width) = (left + 2.0, slot - 4.0)

  <rect
    class={if old_share is none { "unbrewed" } else { "new" }}
    x={x}
    y={bar_floor - bar_height}
    width={width}
    height={bar_height}
  />
  if old_share is some(share) {
    <rect
      class="old"
      data-batch={label}
      x={x}
      y={bar_floor - share * bar_height}
      width={width}
      height={share * bar_height}
    />
  }
  <text x={left + slot / 2.0} y={bar_floor + 13.0}>{label}</text>
}
