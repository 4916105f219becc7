// The estimates in words. Their numbers come from the rules, so the two can't drift apart.
import ../rules/batch { long_boil_minutes }
import ../rules/estimates { carry_over, soak, whirlpool_bittering }
import ../rules/scale { aroma_par, least_cost_par }
import ../rules/units

pub view Method() {
  <div class="screen">
    <header class="screen-title">
      <hgroup>
        <h2>"The estimates behind the figures"</h2>
        <p>
          "They’re rules of thumb for pellets, meant for comparing lots. Brew a pilot batch before you sign a contract."
        </p>
      </hgroup>
    </header>
    <div class="topics">
      <Brewing/>
      <Judging/>
      <Planning/>
    </div>
  </div>
}

view Topic(title: Str, formula: Str, children: view()) {
  <section class="panel">
    <h3>{title}</h3>
    <p class="formula">{formula}</p>
    <p>children()</p>
  </section>
}

view Brewing() {
  <Topic title="Kettle doses" formula="grams × house alpha acid ÷ new alpha acid">
    "Each boil and whirlpool addition keeps its time and its alpha acid, and so its bitterness. "
    "IBUs are Tinseth’s, with a whirlpool counted as {whirlpool_bittering}% of a boil as long. "
    "Dry hops add none, and hops aren’t taken to fade in storage."
  </Topic>
  <Topic title="Dry-hop doses" formula="grams × house oil ÷ new oil">
    "Each dry hop keeps its total oil. A blend is mixed by weight, and dosed by the alpha acid and "
    "oil of the mix. Every dose is rounded up to a whole gram."
  </Topic>
  <Topic title="Aroma difference" formula="the gaps in six notes, added up">
    "A lot’s ratings are scaled by the oil that it leaves in the beer. That’s counted as "
    "{carry_over(:dry_hop, 0)}% of a dry hop’s and {carry_over(:whirlpool, 0)}% of a whirlpool’s. "
    "In the boil it’s {carry_over(:boil, 5)}% up to 5 minutes, {carry_over(:boil, 20)}% up to 20, "
    "and {carry_over(:boil, 21)}% beyond."
  </Topic>
  <Topic
    title="Beer lost"
    formula="{soak(:boil)} L per kg in the kettle, {soak(:dry_hop)} L per kg of dry hops"
  >
    "This is what stays in the spent hops. Your other losses don’t depend on the hop, so take them "
    "off the recipe’s liters."
  </Topic>
  <Topic title="Cost per packaged liter" formula="(hops + other costs) ÷ (liters − beer lost)">
    "A weak lot costs you twice: you buy more of it, and it leaves fewer liters to pay for the malt."
  </Topic>
  <Topic title="Batches covered" formula="stock ÷ one batch’s doses, rounded down">
    "A blend lasts as long as its scarcest lot. The columns are alternatives, so each may use the "
    "whole of its lots. One that can’t cover a single batch isn’t ranked."
  </Topic>
}

view Judging() {
  <Topic title="Points and scores" formula="100 × par ÷ (par + figure)">
    "Par is {units.plain(aroma_par)} for aroma, and the house beer’s own figure for beer lost. Cost "
    "counts only what hops add, and its par is what they add to the house beer’s cost per liter, "
    "or {least_cost_par} if that’s more, in any currency. Batches earn points in proportion, up to "
    "the number that you need. The bar under a figure shows its points, and the score averages "
    "them by your weights."
  </Topic>
  <Topic title="Unknown figures" formula="never guessed, and never counted as zero">
    "A lot with no alpha acid or oil figure isn’t ranked, and nor is any blend with it in. The same "
    "goes for unknown stock. A missing price or rating keeps it out for as long as cost or aroma has "
    "any weight."
  </Topic>
  <Topic title="Stretching old stock" formula="a plan is as gentle as its largest step">
    "A step is the aroma difference between one batch and the next. On Stretch, a plan ends with "
    "a batch of the replacement alone, or stops sooner if a lot would run out."
  </Topic>
}

view Planning() {
  <Topic title="Planning the shortage" formula="the old hop + one replacement, in each batch">
    "Plan has all your batches to cover, and spends the old hop as Stretch does. If a whole batch "
    "doesn’t fit what’s left, the next fallback with which it fits takes over for good, or else the "
    "plan stops. An unknown stock is never drawn on, and a replacement that can’t be dosed is passed "
    "over. Steps start from the house beer and include changes of replacement. If one is unknown, so "
    "is the largest."
  </Topic>
  <Topic title="The bittering lot" formula="a long boil’s grams × house alpha acid ÷ its own">
    "It supplies all of every boil addition longer than {long_boil_minutes} minutes, and the pace "
    "spends the old hop as if the other additions were the whole recipe. It counts in aroma, beer "
    "lost and cost. Without its oil or ratings, the aroma is unknown. If it runs out or lacks alpha "
    "acid, the plan stops."
  </Topic>
  <Topic title="The order" formula="the kilograms ordered × price">
    "A lot has one line and one stock, however many jobs it has. With no bag size, the line is just "
    "what the brew sheets weigh out. Each cost is rounded to the cent, and a missing price makes the "
    "total unknown. The old hop isn’t ordered, but it counts in the cost per liter, which is what "
    "the covered batches cost over the liters that they package."
  </Topic>
  <Topic title="Whole bags" formula="all that the brew sheets weigh out ÷ bag size, rounded up">
    "A lot with a bag size is rounded up once, so less than a bag is spare. Its cost and its stock "
    "left go by the kilograms ordered, but the cost per liter counts only what the batches use. If "
    "whole bags would be more than the stock, the order takes all of the stock, and ends in a part bag."
  </Topic>
}
