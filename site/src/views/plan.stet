// The plan for the whole shortage.
import ../rules/schedule { Lineup, Schedule }
import ../store
import ./brew_sheets { BrewSheets }
import ./coverage { Coverage }
import ./order { OrderPanel }
import ./plan_choices { PlanChoices }

pub const title_id = "plan-title"

pub view Plan(on.start) {
  live lineup = store.bench.lineup()

  <div class="screen whole-plan">
    <header class="screen-title">
      <hgroup>
        <h2 id={title_id} tabindex="-1">
          if @lineup is none { "There’s no plan yet" } else { "The plan for {store.recipe.name}" }
        </h2>
      </hgroup>
    </header>
    if store.bench.plan is some(chosen) and @lineup is some(lineup) {
      <PlanChoices chosen={chosen}/>
      <Planned lineup={lineup}/>
    } else {
      <p class="panel row">
        <span>"To start one, press “Use this plan” on one of the cards on Stretch."</span>
        <button on.click={on.start()}>"Go to Stretch"</button>
      </p>
    }
  </div>
}

view Planned(lineup: Lineup) {
  live planned = Schedule.of(store.recipe, lineup)

  <Coverage planned={@planned} bittering={lineup.bittering}/>
  <OrderPanel book={@planned.book}/>
  <BrewSheets sheets={@planned.book.sheets}/>
}
