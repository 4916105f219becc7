// The plan for the whole shortage.
import icons { Icon }
import ../rules/choices { Choices }
import ../rules/schedule { Lineup, Schedule }
import ../store
import ./brew_sheets { BrewSheets }
import ./coverage { Coverage }
import ./order { OrderPanel }
import ./plan_choices { PlanChoices }
import ./plan_trial

pub const title_id = "plan-title"

pub view Plan(on.start) {
  <div class="screen whole-plan">
    <header class="screen-title">
      <hgroup>
        <h2 id={title_id} tabindex="-1">
          if plan_trial.lineup is none {
            "There’s no plan yet"
          } else {
            "The plan for {store.marked_recipe.name}"
          }
        </h2>
      </hgroup>
      if plan_trial.lineup is not none {
        <button class="unprinted" on.click={Window.print()}>
          <Icon name={icons.printer}/>"Print"
        </button>
      }
    </header>
    if plan_trial.chosen is some(chosen) and plan_trial.lineup is some(lineup) {
      <Planned chosen={chosen} lineup={lineup}/>
    } else {
      <p class="panel row">
        <span>"To start one, press “Use this plan” on one of the cards on Stretch."</span>
        <button on.click={on.start()}>"Go to Stretch"</button>
      </p>
    }
  </div>
}

view Planned(chosen: Choices, lineup: Lineup) {
  live planned = Schedule.of(store.marked_recipe, lineup)

  <div class="pair">
    <div class="screen">
      <PlanChoices chosen={chosen}/>
      <Coverage planned={@planned} bittering={lineup.bittering}/>
    </div>
    <OrderPanel book={@planned.book}/>
  </div>
  <BrewSheets sheets={@planned.book.sheets}/>
}
