// A bench on which a brewer compares replacements for a hop that has run short.
import icons { Icon }
import ./store
import ./views/compare { Compare }
import ./views/figure { WorkingSheet }

view Page() {
  <div class="page">
    <header class="masthead">
      <Icon name={icons.hop}/>
      <hgroup>
        <h1>"Hop Substitution Bench"</h1>
        <p>"Replacing {store.recipe.hop.name} in {store.recipe.name}"</p>
      </hgroup>
    </header>
    <main><Compare/></main>
    <WorkingSheet/>
  </div>
}
