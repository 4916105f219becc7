// A bench on which a brewer compares replacements for a hop that has run short.
import icons { Icon }
import widgets/dialog
import widgets/tabs
import widgets/toasts
import widgets/tooltips
import ./store
import ./views/blend_form { BlendDialog }
import ./views/compare { Compare }
import ./views/figure { WorkingSheet }
import ./views/lot_form { LotDialog }
import ./views/lots { Lots }
import ./views/method { Method }
import ./views/paste { PasteDialog }
import ./views/plan { Plan }
import ./views/recipe_form { RecipeForm }
import ./views/stretch { Stretch }
import ./views/unsaved { Unsaved }

// A screen that sets the old hop beside the lots on offer marks it, and so does its masthead.
table Screen | label: Str  | marks_old_hop: Bool {
  compare    | "Compare"   | true
  stretch    | "Stretch"   | true
  plan       | "Plan"      | true
  lots       | "Lots"      | false
  recipe     | "Recipe"    | false
  method     | "Estimates" | false
}

var screen = Screen.compare

// The button that led here has gone, and on a phone it was far down the page.
fn open_plan() {
  @screen = :plan
  Window.focus(plan.title_id)
}

view Page() {
  <div class="page">
    <Masthead/>
    <main>
      if store.is_unreadable {
        <p class="alert warning" role="alert">
          "What this browser had saved couldn’t be read, so this is the example."
        </p>
      }
      <tabs.Panel id="screens">
        match @screen {
          :compare => <Compare/>
          :stretch => <Stretch on.planned={open_plan()}/>
          :plan => <Plan on.start={@screen = :stretch}/>
          :lots => <Lots/>
          :recipe => <RecipeForm/>
          :method => <Method/>
        }
      </tabs.Panel>
    </main>
    if store.has_failed_to_save { <Unsaved/> }
    <WorkingSheet/>
    <LotDialog/>
    <BlendDialog/>
    <PasteDialog/>
    <dialog.ConfirmDialog/>
    <toasts.ToastList/>
    <tooltips.Tooltips/>
  </div>
}

view Masthead() {
  <header class="masthead dark">
    <Icon name={icons.hop}/>
    <hgroup>
      <h1>"Hop Substitution Bench"</h1>
      <p>
        beer = if @screen.marks_old_hop { store.marked_recipe } else { store.typed_recipe }
        "Replacing {beer.hop.name} in {beer.name}"
        if store.is_example { " (an invented example)" }
      </p>
    </hgroup>
    <tabs.Tabs
      id="screens"
      aria-label="Screens"
      items={Screen.all}
      selected={@screen}
      on.select={@screen = value}
    >
      view label(item) { {item.label} }
    </tabs.Tabs>
    <button
      class="ghost icon"
      aria-label="Undo"
      data-tip="Undo"
      disabled={not store.can_undo}
      on.click={store.undo_change()}
    >
      <Icon name={icons.undo_2}/>
    </button>
    <button
      class="ghost icon"
      aria-label="Redo"
      data-tip="Redo"
      disabled={not store.can_redo}
      on.click={store.redo_change()}
    >
      <Icon name={icons.redo_2}/>
    </button>
  </header>
}
