import router

// While this is drawn, the browser asks before the page is reloaded or left.
pub view Unsaved() {
  task ask_before_leaving { await router.ask_before_leaving("Leave without saving?") }
}
