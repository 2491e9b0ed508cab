// Where the focus goes when a dialog closes.

// Space has to start a take, so it goes to the main button. Otherwise it would go back to the
// button that opened the dialog, where Space would only open that again.
pub action return_to_main_button() {
  restart if running

  await next_draw()
  Window.focus("sing")
}
