// What the screen shows, and what each key does.
import extra/term_ui as ui
import ./app { App }

pub fn show(edit state: App) {
  state.selected = ui.list("texts", state.documents.value.size, state.selected, index => {
    text = state.documents.value[index]
    ui.label("{text.date} {text.title}")
  })

  if ui.is_pressed(:char('q'), help: "quit") { ui.quit() }
  ui.key_help()
}
