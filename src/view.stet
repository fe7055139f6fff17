// What the screen shows, and what each key does.
import extra/term_ui as ui
import extra/tui { Key }
import ./app { App }
import ./parts_view

fn is_any_pressed(keys: [Key]) -> Bool { keys.count(key => ui.is_pressed(key)) > 0 }

pub fn show(edit state: App) {
  parts_view.show(edit state)
  if is_any_pressed([:enter, :char('+'), :char('=')]) { state.zoom_in() }
  if is_any_pressed([:escape, :backspace, :char('-')]) { state.zoom_out() }
  if ui.is_pressed(:left) { state.step(:earlier) }
  if ui.is_pressed(:right) { state.step(:later) }
  if ui.is_pressed(:char('q')) { ui.quit() }
}
