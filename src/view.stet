// How the screen is laid out, and what each key does.
import extra/term_ui as ui
import extra/tui { Key, Style }
import ./app { App, Direction, Page }
import ./corpus
import ./lines_view
import ./look
import ./lookup { Lookup }
import ./panel_view
import ./parts_view
import ./spellings_view
import ./strip_view
import ./writers_view

type Mode = browsing | asking | helping

pub type Screen {
  state: App,
  mode: Mode,
  typed: Text = "",
  // This is shown until the next key.
  notice: Text = "",
}

pub fn Screen.new(take state: App) -> Screen {
  Screen { mode: if state.lookup is none { :asking } else { :browsing }, state }
}

const warning = Style { color: :red, bold: true }
const help_text: Str = embed "help.txt"

table key_hints(page: Page) -> Str {
  :parts   => "/ word  +- zoom  ←→ move  n N match  w writers  l lines  v loose  ? help  q quit"
  :writers => "Enter lines  l all lines  x set aside  X all back  v loose  Esc back  ? help"
  :lines   => "Enter sentence  w writers  l all lines  / word  v loose  Esc back  ? help"
}

pub fn show(edit screen: Screen) {
  ui.intercept_keys(_ => {
    screen.notice.clear()
    false
  })

  title_bar(screen.state)
  ui.with_size(height: :fixed(1), (columns, _) => spellings_view.show(screen.state, columns))
  ui.with_size((columns, rows) => {
    strip_view.show(screen.state, lane_rows(rows))
    if screen.state.page() is :lines {
      lines_view.show(edit screen.state, columns)
    } else {
      list_and_panel(edit screen.state, columns)
    }
  })

  if screen.mode is :browsing and not screen.notice.is_empty() {
    ui.label(screen.notice, warning)
  } else {
    ui.label(key_hints(screen.state.page()), look.muted)
  }

  match screen.mode {
    :browsing => handle_keys(edit screen)
    :asking => word_dialog(edit screen)
    :helping => help_dialog(edit screen)
  }
}

fn list_and_panel(edit state: App, columns: Size) {
  panel_width = panel_view.width(state, columns)
  ui.row(height: :fill, gap: 1, () => {
    ui.column(width: :fill, () => if state.page() is :writers {
      ui.with_size((width, _) => writers_view.show(edit state, width))
    } else {
      parts_view.show(edit state)
    })

    ui.separator()
    ui.column(width: :fixed(panel_width), () => panel_view.show(state))
  })
}

table lane_rows(rows: Size) -> Size {
  0..=27  => 1
  28..=39 => 2
  else    => 3
}

fn title_bar(state: App) {
  text = state.texts.document_at(state.cursor)
  trail: List<Text> = ["All texts", corpus.decade_name(text), text.title, "sentence"]
  ui.row(gap: 2, padding: (1, 0), style: Style { reverse: true }, () => {
    ui.row(width: :fill, gap: 2, () => {
      ui.label(state.lookup?.text() else "", look.heading)
      ui.label(trail[..Int(state.level) + 1].join(" › "), width: :fill)
    })

    count = state.aside.count()
    if count > 0 {
      ui.label("{count.with_noun("writer")} set aside", look.heading)
    }
  })
}

fn is_any_pressed(keys: [Key]) -> Bool { keys.count(key => ui.is_pressed(key)) > 0 }

fn is_in_pressed() -> Bool { is_any_pressed([:enter, :char('+'), :char('=')]) }

fn is_out_pressed() -> Bool { is_any_pressed([:escape, :backspace, :char('-')]) }

fn handle_moves(edit screen: Screen) {
  if is_in_pressed() { screen.state.zoom_in() }
  if is_out_pressed() { screen.state.zoom_out() }
  if ui.is_pressed(:left) { screen.state.step(:earlier) }
  if ui.is_pressed(:right) { screen.state.step(:later) }
  if ui.is_pressed(:char('n')) { screen.jump(:later) }
  if ui.is_pressed(:char('N')) { screen.jump(:earlier) }
}

fn handle_list_keys(edit state: App) {
  if is_in_pressed() { state.open_chosen() }
  if is_out_pressed() { state.close_list() }
  if state.page() is :writers and ui.is_pressed(:char('x')) { state.toggle_aside() }
}

fn handle_keys(edit screen: Screen) {
  match screen.state.page() {
    :parts => handle_moves(edit screen)
    :writers | :lines => handle_list_keys(edit screen.state)
  }

  if ui.is_pressed(:char('w')) { screen.state.open_writers() }
  if ui.is_pressed(:char('l')) { screen.state.open_lines(none) }
  if ui.is_pressed(:char('X')) { screen.state.bring_everyone_back() }
  if ui.is_pressed(:char('v')) { screen.state.toggle_loose() }
  if ui.is_pressed(:char('/')) { (screen.mode, screen.typed) = (:asking, "") }
  if ui.is_pressed(:char('?')) { screen.mode = :helping }
  if ui.is_pressed(:char('q')) { ui.quit() }
}

fn Screen.jump(edit self, direction: Direction) {
  if not @state.jump(direction) {
    wanted = if @state.kinds.takes_in(:loose) { "match" } else { "exact match" }
    @notice = "There's no {direction.name} {wanted}."
  }
}

fn word_dialog(edit screen: Screen) {
  ui.dialog("look up", "Look up a word", () => {
    if ui.text_input("word", edit screen.typed) { screen.submit_word() }
    ui.text("For a macron, you can type _ after the vowel, as in ko_rero.", look.muted)
    ui.text("End with * to find longer forms too, as in kōrero*.", look.muted)
    if not screen.notice.is_empty() { ui.text(screen.notice, warning) }
    if ui.is_pressed(:escape) { screen.mode = :browsing }
  })
}

fn Screen.submit_word(edit self) {
  if Lookup.parse(@typed) is some(wanted) {
    @state.look_up(wanted)
    @mode = :browsing
  } else {
    @notice = "Type one word, with no spaces or hyphens.\nA * can only go at the end of the word, and just once."
  }
}

fn help_dialog(edit screen: Screen) {
  ui.dialog("help", "Help (Esc closes it)", width: :fixed(78), () => {
    ui.text(help_text.trim_end())
    if ui.is_pressed(:char('X')) { screen.state.bring_everyone_back() }
    if is_any_pressed([:escape, :enter, :char('?'), :char('q')]) { screen.mode = :browsing }
  })
}
