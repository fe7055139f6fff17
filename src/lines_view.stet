// The list of lines: one for each use, in its sentence, with all the uses starting in one column.
import unicode
import extra/term_ui as ui
import extra/tui { Run, Style }
import ./app { App, LineList }
import ./corpus { Excerpt }
import ./document { Document }
import ./look
import ./parts_view
import ./search { Hit }

pub fn show(edit state: App, width: Size) {
  listed = state.line_list else return
  heading(state, listed)
  if listed.uses.is_empty() {
    ui.column(height: :fill, () => ui.label("This list is empty."))
    return
  }

  layout = Layout.of(state, width)

  // The name makes each list start with its own scroll position.
  name = "lines {listed.writer else -1}"
  after = ui.list(name, listed.uses.size, listed.chosen, at => {
    ui.styled_text(layout.line(state, listed.uses[at]), wraps: false)
  })

  source(state.texts.document_at(listed.uses[listed.chosen].position), width)
  if after != listed.chosen { state.choose_line(after) }
}

fn heading(state: App, listed: LineList) {
  whose = match listed.writer {
    some(writer) => state.texts.writers[writer]
    none if state.aside.count() > 0 => "all writers who aren't set aside"
    none => "all writers"
  }

  count = listed.uses.size.with_noun("line")
  ui.row(gap: 2, () => {
    ui.label("Lines of {whose}", look.heading, width: :fill)
    ui.label("{count}, {state.kinds.label}", look.heading)
  })
}

// A long name leaves the title at least half of the line.
fn source(text: Document, width: Size) {
  title = " · {text.title}"
  room = max(width - tui.display_width(title), width / 2)
  ui.label(tui.truncate("› {text.writer_name()}", room) + title, look.heading)
}

// The columns for the date, for the sentence before the use, and for the rest of it.
data Layout { date: Size, before: Size, from_use: Size }

const mark_columns = " ● ↺ ".char_count()

// A use may be broken at a line's end, and the sentence may be cut just after it.
const use_margin = "- …".char_count()

// The longest spelling goes in the middle, so that a long word is shown whole.
fn Layout.of(state: App, width: Size) -> Layout {
  in_view = state.texts.division(:document).parts_in(state.view())
  fullest = state.texts.documents[in_view.start..in_view.end].max_by(
    text => (text.date.day, text.date.month)
  ) else panic("a view has a text")
  date = "{fullest.date}".size
  longest = state.summary.spellings.map(each => tui.display_width(each.text)).max()
    else panic("a use has a spelling")
  room = width - look.scroll_bar_columns - date - mark_columns
  before = max((room - longest - use_margin) / 2, 1)
  Layout { date, before, from_use: max(room - before, 1) }
}

fn Layout.line(self, state: App, use: Hit) -> List<Run> {
  date = "{state.texts.document_at(use.position).date}".pad_end(@date)
  kind = if use.kind is :exact { "●" } else { "○" }
  reprint = if state.copies.is_reprint(use.position) { "↺" } else { " " }

  // A line can't show more words than it has columns.
  excerpt = state.texts.excerpt(use.position, max(@before, @from_use))
  [Run { text: "{date} {kind} {reprint} " }] + @fitted(excerpt, look.in_sentence(use.kind))
}

fn Layout.fitted(self, excerpt: Excerpt, style: Style) -> List<Run> {
  pieces = [excerpt.before, excerpt.word, excerpt.after].map(text => Run { text })
  [before, word, after] = parts_view.reflowed(pieces) else panic("each run is kept")
  start = last_columns(before.text, @before)
  rest = tui.truncate(word.text + after.text.trim_end(), @from_use)
  word_end = if rest.starts_with(word.text) { word.text.size } else { rest.size }
  [
    Run { text: " ".repeat(@before - tui.display_width(start)) + start },
    Run { text: rest[..word_end], style },
    Run { text: rest[word_end..] },
  ]
}

// Like `tui.truncate`, but it keeps the end. `unicode.truncate_start` won't do, since it gives no
// room to a control character, which is drawn as ?.
fn last_columns(text: Str, columns: Size) -> Text {
  require columns > 0

  if tui.display_width(text) <= columns { return text }
  var kept = ""
  for grapheme in reverse unicode.graphemes(text).list() {
    if tui.display_width("…{grapheme}{kept}") > columns { break }
    kept.insert(0, grapheme)
  }

  "…{kept}"
}
