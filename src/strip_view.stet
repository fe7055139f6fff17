// Draws the strip: the whole collection on one row, and under it the view, with a lane for exact
// matches and one for loose matches.
import extra/term_ui as ui
import extra/tui { Frame, Style }
import ./app { App }
import ./corpus
import ./look
import ./spans { Span }
import ./strip { Scale }

const gutter = 6
const bars = [" ", "▁", "▂", "▃", "▄", "▅", "▆", "▇", "█"]
const steps_per_row = 8

// `lane_rows` is the height of each lane of bars.
pub fn show(state: App, lane_rows: Size) {
  ui.canvas(height: :fixed(2 * lane_rows + 3), (edit frame) => {
    if frame.columns > gutter { draw(edit frame, state, lane_rows) }
  })
}

fn draw(edit frame: Frame, state: App, lane_rows: Size) {
  scale = Scale { span: state.view(), columns: frame.columns - gutter }
  tallies = scale.tallies(state.found.value)
  exact = tallies.map(tally => tally.exact)
  loose = tallies.map(tally => tally.loose)
  tallest = (exact + loose).max() else panic("a scale has columns")
  lit = if state.level is :collection { none } else { some(state.view()) }

  frame.put(0, 0, "all", look.muted)
  frame.put_frame(gutter, 0, overview(state, Scale { ..scale, span: state.texts.whole() }, lit))
  frame.put_frame(0, 1, lane("exact", exact, tallest, lane_rows, look.exact))
  frame.put_frame(0, 1 + lane_rows, lane("loose", loose, tallest, lane_rows, look.loose))
  draw_ruler(edit frame, 1 + 2 * lane_rows, state, scale)
  draw_labels(edit frame, 2 + 2 * lane_rows, state, scale)
}

table overview_mark(has_exact: Bool, has_loose: Bool) -> (Str, Style) {
  true  | true  => ("◉", look.exact)
  true  | false => ("●", look.exact)
  false | true  => ("○", look.loose)
  false | false => ("·", look.muted)
}

// Returns a strip of one row, in which the columns that show `lit` are highlighted.
pub fn overview(state: App, scale: Scale, lit: Span? = none) -> Frame {
  var frame = Frame((scale.columns, 1))
  for column, tally in scale.tallies(state.found.value) {
    (mark, style) = overview_mark(tally.exact > 0, tally.loose > 0)
    is_lit = lit is some(span) and scale.words_under(column).overlaps(span)
    frame.put(column, 0, mark, Style { ..style, reverse: is_lit })
  }

  frame
}

fn lane(name: Str, counts: [Size], tallest: Size, rows: Size, style: Style) -> Frame {
  var frame = Frame((gutter + counts.size, rows))
  frame.put(0, rows - 1, name, look.muted)
  for column, count in counts {
    height = strip.bar_height(count, tallest, rows * steps_per_row)
    for row in 0..rows {
      steps = (height - row * steps_per_row).clamp(0, steps_per_row)
      frame.put(gutter + column, rows - 1 - row, bars[steps], style)
    }
  }

  frame
}

// Returns where a part starts among these words, if one does.
fn part_start(state: App, words: Span) -> Size? {
  start = state.parts().span_at(words.end - 1).start
  if words.has(start) { start } else { none }
}

fn is_mostly_reprinted(state: App, words: Span) -> Bool {
  2 * state.copies.reprinted_in(words) > words.size()
}

table ruler_mark(starts_part: Bool, is_reprinted: Bool, is_selected: Bool) -> Str {
  true  | _     | true  => "┣"
  true  | _     | false => "├"
  false | true  | true  => "▓"
  false | true  | false => "░"
  false | false | true  => "━"
  false | false | false => "─"
}

fn draw_ruler(edit frame: Frame, row: Size, state: App, scale: Scale) {
  selection = state.parts().span_at(state.cursor)
  for column in 0..scale.columns {
    under = scale.words_under(column)

    // A column that two parts share goes to the one that starts there.
    is_selected = selection.has(under.end - 1) or under.has(selection.start)
    starts_part = part_start(state, scale.words_in(column)) is not none
    mark = ruler_mark(starts_part, is_mostly_reprinted(state, under), is_selected)
    frame.put(gutter + column, row, mark, if is_selected { look.heading } else { look.muted })
  }
}

fn part_label(state: App, start: Size) -> Text {
  text = state.texts.document_at(start)
  match state.level {
    :collection => corpus.decade_name(text)
    :decade => "{text.date.year}"
    :document | :sentence => {
      first = state.parts().part_at(state.texts.division(:document).span_at(start).start)
      "{state.parts().part_at(start) - first + 1}"
    }
  }
}

// Adjacent parts that have one label. A column that two share goes to the last that starts there.
data Stretch { label: Text, columns: Span }

fn stretches(state: App, scale: Scale) -> List<Stretch> {
  var found = List<Stretch>()
  for column in 0..scale.columns {
    start = part_start(state, scale.words_in(column)) else continue
    label = part_label(state, start)
    if edit found.last() is some(previous) {
      if previous.label == label { continue }
      previous.columns.end = column
    }

    found.push(Stretch { label, columns: Span { start: column, end: scale.columns } })
  }

  found
}

// The widest stretches are labeled first, and the earlier on a tie. A label is left out if it would
// run into one of theirs, or off the screen.
fn draw_labels(edit frame: Frame, row: Size, state: App, scale: Scale) {
  var taken = List<Span>()
  for stretch in stretches(state, scale).sorted_by(each => -each.columns.size()) {
    (start, size) = (stretch.columns.start, stretch.label.size)
    with_space = Span { start, end: start + size + 1 }
    if start + size > scale.columns or taken.any(other => other.overlaps(with_space)) { continue }
    frame.put(gutter + start, row, stretch.label, look.muted)
    taken.push(with_space)
  }
}
