// The panel with the word's spread and its neighbors, within the view.
import extra/term_ui as ui
import extra/tui { Style }
import ./app { App }
import ./corpus
import ./look
import ./spread { Spread, Verdict }

data Column { name: Str, spread: Spread, style: Style }

const name_columns = 18

fn cell_columns(state: App) -> Size {
  max(state.summary.both.found.with_commas().size, "exact".size) + 1
}

// The panel grows to fit large counts, but leaves the list a third of the screen.
pub fn width(state: App, screen_columns: Size) -> Size {
  needed = name_columns + 3 * cell_columns(state)
  comfortable = min(screen_columns * 2 / 5, 44)
  min(max(needed, comfortable), screen_columns * 2 / 3)
}

pub fn show(state: App) {
  shown = state.summary.value
  columns = [
    Column { name: "exact", spread: shown.exact, style: look.exact },
    Column { name: "loose", spread: shown.loose, style: look.loose },
    Column { name: "both", spread: shown.both, style: Style {} },
  ]
  cell = ui.Length.fixed(cell_columns(state))

  table_row("In view", columns, cell, column => column.name, look.heading)
  count_row("found", columns, cell, each => each.found)
  count_row("without reprints", columns, cell, each => each.counted)
  count_row("texts, of {shown.totals.texts.with_commas()}", columns, cell, each => each.texts)
  count_row(
    "writers, of {shown.totals.writers().with_commas()}",
    columns,
    cell,
    each => each.writers,
  )
  count_row("decades, of {shown.totals.decades}", columns, cell, each => each.decades)
  table_row("evenness", columns, cell, column => evenness_text(column.spread))
  for column in columns {
    verdict = verdict_text(column.spread.verdict, state.texts.writers)
    ui.label("{column.name.pad_end(5)}  {verdict}", column.style)
  }

  neighbor_table(
    state,
    if state.kinds.takes_in(:loose) { columns[..2] } else { columns[..1] },
    cell,
  )
}

fn table_row(
  name: Str,
  columns: [Column],
  cell: ui.Length,
  text: fn(Column) -> Text,
  style: Style = Style {},
) {
  ui.row(() => {
    ui.label(name, style, width: :fill)
    for column in columns { ui.label(text(column), column.style, :right, cell) }
  })
}

fn count_row(name: Str, columns: [Column], cell: ui.Length, count: fn(Spread) -> Int) {
  table_row(name, columns, cell, column => count(column.spread).with_commas())
}

fn evenness_text(measured: Spread) -> Text {
  if measured.evenness_percent is some(percent) { "{percent}%" } else { "–" }
}

fn verdict_text(verdict: Verdict, writers: [Text]) -> Text {
  match verdict {
    :absent => "no uses to count"
    :too_rare => "too few uses to judge"
    :lone_writer => "only one writer in view"
    :favorite_of(writer) if writer == corpus.unsigned => "mostly in unsigned texts"
    :favorite_of(writer) => "favorite of {writers[writer]}"
    :patchy => "patchy"
    :widespread => "widespread"
  }
}

fn neighbor_table(state: App, columns: [Column], cell: ui.Length) {
  title = if state.kinds.takes_in(:loose) { "Neighbors" } else { "Neighbors (v adds loose)" }
  table_row(title, columns, cell, column => column.name, look.heading)
  ui.with_size((_, rows) => {
    for neighbor in state.summary.neighbors.first_items(rows) {
      counts = [neighbor.near.exact, neighbor.near.loose]
      ui.row(() => {
        ui.label(neighbor.word, width: :fill)
        for index, column in columns { look.count_label(counts[index], column.style, cell) }
      })
    }
  })
}
