// The list of the writers in view.
import extra/term_ui as ui
import extra/tui { Style }
import ./app { App }
import ./kinds { Kinds }
import ./look
import ./writers { Row }

table Figure | style: Style {
  words      | Style {}
  exact      | look.exact
  loose      | look.loose
  rate       | Style {}
}

fn Figure.value(self, row: Row, kinds: Kinds) -> Int {
  match self {
    :words => row.words
    :exact => row.uses.exact
    :loose => row.uses.loose
    :rate => row.rate(kinds)
  }
}

// `width` takes in the space before the figure.
data Column { figure: Figure, width: Size }

fn Column.of(figure: Figure, rows: [Row], kinds: Kinds) -> Column {
  largest = rows.map(row => figure.value(row, kinds)).max() else panic("a view has a writer")
  Column { figure, width: max(largest.with_commas().size, figure.name.size) + 1 }
}

const min_name_columns = 7

// A figure is never shortened. So if they'd leave too little of the name, as many as fit go on a
// second line.
data Layout { width: Size, beside_name: List<Column>, below_name: List<Column> }

fn Layout.of(rows: [Row], kinds: Kinds, list_width: Size) -> Layout {
  width = max(list_width - look.scroll_bar_columns, 0)
  columns = Figure.all.map(figure => Column.of(figure, rows, kinds))
  var kept = columns.size
  if min_name_columns + columns.sum(column => column.width) > width {
    while kept > 0 and columns[kept - 1..].sum(column => column.width) <= width { kept -= 1 }
  }

  Layout { width, beside_name: columns[..kept], below_name: columns[kept..] }
}

fn Layout.row(self, name: Str, style: Style, draw: fn(Column)) {
  @line(name, style, @beside_name, draw)
  if not @below_name.is_empty() { @line("", style, @below_name, draw) }
}

fn Layout.line(self, name: Str, style: Style, columns: [Column], draw: fn(Column)) {
  ui.row(width: :fixed(@width), () => {
    ui.label(name, style, width: :fill)
    for column in columns { draw(column) }
  })
}

pub fn show(edit state: App, width: Size) {
  listed = state.writer_list else return
  kinds = state.kinds
  layout = Layout.of(listed.rows.value, kinds, width)

  ui.label("Writers by {kinds.label}", look.heading)
  layout.row("Writer", look.heading, column => {
    ui.label(column.figure.name, look.heading, :right, :fixed(column.width))
  })

  after = ui.list("writers", listed.rows.size, listed.chosen, at => {
    row = listed.rows[at]
    mark = if state.aside.has(row.writer) { "× " } else { "" }
    name = mark + state.texts.writers[row.writer]
    layout.row(name, Style {}, column => cell(column, row, kinds))
  })

  // The row may have had to shorten this.
  ui.label("› {state.texts.writers[listed.writer()]}", look.heading)
  if after != listed.chosen { state.choose_writer(after) }
}

fn cell(column: Column, row: Row, kinds: Kinds) {
  value = column.figure.value(row, kinds)
  if column.figure is :rate and value == 0 and row.uses_taken_in(kinds) > 0 {
    ui.label("<1", column.figure.style, :right, :fixed(column.width))
  } else {
    look.count_label(value, column.figure.style, :fixed(column.width))
  }
}
