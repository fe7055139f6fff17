// The list of the writers in view.
import extra/term_ui as ui
import extra/tui { Style }
import ./app { App }
import ./look
import ./writers { Row }

table Figure | style: Style {
  words      | Style {}
  exact      | look.exact
  loose      | look.loose
  rate       | Style {}
}

fn Figure.value(self, row: Row, with_loose: Bool) -> Int {
  match self {
    :words => row.words
    :exact => row.uses.exact
    :loose => row.uses.loose
    :rate => row.rate(with_loose)
  }
}

// `width` takes in the space before the figure.
data Column { figure: Figure, width: Size }

fn Column.of(figure: Figure, rows: [Row], with_loose: Bool) -> Column {
  largest = rows.map(row => figure.value(row, with_loose)).max() else panic("a view has a writer")
  Column { figure, width: max(largest.with_commas().size, figure.name.size) + 1 }
}

const min_name_columns = 7

// A figure is never shortened. So if they'd leave too little of the name, as many as fit go on a
// second line.
data Layout { width: Size, beside_name: List<Column>, below_name: List<Column> }

fn Layout.of(rows: [Row], with_loose: Bool, list_width: Size) -> Layout {
  width = max(list_width - look.scroll_bar_columns, 0)
  columns = Figure.all.map(figure => Column.of(figure, rows, with_loose))
  var kept = columns.size
  if min_name_columns + columns.sum(column => column.width) > width {
    while kept > 0 and columns[kept - 1..].sum(column => column.width) <= width { kept -= 1 }
  }

  Layout { width, beside_name: columns[..kept], below_name: columns[kept..] }
}

fn Layout.row(self, name: Str, style: Style, draw: fn(Column)) {
  @line(name, style, @beside_name, draw)
  if not @below_name.is_empty() { @line("", style, @below_name, draw) }
}

fn Layout.line(self, name: Str, style: Style, columns: [Column], draw: fn(Column)) {
  ui.row(width: :fixed(@width), () => {
    ui.label(name, style, width: :fill)
    for column in columns { draw(column) }
  })
}

pub fn show(edit state: App, width: Size) {
  listed = state.writer_list else return
  with_loose = state.follows_loose
  layout = Layout.of(listed.rows.value, with_loose, width)

  ui.label("Writers by {look.kinds_taken_in(with_loose)}", look.heading)
  layout.row("Writer", look.heading, column => {
    ui.label(column.figure.name, look.heading, :right, :fixed(column.width))
  })

  after = ui.list("writers", listed.rows.size, listed.chosen, at => {
    row = listed.rows[at]
    mark = if state.aside.has(row.writer) { "× " } else { "" }
    name = mark + state.texts.writers[row.writer]
    layout.row(name, Style {}, column => cell(column, row, with_loose))
  })

  // The row may have had to shorten this.
  ui.label("› {state.texts.writers[listed.writer()]}", look.heading)
  if after != listed.chosen { state.choose_writer(after) }
}

fn cell(column: Column, row: Row, with_loose: Bool) {
  value = column.figure.value(row, with_loose)
  if column.figure is :rate and value == 0 and row.followed(with_loose) > 0 {
    ui.label("<1", column.figure.style, :right, :fixed(column.width))
  } else {
    look.count_label(value, column.figure.style, :fixed(column.width))
  }
}
