// Draws the whole screen for the tests, and reads its parts back.
import extra/term_ui as ui
import extra/tui { Frame }
import ./app { App }
import ./corpus { Corpus }
import ./fixtures { corpus_of }
import ./reprint_finder { PassageLength }
import ./variants { Variants }
import ./view { Screen }

// Columns and rows.
const usual_size = (80, 24)

// The program with a collection loaded. Each drawing starts afresh, and types `first_keys` first.
pub data Viewer { state: App, first_keys: Text }

pub fn Viewer.new(
  take texts: Corpus,
  table: Str = "",
  reprint_words: PassageLength = 10,
  first_keys: Str = "",
) -> Viewer {
  Viewer { state: App(texts, Variants.parse(table), reprint_words), first_keys }
}

pub fn Viewer.frame_after(self, keys: Str, size: (Int, Int) = usual_size) -> Frame {
  var screen = Screen(@state), session = ui.Session.new(size)
  session.send_keys(@first_keys + keys, uses_alt: false)
  session.render((edit provider) => with ui.View = edit provider { view.show(edit screen) })
}

pub fn Viewer.after(self, keys: Str, size: (Int, Int) = usual_size) -> Text {
  @frame_after(keys, size).text()
}

// Kōrero is looked up, and Mere reprints Hēmi's first sentence.
pub fn four_writers() -> Viewer {
  speech = "Ka tu te kaumatua ki runga i te marae ki te"
  texts = corpus_of([
    ("1860", "Hēmi", "{speech} kōrero. He kōrero pai, he korero roa. Ka mutu."),
    ("1885", "Mere", "{speech} korero. Tino KOORERO nui tenei."),
    ("1886", "Ana", "Kua rongo au ki taua ko-\nrero inanahi nei."),
    ("1890", "", "Kahore he kupu."),
  ])
  Viewer(texts, "ō,oo", first_keys: "kōrero\r")
}

// Kōrero is looked up, and the unsigned text reprints Mere's second sentence.
pub fn three_texts(first_keys: Str = "kōrero\r") -> Viewer {
  texts = corpus_of([
    ("1990", "Hone", "Kāo. He kōrero pai. He koorero roa."),
    ("1860", "Mere", "Ae. Tena te korero pai."),
    ("1995", "", "Tēnā te kōrero pai."),
  ])
  Viewer(texts, "ō,oo", reprint_words: 4, first_keys: first_keys)
}

pub fn single_spaced(line: Str) -> Text { line.words().list().join(" ") }

pub fn title_line(screen: Str) -> Text { screen.lines()[0] }

pub fn spellings_line(screen: Str) -> Text { screen.lines()[1] }

pub fn hints_line(screen: Str) -> Text { screen.lines()[usual_size.1 - 1] }

// Returns the title, the spellings and the strip, from a screen of the usual size.
pub fn top_lines(screen: Str) -> List<Text> { screen.lines()[..7].map(line => copy line) }

pub fn below_title(screen: Str) -> Text { screen.cut('\n').1 else panic("there's only a title") }

// Returns the strip, from its overview through its labels.
pub fn strip_rows(screen: Str) -> List<Text> {
  rows = screen.lines()[2..].map(line => copy line)
  rows[..rows.find_where(row => row.contains("│")) else panic("no panel is shown")]
}

// Returns the panel's rows, with single spaces between their cells.
pub fn panel_rows(screen: Str) -> List<Text> {
  screen.lines().filter_map(line => single_spaced(try line.cut_text("│").1))
}

// The panel's rows, from the top. The neighbors come after these.
pub type PanelRow =
  | heading
  | found
  | without_reprints
  | texts
  | writers
  | decades
  | evenness
  | exact_verdict
  | loose_verdict
  | both_verdict
  | neighbors_heading

pub fn panel_row(screen: Str, row: PanelRow) -> Text { panel_rows(screen)[Int(row)] }

pub fn panel_range(screen: Str, first: PanelRow, last: PanelRow) -> List<Text> {
  panel_rows(screen)[Int(first)..Int(last) + 1]
}

pub fn neighbor_rows(screen: Str) -> List<Text> {
  panel_rows(screen)[PanelRow.all.size..].filter(row => not row.is_empty())
}

// Returns the rows to the left of the panel, without the blank ones.
pub fn list_rows(screen: Str) -> List<Text> {
  screen.lines()
    .filter(line => line.contains("│"))
    .map(line => single_spaced(line.cut_text("│").0))
    .filter(row => not row.is_empty())
}

// Returns those rows without the heading, which for a text or a sentence is its citation.
pub fn part_rows(screen: Str) -> List<Text> { list_rows(screen)[1..] }

// Returns each writer's row, and then the name of the one who's chosen.
pub fn writer_rows(screen: Str) -> List<Text> { list_rows(screen)[2..] }

// Returns the list of lines, from its heading on, without the blank rows.
pub fn line_rows(screen: Str) -> List<Text> {
  rows = screen.lines()
  heading = rows.find_where(row => row.starts_with("Lines of")) else panic("no lines are listed")
  rows[heading..rows.size - 1].map(single_spaced).filter(row => not row.is_empty())
}

// Returns the column and the text of each use that's highlighted.
pub fn highlights(frame: Frame) -> List<(Int, Text)> {
  var found = List<(Int, Text)>()
  for row in frame.runs() {
    for at, run in row {
      if run.style.underline { found.push((tui.row_width(row[..at]), run.text)) }
    }
  }

  found
}
