// Draws the whole screen for the tests, and reads its parts back.
import extra/term_ui as ui
import extra/tui { Frame }
import ./app { App }
import ./corpus { Corpus }
import ./fixtures { corpus_of }
import ./reprints { PassageLength }
import ./variants { Variants }
import ./view { Screen }

// The program with a collection loaded. Each drawing starts afresh, and types `first_keys` first.
pub data Viewer { state: App, first_keys: Text }

pub fn Viewer.new(
  take texts: Corpus,
  table: Str = "",
  reprint_words: PassageLength = 10,
  first_keys: Str = "",
) -> Viewer {
  Viewer { state: App(texts, Variants.parse(table), reprint_words), first_keys }
}

pub fn Viewer.frame_after(self, keys: Str, size: (Int, Int) = (80, 24)) -> Frame {
  var screen = Screen(@state), session = ui.Session.new(size)
  session.send_keys(@first_keys + keys, uses_alt: false)
  session.render((edit provider) => with ui.View = edit provider { view.show(edit screen) })
}

pub fn Viewer.after(self, keys: Str, size: (Int, Int) = (80, 24)) -> Text {
  @frame_after(keys, size).text()
}

// Kōrero is looked up, and Mere reprints Hēmi's first sentence.
pub fn four_writers() -> Viewer {
  speech = "Ka tu te kaumatua ki runga i te marae ki te"
  texts = corpus_of([
    ("1860", "Hēmi", "{speech} kōrero. He kōrero pai, he korero roa. Ka mutu."),
    ("1885", "Mere", "{speech} korero. Tino KOORERO nui tenei."),
    ("1886", "Ana", "Kua rongo au ki taua ko-\nrero inanahi nei."),
    ("1890", "", "Kahore he kupu."),
  ])
  Viewer(texts, "ō,oo", first_keys: "kōrero\r")
}

pub fn single_spaced(line: Str) -> Text { line.words().list().join(" ") }

// Returns the panel's rows, with single spaces between their cells.
pub fn panel_rows(screen: Str) -> List<Text> {
  screen.lines().filter_map(line => single_spaced(try line.cut_text("│").1))
}

// Returns the rows to the left of the panel, without the blank ones.
pub fn list_rows(screen: Str) -> List<Text> {
  screen.lines()
    .filter(line => line.contains("│"))
    .map(line => single_spaced(line.cut_text("│").0))
    .filter(row => not row.is_empty())
}

// Returns the list of lines, from its heading on, without the blank rows.
pub fn line_rows(screen: Str) -> List<Text> {
  rows = screen.lines()
  heading = rows.find_where(row => row.starts_with("Lines of")) else panic("no lines are listed")
  rows[heading..rows.size - 1].map(single_spaced).filter(row => not row.is_empty())
}

// Returns the column and the text of each use that's highlighted.
pub fn highlights(frame: Frame) -> List<(Int, Text)> {
  var found = List<(Int, Text)>()
  for row in frame.runs() {
    for at, run in row {
      if run.style.underline { found.push((tui.row_width(row[..at]), run.text)) }
    }
  }

  found
}
