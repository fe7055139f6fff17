import ./fixtures { Drafts, corpus_of, corpus_of_drafts }
import ./corpus { Corpus }
import ./lookup { Lookup }
import ./variants { Variants }

fn zoomed(take texts: Corpus, zooms: Int) -> App {
  var state = App(texts, Variants.empty(), 3)
  state.look_up(Lookup { word: "kā" })
  for _ in 0..zooms { state.zoom_in() }
  state
}

fn strip_lines(
  take texts: Corpus,
  columns: Size,
  zooms: Int = 0,
  lane_rows: Size = 1,
) -> List<Text> {
  var frame = Frame((gutter + columns, 2 * lane_rows + 3))
  draw(edit frame, zoomed(texts, zooms), lane_rows)
  frame.text().lines().map(line => copy line)
}

test "the strip marks matches, parts and reprints to scale" {
  texts = corpus_of([("1860", "", "ka h k m"), ("1990", "", "kā h k m")])
  expect strip_lines(texts, 16) == [
    "all   ○·······●·······",
    "exact         █",
    "loose █",
    "      ┣━━━━━━━├░░░░░░░",
    "      1860s   1990s",
  ]
  expect strip_lines(texts, 16, zooms: 1)[1..]
    == ["exact", "loose █", "      ┣━━━━━━━━━━━━━━━", "      1860"]
}

test "one occurrence shows beside a thousand" {
  texts = corpus_of([("1860", "", "kā ".repeat(1000) + "te ".repeat(999) + "kā")])
  expect strip_lines(texts, 2)[1] == "exact █▁"
}

// Returns the columns that this word falls in, if the strip shows `span`.
fn columns_with(texts: Corpus, word: Str, span: Span, columns: Size) -> Set<Int> {
  var found = Set<Int>()
  for at, number in texts.words[span.start..span.end] {
    if texts.spellings[number].text == word { found.add(at * columns / span.size()) }
  }

  found
}

fn columns_marked(line: Str, marks: Str) -> Set<Int> {
  var marked = Set<Int>()
  for column, char in line.char_list() {
    if marks.char_list().has(char) { marked.add(column - gutter) }
  }

  marked
}

test "a column is marked just when it has a match, at every zoom" (
  drafts: Drafts,
  width: u8,
  height: u8,
) {
  texts = corpus_of_drafts(drafts)
  (columns, lane_rows, zooms) = (Int(width) + 1, Int(height) % 3 + 1, each(0..4))
  lines = strip_lines(texts, columns, zooms, lane_rows)
  view = zoomed(texts, zooms).view()
  for (word, marks, lane_foot) in [("kā", "●◉", lane_rows), ("ka", "○◉", 2 * lane_rows)] {
    expect columns_marked(lines[0], marks) == columns_with(texts, word, texts.whole(), columns)
    expect columns_marked(lines[lane_foot], "▁▂▃▄▅▆▇█") == columns_with(texts, word, view, columns)
  }
}

test "the strip follows the view into a later decade, which is lit in the overview" {
  var state = zoomed(corpus_of([("1860", "", "ka h"), ("1990", "", "m kā")]), 1)
  state.step(:later)
  var frame = Frame((gutter + 4, 5))
  draw(edit frame, state, 1)
  expect frame.text().lines()[..3] == ["all   ○··●", "exact   █", "loose"]
  expect frame.runs()[0].filter(run => run.style.reverse).map(run => run.text).join("") == "·●"
}

test "a year is labeled once" {
  texts = corpus_of([("1860", "", "h"), ("1860", "", "k"), ("1861", "", "m")])
  expect strip_lines(texts, 18, zooms: 1)[4] == "      1860        1861"
}

test "a long decade keeps its label after a short one" {
  words = List.filled_by(8200, at => "kupu{at}")
  (short, long, last) =
    (words[..200].join(" "), words[200..6200].join(" "), words[6200..].join(" "))
  texts = corpus_of([("1845", "", short), ("1855", "", long), ("1865", "", last)])
  expect strip_lines(texts, 80 - gutter)[3..]
    == ["      ┣├{"─".repeat(53)}├{"─".repeat(18)}", "       1850s{" ".repeat(49)}1860s"]
}

// The columns from `start` up to `end` show words that have this label.
data Labeled { label: Text, start: Int, end: Int }

// Works out each word's label from its own text and sentence.
fn labeled_in(state: App, columns: Size) -> List<Labeled> {
  (view, sentences) = (state.view(), state.texts.division(:sentence))
  labels = List.filled_by(view.size(), offset => {
    at = view.start + offset
    (year, text) =
      (state.texts.document_at(at).date.year, state.texts.division(:document).span_at(at))
    match state.level {
      :collection => "{year - year % 10}s"
      :decade => "{year}"
      :document | :sentence => "{sentences.bounds.count(bound => text.start <= bound <= at)}"
    }
  })

  var found = List<Labeled>(), done = 0
  for alike in labels.chunks_by(label => copy label) {
    start = done * columns / view.size()
    done += alike.size
    found.push(Labeled { label: alike[0], start, end: done * columns / view.size() })
  }

  found.filter(part => part.start < part.end)
}

fn Labeled.beats(self, other: Labeled) -> Bool {
  collide = @start <= other.start + other.label.size and other.start <= @start + @label.size
  collide and (@end - @start, -@start) > (other.end - other.start, -other.start)
}

test "a label is where its stretch starts, and only gives way to a wider one, at every zoom" (
  drafts: Drafts,
  width: u8,
) {
  texts = corpus_of_drafts(drafts)
  (columns, zooms) = (Int(width) % 60 + 1, each(0..4))
  row = strip_lines(texts, columns, zooms).get(4) else ""
  line = row.pad_end(gutter + columns + 1)
  parts = labeled_in(zoomed(texts, zooms), columns)
  shown = parts.filter(part => line[gutter + part.start - 1..].starts_with(" {part.label} "))
  expect line.words().count() == shown.size
  for part in parts {
    fits = part.start + part.label.size <= columns
    expect shown.has(part) == (fits and not shown.any(other => other.beats(part)))
    expect shown.has(part) or part.end - part.start <= part.label.size
  }
}

test "a column shows as a reprint if most of its words are" {
  (body, mark) = each(("h k m w ng wh", "─"), ("h k m n ng wh", "░"))
  expect strip_lines(
    corpus_of([("1860", "", "h k m n p r"), ("1990", "", "a e i o u t {body}")]),
    3,
  )[3] == "      ┣├{mark}"
}
