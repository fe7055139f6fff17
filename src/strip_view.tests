import ./fixtures { Drafts, corpus_of, corpus_of_drafts }
import ./corpus { Corpus }
import ./variants { Variants }

fn strip_lines(take texts: Corpus, columns: Size, zooms: Int = 0) -> List<Text> {
  var state = App(texts, Variants.empty(), 3), frame = Frame((gutter + columns, 5))
  state.look_up("kā")
  for _ in 0..zooms { state.zoom_in() }
  draw(edit frame, state, 1)
  frame.text().lines().map(line => copy line)
}

test "the strip marks matches, parts and reprints to scale" {
  texts = corpus_of([("1860", "", "ka h k m"), ("1990", "", "kā h k m")])
  expect strip_lines(texts, 16) == [
    "all   ○·······●·······",
    "exact         █",
    "loose █",
    "      ┣━━━━━━━├░░░░░░░",
    "      1860s   1990s",
  ]
  expect strip_lines(texts, 16, zooms: 1)[1..]
    == ["exact", "loose █", "      ┣━━━━━━━━━━━━━━━", "      1860"]
}

test "one occurrence shows beside a thousand" {
  texts = corpus_of([("1860", "", "kā ".repeat(1000) + "te ".repeat(999) + "kā")])
  expect strip_lines(texts, 2)[1] == "exact █▁"
}

test "a column is marked just when it has a match" (drafts: Drafts, width: u8) {
  texts = corpus_of_drafts(drafts)
  columns = Int(width) + 1
  (word, row) = each(("kā", 1), ("ka", 2))
  var expected = Set<Int>(), marked = Set<Int>()
  for at, number in texts.words {
    if texts.spellings[number].text == word { expected.add(at * columns / texts.words.size) }
  }

  for column, char in strip_lines(texts, columns)[row].char_list() {
    if column >= gutter and char != ' ' { marked.add(column - gutter) }
  }

  expect marked == expected
}

test "a year is labeled once" {
  texts = corpus_of([("1860", "", "h"), ("1860", "", "k"), ("1861", "", "m")])
  expect strip_lines(texts, 18, zooms: 1)[4] == "      1860        1861"
}
