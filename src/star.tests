// What the screen shows for a lookup that ends in a star.
import ./fixtures { corpus_of }
import ./screens { Viewer, highlights, line_rows, list_rows, panel_rows }

// Mere reprints Hēmi's first sentence.
fn longer_forms(added: [(Str, Str, Str)] = []) -> Viewer {
  texts: List<(Str, Str, Str)> = [
    ("1860", "Hēmi", "I korerotia te take ki runga i te marae o te iwi. He korero pai."),
    ("1885", "Mere", "I kōrerotia te take ki runga i te marae o te iwi. Ko au te kaikōrero."),
    ("1990", "Ana", "Kua KOOREROTIA tenei kōrero. Ka mutu te kōrero-\ntanga."),
    ("1991", "", "Te wenuatanga o taua whenua."),
  ]
  Viewer(corpus_of(texts + added), "ō,oo\nwhenua,wenua")
}

fn is_neighbor(screen: Str, word: Str) -> Bool {
  panel_rows(screen)[11..].any(row => row.starts_with("{word} "))
}

// This screen has room for every neighbor.
const tall = (80, 60)

test "a star gathers a word's longer forms" {
  shown =
    longer_forms().after(each("kōrero*\r", "ko_rero*\r", " kōrero* \r", "te\r/kōrero\u{200b}*\r"))
  expect shown.lines()[0].trim() == "kōrero*  All texts"
  rows = panel_rows(shown)
  expect rows[1..3] == ["found 4 2 6", "without reprints 3 2 5"]
  expect rows[4] == "writers, of 4 1 1 2"
  expect rows[6].starts_with("evenness ") and rows[6].ends_with(" 65%")
}

test "a longer form is a neighbor without the star, but not with it" {
  expect panel_rows(longer_forms().after("kōrero\r"))[1] == "found 1 1 2"
  expect is_neighbor(longer_forms().after("kōrero\r", tall), "koorerotia")
  expect not is_neighbor(longer_forms().after("kōrero*\r", tall), "koorerotia")
  expect is_neighbor(longer_forms().after("kōrero*\r", tall), "tenei")
}

fn highlighted_after(keys: Str) -> List<Text> {
  highlights(longer_forms().frame_after(keys)).map(((_, text)) => text)
}

test "each line and sentence highlights the whole of a longer form" {
  expect line_rows(longer_forms().after("kōrero*\rl")) == [
    "Lines of all writers 5 lines, exact and loose",
    "1860 ○ I korerotia te take ki runga i te marae o t…",
    "1860 ○ He korero pai.",
    "1990 ● Kua KOOREROTIA tenei kōrero.",
    "1990 ● Kua KOOREROTIA tenei kōrero.",
    "1990 ● Ka mutu te kōrero- tanga.",
    "› Hēmi · text 1",
  ]
  expect highlighted_after("kōrero*\rl")
    == ["korerotia", "korero", "KOOREROTIA", "kōrero", "kōrero- tanga"]
  expect highlighted_after("kōrero*\rnn\r\r") == ["KOOREROTIA", "kōrero", "kōrero- tanga"]
}

test "a reprinted longer form counts for its first writer" {
  expect list_rows(longer_forms().after("kōrero*\rn\rw"))[2..]
    == ["Hēmi 12 1 0 83,333", "Mere 4 0 0 0", "› Hēmi"]
}

test "a star goes by the table and by a word's start, and may find nothing" {
  expect longer_forms().after("whenua*\r").lines()[1] == "exact: wenuatanga 1 · whenua 1"
  expect longer_forms().after("kai*\r").lines()[1] == "exact: kaikōrero 1"
  expect longer_forms().after("moana*\r").lines()[1] == "“moana*” isn't in the collection."
}

test "a star that's alone, or anywhere but once at a word's end, is refused" {
  shown = longer_forms()
    .after("te\r/{each("*", "*tia", "kō*rero", "kōrero**", "kōrero *", "w'*", "ko*_")}\r")
  expect shown.contains("Look up a word") and shown.contains("A * can only go at the end")
  expect shown.lines()[0].trim() == "te  All texts"
}

test "a line of spellings that's cut still shows a loose one" {
  body = "Kōrerorero, kōrerorero, kōrerorerotia, kōrerorerotanga, kōrerohia."
  shown = longer_forms([("1992", "Hone", body)]).after("kōrero*\r")
  expect panel_rows(shown)[1] == "found 9 2 11"
  expect shown.lines()[1]
    == "exact: kōrerorero 2 · kōrerotia 1 · koorerotia 1 … loose: korerotia 1 · korero 1"
}

test "so does one without a star" {
  expect longer_forms([("1992", "Hone", "Koorero.")]).after("kōrero\r", (40, 24)).lines()[1]
    == "exact: kōrero 1 … loose: korero 1"
}

test "a text by Unsigned shares the row of those with no writer" {
  viewer = longer_forms([("1992", "Unsigned", "He whenua pai.")])
  expect list_rows(viewer.after("whenua*\rw"))[2..]
    == ["unsigned 8 3 0 375,000", "Hēmi 15 0 0 0", "Ana 8 0 0 0", "Mere 4 0 0 0", "› unsigned"]
}

test "the lookup box and the help mention the star" {
  expect longer_forms().after("").contains("End with * to find longer forms too")
  expect longer_forms().after("te\r?").contains("kōrero* a lookup with a star")
}
