// What the screen shows for a lookup that ends in a star.
import ./fixtures { corpus_of, two_texts }
import ./screens {
  Viewer, highlights, line_rows, neighbor_rows, panel_range, panel_row, spellings_line, title_line,
  writer_rows,
}

// Mere reprints Hēmi's first sentence.
fn longer_forms(added: [(Str, Str, Str)] = []) -> Viewer {
  texts: List<(Str, Str, Str)> = [
    ("1860", "Hēmi", "I korerotia te take ki runga i te marae o te iwi. He korero pai."),
    ("1885", "Mere", "I kōrerotia te take ki runga i te marae o te iwi. Ko au te kaikōrero."),
    ("1990", "Ana", "Kua KOOREROTIA tenei kōrero. Ka mutu te kōrero-\ntanga."),
    ("1991", "", "Te wenuatanga o taua whenua."),
  ]
  Viewer(corpus_of(texts + added), "ō,oo\nwhenua,wenua")
}

fn is_neighbor(screen: Str, word: Str) -> Bool {
  neighbor_rows(screen).any(row => row.starts_with("{word} "))
}

// This screen has room for every neighbor.
const tall = (80, 60)

test "a star gathers a word's longer forms" {
  shown =
    longer_forms().after(each("kōrero*\r", "ko_rero*\r", " kōrero* \r", "te\r/kōrero\u{200b}*\r"))
  expect title_line(shown).trim() == "kōrero*  All texts"
  expect panel_range(shown, :found, :without_reprints) == ["found 4 2 6", "without reprints 3 2 5"]
  expect panel_row(shown, :writers) == "writers, of 4 1 1 2"
  expect panel_row(shown, :evenness).starts_with("evenness ")
    and panel_row(shown, :evenness).ends_with(" 65%")
}

test "a longer form is a neighbor without the star, but not with it" {
  expect panel_row(longer_forms().after("kōrero\r"), :found) == "found 1 1 2"
  expect is_neighbor(longer_forms().after("kōrero\r", tall), "koorerotia")
  expect not is_neighbor(longer_forms().after("kōrero*\r", tall), "koorerotia")
  expect is_neighbor(longer_forms().after("kōrero*\r", tall), "tenei")
}

fn highlighted_after(keys: Str) -> List<Text> {
  highlights(longer_forms().frame_after(keys)).map(((_, text)) => text)
}

test "each line and sentence highlights the whole of a longer form" {
  expect line_rows(longer_forms().after("kōrero*\rl")) == [
    "Lines of all writers 5 lines, exact and loose",
    "1860 ○ I korerotia te take ki runga i te marae o t…",
    "1860 ○ He korero pai.",
    "1990 ● Kua KOOREROTIA tenei kōrero.",
    "1990 ● Kua KOOREROTIA tenei kōrero.",
    "1990 ● Ka mutu te kōrero- tanga.",
    "› Hēmi · text 1",
  ]
  expect highlighted_after("kōrero*\rl")
    == ["korerotia", "korero", "KOOREROTIA", "kōrero", "kōrero- tanga"]
  expect highlighted_after("kōrero*\rnn\r\r") == ["KOOREROTIA", "kōrero", "kōrero- tanga"]
}

test "a reprinted longer form counts for its first writer" {
  expect writer_rows(longer_forms().after("kōrero*\rn\rw"))
    == ["Hēmi 12 1 0 83,333", "Mere 4 0 0 0", "› Hēmi"]
}

test "a star goes by the table and by a word's start, and may find nothing" {
  expect spellings_line(longer_forms().after("whenua*\r")) == "exact: wenuatanga 1 · whenua 1"
  expect spellings_line(longer_forms().after("kai*\r")) == "exact: kaikōrero 1"
  expect spellings_line(longer_forms().after("moana*\r")) == "“moana*” isn't in the collection."
}

test "a star that's alone, or anywhere but once at a word's end, is refused" {
  shown = longer_forms()
    .after("te\r/{each("*", "*tia", "kō*rero", "kōrero**", "kōrero *", "w'*", "ko*_")}\r")
  expect shown.contains("Look up a word") and shown.contains("A * can only go at the end")
  expect title_line(shown).trim() == "te  All texts"
}

test "a line of spellings that's cut still shows a loose one" {
  body = "Kōrerorero, kōrerorero, kōrerorerotia, kōrerorerotanga, kōrerohia."
  shown = longer_forms([("1992", "Hone", body)]).after("kōrero*\r")
  expect panel_row(shown, :found) == "found 9 2 11"
  expect spellings_line(shown)
    == "exact: kōrerorero 2 · kōrerotia 1 · koorerotia 1 … loose: korerotia 1 · korero 1"
}

test "so does one without a star" {
  expect spellings_line(longer_forms([("1992", "Hone", "Koorero.")]).after("kōrero\r", (40, 24)))
    == "exact: kōrero 1 … loose: korero 1"
}

test "a text by Unsigned shares the row of those with no writer" {
  viewer = longer_forms([("1992", "Unsigned", "He whenua pai.")])
  expect writer_rows(viewer.after("whenua*\rw"))
    == ["unsigned 8 3 0 375,000", "Hēmi 15 0 0 0", "Ana 8 0 0 0", "Mere 4 0 0 0", "› unsigned"]
}

test "the lookup box and the help mention the star" {
  expect longer_forms().after("").contains("End with * to find longer forms too")
  expect longer_forms().after("te\r?").contains("kōrero* a lookup with a star")
}

test "a reprint's respelled longer form is a slip, so a star counts it again" {
  first = "Ka tu te kaumatua ki runga i te marae ki te kōrero whenuatanga o nga tupuna."
  texts = two_texts(first, first.replace("whenuatanga", "wenuatanga"))
  shown = Viewer(texts, "whenua,wenua").after("whenua*\rw")
  expect panel_range(shown, :found, :without_reprints) == ["found 2 0 2", "without reprints 2 0 2"]
  expect writer_rows(shown) == ["Hēmi 16 1 0 62,500", "Mere 1 1 0 1,000,000", "› Hēmi"]
}
