import ./corpus { Corpus }
import ./fixtures { corpus_of }
import ./keyboard { down, end_key, escape, home_key, left, right }
import ./screens { Viewer, four_writers, highlights, line_rows, list_rows, title_line, top_lines }

test "l lists each use that counts, in the panel's room too" {
  shown = four_writers().after(each("l", "wl", "w\rl"))
  expect shown.lines()[top_lines(shown).size..].first_items(7) == [
    "Lines of all writers                                    5 lines, exact and loose",
    "1860 ●   …ua ki runga i te marae ki te kōrero.",
    "1860 ●                              He kōrero pai, he korero roa.",
    "1860 ○               He kōrero pai, he korero roa.",
    "1885 ●                            Tino KOORERO nui tenei.",
    "1886 ○            Kua rongo au ki taua ko- rero inanahi nei.",
    "",
  ]
  expect top_lines(four_writers().after("l")) == top_lines(four_writers().after(""))
}

test "a line highlights just its own use" {
  expect highlights(four_writers().frame_after("l"))
    == [(39, "kōrero"), (39, "kōrero"), (39, "korero"), (39, "KOORERO"), (39, "ko- rero")]
}

test "Enter closes the lists, and zooms to the line's sentence" {
  keys = "{each("l", "wl")}{down.repeat(3)}{each("\r", "+")}"
  expect list_rows(four_writers().after(keys))
    == ["1885 · Mere · text 2", "Tino KOORERO nui tenei."]
  expect title_line(four_writers().after("{keys}-")).ends_with("All texts › 1880s › text 2")
}

test "Enter closes the lists even if that sentence is the view" {
  expect four_writers().after("\r\r\r{each("l", "w\r")}\r") == four_writers().after("\r\r\r")
}

test "v leaves out the loose lines, and the same use stays chosen" {
  rows = line_rows(four_writers().after("l{down.repeat(3)}v"))
  expect rows[0] == "Lines of all writers 3 lines, exact only"
  expect rows[2..]
    == ["1860 ● He kōrero pai, he korero roa.", "1885 ● Tino KOORERO nui tenei.", "› Mere · text 2"]
}

test "if the chosen line goes, the next is chosen, or else the last, but a lookup starts at the top" {
  expect line_rows(four_writers().after("l{down.repeat(each(2, 4))}v")).last() == "› Mere · text 2"
  expect line_rows(four_writers().after("l{end_key}/ki\r")).last() == "› Hēmi · text 1"
}

test "an empty list says so, and Enter does nothing" {
  keys = each("l/moana\r", "/moana\rl", "w{end_key}\r")
  expect line_rows(four_writers().after(keys))[1..] == ["This list is empty."]
  expect four_writers().after("{keys}{down}\r") == four_writers().after(keys)
}

test "a list that was empty takes keys again once it has lines" {
  expect four_writers().after("l/moana\r/kōrero\r{end_key}") == four_writers().after("l{end_key}")
}

test "a writer's line may be in another's reprint" {
  expect line_rows(four_writers().after("n\rw{each("\r", "+")}")) == [
    "Lines of Hēmi 1 line, exact and loose",
    "1885 ○ ↺ …ua ki runga i te marae ki te korero.",
    "› Mere · text 2",
  ]
}

test "Esc goes back one list, and then to the row that was chosen" {
  (place, back) = ("n\r{down}", each("{escape}{escape}", "--"))
  expect four_writers().after("{place}w{down}{each("\r", "l", "\rl")}{down}-")
    == four_writers().after("{place}w{down}")
  expect four_writers().after("{place}w{down}\rw") == four_writers().after("{place}w{down}")
  expect four_writers().after("{place}w\r{back}") == four_writers().after(place)
  expect four_writers().after("{place}l{home_key}-\r") == four_writers().after("{place}\r")
}

test "choosing a line doesn't change the view, and the keys that move along the strip do nothing" {
  expect top_lines(four_writers().after("n\rl{end_key}")) == top_lines(four_writers().after("n\r"))
  expect four_writers()
      .after("n\rl{down}{each(right, left, "n", "N", "l", "?{escape}", "/{escape}")}")
    == four_writers().after("n\rl{down}")
  expect four_writers().after("n\rl{end_key}l") == four_writers().after("n\rl{end_key}")
}

test "uses line up under dates of any length" {
  frame =
    Viewer(corpus_of([("1860", "", "Kua kā."), ("1861-02-03", "", "Kā.")])).frame_after("kā\rl")
  expect line_rows(frame.text())[1..]
    == ["1860 ● Kua kā.", "1861-02-03 ● Kā.", "› unsigned · text 1"]
  expect highlights(frame) == [(44, "kā"), (44, "Kā")]
}

test "a long word is shown whole, and one that's wider than the line shows its start" {
  word = "Taumatawhakatangihangakoauauotamateapokaiwhenuakitanatahu"
  broken = word.replace("ngako", "nga-\nko")
  viewer =
    Viewer(corpus_of([("1860-01-02", "", "I haere ki {broken} inanahi. I {word}{word} inanahi.")]))
  expect line_rows(viewer.after("{word}\rl"))[1] == "1860-01-02 ● … {broken.replace("\n", " ")} i…"
  expect highlights(viewer.frame_after("{word}{word}\rl")) == [(16, "{word}Tauma…")]
}

test "a starred lookup's uses line up, with room for its longest form" {
  word = "Taumatawhakatangihangakoauauotamateapokaiwhenua"
  viewer = Viewer(corpus_of([("1860", "", "He taumata tonu a {word} ki a ia.")]))
  expect highlights(viewer.frame_after("taumata*\rl")) == [(19, "taumata"), (19, word)]
}

test "a long name leaves room for the count and the title" {
  header = "date: 1860\nwriter: {"Wiremu ".repeat(20)}\ntitle: He reta"
  viewer = Viewer(Corpus([Document.parse("a", "{header}\n\nKā.")]))
  rows = line_rows(viewer.after("kā\rw\r"))
  expect rows[0].ends_with("… 1 line, exact and loose") and rows[2].ends_with("… · He reta")
}

// Each has a word as its file has it, and as it's shown.
const forms = [
  ("Koorero", "Koorero"),
  ("MĀORI,", "MĀORI,"),
  ("mo\u{304}ko\u{304}", "mo\u{304}ko\u{304}"),
  ("“w’enua”", "“w’enua”"),
  ("kau-\r\n  matua", "kau- matua"),
  ("ko\u{ad}re\u{ad}ro", "ko\u{ad}re\u{ad}ro"),
  ("nu\u{200b}i", "nui"),
  ("漢字", "漢字"),
  ("te\u{1}", "te?"),
  ("\t\u{a0}e", "e"),
]

type Choices = List<u8> where it.size <= 12

test "a line is its sentence as printed, with … just where it's cut" (
  before: Choices,
  after: Choices,
  extra_columns: u8,
) {
  use = each(("KĀ", "KĀ"), ("ka\u{304}", "ka\u{304}"), ("k\u{ad}\na", "k\u{ad} a"))
  (first, last) =
    (before.map(at => forms[at % forms.size]), after.map(at => forms[at % forms.size]))
  body = (first + [use] + last).map(form => form.0).join(" ")
  width = 80 + Int(extra_columns) % 40
  frame = Viewer(corpus_of([("1860", "", "Ka. {body}.\n\nKāti.")]), reprint_words: 1000)
    .frame_after("kā\rl", (width, 24))
  [(column, "Ka"), highlight] = highlights(frame) else panic("there are two uses")
  expect highlight.0 == column and highlight.1 == use.1

  shown = frame.text()
  [_heading, _first_use, line, ..] =
    shown.lines()[top_lines(shown).size..] else panic("there are two lines")
  (start, some(end)) = line["1860 ● ".size..].trim().cut_text(use.1) else panic("it has no use")
  whole_start = first.map(form => "{form.1} ").join("")
  whole_end = last.map(form => " {form.1}").join("") + "."
  if 9 + tui.display_width(whole_start) <= column {
    expect start == whole_start
  } else {
    expect start.strip_prefix("…") is some(kept) and whole_start.ends_with(kept)
    expect not start.starts_with("…\u{304}") and 9 + tui.display_width(start) >= column - 1
  }

  if column + tui.display_width(use.1 + whole_end) < width {
    expect end == whole_end
  } else {
    kept = end.strip_suffix("…") else panic("the cut isn't marked")
    expect whole_end.starts_with(kept) and not whole_end.starts_with("{kept}\u{304}")
    expect tui.display_width(line) >= width - 2
  }
}
