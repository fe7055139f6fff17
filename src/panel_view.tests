import ./fixtures { corpus_of, one_text }
import ./screens { Viewer, neighbor_rows, panel_range, panel_row, panel_rows, three_texts }

test "the panel keeps exact and loose matches apart, and counts a reprint once" {
  expect panel_rows(three_texts().after(""))[..13] == [
    "In view exact loose both",
    "found 3 1 4",
    "without reprints 2 1 3",
    "texts, of 2 1 1 2",
    "writers, of 2 1 1 2",
    "decades, of 2 1 1 2",
    "evenness 58% 42% 92%",
    "exact too few uses to judge",
    "loose too few uses to judge",
    "both too few uses to judge",
    "Neighbors exact loose",
    "he 2 0",
    "pai 1 1",
  ]
}

test "the panel names a favorite's writer, but doesn't take unsigned texts for a person" {
  (writer, verdict) = each(("Mere", "favorite of Mere"), ("", "mostly in unsigned texts"))
  texts = corpus_of([("1850", "Hone", "h k m n p"), ("1860", writer, "kā kā kā kā kā")])
  expect panel_range(Viewer(texts).after("kā\r"), :exact_verdict, :both_verdict)
    == ["exact {verdict}", "loose no uses to count", "both {verdict}"]
}

// Each writer has one text of ten words, and uses kā this many times in it.
fn verdict_on(uses: [Int]) -> Text {
  writers = ["Hone", "Mere", "Pita"]
  bodies =
    List.filled_by(uses.size, at => "kā ".repeat(uses[at]) + "{writers[at]} ".repeat(10 - uses[at]))
  texts = corpus_of(List.filled_by(uses.size, at => ("1860", writers[at], bodies[at][..])))
  panel_row(Viewer(texts).after("kā\r"), :exact_verdict)
}

test "the panel words each verdict" {
  expect verdict_on([2, 1, 1]) == "exact too few uses to judge"
  expect verdict_on([5]) == "exact only one writer in view"
  expect verdict_on([3, 3, 0]) == "exact patchy"
  expect verdict_on([4, 1, 1]) == "exact widespread"
  expect verdict_on([1, 1, 5]) == "exact favorite of Pita"
}

test "large counts don't crowd out the panel's row names" {
  texts = corpus_of([("1860", "", "kā. ".repeat(10_000))])
  expect panel_range(Viewer(texts).after("kā\r"), :found, :without_reprints)
    == ["found 10,000 0 10,000", "without reprints 1 0 1"]
}

test "the panel follows the view" {
  expect panel_row(three_texts().after("\r"), :found) == "found 0 1 1"
  expect panel_row(three_texts().after("\rn"), :without_reprints) == "without reprints 3 0 3"
}

test "v leaves out the neighbors of loose matches" {
  expect panel_rows(three_texts().after("")).has("ae 0 1")
  expect neighbor_rows(three_texts().after("v")) == ["he 2", "kāo 1", "roa 1", "pai 1"]
}

test "a loose match isn't an exact one's neighbor, even after v" {
  rows = neighbor_rows(Viewer(one_text("Ka kā te ahi.")).after(each("kā\r", "kā\rv")))
  expect rows.map(row => copy row.cut(' ').0) == ["te", "ahi"]
}

test "a neighbor at one place comes late, though it's near both kinds of match" {
  body = "Kōrero, ara, korero. Ka mutu i konei. Kōrero pai. Kōrero pai. Ka mutu i konei, ka pai."
  viewer = Viewer(one_text(body))
  first_three = neighbor_rows(viewer.after("kōrero\r"))[..3]
  expect first_three.map(row => copy row.cut(' ').0).sorted() == ["ka", "mutu", "pai"]
  expect neighbor_rows(viewer.after("kōrero\r", (80, 40))).has("ara 1 1")
}
