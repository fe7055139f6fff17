import ./fixtures { corpus_of }
import ./keyboard { down, escape }
import ./screens {
  Viewer, below_title, four_writers, line_rows, list_rows, neighbor_rows, panel_range, panel_row,
  panel_rows, spellings_line, strip_rows, title_line, writer_rows,
}

const without_hemi = "wx-"
const without_mere = "w{down}{down}x-"
const to_1880s = "n\r"

test "a writer who's set aside counts nowhere below found" {
  shown = four_writers().after("wx")
  expect panel_range(shown, :found, :evenness) == [
    "found 3 3 6",
    "without reprints 1 1 2",
    "texts, of 3 1 1 2",
    "writers, of 3 1 1 2",
    "decades, of 2 1 1 1",
    "evenness 27% 53% 77%",
  ]
  neighbors = neighbor_rows(shown)
  expect neighbors.has("te 1 0") and not neighbors.any(row => row.starts_with("pai "))
}

test "their row stays in place, marked, and still opens their lines" {
  expect writer_rows(four_writers().after("wx")) == [
    "× Hēmi 20 2 1 150,000",
    "Ana 8 0 1 125,000",
    "Mere 4 1 0 250,000",
    "unsigned 3 0 0 0",
    "› Hēmi",
  ]
  expect line_rows(four_writers().after("wx\r"))[0] == "Lines of Hēmi 3 lines, exact and loose"
  expect below_title(four_writers().after("wx\r")) == below_title(four_writers().after("w\r"))
}

test "l leaves out their lines, until they're brought back" {
  expect line_rows(four_writers().after("wxl")) == [
    "Lines of all writers who aren't set aside 2 lines, exact and loose",
    "1885 ● Tino KOORERO nui tenei.",
    "1886 ○ Kua rongo au ki taua ko- rero inanahi nei.",
    "› Mere · text 2",
  ]
  expect four_writers().after("wxlX") == four_writers().after("l" + down.repeat(3))
}

test "the top line says how many are set aside, in view or not, whatever else it has" {
  keys = each("", "nn\r", "\r\r\r", "l", "/{"k".repeat(90)}\r")
  expect title_line(four_writers().after(without_hemi + keys)).ends_with(" 1 writer set aside")
  expect title_line(four_writers().after(without_hemi + without_mere))
    .ends_with(" 2 writers set aside")
  expect not title_line(four_writers().after(keys)).contains("aside")
}

test "found, the spellings, the strip, the jumps, the rows and the texts don't change" {
  keys = "\r".repeat(each(0..4)) + each("", "n", "nnN")
  (before, after) = (four_writers().after(keys), four_writers().after(without_hemi + keys))
  expect spellings_line(after) == spellings_line(before)
  expect strip_rows(after) == strip_rows(before) and list_rows(after) == list_rows(before)
  expect panel_row(after, :found) == panel_row(before, :found)
}

test "another's reprint of their passage doesn't count, even with the original out of view" {
  shown = four_writers().after("{without_hemi}{to_1880s}w")
  expect panel_range(shown, :found, :without_reprints) == ["found 1 2 3", "without reprints 1 1 2"]
  expect panel_row(shown, :writers) == "writers, of 2 1 1 2"
  expect list_rows(shown).has("Mere 4 1 0 250,000")

  back = panel_rows(four_writers().after("{without_hemi}{to_1880s}X"))
  expect back[2] == "without reprints 1 2 3" and back[4] == "writers, of 3 1 2 3"
}

test "their own reprint still counts for its first writer" {
  expect panel_range(four_writers().after(without_mere + to_1880s), :without_reprints, :evenness)
    == [
      "without reprints 0 2 2",
      "texts, of 2 0 2 2",
      "writers, of 2 0 2 2",
      "decades, of 1 0 1 1",
      "evenness – 90% 90%",
    ]
}

test "a view of just their words has nothing to count, but can be read" {
  expect panel_rows(four_writers().after("{without_hemi}\r"))[1..].filter(row => not row.is_empty())
    == [
      "found 2 1 3",
      "without reprints 0 0 0",
      "texts, of 0 0 0 0",
      "writers, of 0 0 0 0",
      "decades, of 0 0 0 0",
      "evenness – – –",
      "exact no uses to count",
      "loose no uses to count",
      "both no uses to count",
      "Neighbors exact loose",
    ]
  expect four_writers().after("{without_hemi}\r\r").contains("He kōrero pai, he korero roa.")
  expect panel_range(four_writers().after("{without_hemi}\r-/marae\r"), :found, :without_reprints)
    == ["found 2 0 2", "without reprints 0 0 0"]
}

test "a favorite may be widespread among the other writers" {
  names = ["Hēmi", "Mere", "Ana", "Hone"]
  bodies = names.map(name => {
    uses = if name == "Hēmi" { 12 } else { 2 }
    List.filled_by(50, at => "{name}{at} {if at < uses { "otirā" } else { "nei" }}").join(" ")
  })

  texts = corpus_of(List.filled_by(4, at => ("1860", names[at], bodies[at][..])))
  viewer = Viewer(texts)
  expect panel_range(viewer.after("otirā\r"), :evenness, :exact_verdict)
    == ["evenness 58% – 58%", "exact favorite of Hēmi"]
  expect panel_range(viewer.after("otirā\rwx"), :found, :exact_verdict) == [
    "found 18 0 18",
    "without reprints 6 0 6",
    "texts, of 3 3 0 3",
    "writers, of 3 3 0 3",
    "decades, of 1 1 0 1",
    "evenness 100% – 100%",
    "exact widespread",
  ]
}

test "x brings one writer back, and works only in the list of writers" {
  expect four_writers().after("{without_mere}wxx") == four_writers().after("{without_mere}w")
  keys = each("", "l", "w\r")
  expect four_writers().after("{keys}x") == four_writers().after(keys)
}

test "X brings everyone back anywhere, even in the help, but not while a word is typed" {
  (before, after) = each(("", ""), ("\r\r\r", ""), ("w", ""), ("w\r", "-"), ("?", escape))
  expect four_writers().after("{without_hemi}{without_mere}{before}X{after}")
    == four_writers().after(before + after)

  typed = title_line(four_writers().after("{without_hemi}/Xxwl\r"))
  expect typed.starts_with(" Xxwl") and typed.ends_with("1 writer set aside")
}
