// Checks what README.md says that the sample collection shows.
import ./app { App }
import ./corpus { Corpus }
import ./document { Document }
import ./keyboard { escape }
import ./lookup { Lookup }
import ./reprint_finder
import ./screens {
  Viewer, panel_row, part_rows, single_spaced, strip_rows, title_line, writer_rows,
}

const files = embed "../sample/texts/"
const readme: Str = embed "../README.md"
const table_rows: Str = embed "../sample/variants.csv"

fn sample() -> Viewer {
  documents =
    files.map(((name, bytes)) => Document.parse(name, bytes.utf8() else panic("not UTF-8")))
  Viewer(Corpus(documents), table_rows, reprint_finder.usual_passage_length)
}

fn looking_for(word: Str) -> App {
  var state = sample().state
  state.look_up(Lookup { word })
  state
}

test "README.md's example runs as it's shown" {
  expect readme.contains(sample().after("kōrero\r"))
  expect writer_rows(sample().after("kōrero\rw"))[0] == "Wiremu Tai 140 0 5 35,714"
  to_sentence = "kōrero\rw\r\r"
  expect part_rows(sample().after(to_sentence)).join(" ")
    == "Ka tu te kaumatua ki te korero mo te whenua."
  shown = sample().after("{to_sentence}{escape.repeat(3)}/otira_\r")
  expect title_line(shown).trim() == "otirā  All texts"
  expect panel_row(shown, :both_verdict) == "both favorite of Wiremu Tai"
}

test "kōrero is widespread, and one of its uses is printed three times" {
  both = looking_for("kōrero").summary.both
  expect both.verdict is :widespread and both.found == 21 and both.counted == 19
}

test "otirā is one writer's favorite" {
  state = looking_for("otirā")
  expect state.summary.both.verdict is :favorite_of(writer)
    and state.texts.writers[writer] == "Wiremu Tai"
}

test "kēkē is kept apart from keke" {
  expect looking_for("kēkē").summary.spellings.map(each => "{each.kind.name} {each.text}")
    == ["exact keekee", "exact kēkē", "loose keke"]
}

test "particles don't head the neighbors of a common word" {
  expect looking_for("kōrero").summary.neighbors[0].word == "tawhito"
}

test "the strip labels the 1960s, which have the first exact uses of kōrero" {
  shown = sample().after("kōrero\r")
  expect shown.lines().map(single_spaced).has("1840s 1860s 1880s 1960s 1990s")
}

test "the strip's lanes grow with the screen" {
  (screen_rows, lane_rows) = each((30, 1), (31, 2), (42, 2), (43, 3))
  rows = strip_rows(sample().after("kōrero\r", (80, screen_rows)))

  // The overview is row 0, and a lane's name is on its last row.
  expect rows.find_where(row => row.starts_with("exact")) == lane_rows
  expect rows.find_where(row => row.starts_with("loose")) == 2 * lane_rows
}

test "= zooms in as + does" {
  shown = sample().after("kōrero\r=")
  expect title_line(shown).ends_with("All texts › 1840s") and shown == sample().after("kōrero\r+")
}
