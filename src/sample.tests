// Checks what README.md says that the sample collection shows.
import ./app { App }
import ./corpus { Corpus }
import ./document { Document }
import ./reprints
import ./screens { Viewer, single_spaced }

const files = embed "../sample/texts/"
const table_rows: Str = embed "../sample/variants.csv"

fn sample() -> Viewer {
  documents =
    files.map(((name, bytes)) => Document.parse(name, bytes.utf8() else panic("not UTF-8")))
  Viewer(Corpus(documents), table_rows, reprints.usual_passage_length)
}

fn looking_for(word: Str) -> App {
  var state = sample().state
  state.look_up(word)
  state
}

test "kōrero is widespread, and one of its uses is printed three times" {
  both = looking_for("kōrero").summary.both
  expect both.verdict is :widespread and both.found == 21 and both.counted == 19
}

test "otirā is one writer's favorite" {
  state = looking_for("otirā")
  expect state.summary.both.verdict is :favorite_of(writer)
    and state.texts.writers[writer] == "Wiremu Tai"
}

test "kēkē is kept apart from keke" {
  expect looking_for("kēkē").summary.spellings.map(each => "{each.kind.name} {each.text}")
    == ["exact keekee", "exact kēkē", "loose keke"]
}

test "particles don't head the neighbors of a common word" {
  expect looking_for("kōrero").summary.neighbors[0].word == "tawhito"
}

test "the strip labels the 1960s, which have the first exact uses of kōrero" {
  shown = sample().after("kōrero\r")
  expect shown.lines().map(single_spaced).has("1840s 1860s 1880s 1960s 1990s")
}
