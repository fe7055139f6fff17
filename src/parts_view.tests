import unicode
import ./fixtures { corpus_of }
import ./variants { Variants }

const pieces = ["kā", "KAA", "ka\u{304}", "kä", "ka", "te", " ", " ", ". ", "\r\n", "“", "’", "-"]

test "the sentences that are shown add up to the original text" (choices: List<u8>) {
  body = "Ka " + choices.map(choice => pieces[choice % pieces.size]).join("")
  var state = App(corpus_of([("1900", "", body)]), Variants.parse("ā,aa"), 10)
  state.look_up("kā")

  var shown = ""
  for sentence in 0..state.texts.division(:sentence).count() {
    for run in reflowed(marked_sentence(state, sentence)) {
      shown.add(run.text)
      if run.style.color == look.exact.color { expect run.text is "kā" | "KAA" | "ka\u{304}" }
      if run.style.color == look.loose.color { expect run.text is "kä" | "ka" | "Ka" }
    }
  }

  expect unicode.words(shown) == unicode.words(body)
}

test "a text's own no-break space isn't taken for a soft hyphen" {
  state = App(corpus_of([("1860", "", "te\u{a0}ko\u{ad}rero")]), Variants.empty(), 10)
  expect shown_sentence(state, 0, 40).map(run => run.text).join("") == "te ko\u{ad}rero"
}

test "both halves of a broken word are marked" {
  var state = App(corpus_of([("1860", "Hēmi", "He pai te kore- \nro nei.")]), Variants.empty(), 10)
  state.look_up("korero")
  expect reflowed(marked_sentence(state, 0)).map(run => (run.text, run.style.underline))
    == [("He pai te ", false), ("kore- ro", true), (" nei.", false)]
}
