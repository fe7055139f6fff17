import unicode
import ./fixtures { corpus_of, one_text }
import ./keyboard { down, end_key, escape }
import ./lookup { Lookup }
import ./screens { Viewer, line_rows, part_rows, three_texts, writer_rows }
import ./variants { Variants }

const pieces = ["kā", "KAA", "ka\u{304}", "kä", "ka", "te", " ", " ", ". ", "\r\n", "“", "’", "-"]

test "the sentences that are shown add up to the original text" (choices: List<u8>) {
  body = "Ka " + choices.map(choice => pieces[choice % pieces.size]).join("")
  var state = App(corpus_of([("1900", "", body)]), Variants.parse("ā,aa"), 10)
  state.look_up(Lookup { word: "kā" })

  var shown = ""
  for sentence in 0..state.texts.division(:sentence).count() {
    for run in reflowed(marked_sentence(state, sentence)) {
      shown.add(run.text)
      if run.style.color == look.exact.color { expect run.text is "kā" | "KAA" | "ka\u{304}" }
      if run.style.color == look.loose.color { expect run.text is "kä" | "ka" | "Ka" }
    }
  }

  expect unicode.words(shown) == unicode.words(body)
}

test "a text's own no-break space isn't taken for a soft hyphen" {
  state = App(corpus_of([("1860", "", "te\u{a0}ko\u{ad}rero")]), Variants.empty(), 10)
  expect shown_sentence(state, 0, 40).map(run => run.text).join("") == "te ko\u{ad}rero"
}

test "both halves of a broken word are marked" {
  var state = App(corpus_of([("1860", "Hēmi", "He pai te kore- \nro nei.")]), Variants.empty(), 10)
  state.look_up(Lookup { word: "korero" })
  expect reflowed(marked_sentence(state, 0)).map(run => (run.text, run.style.underline))
    == [("He pai te ", false), ("kore- ro", true), (" nei.", false)]
}

test "a stop before a comma or a semicolon cuts neither a sentence nor its line" {
  sentences = [
    "Na H. T., o Waikato, tenei kōrero.",
    "He huka, &c.; he ti.",
    `"Kei hea?", ka ui ia.`,
    `"Kei konei."`,
    "Ka mutu.",
  ]
  texts = one_text(sentences.join(" "))
  expect part_rows(Viewer(texts).after("kōrero\r\r\r")).join("|") == sentences.join("|")
  expect line_rows(Viewer(texts).after("kōrero\rl"))[1] == "1860 ● {sentences[0]}"
}

test "a sentence that's longer than the screen can be read to its end" {
  texts = one_text("Tīmata " + "te kupu ".repeat(200) + "mutunga.")
  expect not Viewer(texts).after("{escape}\r\r\r").contains("mutunga.")
  expect Viewer(texts).after("{escape}\r\r\r{end_key}").contains("mutunga.")
}

test "each decade's row has a strip of its own" {
  expect three_texts().after("").contains("1860s  ············○········     0     1")
  expect part_rows(three_texts().after(""))[1] == "1990s ···●·····●·······●··· 3 0"
}

test "a reprint keeps its own spelling, and names its source" {
  shown = three_texts().after("n\rn\r\r")
  expect shown.contains("Tēnā te kōrero pai.") and shown.contains("first printed in 1860")
}

test "just the reprinted sentence is marked, and its source is its first printing" {
  texts = corpus_of([
    ("1850", "Ana", "Ae."),
    ("1860", "Mere", "Kua kā te ahi."),
    ("1870", "Hone", "Kua kā te ahi."),
    ("1880", "Pita", "Titiro. Kua kā te ahi."),
  ])
  viewer = Viewer(texts, reprint_words: 4)
  expect part_rows(viewer.after("titiro\rn\r\r")) == ["Titiro.", "↺ Kua kā te ahi."]
  expect writer_rows(viewer.after("titiro\rn\r\r{down}\r")).join(" ")
    == "↺ Has words first printed in 1860 · Mere · text 2"
}
