// Every text reaches the screen as it was printed, whatever the table says.
import ./corpus
import ./document { Document }
import ./fixtures { one_text }
import ./keyboard { down, escape, home_key }
import ./screens { Viewer, list_rows, neighbor_rows, part_rows, spellings_line, title_line }

const vowel_rows = "ā,aa,ä\nē,ee,ë\nī,ii,ï\nō,oo,ö\nū,uu,ü\nwhenua,wenua"

const printed_forms = [
  "koorero",
  "kōrero",
  "korero",
  "KÖRERO",
  "ko\u{304}rero",
  "wenua",
  "w’enua",
  "w'enua",
  "Whenua.",
  "maakeekiikookuu",
  "MĀKĒKĪKŌKŪ",
  "mäkëkïkökü",
  "mâkékìkôku!",
  "“Ae,”",
  "ā-iwi",
  "te £1½;",
  "ko\u{ad}rero",
]

// Checks the list of a text's sentences, and then the page of each sentence.
fn expect_shown_as_printed(words: [Str]) {
  body = words.join(" ")
  viewer = Viewer(one_text(body), vowel_rows, reprint_words: 100)
  to_text = each("{escape}\r\r", "kōrero\r\r\r")
  expect part_rows(viewer.after(to_text, (80, 40))).join(" ") == body

  var rows = List<Text>()
  for sentence in 0..viewer.state.texts.division(:sentence).count() {
    keys = "{to_text}{home_key}{down.repeat(sentence)}\r"
    rows.extend(part_rows(viewer.after(keys, (80, 40))))
  }

  expect rows.join(" ") == body
}

test "each way of writing a vowel reaches the screen as it was printed" {
  expect_shown_as_printed(printed_forms)
}

test "a soft hyphen pushes no letter off the end of a line" {
  expect_shown_as_printed(["koorero koorero koorero koorero ko\u{ad}rero"])
}

test "a soft hyphen is safe wherever the line ends" {
  word = each("ko\u{ad}rero", "ko\u{ad} rero", "ko\u{ad}re\u{ad}ro")
  expect_shown_as_printed(["k".repeat(each(26..38)), word, "a e"])
}

test "a soft hyphen pushes no letter off the end of a title" {
  title = "{"k".repeat(22)} ko\u{ad}rero nei"
  texts = corpus.Corpus([Document.parse("a", "date: 1860\nwriter: A\ntitle: {title}\n\nAe.")])
  expect list_rows(Viewer(texts).after("ae\r\r\r\r")).join("").contains("rero")
}

type Choices = List<u8> where 1 <= it.size <= 20

test "any text reaches the screen in its original spelling" (choices: Choices) {
  expect_shown_as_printed(choices.map(choice => printed_forms[choice % printed_forms.size]))
}

test "each text keeps its own spelling of its title and its writer's name" {
  title = "Aakeekiikookuu ākēkīkōkū"
  texts = corpus.Corpus([
    Document.parse("a", "date: 1860\nwriter: Hōne\n\nAe."),
    Document.parse("b", "date: 1861\nwriter: Hoone\ntitle: {title}\n\nKāo."),
  ])
  zooms = each(1..=3)
  shown = Viewer(texts, vowel_rows).after("kāo\r" + "\r".repeat(zooms), (160, 24))
  expect shown.contains("1861 · Hoone · {title}")
  expect title_line(shown).contains(title) == (zooms > 1)
}

test "all of a sentence's page can be read, wherever its lines end" {
  printed = "k".repeat(each(1..=40)) + " ko\u{ad}rero " + printed_forms[..].join(" ")
  texts = corpus.Corpus(
    [1860, 1885].map(
      year => Document.parse(printed, "date: {year}\nwriter: {printed}\n\n{printed}")
    )
  )
  page = Viewer(texts).after("iwi\rn\r\r\r", (80, 60))
  sentence = printed.cut('!').1 else panic("the last sentence follows a !")
  expected = "1885 · {printed} · {printed} {sentence}"
    + "↺ Has words first printed in 1860 · {printed} · {printed}"
  expect list_rows(page).join("").replace(" ", "") == expected.replace(" ", "")
}

test "the line of spellings and the neighbors change nothing but capitals" {
  word = each("aakeekiikookuu", "ākēkīkōkū", "äkëkïkökü", "akekikoku")
  texts = one_text("M{word} n{word}")
  shown = Viewer(texts, vowel_rows).after("mākēkīkōkū\r")
  expect spellings_line(shown).ends_with(": m{word} 1")
  expect neighbor_rows(shown)[0].starts_with("n{word} ")
}

test "neighbors keep their spellings apart, even those that the table equates" {
  expect neighbor_rows(Viewer(one_text("koorero kōrero te korero wenua"), vowel_rows).after("te\r"))
    == ["koorero 1 0", "kōrero 1 0", "korero 1 0", "wenua 1 0"]
}
