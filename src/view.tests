import ./document { Document }
import ./fixtures { corpus_of, one_text, two_texts }
import ./keyboard { backspace, down, end_key, escape, home_key, left, right, up }
import ./screens {
  Viewer, hints_line, line_rows, list_rows, neighbor_rows, panel_range, panel_row, panel_rows,
  part_rows, spellings_line, title_line, writer_rows,
}

// The unsigned text reprints Mere's second sentence.
fn three_texts(first_keys: Str = "kōrero\r") -> Viewer {
  texts = corpus_of([
    ("1990", "Hone", "Kāo. He kōrero pai. He koorero roa."),
    ("1860", "Mere", "Ae. Tena te korero pai."),
    ("1995", "", "Tēnā te kōrero pai."),
  ])
  Viewer(texts, "ō,oo", reprint_words: 4, first_keys: first_keys)
}

test "it starts by asking for a word, and counts each spelling that it finds" {
  expect three_texts(first_keys: "").after("").contains("Look up a word")
  expect three_texts(first_keys: "")
    .after(each("kōrero\r", " KO_RERO \r"))
    .contains("exact: kōrero 2 · koorero 1   loose: korero 1")
}

test "it says why there's nothing to show" {
  expect three_texts(first_keys: "").after(escape).contains("Press / to look up a word.")
  expect three_texts(first_keys: "").after(each("\r", "te reo\r")).contains("Type one word")
  expect three_texts(first_keys: "").after("quin\r").contains("“quin” isn't in the collection.")
  expect three_texts().after("\r/roa\r").contains("“roa” isn't in this view.")
}

test "Enter zooms from decades to documents to sentences, and Esc zooms back" {
  expect three_texts().after("").contains("1860s") and three_texts().after("").contains("1990s")
  expect three_texts().after("\r").contains("Mere")
    and not three_texts().after("\r").contains("Hone")
  expect three_texts().after("\r\r").contains("Ae.")
  expect three_texts().after("\r\r\r").contains("Tena te korero pai.")
  expect three_texts().after("\r\r\r").contains("All texts › 1860s › text 2 › sentence")
  expect not three_texts().after("\r\r\r").contains("Ae.")
  expect three_texts().after("\r\r\r{backspace}-{escape}") == three_texts().after("")
}

test "each decade's row has a strip of its own" {
  expect three_texts().after("").contains("1860s  ············○········     0     1")
  expect part_rows(three_texts().after(""))[1] == "1990s ···●·····●·······●··· 3 0"
}

test "the arrows and n move to another decade" {
  expect three_texts()
    .after(each("{down}\r", "{right}\r", "n\r", "\rn"))
    .contains("All texts › 1990s")
}

test "a jump that finds nothing says so, until the next key" {
  expect three_texts().after("nn").contains("There's no later match.")
  expect three_texts().after("nvN").contains("There's no earlier exact match.")
  expect not three_texts().after("nn\r").contains("There's no")
}

test "a reprint keeps its own spelling, and names its source" {
  shown = three_texts().after("n\rn\r\r")
  expect shown.contains("Tēnā te kōrero pai.") and shown.contains("first printed in 1860")
}

test "just the reprinted sentence is marked, and its source is its first printing" {
  texts = corpus_of([
    ("1850", "Ana", "Ae."),
    ("1860", "Mere", "Kua kā te ahi."),
    ("1870", "Hone", "Kua kā te ahi."),
    ("1880", "Pita", "Titiro. Kua kā te ahi."),
  ])
  viewer = Viewer(texts, reprint_words: 4)
  expect part_rows(viewer.after("titiro\rn\r\r")) == ["Titiro.", "↺ Kua kā te ahi."]
  expect writer_rows(viewer.after("titiro\rn\r\r{down}\r")).join(" ")
    == "↺ Has words first printed in 1860 · Mere · text 2"
}

test "the panel keeps exact and loose matches apart, and counts a reprint once" {
  expect panel_rows(three_texts().after(""))[..13] == [
    "In view exact loose both",
    "found 3 1 4",
    "without reprints 2 1 3",
    "texts, of 2 1 1 2",
    "writers, of 2 1 1 2",
    "decades, of 2 1 1 2",
    "evenness 58% 42% 92%",
    "exact too few uses to judge",
    "loose too few uses to judge",
    "both too few uses to judge",
    "Neighbors exact loose",
    "he 2 0",
    "pai 1 1",
  ]
}

test "the panel names a favorite's writer, but doesn't take unsigned texts for a person" {
  (writer, verdict) = each(("Mere", "favorite of Mere"), ("", "mostly in unsigned texts"))
  texts = corpus_of([("1850", "Hone", "h k m n p"), ("1860", writer, "kā kā kā kā kā")])
  expect panel_range(Viewer(texts).after("kā\r"), :exact_verdict, :both_verdict)
    == ["exact {verdict}", "loose no uses to count", "both {verdict}"]
}

// Each writer has one text of ten words, and uses kā this many times in it.
fn verdict_on(uses: [Int]) -> Text {
  writers = ["Hone", "Mere", "Pita"]
  bodies =
    List.filled_by(uses.size, at => "kā ".repeat(uses[at]) + "{writers[at]} ".repeat(10 - uses[at]))
  texts = corpus_of(List.filled_by(uses.size, at => ("1860", writers[at], bodies[at][..])))
  panel_row(Viewer(texts).after("kā\r"), :exact_verdict)
}

test "the panel words each verdict" {
  expect verdict_on([2, 1, 1]) == "exact too few uses to judge"
  expect verdict_on([5]) == "exact only one writer in view"
  expect verdict_on([3, 3, 0]) == "exact patchy"
  expect verdict_on([4, 1, 1]) == "exact widespread"
  expect verdict_on([1, 1, 5]) == "exact favorite of Pita"
}

test "large counts don't crowd out the panel's row names" {
  texts = corpus_of([("1860", "", "kā. ".repeat(10_000))])
  expect panel_range(Viewer(texts).after("kā\r"), :found, :without_reprints)
    == ["found 10,000 0 10,000", "without reprints 1 0 1"]
}

test "the panel follows the view" {
  expect panel_row(three_texts().after("\r"), :found) == "found 0 1 1"
  expect panel_row(three_texts().after("\rn"), :without_reprints) == "without reprints 3 0 3"
}

test "v leaves out the neighbors of loose matches" {
  expect panel_rows(three_texts().after("")).has("ae 0 1")
  expect neighbor_rows(three_texts().after("v")) == ["he 2", "kāo 1", "roa 1", "pai 1"]
}

test "a loose match isn't an exact one's neighbor, even after v" {
  rows = neighbor_rows(Viewer(one_text("Ka kā te ahi.")).after(each("kā\r", "kā\rv")))
  expect rows.map(row => copy row.cut(' ').0) == ["te", "ahi"]
}

test "a word that's broken at a line's end is whole, even with spaces by the break" {
  gap = each("-\n", "- \n", "-\n    ", "-\t\r\n\t", "\u{ad} \n")
  texts = one_text("He pai te kore{gap}ro nei.")
  shown = Viewer(texts).after("korero\r")
  expect spellings_line(shown) == "exact: korero 1"
  expect neighbor_rows(shown) == ["he 1 0", "pai 1 0", "te 1 0", "nei 1 0"]
  expect Viewer(texts).after("kore\r").contains("“kore” isn't in the collection.")
}

test "a broken word is shown whole among the spellings and neighbors, but not in its sentence" {
  texts = one_text("Te kō- \nrero, te ko-\n  orero, te kore- \n ro.")
  expect spellings_line(Viewer(texts, "ō,oo").after("kōrero\r"))
    == "exact: kōrero 1 · koorero 1   loose: korero 1"
  expect neighbor_rows(Viewer(one_text("Te kau- \n  matua nei.")).after("nei\r"))
    == ["te 1 0", "kaumatua 1 0"]
  expect Viewer(one_text("He pai te kore- \nro nei."))
    .after("korero\r\r\r\r")
    .contains("He pai te kore- ro nei.")
}

test "a broken word doesn't hide a reprint" {
  first = "Ka tu te kaumatua ki te korero mo te whenua o nga tupuna."
  texts = two_texts(first, first.replace("kaumatua", "kau- \nmatua"))
  expect panel_range(Viewer(texts).after("korero\r"), :found, :writers)
    == ["found 2 0 2", "without reprints 1 0 1", "texts, of 1 1 0 1", "writers, of 1 1 0 1"]
}

test "a broken word is whole with Unicode's own hyphen, or a no-break space by the break" {
  first = "Ka tu te kaumatua ki te korero mo te whenua o nga tupuna."
  gap = each("-\u{a0}\n", "-\n\u{a0}\u{a0}", "\u{2010}\n")
  shown = Viewer(two_texts(first, first.replace("korero", "kore{gap}ro"))).after("korero\r")
  expect spellings_line(shown) == "exact: korero 2"
  expect panel_row(shown, :without_reprints) == "without reprints 1 0 1"
}

test "a ¬ joins a word's halves at a line's end, but not in mid-line" {
  texts = one_text("He pai te kore¬ \n ro nei.")
  expect spellings_line(Viewer(texts).after("korero\r")) == "exact: korero 1"
  expect Viewer(texts).after("korero\r\r\r\r").contains("He pai te kore¬ ro nei.")
  expect Viewer(one_text("He pai te kore¬ro nei."))
    .after("korero\r")
    .contains("“korero” isn't in the collection.")
}

test "a blank line parts the halves, as does a hyphen in mid-line or after a space" {
  gap = each("- \n \n", "- ", " -\n").replace("-", each("-", "\u{ad}"))
  texts = one_text("He pai te kore{gap}ro nei.")
  expect spellings_line(Viewer(texts).after("kore\r")) == "exact: kore 1"
  expect Viewer(texts).after("korero\r").contains("“korero” isn't in the collection.")
}

test "a word doesn't run on into the next text" {
  expect Viewer(two_texts("He pai te kore- \n", "ro nei."))
    .after("korero\r")
    .contains("“korero” isn't in the collection.")
}

test "each kind of apostrophe is found, and shown as it's written" {
  body = "Te w‘enua, te wʼenua, te w’enua, te ‘whenua’."
  shown = Viewer(one_text(body), "whenua,w'enua").after("whenua\r\r\r\r")
  expect spellings_line(shown) == "exact: w'enua 3 · whenua 1"
  expect panel_row(shown, :found) == "found 4 0 4"
  expect part_rows(shown).join(" ") == body
}

test "a word that looks whole is found, though it holds a zero-width space" {
  shown = Viewer(one_text("He pai te kore\u{200b}ro nei.")).after("korero\r\r\r")
  expect shown.contains("He pai te korero nei.")
  expect spellings_line(shown) == "exact: korero 1"
}

test "invisible characters in a name don't make one writer's word widespread" {
  texts = corpus_of([
    ("1860", "Hēmi", "kā h kā"),
    ("1861", "Hēmi\u{200b}", "kā k kā"),
    ("1862", "\u{200e}Hēmi", "kā m kā"),
  ])
  expect panel_row(Viewer(texts).after("kā\r"), :exact_verdict) == "exact only one writer in view"
}

const speech = "Ka tu te kaumatua ki runga i te marae o te iwi ki te korero mo te whenua."

// Returns the exact uses that are found, and those that are counted.
fn found_and_counted(take texts: corpus.Corpus, word: Str) -> (Text, Text) {
  shown = Viewer(texts).after("{word}\r")
  [found, counted] = panel_range(shown, :found, :without_reprints) else panic("those are two rows")
  (found.trim_prefix("found ").cut(' ').0, counted.trim_prefix("without reprints ").cut(' ').0)
}

test "the words after a misprint count once, and the misprint counts for its own writer" {
  texts = two_texts(speech, speech.replace("iwi", "hapu"))
  expect panel_range(Viewer(texts).after("korero\r"), :found, :writers)
    == ["found 2 0 2", "without reprints 1 0 1", "texts, of 2 1 0 1", "writers, of 2 1 0 1"]
  expect neighbor_rows(Viewer(texts).after("korero\r")).sorted()
    == ["iwi 1 0", "ki 1 0", "mo 1 0", "te 2 0", "whenua 1 0"]
  expect found_and_counted(texts, each("iwi", "hapu")) == ("1", "1")

  zoomed = Viewer(texts).after("korero\rn\r")
  expect zoomed.contains("All texts › 1880s")
  expect panel_range(zoomed, :found, :without_reprints) == ["found 1 0 1", "without reprints 1 0 1"]
}

test "a reprint may drop a word, or add two, but not three" {
  (printed, counted, in_all) = each(("", 1, 1), ("iwi nui rawa", 1, 2), ("iwi nui rawa atu", 2, 2))
  texts = two_texts(speech, speech.replace("iwi", printed))
  expect panel_range(Viewer(texts).after("korero\r"), :found, :writers) == [
    "found 2 0 2",
    "without reprints {counted} 0 {counted}",
    "texts, of {in_all} {counted} 0 {counted}",
    "writers, of {in_all} {counted} 0 {counted}",
  ]
}

test "a reprint is followed backward, if three words agree before the slip" {
  again = speech.replace("kaumatua", "kuia")
  expect found_and_counted(two_texts(speech, again), "tu") == ("2", "1")
  expect found_and_counted(two_texts(speech, again.replace("Ka", "I")), "tu") == ("2", "2")
}

test "a reprint is followed across several slips, and may change vowel lengths after them" {
  first = speech.replace("whenua", "whenua o nga tupuna")
  again = first.replace("tupuna", "tūpuna").replace("iwi", "hapu").replace(" mo ", " i ")
  expect panel_range(Viewer(two_texts(first, again)).after("tūpuna\r"), :found, :without_reprints)
    == ["found 1 1 2", "without reprints 0 1 1"]
}

test "a line that breaks at a compound's hyphen is a slip, but one run has to be unbroken" {
  (replaced, counted) = each(("iwi", "1"), ("marae", "2"))
  texts = two_texts(speech.replace(replaced, "whare-nui"), speech.replace(replaced, "whare-\nnui"))
  expect found_and_counted(texts, "korero") == ("2", counted)
}

test "a reprint isn't followed into the next text" {
  texts = corpus_of([
    ("1860", "Hēmi", speech),
    ("1885", "Mere", "Ka tu te kaumatua ki runga i te marae o te hapu ki te"),
    ("1890", "Ana", "korero mo te whenua."),
  ])
  expect panel_range(Viewer(texts).after("korero\r"), :found, :writers)
    == ["found 2 0 2", "without reprints 2 0 2", "texts, of 3 2 0 2", "writers, of 3 2 0 2"]
}

test "a sentence past a slip is marked as a reprint, and one that's all slip isn't" {
  texts = two_texts("{speech} Ae. Kua ka ahi.", "{speech} Aue. Kua kā ahi.")
  expect list_rows(Viewer(texts).after("aue\rn\r\r")).last_items(2) == ["Aue.", "↺ Kua kā ahi."]
}

const opening = "Ka tu te kaumatua ki runga i te marae ki te kōrero."
const gathering = "I haere mai nga tangata katoa o te motu ki Waitangi."

test "an anthology takes no use from a writer that it quotes" {
  texts = corpus_of([
    ("1860", "Hēmi", opening),
    ("1870", "Mere", "He pai tenei kōrero. {gathering}"),
    ("1880", "Hone", "He kōrero pai tau, he kōrero roa taku, a he kōrero poto ta ratou."),
    ("1900", "Ana", "{opening} {gathering}"),
  ])
  shown = Viewer(texts).after("kōrero\r")
  expect panel_range(shown, :found, :without_reprints) == ["found 6 0 6", "without reprints 5 0 5"]
  expect panel_row(shown, :writers) == "writers, of 3 3 0 3"
  expect panel_range(shown, :evenness, :exact_verdict) == ["evenness 74% – 74%", "exact widespread"]
  expect list_rows(Viewer(texts).after("kōrero\rw")).has("Mere 15 1 0 66,667")
  expect writer_rows(Viewer(texts).after("kōrero\rnnn\rw"))
    == ["Hēmi 12 1 0 83,333", "Mere 11 0 0 0", "› Hēmi"]
}

test "an abridgment takes no use from its original" {
  texts = corpus_of([
    ("1860", "Hēmi", "{opening} Kahore ahau i rongo. He pai tenei kōrero. {gathering}"),
    ("1900", "Ana", "{opening} {gathering}"),
  ])
  expect found_and_counted(texts, "kōrero") == ("3", "2")
  expect writer_rows(Viewer(texts).after("kōrero\rw")) == ["Hēmi 31 2 0 64,516", "› Hēmi"]
}

test "a doubled word counts twice, though a reprint drops one" {
  first = "Ka tu te kaumatua ki runga i te marae o te iwi: haere, haere, "
    + "ki te korero mo te whenua o nga tupuna o mua."
  texts = two_texts(first, first.replace("haere, haere", "haere"))
  expect found_and_counted(texts, "haere") == ("3", "2")
  expect writer_rows(Viewer(texts).after("haere\rw")) == ["Hēmi 25 2 0 80,000", "› Hēmi"]
  expect writer_rows(Viewer(texts).after("haere\rn\rw")) == ["Hēmi 24 1 0 41,667", "› Hēmi"]
}

fn listed_spellings_for(word: Str) -> Text {
  texts = one_text("ināianei nāianei naaianei naianei kuīni kwīnitanga kēke kekē")
  table = "ā,aa\nināianei,nāianei,naianei\nkuīni,kwīni\nkēke,kekē"
  spellings_line(Viewer(texts, table).after("{word}\r"))
}

test "a listed spelling is exact though it drops a short vowel before a long one" {
  expect listed_spellings_for(each("ināianei", "nāianei") + each("", "*"))
    == "exact: ināianei 1 · nāianei 1 · naaianei 1   loose: naianei 1"
  expect listed_spellings_for(each("kuīni*", "kwīni*")) == "exact: kuīni 1 · kwīnitanga 1"
}

test "a listed spelling is loose if another of its vowels is the long one" {
  expect listed_spellings_for(each("kēke", "kēke*")) == "exact: kēke 1   loose: kekē 1"
}

test "a stop before a comma or a semicolon cuts neither a sentence nor its line" {
  sentences = [
    "Na H. T., o Waikato, tenei kōrero.",
    "He huka, &c.; he ti.",
    `"Kei hea?", ka ui ia.`,
    `"Kei konei."`,
    "Ka mutu.",
  ]
  texts = one_text(sentences.join(" "))
  expect part_rows(Viewer(texts).after("kōrero\r\r\r")).join("|") == sentences.join("|")
  expect line_rows(Viewer(texts).after("kōrero\rl"))[1] == "1860 ● {sentences[0]}"
}

test "a neighbor at one place comes late, though it's near both kinds of match" {
  body = "Kōrero, ara, korero. Ka mutu i konei. Kōrero pai. Kōrero pai. Ka mutu i konei, ka pai."
  viewer = Viewer(one_text(body))
  first_three = neighbor_rows(viewer.after("kōrero\r"))[..3]
  expect first_three.map(row => copy row.cut(' ').0).sorted() == ["ka", "mutu", "pai"]
  expect neighbor_rows(viewer.after("kōrero\r", (80, 40))).has("ara 1 1")
}

const vowel_rows = "ā,aa,ä\nē,ee,ë\nī,ii,ï\nō,oo,ö\nū,uu,ü\nwhenua,wenua"

const printed_forms = [
  "koorero",
  "kōrero",
  "korero",
  "KÖRERO",
  "ko\u{304}rero",
  "wenua",
  "w’enua",
  "w'enua",
  "Whenua.",
  "maakeekiikookuu",
  "MĀKĒKĪKŌKŪ",
  "mäkëkïkökü",
  "mâkékìkôku!",
  "“Ae,”",
  "ā-iwi",
  "te £1½;",
  "ko\u{ad}rero",
]

// Checks the list of a text's sentences, and then the page of each sentence.
fn expect_shown_as_printed(words: [Str]) {
  body = words.join(" ")
  viewer = Viewer(one_text(body), vowel_rows, reprint_words: 100)
  to_text = each("{escape}\r\r", "kōrero\r\r\r")
  expect part_rows(viewer.after(to_text, (80, 40))).join(" ") == body

  var rows = List<Text>()
  for sentence in 0..viewer.state.texts.division(:sentence).count() {
    keys = "{to_text}{home_key}{down.repeat(sentence)}\r"
    rows.extend(part_rows(viewer.after(keys, (80, 40))))
  }

  expect rows.join(" ") == body
}

test "each way of writing a vowel reaches the screen as it was printed" {
  expect_shown_as_printed(printed_forms)
}

test "a soft hyphen pushes no letter off the end of a line" {
  expect_shown_as_printed(["koorero koorero koorero koorero ko\u{ad}rero"])
}

test "a soft hyphen is safe wherever the line ends" {
  word = each("ko\u{ad}rero", "ko\u{ad} rero", "ko\u{ad}re\u{ad}ro")
  expect_shown_as_printed(["k".repeat(each(26..38)), word, "a e"])
}

test "a soft hyphen pushes no letter off the end of a title" {
  title = "{"k".repeat(22)} ko\u{ad}rero nei"
  texts = corpus.Corpus([Document.parse("a", "date: 1860\nwriter: A\ntitle: {title}\n\nAe.")])
  expect list_rows(Viewer(texts).after("ae\r\r\r\r")).join("").contains("rero")
}

type Choices = List<u8> where 1 <= it.size <= 20

test "any text reaches the screen in its original spelling" (choices: Choices) {
  expect_shown_as_printed(choices.map(choice => printed_forms[choice % printed_forms.size]))
}

test "each text keeps its own spelling of its title and its writer's name" {
  title = "Aakeekiikookuu ākēkīkōkū"
  texts = corpus.Corpus([
    Document.parse("a", "date: 1860\nwriter: Hōne\n\nAe."),
    Document.parse("b", "date: 1861\nwriter: Hoone\ntitle: {title}\n\nKāo."),
  ])
  zooms = each(1..=3)
  shown = Viewer(texts, vowel_rows).after("kāo\r" + "\r".repeat(zooms), (160, 24))
  expect shown.contains("1861 · Hoone · {title}")
  expect title_line(shown).contains(title) == (zooms > 1)
}

test "all of a sentence's page can be read, wherever its lines end" {
  printed = "k".repeat(each(1..=40)) + " ko\u{ad}rero " + printed_forms[..].join(" ")
  texts = corpus.Corpus(
    [1860, 1885].map(
      year => Document.parse(printed, "date: {year}\nwriter: {printed}\n\n{printed}")
    )
  )
  page = Viewer(texts).after("iwi\rn\r\r\r", (80, 60))
  sentence = printed.cut('!').1 else panic("the last sentence follows a !")
  expected = "1885 · {printed} · {printed} {sentence}"
    + "↺ Has words first printed in 1860 · {printed} · {printed}"
  expect list_rows(page).join("").replace(" ", "") == expected.replace(" ", "")
}

test "the line of spellings and the neighbors change nothing but capitals" {
  word = each("aakeekiikookuu", "ākēkīkōkū", "äkëkïkökü", "akekikoku")
  texts = one_text("M{word} n{word}")
  shown = Viewer(texts, vowel_rows).after("mākēkīkōkū\r")
  expect spellings_line(shown).ends_with(": m{word} 1")
  expect neighbor_rows(shown)[0].starts_with("n{word} ")
}

test "a sentence that's longer than the screen can be read to its end" {
  texts = one_text("Tīmata " + "te kupu ".repeat(200) + "mutunga.")
  expect not Viewer(texts).after("{escape}\r\r\r").contains("mutunga.")
  expect Viewer(texts).after("{escape}\r\r\r{end_key}").contains("mutunga.")
}

test "neighbors keep their spellings apart, even those that the table equates" {
  expect neighbor_rows(Viewer(one_text("koorero kōrero te korero wenua"), vowel_rows).after("te\r"))
    == ["koorero 1 0", "kōrero 1 0", "korero 1 0", "wenua 1 0"]
}

test "the help fits the screen, and closes" {
  for line in help_text.lines() { expect three_texts().after("?").contains(line) }
  expect three_texts().after("?{escape}") == three_texts().after("")
}

test "the help on the lists can be read from each of them, and so can the key hints" {
  keys = each("", "w", "l", "wx\r")
  expect hints_line(three_texts().after(keys)).contains("? help")
  expect not hints_line(three_texts().after(keys)).contains("…")
  for line in help_text.lines() { expect three_texts().after("{keys}?").contains(line) }
  for topic in ["list the writers", "the lines", "set a writer aside", "every writer back"] {
    expect help_text.contains(topic)
  }
}

test "the help says that a favorite allows the other writers one more use" {
  expect three_texts().after("?").contains("even if the others had one more use")
}

const some_keys = [
  "\r",
  "-",
  "n",
  "N",
  "v",
  "/",
  "?",
  "te",
  "\t",
  up,
  down,
  right,
  left,
  end_key,
  "w",
  "l",
  "x",
  "X",
]

test "no keys or screen size cause a panic" (choices: List<u8>, columns: u8, rows: u8) {
  typed = choices.map(choice => some_keys[choice % some_keys.size]).join("")
  _ = three_texts(first_keys: "").after("korero\r{typed}", (columns, rows))
}
