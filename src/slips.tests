import ./corpus
import ./fixtures { corpus_of, two_texts }
import ./screens { Viewer, list_rows, neighbor_rows, panel_range, writer_rows }

const speech = "Ka tu te kaumatua ki runga i te marae o te iwi ki te korero mo te whenua."

// Returns the exact uses that are found, and those that are counted.
fn found_and_counted(take texts: corpus.Corpus, word: Str) -> (Text, Text) {
  shown = Viewer(texts).after("{word}\r")
  [found, counted] = panel_range(shown, :found, :without_reprints) else panic("those are two rows")
  (found.trim_prefix("found ").cut(' ').0, counted.trim_prefix("without reprints ").cut(' ').0)
}

test "the words after a misprint count once, and the misprint counts for its own writer" {
  texts = two_texts(speech, speech.replace("iwi", "hapu"))
  expect panel_range(Viewer(texts).after("korero\r"), :found, :writers)
    == ["found 2 0 2", "without reprints 1 0 1", "texts, of 2 1 0 1", "writers, of 2 1 0 1"]
  expect neighbor_rows(Viewer(texts).after("korero\r")).sorted()
    == ["iwi 1 0", "ki 1 0", "mo 1 0", "te 2 0", "whenua 1 0"]
  expect found_and_counted(texts, each("iwi", "hapu")) == ("1", "1")

  zoomed = Viewer(texts).after("korero\rn\r")
  expect zoomed.contains("All texts › 1880s")
  expect panel_range(zoomed, :found, :without_reprints) == ["found 1 0 1", "without reprints 1 0 1"]
}

test "a reprint may drop a word, or add two, but not three" {
  (printed, counted, in_all) = each(("", 1, 1), ("iwi nui rawa", 1, 2), ("iwi nui rawa atu", 2, 2))
  texts = two_texts(speech, speech.replace("iwi", printed))
  expect panel_range(Viewer(texts).after("korero\r"), :found, :writers) == [
    "found 2 0 2",
    "without reprints {counted} 0 {counted}",
    "texts, of {in_all} {counted} 0 {counted}",
    "writers, of {in_all} {counted} 0 {counted}",
  ]
}

test "a reprint is followed backward, if three words agree before the slip" {
  again = speech.replace("kaumatua", "kuia")
  expect found_and_counted(two_texts(speech, again), "tu") == ("2", "1")
  expect found_and_counted(two_texts(speech, again.replace("Ka", "I")), "tu") == ("2", "2")
}

test "a reprint is followed across several slips, and may change vowel lengths after them" {
  first = speech.replace("whenua", "whenua o nga tupuna")
  again = first.replace("tupuna", "tūpuna").replace("iwi", "hapu").replace(" mo ", " i ")
  expect panel_range(Viewer(two_texts(first, again)).after("tūpuna\r"), :found, :without_reprints)
    == ["found 1 1 2", "without reprints 0 1 1"]
}

test "a line that breaks at a compound's hyphen is a slip, but one run has to be unbroken" {
  (replaced, counted) = each(("iwi", "1"), ("marae", "2"))
  texts = two_texts(speech.replace(replaced, "whare-nui"), speech.replace(replaced, "whare-\nnui"))
  expect found_and_counted(texts, "korero") == ("2", counted)
}

test "a reprint isn't followed into the next text" {
  texts = corpus_of([
    ("1860", "Hēmi", speech),
    ("1885", "Mere", "Ka tu te kaumatua ki runga i te marae o te hapu ki te"),
    ("1890", "Ana", "korero mo te whenua."),
  ])
  expect panel_range(Viewer(texts).after("korero\r"), :found, :writers)
    == ["found 2 0 2", "without reprints 2 0 2", "texts, of 3 2 0 2", "writers, of 3 2 0 2"]
}

test "a sentence past a slip is marked as a reprint, and one that's all slip isn't" {
  texts = two_texts("{speech} Ae. Kua ka ahi.", "{speech} Aue. Kua kā ahi.")
  expect list_rows(Viewer(texts).after("aue\rn\r\r")).last_items(2) == ["Aue.", "↺ Kua kā ahi."]
}

test "a doubled word counts twice, though a reprint drops one" {
  first = "Ka tu te kaumatua ki runga i te marae o te iwi: haere, haere, "
    + "ki te korero mo te whenua o nga tupuna o mua."
  texts = two_texts(first, first.replace("haere, haere", "haere"))
  expect found_and_counted(texts, "haere") == ("3", "2")
  expect writer_rows(Viewer(texts).after("haere\rw")) == ["Hēmi 25 2 0 80,000", "› Hēmi"]
  expect writer_rows(Viewer(texts).after("haere\rn\rw")) == ["Hēmi 24 1 0 41,667", "› Hēmi"]
}
