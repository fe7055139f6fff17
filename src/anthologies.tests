// A later text that joins or shortens earlier ones takes no use from their writers.
import ./fixtures { corpus_of }
import ./screens { Viewer, list_rows, panel_range, panel_row, writer_rows }

const opening = "Ka tu te kaumatua ki runga i te marae ki te kōrero."
const gathering = "I haere mai nga tangata katoa o te motu ki Waitangi."

test "an anthology takes no use from a writer that it quotes" {
  texts = corpus_of([
    ("1860", "Hēmi", opening),
    ("1870", "Mere", "He pai tenei kōrero. {gathering}"),
    ("1880", "Hone", "He kōrero pai tau, he kōrero roa taku, a he kōrero poto ta ratou."),
    ("1900", "Ana", "{opening} {gathering}"),
  ])
  shown = Viewer(texts).after("kōrero\r")
  expect panel_range(shown, :found, :without_reprints) == ["found 6 0 6", "without reprints 5 0 5"]
  expect panel_row(shown, :writers) == "writers, of 3 3 0 3"
  expect panel_range(shown, :evenness, :exact_verdict) == ["evenness 74% – 74%", "exact widespread"]
  expect list_rows(Viewer(texts).after("kōrero\rw")).has("Mere 15 1 0 66,667")
  expect writer_rows(Viewer(texts).after("kōrero\rnnn\rw"))
    == ["Hēmi 12 1 0 83,333", "Mere 11 0 0 0", "› Hēmi"]
}

test "an abridgment takes no use from its original" {
  texts = corpus_of([
    ("1860", "Hēmi", "{opening} Kahore ahau i rongo. He pai tenei kōrero. {gathering}"),
    ("1900", "Ana", "{opening} {gathering}"),
  ])
  expect panel_range(Viewer(texts).after("kōrero\r"), :found, :without_reprints)
    == ["found 3 0 3", "without reprints 2 0 2"]
  expect writer_rows(Viewer(texts).after("kōrero\rw")) == ["Hēmi 31 2 0 64,516", "› Hēmi"]
}
