import ./fixtures { corpus_of, one_text }
import ./screens { Viewer, panel_row, part_rows, spellings_line }

test "each kind of apostrophe is found, and shown as it's written" {
  body = "Te w‘enua, te wʼenua, te w’enua, te ‘whenua’."
  shown = Viewer(one_text(body), "whenua,w'enua").after("whenua\r\r\r\r")
  expect spellings_line(shown) == "exact: w'enua 3 · whenua 1"
  expect panel_row(shown, :found) == "found 4 0 4"
  expect part_rows(shown).join(" ") == body
}

test "a word that looks whole is found, though it holds a zero-width space" {
  shown = Viewer(one_text("He pai te kore\u{200b}ro nei.")).after("korero\r\r\r")
  expect shown.contains("He pai te korero nei.")
  expect spellings_line(shown) == "exact: korero 1"
}

test "invisible characters in a name don't make one writer's word widespread" {
  texts = corpus_of([
    ("1860", "Hēmi", "kā h kā"),
    ("1861", "Hēmi\u{200b}", "kā k kā"),
    ("1862", "\u{200e}Hēmi", "kā m kā"),
  ])
  expect panel_row(Viewer(texts).after("kā\r"), :exact_verdict) == "exact only one writer in view"
}
