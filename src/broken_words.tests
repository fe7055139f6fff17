// What the screen shows for a word that a printer broke at a line's end.
import ./fixtures { one_text, two_texts }
import ./screens { Viewer, neighbor_rows, panel_range, panel_row, spellings_line }

test "a word that's broken at a line's end is whole, even with spaces by the break" {
  gap = each("-\n", "- \n", "-\n    ", "-\t\r\n\t", "\u{ad} \n")
  texts = one_text("He pai te kore{gap}ro nei.")
  shown = Viewer(texts).after("korero\r")
  expect spellings_line(shown) == "exact: korero 1"
  expect neighbor_rows(shown) == ["he 1 0", "pai 1 0", "te 1 0", "nei 1 0"]
  expect Viewer(texts).after("kore\r").contains("“kore” isn't in the collection.")
}

test "a broken word is shown whole among the spellings and neighbors, but not in its sentence" {
  texts = one_text("Te kō- \nrero, te ko-\n  orero, te kore- \n ro.")
  expect spellings_line(Viewer(texts, "ō,oo").after("kōrero\r"))
    == "exact: kōrero 1 · koorero 1   loose: korero 1"
  expect neighbor_rows(Viewer(one_text("Te kau- \n  matua nei.")).after("nei\r"))
    == ["te 1 0", "kaumatua 1 0"]
  expect Viewer(one_text("He pai te kore- \nro nei."))
    .after("korero\r\r\r\r")
    .contains("He pai te kore- ro nei.")
}

test "a broken word doesn't hide a reprint" {
  first = "Ka tu te kaumatua ki te korero mo te whenua o nga tupuna."
  texts = two_texts(first, first.replace("kaumatua", "kau- \nmatua"))
  expect panel_range(Viewer(texts).after("korero\r"), :found, :writers)
    == ["found 2 0 2", "without reprints 1 0 1", "texts, of 1 1 0 1", "writers, of 1 1 0 1"]
}

test "a broken word is whole with Unicode's own hyphen, or a no-break space by the break" {
  first = "Ka tu te kaumatua ki te korero mo te whenua o nga tupuna."
  gap = each("-\u{a0}\n", "-\n\u{a0}\u{a0}", "\u{2010}\n")
  shown = Viewer(two_texts(first, first.replace("korero", "kore{gap}ro"))).after("korero\r")
  expect spellings_line(shown) == "exact: korero 2"
  expect panel_row(shown, :without_reprints) == "without reprints 1 0 1"
}

test "a ¬ joins a word's halves at a line's end, but not in mid-line" {
  texts = one_text("He pai te kore¬ \n ro nei.")
  expect spellings_line(Viewer(texts).after("korero\r")) == "exact: korero 1"
  expect Viewer(texts).after("korero\r\r\r\r").contains("He pai te kore¬ ro nei.")
  expect Viewer(one_text("He pai te kore¬ro nei."))
    .after("korero\r")
    .contains("“korero” isn't in the collection.")
}

test "a blank line parts the halves, as does a hyphen in mid-line or after a space" {
  gap = each("- \n \n", "- ", " -\n").replace("-", each("-", "\u{ad}"))
  texts = one_text("He pai te kore{gap}ro nei.")
  expect spellings_line(Viewer(texts).after("kore\r")) == "exact: kore 1"
  expect Viewer(texts).after("korero\r").contains("“korero” isn't in the collection.")
}

test "a word doesn't run on into the next text" {
  expect Viewer(two_texts("He pai te kore- \n", "ro nei."))
    .after("korero\r")
    .contains("“korero” isn't in the collection.")
}
