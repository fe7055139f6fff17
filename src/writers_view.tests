import ./fixtures { corpus_of }
import ./keyboard { down, end_key, escape, left, right }
import ./screens {
  Viewer, four_writers, list_rows, panel_range, panel_row, panel_rows, single_spaced, top_lines,
  writer_rows,
}
import ./search { Tally }

test "w lists the writers in view" {
  expect list_rows(four_writers().after("w")) == [
    "Writers by exact and loose",
    "Writer words exact loose rate",
    "Hēmi 20 2 1 150,000",
    "Ana 8 0 1 125,000",
    "Mere 4 1 0 250,000",
    "unsigned 3 0 0 0",
    "› Hēmi",
  ]
  expect panel_row(four_writers().after("w"), :without_reprints) == "without reprints 3 2 5"
}

test "v leaves loose uses out of the rate and the order" {
  expect list_rows(four_writers().after(each("wv", "vw")))[..6] == [
    "Writers by exact only",
    "Writer words exact loose rate",
    "Hēmi 20 2 1 100,000",
    "Mere 4 1 0 250,000",
    "Ana 8 0 1 0",
    "unsigned 3 0 0 0",
  ]
}

test "a reprint's first writer has a row, though the original is out of view" {
  expect writer_rows(four_writers().after("n\rw"))
    == ["Hēmi 12 0 1 83,333", "Ana 8 0 1 125,000", "Mere 4 1 0 250,000", "› Hēmi"]
}

test "at any zoom, the strip and the panel stay, and Esc goes back" {
  place = "n" + "\r".repeat(each(0..4))
  (before, listed) = (four_writers().after(place), four_writers().after("{place}w{down}"))
  expect list_rows(listed)[0] == "Writers by exact and loose"
  expect top_lines(listed) == top_lines(before) and panel_rows(listed) == panel_rows(before)
  expect four_writers().after("{place}w{down}{each(escape, "-")}") == before
}

test "the keys that move along the strip do nothing, and the help closes to the list" {
  expect four_writers()
      .after("n\rw{down}{each(right, left, "n", "N", "w", "?{escape}", "/{escape}")}")
    == four_writers().after("n\rw{down}")
}

test "the chosen writer stays chosen when the order changes" {
  expect list_rows(four_writers().after("w{down}{each("", "v", "/kupu\r")}")).last() == "› Ana"
  expect writer_rows(four_writers().after("w/kupu\r"))[0] == "unsigned 3 1 0 333,333"
  expect list_rows(four_writers().after("w/kupu\r{end_key}")).last() == "› Mere"
}

test "a long name is shortened in its row, and shown below when it's chosen" {
  texts = corpus_of([("1860", "Wiremu Tamihana Tarapīpipi Te Waharoa", "Kua kā.")])
  expect writer_rows(Viewer(texts).after("kā\rw"))
    == ["Wiremu Tamiha… 2 1 0 500,000", "› Wiremu Tamihana Tarapīpipi Te Waharoa"]
}

fn drawn_row(row: Row, width: Size, kinds: Kinds = :exact_and_loose) -> List<Text> {
  layout = Layout.of([row], kinds, width)
  var session = ui.Session.new((width, 2))
  frame = session.render((edit provider) => with ui.View = edit provider {
    layout.row("Tamihana", Style {}, column => cell(column, row, kinds))
  })

  frame.text().lines().map(single_spaced).filter(line => not line.is_empty())
}

test "uses that round to a rate of 0 show as <1" {
  row = Row { writer: 1, words: 2_000_001, uses: Tally { loose: 1 } }
  expect drawn_row(row, 45) == ["Tamihana 2,000,001 0 1 <1"]
  expect drawn_row(row, 45, kinds: :exact_only) == ["Tamihana 2,000,001 0 1 0"]
}

// At 80 columns, the panel leaves 29 for the list if it has found a million.
test "figures that don't fit beside the name go on a second line, and stay whole" {
  row = Row { writer: 1, words: 10_000_000, uses: Tally { exact: 1_000_000, loose: 1_000_000 } }
  expect drawn_row(row, 47) == ["Tamiha… 10,000,000 1,000,000 1,000,000 200,000"]
  expect drawn_row(row, 46) == ["Tamihana", "10,000,000 1,000,000 1,000,000 200,000"]
  expect drawn_row(row, 29) == ["Tamihana 10,000,000", "1,000,000 1,000,000 200,000"]
  expect drawn_row(row, each(26..60)).join(" ").ends_with(" 10,000,000 1,000,000 1,000,000 200,000")
}

test "names are one writer if they differ only in capitals, hyphens or vowel length" {
  viewer = Viewer(corpus_of([
    ("1860", "Moore", "Kōrero tahi"),
    ("1861", "More", "Kōrero rua"),
    ("1862", "H. Kara", "Kōrero toru"),
    ("1863", "H Kara", "Kōrero wha"),
    ("1864", "Te Rangi-kāheke", "Kōrero rima"),
    ("1865", "TE RANGIKAHEKE", "Kōrero ono"),
    ("1866", "Te Rangi kāheke", "Kōrero whitu"),
  ]))
  shown = viewer.after("kōrero\rw")
  expect panel_range(shown, :found, :without_reprints) == ["found 7 0 7", "without reprints 7 0 7"]
  expect panel_row(shown, :writers) == "writers, of 5 5 0 5"
  expect writer_rows(shown) == [
    "Moore 4 2 0 500,000",
    "Te Rangi-kāhe… 4 2 0 500,000",
    "H. Kara 2 1 0 500,000",
    "H Kara 2 1 0 500,000",
    "Te Rangi kāhe… 2 1 0 500,000",
    "› Moore",
  ]
}

test "a text that's dated by its year alone is the original of one that's dated in that year" {
  body = "Ka tu te kaumatua ki runga i te marae ki te kōrero."
  texts = corpus_of([("1863-05-12", "Hēmi", body), ("1863", "Mere", body)])
  shown = Viewer(texts).after("kōrero\rw")
  expect panel_range(shown, :found, :without_reprints) == ["found 2 0 2", "without reprints 1 0 1"]
  expect writer_rows(shown) == ["Mere 12 1 0 83,333", "› Mere"]
}
