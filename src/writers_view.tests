import ./fixtures { corpus_of }
import ./screens { Viewer, four_writers, list_rows, panel_rows, single_spaced }
import ./search { Tally }

test "w lists the writers in view" {
  expect list_rows(four_writers().after("w")) == [
    "Writers by exact and loose",
    "Writer words exact loose rate",
    "Hēmi 20 2 1 150,000",
    "Ana 8 0 1 125,000",
    "Mere 4 1 0 250,000",
    "unsigned 3 0 0 0",
    "› Hēmi",
  ]
  expect panel_rows(four_writers().after("w"))[2] == "without reprints 3 2 5"
}

test "v leaves loose uses out of the rate and the order" {
  expect list_rows(four_writers().after(each("wv", "vw")))[..6] == [
    "Writers by exact only",
    "Writer words exact loose rate",
    "Hēmi 20 2 1 100,000",
    "Mere 4 1 0 250,000",
    "Ana 8 0 1 0",
    "unsigned 3 0 0 0",
  ]
}

test "a reprint's first writer has a row, though the original is out of view" {
  expect list_rows(four_writers().after("n\rw"))[2..]
    == ["Hēmi 12 0 1 83,333", "Ana 8 0 1 125,000", "Mere 4 1 0 250,000", "› Hēmi"]
}

test "at any zoom, the strip and the panel stay, and Esc goes back" {
  place = "n" + "\r".repeat(each(0..4))
  (before, listed) = (four_writers().after(place), four_writers().after("{place}w\x1b[B"))
  expect list_rows(listed)[0] == "Writers by exact and loose"
  expect listed.lines()[..7] == before.lines()[..7] and panel_rows(listed) == panel_rows(before)
  expect four_writers().after("{place}w\x1b[B{each("\x1b", "-")}") == before
}

test "the keys that move along the strip do nothing, and the help closes to the list" {
  expect four_writers()
      .after("n\rw\x1b[B{each("\x1b[C", "\x1b[D", "n", "N", "w", "?\x1b", "/\x1b")}")
    == four_writers().after("n\rw\x1b[B")
}

test "the chosen writer stays chosen when the order changes" {
  expect list_rows(four_writers().after("w\x1b[B{each("", "v", "/kupu\r")}")).last() == "› Ana"
  expect list_rows(four_writers().after("w/kupu\r"))[2] == "unsigned 3 1 0 333,333"
  expect list_rows(four_writers().after("w/kupu\r\x1b[F")).last() == "› Mere"
}

test "a long name is shortened in its row, and shown below when it's chosen" {
  texts = corpus_of([("1860", "Wiremu Tamihana Tarapīpipi Te Waharoa", "Kua kā.")])
  expect list_rows(Viewer(texts).after("kā\rw"))[2..]
    == ["Wiremu Tamiha… 2 1 0 500,000", "› Wiremu Tamihana Tarapīpipi Te Waharoa"]
}

fn drawn_row(row: Row, width: Size, with_loose: Bool = true) -> List<Text> {
  layout = Layout.of([row], with_loose, width)
  var session = ui.Session.new((width, 2))
  frame = session.render((edit provider) => with ui.View = edit provider {
    layout.row("Tamihana", Style {}, column => cell(column, row, with_loose))
  })

  frame.text().lines().map(single_spaced).filter(line => not line.is_empty())
}

test "uses that round to a rate of 0 show as <1" {
  row = Row { writer: 1, words: 2_000_001, uses: Tally { loose: 1 } }
  expect drawn_row(row, 45) == ["Tamihana 2,000,001 0 1 <1"]
  expect drawn_row(row, 45, with_loose: false) == ["Tamihana 2,000,001 0 1 0"]
}

// At 80 columns, the panel leaves 29 for the list if it has found a million.
test "figures that don't fit beside the name go on a second line, and stay whole" {
  row = Row { writer: 1, words: 10_000_000, uses: Tally { exact: 1_000_000, loose: 1_000_000 } }
  expect drawn_row(row, 47) == ["Tamiha… 10,000,000 1,000,000 1,000,000 200,000"]
  expect drawn_row(row, 46) == ["Tamihana", "10,000,000 1,000,000 1,000,000 200,000"]
  expect drawn_row(row, 29) == ["Tamihana 10,000,000", "1,000,000 1,000,000 200,000"]
  expect drawn_row(row, each(26..60)).join(" ").ends_with(" 10,000,000 1,000,000 1,000,000 200,000")
}
