import ./variants { Match }

fn counted(kind: Match, words: [Str]) -> List<SpellingCount> {
  words.map(text => SpellingCount { text, kind, count: 1 })
}

fn drawn(spellings: [SpellingCount], columns: Size) -> Text {
  var session = ui.Session.new((columns, 1))
  frame = session.render((edit provider) => with ui.View = edit provider {
    ui.styled_text(fitted(spellings, columns), wraps: false)
  })

  frame.text().trim_end()
}

test "a narrow line drops loose spellings, then exact ones, and then spaces" {
  spellings = counted(:exact, ["kā", "kāinga"]) + counted(:loose, ["ka", "kainga"])
  expect drawn(spellings, 47) == "exact: kā 1 · kāinga 1   loose: ka 1 · kainga 1"
  expect drawn(spellings, each(38..47)) == "exact: kā 1 · kāinga 1   loose: ka 1 …"
  expect drawn(spellings, each(36..38)) == "exact: kā 1 … loose: ka 1 · kainga 1"
  expect drawn(spellings, each(27..36)) == "exact: kā 1 … loose: ka 1 …"
  expect drawn(spellings, each(25..27)) == "exact: kā 1… loose: ka 1…"
  expect drawn(spellings, 20) == "exact: kā 1… loose:…"
}

test "a line of one kind is cut between spellings too" {
  kind = each(Match.all)
  expect drawn(counted(kind, ["kā", "kāo", "kāinga"]), 29) == "{kind.name}: kā 1 · kāo 1 …"
}

type Sizes = List<u8> where 1 <= it.size <= 6

test "the commonest of each kind are shown if they fit, and … marks just the kinds that are cut" (
  exact: Sizes,
  loose: Sizes,
  spare_columns: u8,
) {
  kinds = [(Match.exact, exact), (Match.loose, loose)].map(
    ((kind, sizes)) => List.filled_by(sizes.size, at => SpellingCount {
      text: "{kind.name}{at}{"ā".repeat(sizes[at] % 9)}",
      kind,
      count: 1000,
    })
  )
  pair = "exact: {kinds[0][0].text} 1,000   loose: {kinds[1][0].text} 1,000"
  shown = drawn(kinds[0] + kinds[1], pair.char_count() + each(0, 1, 2, Int(spare_columns)))
  (before, some(after)) = shown.cut_text("loose: ") else panic("no loose spelling is in {shown}")
  for at, part in [before.trim_prefix("exact: ").trim_end(), after] {
    expect part.starts_with("{kinds[at][0].text} 1,000")
    expect part.ends_with("…") == kinds[at].any(each => not part.contains("{each.text} 1,000"))
  }
}
