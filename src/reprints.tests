import ./fixtures { Drafts, corpus_of, corpus_of_drafts }

fn origins_in(bodies: [Str], rows: Str = "") -> List<Size> {
  texts = corpus_of(bodies.map(body => ("1900", "", body)))
  Reprints.find(texts, Variants.parse(rows), 3).origins
}

test "a quoted passage is a reprint, and the words around it aren't" {
  expect origins_in(["h k m n", "p k m n r"]) == [0, 1, 2, 3, 4, 1, 2, 3, 8]
}

test "a shorter phrase isn't a reprint, even with the next text's words after it" {
  expect origins_in(["h k m", "n p r", "k m n"]) == [0, 1, 2, 3, 4, 5, 6, 7, 8]
}

test "a short text is a reprint if it's the whole of another" {
  expect origins_in(["h k", "h k m", "h k"]) == [0, 1, 2, 3, 4, 0, 1]
}

test "a reprint may change the spelling and the punctuation" {
  rows = each("whenua,wenua", "henua,wenua\nfenua,whenua\nvenua,henua,fenua")
  expect origins_in(["nga korero wenua", "Ngā koorero. Whenua!"], rows) == [0, 1, 2, 0, 1, 2]
}

test "a passage with a different word isn't a reprint, even if the table lists both words" {
  expect origins_in(["h k wenua", "h k tipuna"], "whenua,wenua\ntupuna,tipuna")
    == [0, 1, 2, 3, 4, 5]
}

test "a passage may be reprinted within one text" {
  expect origins_in(["h k m n h k m"]) == [0, 1, 2, 3, 0, 1, 2]
}

test "the first reprint in view counts when the original is out of view" {
  reprints = Reprints.from_origins([0, 0, 0])
  expect not reprints.counts(1, Span { start: 0, end: 3 })
  expect reprints.counts(1, Span { start: 1, end: 3 })
  expect not reprints.counts(2, Span { start: 1, end: 3 })
}

// Compares every passage with every other, and passes the earliest position on until none changes.
fn slow_origins(texts: Corpus, length: Int) -> List<Size> {
  plain = texts.words.map(word => texts.spellings[word].plain)
  var passages = List<Span>()
  for start in 0..plain.size {
    text = texts.division(:document).span_at(start)
    if start + length <= text.end {
      passages.push(Span { start, end: start + length })
    } else if start == text.start {
      passages.push(text)
    }
  }

  var origins: List<Size> = List.filled_by(plain.size, at => at)
  loop {
    before = copy origins
    for a in passages {
      for b in passages {
        if plain[a.start..a.end] != plain[b.start..b.end] { continue }
        for offset in 0..a.size() {
          origins[a.start + offset] = min(origins[a.start + offset], origins[b.start + offset])
        }
      }
    }

    if origins == before { return origins }
  }
}

test "finds what comparing every pair of passages finds" (drafts: Drafts) {
  texts = corpus_of_drafts(drafts)
  length = each(3, 5)
  expect Reprints.find(texts, Variants.empty(), length).origins == slow_origins(texts, length)
}
