// Where one word occurs in the collection.
import ./corpus { Corpus }
import ./spans { Span }
import ./spelling { Spelling }
import ./variants { Match, Variants }

pub data Hit { position: Size, kind: Match }

pub data Tally { exact: Size = 0, loose: Size = 0 }

pub fn Tally.total(self) -> Int { @exact + @loose }

pub fn Tally.add(edit self, kind: Match, count: Size) {
  match kind {
    :exact => @exact += count
    :loose => @loose += count
  }
}

pub fn Tally.of(hits: [Hit]) -> Tally {
  Tally {
    exact: hits.count(hit => hit.kind is :exact),
    loose: hits.count(hit => hit.kind is :loose),
  }
}

pub type Search {
  // How each of the collection's spellings matches the word, if it does.
  pub readonly matches: List<Match?>,
  // In order of position.
  pub readonly hits: List<Hit>,
}

pub fn Search.new(texts: Corpus, table: Variants, word: Str) -> Search {
  query = table.query(Spelling.of(word))
  matches = texts.spellings.map(found => table.compare(query, found))
  var hits = List<Hit>()
  for position, found in texts.words {
    if matches[found] is some(kind) { hits.push(Hit { position, kind }) }
  }

  Search { matches, hits }
}

pub fn Search.hits_in(self, span: Span) -> [Hit] {
  first = @hits.partition_point(hit => hit.position < span.start)
  end = @hits.partition_point(hit => hit.position < span.end)
  @hits[first..end]
}

pub data SpellingCount { text: Text, kind: Match, count: Int }

// Lists the spellings that were found in the view: the exact ones first, and then the commonest.
pub fn Search.spellings_in(self, texts: Corpus, view: Span) -> List<SpellingCount> {
  var counts = Map<(Size, Match), Int>()
  for hit in @hits_in(view) { counts.increment((texts.words[hit.position], hit.kind)) }

  var found = List<SpellingCount>()
  for (word, kind), count in counts {
    found.push(SpellingCount { text: texts.spellings[word].text, kind, count })
  }

  found.sort_by(each => (each.kind is :loose, -each.count))
  found
}
