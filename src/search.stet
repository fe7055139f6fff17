// Where one word occurs in the collection.
import ./corpus { Corpus }
import ./lookup { Lookup }
import ./spans { Span }
import ./spelling { Spelling }
import ./variants { Match, Variants }

pub data Hit { position: Size, kind: Match }

pub data Tally { exact: Size = 0, loose: Size = 0 }

pub fn Tally.total(self) -> Int { @exact + @loose }

pub fn Tally.add(edit self, kind: Match, count: Size) {
  match kind {
    :exact => @exact += count
    :loose => @loose += count
  }
}

pub fn Tally.of(hits: [Hit]) -> Tally {
  Tally {
    exact: hits.count(hit => hit.kind is :exact),
    loose: hits.count(hit => hit.kind is :loose),
  }
}

pub type Search {
  // How each of the collection's spellings matches the word, if it does.
  pub readonly matches: List<Match?>,
  pub readonly hits: List<Hit>,
}
  // So no word is both an exact match and a loose one.
  claim are_in_order(@hits)

pub spec fn are_in_order(hits: [Hit]) -> Bool {
  every later in 0..hits.size {
    every earlier in 0..later { hits[earlier].position < hits[later].position }
  }
}

// No other word is found, unless the table lists it with this one. And an exact match has the
// word's own vowel lengths.
spec fn is_fair_word(table: Variants, wanted: Spelling, found: Spelling, kind: Match) -> Bool {
  (found.plain == wanted.plain or table.lists_together(wanted.plain, found.plain))
    and (kind is :loose or spelling.lengths_agree(found.beats, wanted.beats))
}

// Says the same of the start of `found` that has this plain form.
spec fn is_fair_start(
  table: Variants,
  wanted: Spelling,
  found: Spelling,
  plain: Str,
  kind: Match,
) -> Bool {
  found.starts_with(plain)
    and (plain == wanted.plain or table.lists_together(wanted.plain, plain))
    and (kind is :loose or spelling.lengths_agree(found.beats_in(plain), wanted.beats))
}

pub fn Search.new(texts: Corpus, table: Variants, lookup: Lookup) -> Search {
  spec wanted = Spelling.of(lookup.word)

  claim every hit in result.hits {
    found = texts.spellings[texts.words[hit.position]]
    match lookup.extent {
      :whole_word => is_fair_word(table, wanted, found, hit.kind)
      :word_start => any plain: Text { is_fair_start(table, wanted, found, plain, hit.kind) }
    }
  }

  // Every use of the word is found, however its vowels are written, and its own spelling is exact.
  claim every position, number in texts.words {
    if texts.spellings[number].plain == wanted.plain {
      any hit in result.hits { hit.position == position }
    }
  }

  claim every position, number in texts.words {
    if texts.spellings[number] == wanted { result.hits.has(Hit { position, kind: :exact }) }
  }

  // Without a star, each word is judged whole. A star can only improve on that.
  claim lookup.extent is :word_start or every number in texts.words {
    table.query(wanted) returns _
      and table.compare(table.query(wanted), texts.spellings[number]) returns _
      and result.matches[number] == table.compare(table.query(wanted), texts.spellings[number])
  }

  claim every number in texts.words {
    variants.is_no_worse(
      result.matches[number],
      table.compare(table.query(wanted), texts.spellings[number]),
    )
  }

  // Neighbors go by `matches`, so it has to agree with `hits`.
  claim every number in texts.words {
    number < result.matches.size and number < texts.spellings.size
  }

  claim every hit in result.hits {
    hit.position < texts.words.size and result.matches[texts.words[hit.position]] == hit.kind
  }

  claim every position, number in texts.words {
    (result.matches[number] is not none) == any hit in result.hits { hit.position == position }
  }

  query = table.query(Spelling.of(lookup.word))
  matches = match lookup.extent {
    :whole_word => texts.spellings.map(found => table.compare(query, found))
    :word_start => texts.spellings.map(found => table.compare_starts(query, found))
  }

  var hits = List<Hit>()
  for position, found in texts.words {
    invariant every hit in hits {
      hit.position < position
        and texts.words[hit.position] < matches.size
        and matches[texts.words[hit.position]] == hit.kind
    }

    invariant every done in 0..position {
      texts.words[done] < matches.size
        and if matches[texts.words[done]] is some(kind) { hits.has(Hit { position: done, kind }) }
    }

    if matches[found] is some(kind) { hits.push(Hit { position, kind }) }
  }

  Search { matches, hits }
}

// What's found before anything has been looked up.
pub fn Search.nothing(texts: Corpus) -> Search {
  claim result.hits.is_empty() and result.matches.size == texts.spellings.size
  claim every kind in result.matches { kind is none }

  Search { matches: List.filled(texts.spellings.size, none), hits: [] }
}

// Adding a star never loses a match, and never makes an exact one loose.
pub proof fn a_star_loses_nothing(texts: Corpus, table: Variants, word: Text) {
  claim if Search(texts, table, Lookup { word, extent: :whole_word }) returns whole {
    if Search(texts, table, Lookup { word, extent: :word_start }) returns gathered {
      every before in whole.hits {
        any after in gathered.hits {
          after.position == before.position and (before.kind is :loose or after.kind is :exact)
        }
      }
    }
  }
}

pub fn Search.hits_in(self, span: Span) -> [Hit] {
  claim result == @hits.filter(hit => span.has(hit.position))
  claim are_in_order(result)

  first = @hits.partition_point(hit => hit.position < span.start)
  end = @hits.partition_point(hit => hit.position < span.end)

  // The hits are in order, so those in the span lie together.
  proof filter_none(@hits[..first], hit => span.has(hit.position))
  proof filter_all(@hits[first..end], hit => span.has(hit.position))
  proof filter_none(@hits[end..], hit => span.has(hit.position))
  @hits[first..end]
}

pub data SpellingCount { text: Text, kind: Match, count: Int }

// Lists the spellings that were found in the view: the exact ones first, and then the commonest.
pub fn Search.spellings_in(self, texts: Corpus, view: Span) -> List<SpellingCount> {
  // Those of each kind add up to the matches of that kind in the view.
  claim every kind: Match {
    result.sum(each => if each.kind == kind { each.count } else { 0 })
      == @hits_in(view).count(hit => hit.kind == kind)
  }

  var counts = Map<(Size, Match), Int>()
  hits = @hits_in(view)
  for at, hit in hits {
    invariant every _, count in counts { count <= at }
    invariant every kind: Match {
      counts.entry_list().sum(entry => if entry.key.1 == kind { entry.value } else { 0 })
        == hits[..at].count(each => each.kind == kind)
    }

    counts.increment((texts.words[hit.position], hit.kind))
  }

  var found = counts.entry_list().map(entry => {
    (word, kind) = entry.key
    SpellingCount { text: texts.spellings[word].text, kind, count: entry.value }
  })

  found.sort_by(each => (each.kind is :loose, -each.count))
  found
}
