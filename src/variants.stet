// The editors' table of spelling variants, and the rule for when two spellings match.
import csv
import ./characters
import ./prose
import ./spelling { Spelling }

// A loose match depends on ignoring vowel length, so it may be a different word.
pub type Match = exact | loose

pub type Variants {
  // Each has a headword, and then its other spellings.
  entries: List<List<Spelling>> = [],
  // Gives one form to all the ways of writing a long vowel that the table calls the same.
  vowel_forms: Map<Char, Text> = Map(),
}

pub fn Variants.empty() -> Variants { Variants {} }

pub data NotAWord { line: Size, cell: Text }

fn is_lone_vowel(word: Spelling) -> Bool {
  word.plain.char_list() is [char] and spelling.is_vowel(char)
}

// Adds `ways` as a group, which takes in each group that shares one of them.
fn link(edit groups: List<List<Text>>, ways: [Text]) {
  linked = groups.filter(group => group.any(way => ways.has(way))).flat_map(group => group)
  groups.retain(group => not linked.has(group[0]))
  groups.push(Set.of(linked + ways).keys())
}

// A row such as "ā,aa,ä" is about that vowel in every word. The vowel may be a word too, so its
// entry may have other forms, such as wā, which are about that word alone.
fn vowel_forms(entries: [List<Spelling>]) -> Map<Char, Text> {
  var groups = List<List<Text>>(), forms = Map<Char, Text>()
  for entry in entries {
    long = entry.filter(word => is_lone_vowel(word) and word.beats[0] > 1)
    for _, equally_long in long.group_by(word => (word.plain, word.beats[0])) {
      link(edit groups, equally_long.map(word => word.text))
    }
  }

  for ways in groups {
    // Doubling is preferred, since aā and āa are both doubled to aaa, which can't be undone.
    form = ways.first_where(way => way.char_count() > 1) else ways[0]
    for way in ways {
      if way.char_list() is [char] { forms[char] = form }
    }
  }

  forms
}

// Reads rows of CSV or TSV. Rows that start with the same headword are joined.
pub fn Variants.parse(text: Str) -> Variants {
  var reader = csv.reader(text, if text.has('\t') { '\t' } else { ',' })
  var by_headword = Map<Text, List<Spelling>>()
  while reader.next() {
    var row = List<Spelling>()
    for cell in reader.row {
      word = characters.trimmed(cell)
      if word.is_empty() { continue }
      if not prose.is_one_word(word) { fail NotAWord { line: reader.line, cell: word } }
      row.push(Spelling.of(word))
    }

    if row.first() is some(headword) { by_headword.get_or_insert(headword.text, []).extend(row) }
  }

  entries = by_headword.values()
  Variants { vowel_forms: vowel_forms(entries), entries }
}

// Maps the plain form of each listed spelling to that of its headword. Entries that share a
// spelling share a headword too, which is safe only for comparing whole passages.
pub fn Variants.plain_headwords(self) -> Map<Text, Text> {
  var headwords = Map<Text, Text>()
  for entry in @entries {
    known = entry.filter_map(word => copy headwords.get(word.plain))
    headword = known.first() else entry[0].plain
    if known.any(other => other != headword) {
      for _, edit other in headwords {
        if known.has(other) { other = headword }
      }
    }

    for word in entry { headwords[word.plain] = headword }
  }

  headwords
}

fn Variants.with_common_vowels(self, word: Spelling) -> Text {
  var text = ""
  for char in word.text.chars {
    if @vowel_forms.get(char) is some(form) { text.add(form) } else { text.push_char(char) }
  }

  text
}

// A word to look for, with what the table says about it.
pub type Query {
  pub readonly word: Spelling,
  // The spellings that the table calls this very word.
  vouched: List<Text>,
  // The plain spellings from each entry that has this word, if vowel length is ignored.
  pub readonly listed_plain: List<Text>,
}

// Says that one entry has spellings with both of these plain forms.
pub spec fn Variants.lists_together(self, a: Str, b: Str) -> Bool {
  any entry in @entries {
    entry.any(word => word.plain == a) and entry.any(word => word.plain == b)
  }
}

// Entries aren't chained, so two words that share a spelling don't become the same word.
pub fn Variants.query(self, word: Spelling) -> Query {
  claim result.word == word
  claim every plain in result.listed_plain { @lists_together(word.plain, plain) }

  written = @with_common_vowels(word)
  var vouched: List<Text> = [written], listed_plain = List<Text>()
  for entry in @entries {
    if not entry.any(listed => listed.plain == word.plain) { continue }
    listed_plain.append(entry.map(listed => listed.plain))
    forms = entry.map(listed => @with_common_vowels(listed))
    if forms.has(written) { vouched.append(forms) }
  }

  Query { word, vouched, listed_plain }
}

pub fn Variants.compare(self, query: Query, found: Spelling) -> Match? {
  // Whatever the table says, a word whose vowels differ in length is never an exact match.
  claim if result == :exact { spelling.lengths_agree(found.beats, query.word.beats) }
  claim if found == query.word { result == :exact }

  // No way of writing the vowels' lengths hides a word.
  claim if found.plain == query.word.plain { result is not none }
  claim result is none or found.plain == query.word.plain or query.listed_plain.has(found.plain)

  if found == query.word { return :exact }
  if found.plain != query.word.plain and not query.listed_plain.has(found.plain) { return none }
  has_same_lengths = spelling.have_same_lengths(found.beats, query.word.beats)
  if has_same_lengths and query.vouched.has(@with_common_vowels(found)) { :exact } else { :loose }
}

pub spec fn is_no_worse(now: Match?, before: Match?) -> Bool {
  before is none or now == before or now == :exact
}

// Judges each start of `found` as `compare` judges a whole word, and returns the best match. Only a
// start with one of the query's plain forms could match, so no other is tried.
pub fn Variants.compare_starts(self, query: Query, found: Spelling) -> Match? {
  // Some start matches in this way, and none matches better.
  claim result == @compare_start(query, found, query.word.plain)
    or any plain in query.listed_plain { result == @compare_start(query, found, plain) }
  claim every plain: Text { is_no_worse(result, @compare_start(query, found, plain)) }

  // Adding a star never loses a match, and never makes an exact one loose.
  claim is_no_worse(result, @compare(query, found))
  claim if found == query.word { result == :exact }
  claim if found.plain == query.word.plain { result is not none }

  var best = @compare_start(query, found, query.word.plain)
  for at, plain in query.listed_plain {
    invariant is_no_worse(best, @compare_start(query, found, query.word.plain))
    invariant every tried in query.listed_plain[..at] {
      is_no_worse(best, @compare_start(query, found, tried))
    }

    if best != :exact and plain != query.word.plain {
      best = @compare_start(query, found, plain) else best
    }
  }

  best
}

fn Variants.compare_start(self, query: Query, found: Spelling, plain: Str) -> Match? {
  @compare(query, try found.start(plain))
}
