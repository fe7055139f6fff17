// The collection laid end to end, in order of date. A *position* counts words from its start.
import ./document { Document, unsigned_name }
import ./prose
import ./spans { Division, Span }
import ./spelling { Spelling }

// Each level divides the one before it.
pub type Level = collection | decade | document | sentence

// The number of the writer that all unsigned texts share.
pub const unsigned = 0

const landmark_words = 64

pub type Corpus {
  pub readonly documents: List<Document>,
  // The different spellings, and for each position, the number of the one that's there.
  pub readonly spellings: List<Spelling>,
  pub readonly words: List<Size>,
  // The different writers' names, and for each document, the number of its writer.
  pub readonly writers: List<Text>,
  document_writers: List<Size>,
  // Has one for each Level.
  divisions: [Division; 4],
  // Where each sentence is in its document's body.
  sentence_bytes: List<Span>,
  // The byte in its sentence at which every 64th word starts. With these, a word can be found in a
  // text that has no full stops without reading all of it.
  landmarks: List<Size>,
}
  // The collection has each text's words, in order, and no others.
  claim spelled_out(@spellings, @words) == @documents.flat_map(text => words_of(text.body))
  // A document's boundaries are where its text's words begin and end.
  claim @divisions[Int(Level.document)].bounds.size == @documents.size + 1
  claim every number, text in @documents {
    @divisions[Int(Level.document)].span(number).size() == prose.words(text.body).size
  }
  claim every parts in @divisions { parts.end() == @words.size }
  claim @divisions[Int(Level.collection)].count() == 1

spec fn spelling_at(body: Str, word: Span) -> Text? {
  Spelling.of(try body.slice(word.start, word.end)).text
}

spec fn words_of(body: Str) -> [Text?] { prose.words(body).map(word => spelling_at(body, word)) }

spec fn spelled_out(spellings: [Spelling], words: [Size]) -> [Text?] {
  words.map(word => spellings.get(word)?.text)
}

pub fn decade_of(text: Document) -> Int { text.date.year / 10 * 10 }

pub fn decade_name(text: Document) -> Text { "{decade_of(text)}s" }

// Names are spelled as variously as words are, so Hēmi and Hemi are one writer.
fn number_writers(documents: [Document]) -> (List<Text>, List<Size>) {
  var names: List<Text> = [unsigned_name], numbers = List<Size>(), known = Map<Text, Size>()
  for text in documents {
    if text.writer is some(name) {
      number = known.get_or_insert(Spelling.of(name).plain, names.size)
      if number == names.size { names.push(name) }
      numbers.push(number)
    } else {
      numbers.push(unsigned)
    }
  }

  (names, numbers)
}

// Numbers the spellings. Working one out is slow, so that's done once for each way it's printed.
type Lexicon {
  spellings: List<Spelling> = [],
  by_print: Map<Text, Size> = Map(),
  by_spelling: Map<Text, Size> = Map(),
}
  claim every printed, number in @by_print {
    number < @spellings.size and @spellings[number].text == Spelling.of(printed).text
  }
  claim every text, number in @by_spelling {
    number < @spellings.size and @spellings[number].text == text
  }

fn Lexicon.number(edit self, printed: Str) -> Size {
  claim result < @spellings.size and @spellings[result].text == Spelling.of(printed).text
  claim (old @spellings).is_prefix_of(@spellings)

  if @by_print.get(printed) is some(known) { return known }
  word = Spelling.of(printed)
  number = @by_spelling.get_or_insert(word.text, @spellings.size)
  if number == @spellings.size { @spellings.push(word) }
  @by_print[printed] = number
  number
}

// Adds the number of each of these words of `body` to `words`.
fn Lexicon.number_all(edit self, edit words: List<Size>, body: Str, found: [Span]) {
  proved require every word in words { word < @spellings.size }
  claim every word in words { word < @spellings.size }
  claim words.size == old words.size + found.size
  claim spelled_out(@spellings, words)
    == spelled_out(old @spellings, old words) + found.map(word => spelling_at(body, word))

  for at, word in found {
    invariant every each in words { each < @spellings.size }
    invariant words.size == old words.size + at
    invariant spelled_out(@spellings, words)
      == spelled_out(old @spellings, old words) + found[..at].map(each => spelling_at(body, each))

    number = @number(body[word.start..word.end])
    words.push(number)
  }
}

// `start` is the position of the sentence's first word.
fn add_landmarks(edit landmarks: List<Size>, sentence: prose.Sentence, start: Size) {
  for at, word in sentence.words {
    if (start + at) % landmark_words == 0 { landmarks.push(word.start - sentence.bytes.start) }
  }
}

// Each document needs at least one word. Those with the same date keep their order.
pub fn Corpus.new(take documents: List<Document>) -> Corpus {
  require not documents.is_empty()
  claim is_permutation(result.documents, old documents)

  documents.sort_by(text => text.date)
  var lexicon = Lexicon {}, words = List<Size>(), sentence_bytes = List<Span>()
  var landmarks = List<Size>()
  var whole = Division(), decades = Division(), texts = Division(), sentences = Division()
  for number, text in documents {
    invariant texts.bounds.size == number + 1 and texts.end() == words.size
    invariant sentences.end() == words.size
    invariant every word in words { word < lexicon.spellings.size }
    invariant spelled_out(lexicon.spellings, words)
      == documents[..number].flat_map(done => words_of(done.body))
    invariant number < documents.size or decades.end() == words.size
    invariant every done in 0..number {
      texts.bounds[done + 1] - texts.bounds[done] == prose.words(documents[done].body).size
    }

    spec earlier = spelled_out(lexicon.spellings, words)
    own_sentences = prose.sentences(text.body)
    for at, sentence in own_sentences {
      invariant words.size == texts.end() + own_sentences[..at].flat_map(each => each.words).size
      invariant sentences.end() == words.size
      invariant every word in words { word < lexicon.spellings.size }
      invariant spelled_out(lexicon.spellings, words)
        == earlier + own_sentences[..at]
          .flat_map(each => each.words)
          .map(word => spelling_at(text.body, word))

      add_landmarks(edit landmarks, sentence, words.size)
      lexicon.number_all(edit words, text.body, sentence.words)
      sentence_bytes.push(sentence.bytes)
      sentences.cut_at(words.size)
    }

    texts.cut_at(words.size)
    decade_goes_on = documents.get(number + 1) is some(next) and decade_of(next) == decade_of(text)
    if not decade_goes_on { decades.cut_at(words.size) }
  }

  whole.cut_at(words.size)
  (writers, document_writers) = number_writers(documents)
  Corpus {
    documents,
    spellings: take lexicon.spellings,
    words,
    writers,
    document_writers,
    divisions: [whole, decades, texts, sentences],
    sentence_bytes,
    landmarks,
  }
}

pub fn Corpus.division(self, level: Level) -> read Division { @divisions[Int(level)] }

pub fn Corpus.whole(self) -> Span { Span { start: 0, end: @words.size } }

pub fn Corpus.document_at(self, position: Size) -> read Document {
  @documents[@division(:document).part_at(position)]
}

pub spec fn Corpus.has_word(self, position: Int, spelling: Int) -> Bool {
  @words.get(position) is some(there) and there == spelling
}

pub spec fn Corpus.is_in(self, position: Int, document: Int) -> Bool {
  @divisions[Int(Level.document)].holds(document, position)
}

// Says that no document begins or ends between these positions.
pub spec fn Corpus.are_in_one_text(self, a: Int, b: Int) -> Bool {
  every bound in @divisions[Int(Level.document)].bounds { not min(a, b) < bound <= max(a, b) }
}

pub spec fn Corpus.is_by(self, position: Int, writer: Int) -> Bool {
  any document, own_writer in @document_writers {
    own_writer == writer and @is_in(position, document)
  }
}

pub fn Corpus.writer_at(self, position: Size) -> Size {
  claim every writer: Int { @is_by(position, writer) == (writer == result) }

  @document_writers[@division(:document).part_at(position)]
}

// Returns the number of each writer's first document. If none is unsigned, that writer's is past
// the end.
pub fn Corpus.first_texts(self) -> List<Size> {
  var firsts = List<Size>.filled(@writers.size, @documents.size)
  for document, writer in reverse @document_writers { firsts[writer] = document }
  firsts
}

// Returns the sentence exactly as its file has it.
pub fn Corpus.sentence_text(self, sentence: Size) -> Str {
  bytes = @sentence_bytes[sentence]
  @document_at(@division(:sentence).span(sentence).start).body[bytes.start..bytes.end]
}

pub data Excerpt { before: Str, word: Str, after: Str }

// Returns a word within its sentence, exactly as its file has it. It may leave out what's more than
// `reach` words away.
pub fn Corpus.excerpt(self, position: Size, reach: Size) -> Excerpt {
  sentence = @division(:sentence).part_at(position)
  (span, text) = (@division(:sentence).span(sentence), @sentence_text(sentence))
  first = max((position - reach).floor_div(landmark_words) * landmark_words, span.start)
  end = min((position + reach + 1).round_up(landmark_words), span.end)
  from = if first == span.start { 0 } else { @landmarks[first / landmark_words] }
  to = if end == span.end { text.size } else { @landmarks[end / landmark_words] }
  near = text[from..to]
  word = prose.words(near)[position - first]
  Excerpt { before: near[..word.start], word: near[word.start..word.end], after: near[word.end..] }
}
