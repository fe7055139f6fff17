// The collection laid end to end, in order of date. A *position* counts words from its start.
import ./document { Document }
import ./prose
import ./spans { Division, Span }
import ./spelling { Spelling }

// Each level divides the one before it.
pub type Level = collection | decade | document | sentence

// The number of the writer that all unsigned texts share.
pub const unsigned = 0

pub type Corpus {
  pub readonly documents: List<Document>,
  // The different spellings, and for each position, the number of the one that's there.
  pub readonly spellings: List<Spelling>,
  pub readonly words: List<Size>,
  // The different writers' names, and for each document, the number of its writer.
  pub readonly writers: List<Text>,
  document_writers: List<Size>,
  // Has one for each Level.
  divisions: [Division; 4],
  // Where each sentence is in its document's body.
  sentence_bytes: List<Span>,
}
  // A document's boundaries are where its text's words begin and end.
  claim @divisions[Int(Level.document)].bounds.size == @documents.size + 1
  claim every number, text in @documents {
    @divisions[Int(Level.document)].span(number).size() == prose.words(text.body).size
  }
  claim every parts in @divisions { parts.end() == @words.size }

pub fn decade_of(text: Document) -> Int { text.date.year / 10 * 10 }

pub fn decade_name(text: Document) -> Text { "{decade_of(text)}s" }

// Names are spelled as variously as words are, so Hēmi and Hemi are one writer.
fn number_writers(documents: [Document]) -> (List<Text>, List<Size>) {
  var names: List<Text> = ["(unsigned)"], numbers = List<Size>(), known = Map<Text, Size>()
  for text in documents {
    if text.writer is some(name) {
      number = known.get_or_insert(Spelling.of(name).plain, names.size)
      if number == names.size { names.push(name) }
      numbers.push(number)
    } else {
      numbers.push(unsigned)
    }
  }

  (names, numbers)
}

// Numbers the spellings. Working one out is slow, so that's done once for each way it's printed.
type Lexicon {
  spellings: List<Spelling> = [],
  by_print: Map<Text, Size> = Map(),
  by_spelling: Map<Text, Size> = Map(),
}

fn Lexicon.number(edit self, printed: Str) -> Size {
  if @by_print.get(printed) is some(known) { return known }
  word = Spelling.of(printed)
  number = @by_spelling.get_or_insert(word.text, @spellings.size)
  if number == @spellings.size { @spellings.push(word) }
  @by_print[printed] = number
  number
}

// Each document needs at least one word. Those with the same date keep their order.
pub fn Corpus.new(take documents: List<Document>) -> Corpus {
  require not documents.is_empty()

  documents.sort_by(text => text.date)
  var lexicon = Lexicon {}, words = List<Size>(), sentence_bytes = List<Span>()
  var whole = Division(), decades = Division(), texts = Division(), sentences = Division()
  for number, text in documents {
    invariant texts.bounds.size == number + 1 and texts.end() == words.size
    invariant sentences.end() == words.size
    invariant number < documents.size or decades.end() == words.size
    invariant every done in 0..number {
      texts.bounds[done + 1] - texts.bounds[done] == prose.words(documents[done].body).size
    }

    own_sentences = prose.sentences(text.body)
    for at, sentence in own_sentences {
      invariant words.size == texts.end() + own_sentences[..at].flat_map(each => each.words).size
      invariant sentences.end() == words.size

      for word in sentence.words { words.push(lexicon.number(text.body[word.start..word.end])) }
      sentence_bytes.push(sentence.bytes)
      sentences.cut_at(words.size)
    }

    texts.cut_at(words.size)
    decade_goes_on = documents.get(number + 1) is some(next) and decade_of(next) == decade_of(text)
    if not decade_goes_on { decades.cut_at(words.size) }
  }

  whole.cut_at(words.size)
  (writers, document_writers) = number_writers(documents)
  Corpus {
    documents,
    spellings: take lexicon.spellings,
    words,
    writers,
    document_writers,
    divisions: [whole, decades, texts, sentences],
    sentence_bytes,
  }
}

pub fn Corpus.division(self, level: Level) -> read Division { @divisions[Int(level)] }

pub fn Corpus.whole(self) -> Span { Span { start: 0, end: @words.size } }

pub fn Corpus.document_at(self, position: Size) -> read Document {
  @documents[@division(:document).part_at(position)]
}

pub fn Corpus.writer_at(self, position: Size) -> Size {
  @document_writers[@division(:document).part_at(position)]
}

// Returns the sentence exactly as its file has it.
pub fn Corpus.sentence_text(self, sentence: Size) -> Str {
  bytes = @sentence_bytes[sentence]
  @document_at(@division(:sentence).span(sentence).start).body[bytes.start..bytes.end]
}
