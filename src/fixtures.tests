// Builds small collections for the tests.
import ./corpus { Corpus }
import ./document { Document }

// Takes a date, a writer and a body for each text.
pub fn corpus_of(texts: [(Str, Str, Str)]) -> Corpus {
  var documents = List<Document>()
  for index, (date, writer, body) in texts {
    documents.push(Document.parse("text {index + 1}", "date: {date}\nwriter: {writer}\n\n{body}"))
  }

  Corpus(documents)
}

// The texts are unsigned and have one date, so they stay in this order.
pub fn corpus_of_bodies(bodies: [Text]) -> Corpus {
  corpus_of(bodies.map(body => ("1900", "", body[..])))
}

pub fn one_text(body: Str) -> Corpus { corpus_of([("1860", "Hēmi", body)]) }

pub fn two_texts(first: Str, second: Str) -> Corpus {
  corpus_of([("1860", "Hēmi", first), ("1885", "Mere", second)])
}

// The makings of a generated text. It has so few different words that passages often repeat.
pub data Draft { year: u8, writer: u8, words: Words }
pub type Words = List<u8> where 1 <= it.size <= 30
pub type Drafts = List<Draft> where 1 <= it.size <= 8

const vocabulary = ["kā ", "te ", "ka ", "reo. "]

pub fn corpus_of_drafts(drafts: Drafts) -> Corpus {
  var documents = List<Document>()
  for draft in drafts {
    writer = ["", "Mere", "Hone"][draft.writer % 3]
    body = draft.words.map(word => vocabulary[word % vocabulary.size])
    header = "date: {1850 + Int(draft.year) % 8 * 5}\nwriter: {writer}"
    documents.push(Document.parse("draft", "{header}\n\n{body.join("")}"))
  }

  Corpus(documents)
}
