// Builds small collections for the tests.
import ./corpus { Corpus }
import ./document { Document }

// Takes a date, a writer and a body for each text.
pub fn corpus_of(texts: [(Str, Str, Str)]) -> Corpus {
  var documents = List<Document>()
  for index, (date, writer, body) in texts {
    documents.push(Document.parse("text {index + 1}", "date: {date}\nwriter: {writer}\n\n{body}"))
  }

  Corpus(documents)
}
