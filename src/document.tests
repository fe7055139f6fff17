import ./corpus { Corpus }
import ./screens { Viewer, writer_rows }

test "a header gives the date, the writer and the title" {
  expect Document.parse(
    "a.txt",
    "Date: 1863-05-12\nwriter:  Hēmi  Kara\ntitle: He reta: 1\n\nE hoa",
  )
    == Document {
      title: "He reta: 1",
      writer: "Hēmi Kara",
      date: Date { year: 1863, month: 5, day: 12 },
      body: "E hoa",
    }
}

test "only the date is required, and a file from Windows is read too" {
  expect Document.parse(
    "a.txt",
    "\u{feff}date: 1863\r\nwriter:\r\nnote: a\r\nnote: b\r\n\r\nAe\r\n",
  ) == Document { title: "a.txt", writer: none, date: Date { year: 1863 }, body: "Ae\r\n" }
}

fn writer_of(name: Str) -> Text? {
  Document.parse("a", "date: 1992\nwriter: {name}\n\nAe").writer
}

test "a text whose writer is given as unsigned, in any capitals, has none" {
  expect writer_of(each("unsigned", "Unsigned", " UNSIGNED\r", "un\u{200b}signed")) is none
  name = each("Unsigned Hēmi", "unsigne")
  expect writer_of(name) == name
}

test "the body is kept byte for byte" (before: Text, after: Text) {
  body = "{before}ko\u{304}rero{after}"
  expect Document.parse("a.txt", "date: 1900\n\n{body}").body == body
}

test "a date is shown as it was written" {
  text = each("1863", "1863-05", "1904-02-29", "0000", "9999-12-31")
  expect parse_date(text) is some(date) and "{date}" == text
}

test "an impossible date is refused" {
  expect parse_date(each("", "63", "1863-00", "1863-13", "1900-02-29", "1863-5", "1863-05-12-1"))
    is none
}

test "a faulty file is refused, with the reason" {
  expect Document.parse("a", "") fails :no_date
  expect Document.parse("a", "writer: Mere\n\nAe") fails :no_date
  expect Document.parse("a", "date: c. 1860\n\nAe") fails :bad_date("c. 1860")
  expect Document.parse("a", "date: 1860\nHone: tēnā koe") fails :bad_header_line(2)
  expect Document.parse("a", "date: 1860\ndate: 1861\n\nAe") fails :repeated_field("date")
  expect Document.parse("a", "date: 1860\n\n* * *") fails :no_words
}

test "a header ends at the first blank line, so a writer's line below that is counted as words" {
  text = Document.parse("a.txt", "date: 1860\n\nwriter: Hēmi\n\nHe kōrero.\n")
  expect writer_rows(Viewer(Corpus([text])).after("kōrero\rw"))
    == ["unsigned 4 1 0 250,000", "› unsigned"]
}
