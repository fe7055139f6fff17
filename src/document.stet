// One dated text, and the file format that it's read from: a header, a blank line and the text.
import time
import unicode
import ./characters

// Old texts are often dated only by their year or month. A part that isn't known is 0.
pub data Date { year: time.Year, month: Int = 0, day: Int = 0 }

pub Date is Ordered

pub Date is Shown {
  fn text(self) -> Text {
    var shown = @year.zero_pad(4)
    for part in [@month, @day] {
      if part > 0 { shown.add("-{part.zero_pad(2)}") }
    }

    shown
  }
}

// `writer` is none if the text is unsigned. `body` is exactly what the file has after its header.
pub data Document { title: Text, writer: Text?, date: Date, body: Text }

// This stands in for a writer's name, in a header and on the screen.
pub const unsigned_name = "unsigned"

pub fn Document.writer_name(self) -> Str { @writer else unsigned_name }

pub type Problem = no_date | bad_date(Text) | bad_header_line(Int) | repeated_field(Text) | no_words

pub fn Problem.message(self) -> Text {
  match self {
    :no_date => "it needs a header with a line such as \"date: 1863-05-12\""
    :bad_date(text) => "\"{text}\" isn't a date such as 1863, 1863-05 or 1863-05-12"
    :bad_header_line(number) => "line {number} should start with date:, writer:, title: or note:, or be blank to end the header"
    :repeated_field(name) => "the header has more than one {name}"
    :no_words => "it has no words after its header"
  }
}

fn digits(text: Str, count: Int) -> Int? {
  if text.size != count { return none }
  Int.of(try text.parse_digits(10))
}

fn parse_date(text: Str) -> Date? {
  parts = text.split('-').list()
  if parts.size > 3 { return none }
  year = try digits(parts[0], 4)
  month = if parts.size > 1 { try digits(parts[1], 2) } else { 1 }
  day = if parts.size > 2 { try digits(parts[2], 2) } else { 1 }
  valid = try time.Date.of(year, month, day)
  Date {
    year: valid.year,
    month: if parts.size > 1 { month } else { 0 },
    day: if parts.size > 2 { day } else { 0 },
  }
}

type Field = date | writer | title | note

// Returns the header's fields, and the text after it. An unknown field is refused, since it's
// likely to be a misspelled one, or the first line of the text.
fn split_header(contents: Str) -> (Map<Field, Text>, Str) {
  var fields = Map<Field, Text>(), rest = contents, line_number = 0
  loop {
    (line, after) = rest.cut('\n')
    rest = after else ""
    line_number += 1
    if characters.trimmed(line).is_empty() { return (fields, rest) }

    (name, some(value)) = line.cut(':') else fail Problem.bad_header_line(line_number)
    field = Field.from_name(characters.trimmed(name).lower_ascii())
      else fail Problem.bad_header_line(line_number)
    if field is not :note and fields.has(field) { fail Problem.repeated_field(field.name) }
    words = unicode.words(characters.trimmed(value))
      .filter(word => not characters.trimmed(word).is_empty())
    if not words.is_empty() { fields[field] = words.join(" ") }
  }
}

fn named_writer(name: Str) -> Text? {
  if characters.without_invisibles(name).equals_no_case_ascii(unsigned_name) { none } else { name }
}

// The file's name serves as the title if the header has none.
pub fn Document.parse(file_name: Str, contents: Str) -> Document {
  (fields, body) = split_header(contents)
  date_text = fields.get(:date) else fail Problem.no_date
  date = parse_date(date_text) else fail Problem.bad_date(date_text)
  if not body.chars.any(char => unicode.is_letter(char)) { fail Problem.no_words }
  writer = if fields.get(:writer) is some(name) { named_writer(name) } else { none }
  Document { title: fields.get(:title) else file_name, writer, date, body }
}
