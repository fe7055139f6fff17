// Scales a stretch of the collection to the screen's columns.
import ./search { Search, Tally }
import ./spans { Span }

pub data Scale { span: Span, columns: Size } where span.start < span.end and columns > 0

// A column has no words of its own if there are more columns than words.
pub fn Scale.words_in(self, column: Size) -> Span {
  Span { start: @column_start(column), end: @column_start(column + 1) }
}

fn Scale.column_start(self, column: Size) -> Size {
  @span.start + (@span.size() * column).ceil_div(@columns)
}

pub fn Scale.column_of(self, position: Size) -> Size {
  require @span.has(position)

  (position - @span.start) * @columns / @span.size()
}

pub proof fn each_word_is_in_one_column(scale: Scale, position: Size, column: Size) {
  require scale.span.has(position), column < scale.columns
  claim scale.column_of(position) < scale.columns
  claim scale.words_in(column).has(position) == (column == scale.column_of(position))
}

// Like `words_in`, but a column with none of its own shows the word before it.
pub fn Scale.words_under(self, column: Size) -> Span {
  own = @words_in(column)
  Span { start: min(own.start, own.end - 1), end: own.end }
}

pub fn Scale.tallies(self, found: Search) -> List<Tally> {
  claim result.size == @columns
  claim every column, tally in result {
    hits = found.hits_in(@words_in(column))
    tally.exact == hits.count(hit => hit.kind is :exact)
      and tally.loose == hits.count(hit => hit.kind is :loose)
  }

  List.filled_by(@columns, column => Tally.of(found.hits_in(@words_in(column))))
}

// Returns a bar's height in steps, where `tallest` gets all of them.
pub fn bar_height(count: Size, tallest: Size, steps: Size) -> Size {
  require count <= tallest, steps > 0

  // A single occurrence still shows beside a million.
  claim (result > 0) == (count > 0)
  claim result <= steps

  if count == 0 { 0 } else { (count * steps).ceil_div(tallest) }
}
