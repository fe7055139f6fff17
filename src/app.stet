// The viewer's state: the word, the zoom level and the place. It knows nothing about the screen.
import ./corpus { Corpus, Level }
import ./reprints { PassageLength, Reprints }
import ./search { Hit, Search }
import ./spans { Division, Span }
import ./summary { Summary }
import ./variants { Variants }

pub type Direction = earlier | later

// The state is copied at each key, so whatever is large is Frozen.
pub type App {
  pub readonly texts: Frozen<Corpus>,
  pub readonly copies: Frozen<Reprints>,
  table: Frozen<Variants>,
  // This is empty until a word is looked up.
  pub readonly word: Text = "",
  pub readonly found: Frozen<Search>,
  // The view is the part at this level that has the cursor, so zooming never moves the cursor.
  pub readonly level: Level = :collection,
  pub readonly cursor: Size = 0,
  // Whether jumps and neighbors take in loose matches too.
  pub readonly follows_loose: Bool = true,
  pub readonly summary: Frozen<Summary>,
}
  // The matches and the summary are never left over from an earlier word or view.
  claim @found.value == Search(@texts.value, @table.value, @word)
  claim @cursor < @texts.words.size
    and @summary.value == Summary.of(
      @texts.value,
      @copies.value,
      @found.value,
      @texts.division(@level).span_at(@cursor),
      @follows_loose,
    )

pub fn App.new(take texts: Corpus, take table: Variants, reprint_length: PassageLength) -> App {
  copies = Reprints.find(texts, table, reprint_length)
  found = Search(texts, table, "")
  App {
    summary: Frozen.of(Summary.of(texts, copies, found, texts.whole(), true)),
    texts: Frozen.of(texts),
    copies: Frozen.of(copies),
    table: Frozen.of(table),
    found: Frozen.of(found),
  }
}

table finer(level: Level) -> Level {
  :collection            => :decade
  :decade                => :document
  :document or :sentence => :sentence
}

table coarser(level: Level) -> Level {
  :collection or :decade => :collection
  :document              => :decade
  :sentence              => :document
}

pub fn App.view(self) -> Span { @texts.division(@level).span_at(@cursor) }

// The parts that the user chooses among at this level, such as documents in a decade.
pub fn App.parts(self) -> read Division { @texts.division(finer(@level)) }

pub fn App.selected(self) -> Size { @parts().part_at(@cursor) }

fn App.summarize(self, found: Search, view: Span, with_loose: Bool) -> Frozen<Summary> {
  Frozen.of(Summary.of(@texts.value, @copies.value, found, view, with_loose))
}

fn App.go_to(edit self, level: Level, cursor: Size) {
  view = @texts.division(level).span_at(cursor)
  if view != @view() { @summary = @summarize(@found.value, view, @follows_loose) }
  (@level, @cursor) = (level, cursor)
}

fn App.follows(self, hit: Hit) -> Bool { @follows_loose or hit.kind is :exact }

// The cursor goes to the part's first match, so that zooming in leads to the word.
pub fn App.select(edit self, part: Size) {
  span = @parts().span(part)
  @go_to(@level, @found.hits_in(span).first_where(hit => @follows(hit))?.position else span.start)
}

// At the edge of the view, this goes on into the next decade or document.
pub fn App.step(edit self, direction: Direction) {
  part = @selected() + if direction is :later { 1 } else { -1 }
  if 0 <= part < @parts().count() { @select(part) }
}

// Selects the nearest other part that has a match, or returns false if there's none that way.
pub fn App.jump(edit self, direction: Direction) -> Bool {
  here = @parts().span_at(@cursor)
  nearest = match direction {
    :earlier => @found.hits_in(Span { start: 0, end: here.start }).last_where(hit => @follows(hit))
    :later => @found.hits_in(Span { start: here.end, end: @texts.words.size })
      .first_where(hit => @follows(hit))
  }

  position = nearest?.position else return false
  @select(@parts().part_at(position))
  true
}

pub fn App.zoom_in(edit self) { @go_to(finer(@level), @cursor) }

pub fn App.zoom_out(edit self) { @go_to(coarser(@level), @cursor) }

pub fn App.look_up(edit self, word: Str) {
  found = Search(@texts.value, @table.value, word)
  @summary = @summarize(found, @view(), @follows_loose)
  @word = word
  @found = Frozen.of(found)
  @select(@selected())
}

pub fn App.toggle_loose(edit self) {
  @summary = @summarize(@found.value, @view(), not @follows_loose)
  @follows_loose = not @follows_loose
  @select(@selected())
}
