// The viewer's state: the word, the zoom level, the place and the open lists. It knows nothing
// about the screen.
import ./aside { Aside }
import ./corpus { Corpus, Level }
import ./kinds { Kinds }
import ./lookup { Lookup }
import ./reprint_finder { PassageLength }
import ./reprints { Reprints }
import ./scope { Scope }
import ./search { Hit, Search }
import ./spans { Division, Span }
import ./summary { Summary }
import ./variants { Variants }
import ./writers { Row }

pub type Direction = earlier | later

pub data WriterList { rows: Frozen<List<Row>>, chosen: Size }

pub fn WriterList.writer(self) -> Size { @rows[@chosen].writer }

// `writer` is none for the lines of every writer who isn't set aside.
pub data LineList { writer: Size?, uses: Frozen<List<Hit>>, chosen: Size }

// This is none if the list is empty.
fn LineList.position(self) -> Size? { @uses.get(@chosen)?.position }

// The state is copied at each key, so whatever is large is Frozen.
pub type App {
  pub readonly texts: Frozen<Corpus>,
  pub readonly copies: Frozen<Reprints>,
  table: Frozen<Variants>,
  // This is none until a word is looked up.
  pub readonly lookup: Lookup? = none,
  pub readonly found: Frozen<Search>,
  // The view is the part at this level that has the cursor, so zooming never moves the cursor.
  pub readonly level: Level = :collection,
  pub readonly cursor: Size = 0,
  pub readonly kinds: Kinds = :exact_and_loose,
  pub readonly aside: Aside = Aside.nobody(),
  pub readonly summary: Frozen<Summary>,
  // Each is none unless it's open. If both are, the lines are in front.
  pub readonly writer_list: WriterList? = none,
  pub readonly line_list: LineList? = none,
}
  // The matches and the summary are never left over from an earlier word or view.
  claim @found.value == search_for(@texts.value, @table.value, @lookup)
  claim @cursor < @texts.words.size
    and @summary.value == Summary.of(@claimed_scope(), @found.value, @kinds)
  // Nor are the lists.
  claim if @writer_list is some(listed) {
    @cursor < @texts.words.size
      and listed.rows.value == writers.ranked(@claimed_scope(), @found.value, @kinds)
  }
  claim if @line_list is some(listed) {
    @cursor < @texts.words.size
      and listed.uses.value == writers.uses(@claimed_scope(), @found.value, @kinds, listed.writer)
  }

spec fn search_for(texts: Corpus, table: Variants, lookup: Lookup?) -> Search {
  if lookup is some(wanted) { Search(texts, table, wanted) } else { Search.nothing(texts) }
}

// The claims don't call `App.scope`, so that a slip there would break them.
spec fn App.claimed_scope(self) -> Scope {
  view = @texts.division(@level).span_at(@cursor)
  Scope { texts: @texts.value, copies: @copies.value, view, aside: @aside }
}

pub fn App.new(take texts: Corpus, take table: Variants, reprint_length: PassageLength) -> App {
  copies = reprint_finder.find(texts, table, reprint_length)
  found = Search.nothing(texts)
  summary = Summary.of(Scope { texts, copies, view: texts.whole() }, found, :exact_and_loose)
  App {
    summary: Frozen.of(summary),
    texts: Frozen.of(texts),
    copies: Frozen.of(copies),
    table: Frozen.of(table),
    found: Frozen.of(found),
  }
}

table finer(level: Level) -> Level {
  :collection            => :decade
  :decade                => :document
  :document or :sentence => :sentence
}

table coarser(level: Level) -> Level {
  :collection or :decade => :collection
  :document              => :decade
  :sentence              => :document
}

pub fn App.view(self) -> Span { @texts.division(@level).span_at(@cursor) }

// The parts that the user chooses among at this level, such as documents in a decade.
pub fn App.parts(self) -> read Division { @texts.division(finer(@level)) }

pub fn App.selected(self) -> Size { @parts().part_at(@cursor) }

fn App.scope(self) -> Scope {
  Scope { texts: @texts.value, copies: @copies.value, view: @view(), aside: @aside }
}

fn App.go_to(edit self, level: Level, cursor: Size) {
  view = @texts.division(level).span_at(cursor)
  if view != @view() {
    @summary = Frozen.of(Summary.of(Scope { ..@scope(), view }, @found.value, @kinds))
    (@writer_list, @line_list) = (none, none)
  }

  (@level, @cursor) = (level, cursor)
}

fn App.takes_in(self, hit: Hit) -> Bool { @kinds.takes_in(hit.kind) }

// The cursor goes to the part's first match, so that zooming in leads to the word.
pub fn App.select(edit self, part: Size) {
  span = @parts().span(part)
  @go_to(@level, @found.hits_in(span).first_where(hit => @takes_in(hit))?.position else span.start)
}

// At the edge of the view, this goes on into the next decade or document.
pub fn App.step(edit self, direction: Direction) {
  part = @selected() + if direction is :later { 1 } else { -1 }
  if 0 <= part < @parts().count() { @select(part) }
}

// Selects the nearest other part that has a match, or returns false if there's none that way.
pub fn App.jump(edit self, direction: Direction) -> Bool {
  here = @parts().span_at(@cursor)
  nearest = match direction {
    :earlier => @found.hits_in(Span { start: 0, end: here.start }).last_where(hit => @takes_in(hit))
    :later => @found.hits_in(Span { start: here.end, end: @texts.words.size })
      .first_where(hit => @takes_in(hit))
  }

  position = nearest?.position else return false
  @select(@parts().part_at(position))
  true
}

pub fn App.zoom_in(edit self) { @go_to(finer(@level), @cursor) }

pub fn App.zoom_out(edit self) { @go_to(coarser(@level), @cursor) }

// Brings the summary and the open lists up to date with a change in what's looked for.
fn App.look_for(edit self, lookup: Lookup?, take found: Frozen<Search>, kinds: Kinds) {
  proved require found.value == search_for(@texts.value, @table.value, lookup)

  writer_list = @writer_list.map(listed => @list_writers(found.value, kinds, listed.writer()))
  line_list = @relist_lines(@scope(), found.value, kinds)
  @summary = Frozen.of(Summary.of(@scope(), found.value, kinds))
  (@writer_list, @line_list) = (writer_list, line_list)
  @lookup = lookup
  @found = found
  @kinds = kinds
  @select(@selected())
}

pub fn App.look_up(edit self, lookup: Lookup) {
  @look_for(lookup, Frozen.of(Search(@texts.value, @table.value, lookup)), @kinds)
  @choose_line(0)
}

pub fn App.toggle_loose(edit self) { @look_for(@lookup, @found, @kinds.toggled()) }

fn App.list_writers(self, found: Search, kinds: Kinds, chosen: Size?) -> WriterList {
  rows = writers.ranked(@scope(), found, kinds)
  WriterList { chosen: rows.find_where(row => row.writer == chosen) else 0, rows: Frozen.of(rows) }
}

pub fn App.open_writers(edit self) {
  @line_list = none
  if @writer_list is none { @writer_list = @list_writers(@found.value, @kinds, none) }
}

pub fn App.choose_writer(edit self, row: Size) {
  if edit @writer_list is some(listed) { listed.chosen = row }
}

// If the chosen line is no longer listed, the next one is chosen, or else the last.
fn App.relist_lines(self, scope: Scope, found: Search, kinds: Kinds) -> LineList? {
  listed = try @line_list
  place = listed.position() else 0
  uses = writers.uses(scope, found, kinds, listed.writer)
  chosen = min(uses.partition_point(use => use.position < place), max(uses.size - 1, 0))
  LineList { writer: listed.writer, uses: Frozen.of(uses), chosen }
}

pub fn App.open_lines(edit self, writer: Size?) {
  if @line_list is some(listed) and listed.writer == writer { return }
  uses = writers.uses(@scope(), @found.value, @kinds, writer)
  @line_list = LineList { writer, uses: Frozen.of(uses), chosen: 0 }
}

pub fn App.choose_line(edit self, line: Size) {
  if edit @line_list is some(listed) { listed.chosen = line }
}

// Goes from a writer to their lines, or from a line to its sentence.
pub fn App.open_chosen(edit self) {
  if @line_list is some(listed) {
    position = listed.position() else return
    (@writer_list, @line_list) = (none, none)
    @go_to(:sentence, position)
  } else if @writer_list is some(listed) {
    @open_lines(listed.writer())
  }
}

pub fn App.close_list(edit self) {
  if @line_list is none { @writer_list = none } else { @line_list = none }
}

fn App.set_aside(edit self, take aside: Aside) {
  // No writer's figures or lines change.
  claim @writer_list == old @writer_list
  claim if (old @line_list) is some(before) and before.writer is not none {
    @line_list is some(after) and after.uses.value == before.uses.value
  }

  scope = Scope { ..@scope(), aside }
  line_list = @relist_lines(scope, @found.value, @kinds)
  @summary = Frozen.of(Summary.of(scope, @found.value, @kinds))
  (@aside, @line_list) = (aside, line_list)
}

// Sets the chosen writer aside, or brings them back.
pub fn App.toggle_aside(edit self) {
  if @writer_list is some(listed) { @set_aside(@aside.toggled(listed.writer())) }
}

pub fn App.bring_everyone_back(edit self) {
  // The whole panel is as if nobody had ever been set aside.
  spec everyone = Scope { ..old @claimed_scope(), aside: Aside.nobody() }
  claim @summary.value == Summary.of(everyone, old @found.value, old @kinds)

  @set_aside(Aside.nobody())
}

// What's shown under the strip.
pub type Page = parts | writers | lines

pub fn App.page(self) -> Page {
  if @line_list is not none { return :lines }
  if @writer_list is none { :parts } else { :writers }
}
