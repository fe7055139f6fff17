// Compares the drawn screen with a slow, plain model of README.md and NOTES.md, after any keys. The
// model reads the texts as they were written. All that it takes from the program is which words are
// reprints of which, and reprints.tests checks that.
import random
import ./fixtures { corpus_of }
import ./keyboard
import ./screens {
  Viewer, line_rows, neighbor_rows, panel_range, panel_row, part_rows, spellings_line, title_line,
  writer_rows,
}

data Source { year: Int, writer: Text, body: Text }

const vocabulary = ["kā", "kaa", "ka", "te", "reo", "kōrero", "koorero", "hoa", "kaainga", "kakā"]
const writers = ["", "Mere", "Hone", "Pita", "Ana"]
const years = [1859, 1860, 1860, 1869, 1870, 1995]

// Some texts start by quoting another, and some lean on kā, so that every verdict comes up.
fn random_sources(edit rng: random.Rng) -> List<Source> {
  var sources = List<Source>()
  for _ in 0..1 + rng.below(8) {
    var words = List<Text>()
    if rng.below(3) == 0 and rng.choice(sources) is some(quoted) {
      words = quoted.body.words().list().first_items(3 + rng.below(12)).map(word => copy word)
    }

    leans_on_ka = rng.below(5) == 0
    for _ in 0..Int(words.is_empty()) + rng.below(3) * rng.below(12) {
      word = if leans_on_ka and rng.below(2) == 0 {
        "kā"
      } else {
        vocabulary[rng.below(vocabulary.size)]
      }

      words.push(if rng.below(5) == 0 { "{word}." } else { "{word}" })
    }

    sources.push(Source {
      year: years[rng.below(years.size)],
      writer: writers[rng.below(writers.size)],
      body: words.join(" "),
    })
  }

  sources
}

// `parts` has the collection, the decade, the text and the sentence that the word is in.
data Word {
  at: Int,
  text: Text,
  parts: [Int; 4],
  origin: Int,
  first_writer: Text,
  year: Int,
  writer: Text,
}

const decade_depth = 1
const text_depth = 2
const sentence_depth = 3

fn words_of(sources: [Source], origins: [Size]) -> List<Word> {
  var words = List<Word>(), sentence = 0
  for number, source in sources.sorted_by(each => each.year) {
    sentence += 1
    for printed in source.body.words() {
      origin = origins[words.size]
      words.push(Word {
        at: words.size,
        text: printed.trim_suffix("."),
        parts: [0, source.year / 10, number, sentence],
        origin,
        first_writer: words.get(origin)?.first_writer else source.writer,
        year: source.year,
        writer: source.writer,
      })

      if printed.ends_with(".") { sentence += 1 }
    }
  }

  words
}

table Press  | keys: Str {
  zoom_in    | "\r"
  zoom_out   | "-"
  left       | keyboard.left
  right      | keyboard.right
  up         | keyboard.up
  down       | keyboard.down
  next       | "n"
  previous   | "N"
  toggle     | "v"
  find_long  | "/kā\r"
  find_short | "/ka\r"
  star_long  | "/kā*\r"
  star_short | "/ka*\r"
  writers    | "w"
  lines      | "l"
  set_aside  | "x"
  bring_back | "X"
}

// `whose` is none for everyone's lines, and `chosen` counts them from 0.
data Lines { whose: Text?, chosen: Int = 0 }

data Model {
  words: List<Word>,
  wants_long: Bool = true,
  has_star: Bool = false,
  takes_in_loose: Bool = true,
  depth: Int = 0,
  cursor: Int = 0,
  aside: List<Text> = [],
  // Each is none unless its list is open.
  chosen_writer: Text? = none,
  lines: Lines? = none,
}

// Returns the part of the word that the lookup goes by.
fn Model.judged(self, word: Word) -> Str {
  match word.text {
    "kaainga" if @has_star => "kaa"
    "kakā" if @has_star => "ka"
    else => word.text
  }
}

fn Model.is_exact(self, word: Word) -> Bool {
  if @wants_long { @judged(word) is "kā" | "kaa" } else { @judged(word) == "ka" }
}

fn Model.is_match(self, word: Word) -> Bool { @judged(word) is "kā" | "kaa" | "ka" }

fn Model.is_taken_in(self, word: Word) -> Bool {
  @is_exact(word) or (@takes_in_loose and @is_match(word))
}

// Returns the exact matches, the loose ones and both.
fn Model.columns(self, words: [Word]) -> [List<Word>; 3] {
  both = words.filter(word => @is_match(word))
  [both.filter(word => @is_exact(word)), both.filter(word => not @is_exact(word)), both]
}

fn Model.part(self, depth: Int, at: Int) -> List<Word> {
  @words.filter(word => word.parts[depth] == @words[at].parts[depth])
}

fn Model.view(self) -> List<Word> { @part(@depth, @cursor) }

fn Model.row(self, at: Int) -> List<Word> { @part(min(@depth + 1, sentence_depth), at) }

fn Model.choose(edit self, at: Int?) {
  row = @row(at else return)
  @cursor = row.first_where(word => @is_taken_in(word))?.at else row[0].at
}

fn Model.browse(edit self, key: Press) {
  row = @row(@cursor)
  (start, end) = (row[0].at, row[0].at + row.size)
  match key {
    :zoom_in => @depth = min(@depth + 1, sentence_depth)
    :zoom_out => @depth = max(@depth - 1, 0)
    :left => @choose(@words.get(start - 1)?.at)
    :right => @choose(@words.get(end)?.at)
    :up => @choose(@view().last_where(word => word.at < start)?.at)
    :down => @choose(@view().first_where(word => word.at >= end)?.at)
    :next => @choose(@words[end..].first_where(word => @is_taken_in(word))?.at)
    :previous => @choose(@words[..start].last_where(word => @is_taken_in(word))?.at)
    :toggle => {
      @takes_in_loose = not @takes_in_loose
      @choose(start)
    }
    :find_long | :find_short | :star_long | :star_short => {
      @wants_long = key is :find_long | :star_long
      @has_star = key is :star_long | :star_short
      @choose(start)
    }
    :writers => (@chosen_writer, @lines) = (@chosen_writer else @ranked_writers()[0], none)
    :lines => if not (@lines is some(open) and open.whose is none) {
      @lines = Lines { whose: none }
    }
    :set_aside => {}
    :bring_back => @aside = []
  }
}

fn Model.press_on_writer(edit self, key: Press, name: Text) {
  listed = @ranked_writers()
  row = listed.find(name) else panic("the chosen writer is listed")
  match key {
    :zoom_in => @lines = Lines { whose: name }
    :zoom_out => @chosen_writer = none
    :up => @chosen_writer = listed.get(row - 1) else name
    :down => @chosen_writer = listed.get(row + 1) else name
    :set_aside if @aside.has(name) => @aside.retain(other => other != name)
    :set_aside => @aside.push(name)
    :left | :right | :next | :previous => {}
    else => @browse(key)
  }
}

fn Model.press_on_line(edit self, key: Press, open: Lines) {
  uses = @uses(open.whose)
  match key {
    :zoom_in => if uses.get(open.chosen) is some(use) {
      (@depth, @cursor, @chosen_writer, @lines) = (sentence_depth, use.at, none, none)
    }
    :zoom_out => @lines = none
    :up => @lines = Lines { ..open, chosen: max(open.chosen - 1, 0) }
    :down => @lines = Lines { ..open, chosen: open.chosen + Int(open.chosen + 1 < uses.size) }
    :find_long | :find_short | :star_long | :star_short => {
      @browse(key)
      @lines = Lines { ..open, chosen: 0 }
    }
    :toggle | :bring_back => {
      @browse(key)
      (now, place) = (@uses(open.whose), uses.get(open.chosen)?.at else 0)
      @lines = Lines {
        ..open,
        chosen: now.find_where(use => use.at >= place) else max(now.size - 1, 0),
      }
    }
    :left | :right | :next | :previous | :set_aside => {}
    :writers | :lines => @browse(key)
  }
}

fn Model.press(edit self, key: Press) {
  if @lines is some(open) {
    @press_on_line(key, open)
  } else if @chosen_writer is some(name) {
    @press_on_writer(key, name)
  } else {
    @browse(key)
  }
}

fn without_reprints(view: [Word]) -> List<Word> {
  view.filter(word => not view.any(other => other.at < word.at and other.origin == word.origin))
}

fn Model.counted(self) -> List<Word> {
  without_reprints(@view()).filter(word => not @aside.has(word.first_writer))
}

fn Model.credited_to(self, name: Str) -> List<Word> {
  without_reprints(@view()).filter(word => word.first_writer == name)
}

fn Model.uses(self, whose: Text?) -> List<Word> {
  words = if whose is some(name) { @credited_to(name) } else { @counted() }
  words.filter(word => @is_taken_in(word))
}

fn Model.ranked_writers(self) -> List<Text> {
  writers.map(name => "{name}").filter(name => @credited_to(name).size > 0).sorted_by(name => {
    first = @words.find_where(word => word.writer == name) else panic("they have a text")
    (-@uses(name).size, -@credited_to(name).size, first)
  })
}

fn shown_name(name: Str) -> Str {
  if name == "" { "unsigned" } else { name }
}

fn Model.writer_rows(self) -> List<Text> {
  @ranked_writers().map(name => {
    words = @credited_to(name)
    rate = (@uses(name).size * 2_000_000 + words.size) / (2 * words.size)
    counts = cells(@columns(words)[..2], uses => uses.size)
    mark = if @aside.has(name) { "× " } else { "" }
    "{mark}{shown_name(name)} {words.size} {counts} {rate.with_commas()}"
  })
}

fn Model.line(self, use: Word) -> Text {
  marks = (if @is_exact(use) { "●" } else { "○" }) + if use.origin < use.at { " ↺" } else { "" }
  "{use.year} {marks} {@part(sentence_depth, use.at).map(word => word.text).join(" ")}"
}

fn part_count(words: [Word], depth: Int) -> Int {
  Set.of(words.map(word => word.parts[depth])).size
}

fn by_writer(words: [Word]) -> List<Int> {
  writers.map(writer => words.count(word => word.first_writer == writer))
}

fn writer_count(words: [Word]) -> Int { by_writer(words).count(count => count > 0) }

fn evenness(uses: [Word], all: [Word]) -> Int? {
  if uses.is_empty() or writer_count(all) < 2 { return none }
  var gap = 0
  for writer, words in by_writer(all) {
    gap += (by_writer(uses)[writer] * all.size - words * uses.size).abs()
  }

  100 - try gap.mul_div(50, uses.size * all.size, :half_even)
}

fn verdict(uses: [Word], all: [Word]) -> Text {
  if uses.is_empty() { return "no uses to count" }
  if uses.size < 5 { return "too few uses to judge" }
  percent = evenness(uses, all) else return "only one writer in view"
  for writer, name in writers {
    (own, words) = (by_writer(uses)[writer], by_writer(all)[writer])
    if 2 * own > uses.size and own * (all.size - words) >= 3 * (uses.size - own + 1) * words {
      return if name == "" { "mostly in unsigned texts" } else { "favorite of {name}" }
    }
  }

  is_shared = percent >= 50 or by_writer(uses).all(own => 3 * own <= uses.size)
  if is_shared and writer_count(uses) >= 3 { "widespread" } else { "patchy" }
}

fn cells(columns: [List<Word>], count: fn([Word]) -> Int) -> Text {
  columns.map(words => "{count(words)}").join(" ")
}

fn Model.spread_rows(self) -> List<Text> {
  all = @counted()
  uses = @columns(all)
  percents = uses.map(words => evenness(words, all).map(percent => "{percent}%") else "–")
  [
    "In view exact loose both",
    "found {cells(@columns(@view()), words => words.size)}",
    "without reprints {cells(uses, words => words.size)}",
    "texts, of {part_count(all, text_depth)} "
      + cells(uses, words => part_count(words, text_depth)),
    "writers, of {writer_count(all)} {cells(uses, writer_count)}",
    "decades, of {part_count(all, decade_depth)} "
      + cells(uses, words => part_count(words, decade_depth)),
    "evenness {percents.join(" ")}",
    "exact {verdict(uses[0], all)}",
    "loose {verdict(uses[1], all)}",
    "both {verdict(uses[2], all)}",
  ]
}

fn is_near(word: Word, uses: [Word]) -> Bool {
  uses.any(use => (use.at - word.at).abs() <= 3 and use.parts[text_depth] == word.parts[text_depth])
}

fn Model.neighbor_rows(self) -> List<Text> {
  uses = @columns(@counted())
  shown = uses[..if @takes_in_loose { 2 } else { 1 }]
  var rows = List<Text>()
  for text in vocabulary {
    places = @view().filter(word => word.text == text and not @is_match(word))
    counts = cells(shown, column => places.count(word => is_near(word, column)))
    if counts is not "0" | "0 0" { rows.push("{text} {counts}") }
  }

  rows.sorted()
}

// Returns a key for each of these rows of neighbors. Words that were seen at one place come last,
// and otherwise those that chance explains least come first.
fn Model.ranks(self, rows: [Text]) -> List<(Bool, F64)> {
  all = @counted()
  uses = @uses(none)
  places = @view().filter(word => is_near(word, uses))
  seen = rows.map(row => places.count(word => word.text == row.cut(' ').0))
  List.filled_by(rows.size, at => {
    in_view = max(all.count(word => word.text == rows[at].cut(' ').0), 1)
    (observed, by_chance) = (F64(seen[at]), F64(seen.sum() * in_view) / F64(all.size))
    surprise = observed * (observed / by_chance).ln() - (observed - by_chance)
    (seen[at] == 1, if observed < by_chance { surprise } else { -surprise })
  })
}

// Spellings that tie are listed in the order in which they first appear.
fn Model.spellings_line(self) -> Text {
  var groups = List<Text>()
  for column, kind in ["exact", "loose"] {
    var counts = Map<Text, Int>()
    for word in @columns(@view())[column] { counts.increment(word.text) }
    listed =
      counts.entry_list().sorted_by(entry => -entry.value).map(entry => "{entry.key} {entry.value}")
    if not listed.is_empty() { groups.push("{kind}: {listed.join(" · ")}") }
  }

  groups.join("   ")
}

// Returns the exact and the loose count of each decade or text that's listed.
fn Model.row_counts(self) -> List<Text> {
  @view()
    .chunks_by(word => word.parts[@depth + 1])
    .map(row => cells(@columns(row)[..2], words => words.size))
}

fn Model.expect_shown(self, screen: Str) {
  expect panel_range(screen, :heading, :both_verdict) == @spread_rows()
  neighbors = neighbor_rows(screen)
  expect neighbors.sorted() == @neighbor_rows()
  expect @ranks(neighbors) == @ranks(neighbors).sorted_by(rank => rank)
  if @view().any(word => @is_match(word)) {
    expect spellings_line(screen) == @spellings_line()
  } else {
    expect spellings_line(screen).ends_with(
      if @words.any(word => @is_match(word)) {
        "isn't in this view."
      } else {
        "isn't in the collection."
      }
    )
  }

  if @chosen_writer is some(name) {
    expect writer_rows(screen) == @writer_rows() + ["› {shown_name(name)}"]
  } else if @depth < text_depth {
    expect part_rows(screen).map(row => row.words().list().last_items(2).join(" ")) == @row_counts()
  }
}

fn Model.expect_lines(self, screen: Str, open: Lines) {
  (rows, uses) = (line_rows(screen)[1..], @uses(open.whose))
  if uses.is_empty() {
    expect rows == ["This list is empty."]
  } else {
    expect rows[..rows.size - 1].map(row => row.replace(".", "")) == uses.map(use => @line(use))
    expect rows[rows.size - 1].starts_with("› {shown_name(uses[open.chosen].writer)} · ")
  }
}

// Returns the screen, once it has been found to agree with the model.
fn checked_screen(seed: u64, presses: [Press]) -> Text {
  var rng = random.new(seed)
  sources = random_sources(edit rng)
  dates = sources.map(source => "{source.year}")
  texts = corpus_of(
    List.filled_by(
      sources.size,
      at => (dates[at][..], sources[at].writer[..], sources[at].body[..]),
    )
  )
  viewer = Viewer(texts, "ā,aa", reprint_words: 5)
  var model = Model { words: words_of(sources, viewer.state.copies.origins) }
  model.press(:find_long)
  for key in presses { model.press(key) }

  // The lines get a screen on which none is cut or out of sight.
  size = if model.lines is none { (100, 32) } else { (400, 200) }
  screen = viewer.after("kā\r" + presses.map(key => key.keys).join(""), size)
  if model.lines is some(open) {
    model.expect_lines(screen, open)
  } else {
    model.expect_shown(screen)
  }

  expect title_line(screen).ends_with(" {model.aside.size.with_noun("writer")} set aside")
    == not model.aside.is_empty()
  screen
}

type Presses = List<Press> where it.size <= 20

test "every figure on the screen is the model's, after any keys" (seed: u64, presses: Presses) {
  _ = checked_screen(seed, List.filled(each(0..4), Press.zoom_in) + presses)
}

test "so are the panel and both lists, with some writers set aside" (seed: u64, presses: Presses) {
  start: List<Press> = [:writers] + List.filled(Int(seed % 3), Press.down) + [:set_aside, :zoom_out]
  endings: List<List<Press>> = [
    [],
    [:writers],
    [:writers, :down, :set_aside],
    [:lines],
    [:writers, :zoom_in],
  ]
  _ = checked_screen(seed, start + presses + each(endings))
}

test "the model's collections reach every verdict" {
  var verdicts = Set<Text>()
  for seed in 0..200 {
    verdicts.add(panel_row(checked_screen(u64(seed), []), :exact_verdict).words().list()[1])
  }

  expect verdicts.keys().sorted()
    == ["favorite", "mostly", "no", "only", "patchy", "too", "widespread"]
}
