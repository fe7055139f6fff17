// Finds reprinted passages, first as unbroken runs and then across their slips.
import ./corpus { Corpus }
import ./reprints { Reprints }
import ./shortcuts { Shortcuts }
import ./slips { Pair, Reading, ReadingOrder, UnbrokenRun }
import ./spans { Division, Span }
import ./variants { Variants }

// How many words in a row have to be the same for a passage to be a reprint.
pub type PassageLength = Int where it >= 2

pub const usual_passage_length = 10

// Numbers the words so that they stay equal when a reprint modernizes their spelling.
fn respelling_keys(texts: Corpus, table: Variants) -> List<Size> {
  headwords = table.plain_headwords()
  var numbers = Map<Text, Size>(), keys = List<Size>()
  for word in texts.spellings {
    next = numbers.size
    keys.push(numbers.get_or_insert(headwords.get(word.plain) else word.plain, next))
  }

  texts.words.map(word => keys[word])
}

// Says that the collection has this passage at this position.
spec fn is_at(keys: [Size], passage: [Size], at: Size) -> Bool {
  at + passage.size <= keys.size and keys[at..at + passage.size] == passage
}

// Says that each word of the run agrees with the earlier one that's beside it.
spec fn is_repeat(keys: [Size], run: UnbrokenRun) -> Bool {
  distance = run.start.later - run.start.first
  run.last.later - run.last.first == distance
    and 0 <= run.start.first < run.start.later
    and run.last.later < keys.size
    and every later in run.start.later..=run.last.later { keys[later - distance] == keys[later] }
}

spec fn are_in_order(runs: [UnbrokenRun]) -> Bool {
  every at in 1..runs.size { runs[at - 1].start.later < runs[at].start.later }
}

// Finds wherever `length` words in a row come again. A text that's shorter than that is a reprint
// if it's the whole of another.
fn unbroken_runs(keys: [Size], documents: Division, length: PassageLength) -> List<UnbrokenRun> {
  claim are_in_order(result) and every run in result { is_repeat(keys, run) }

  var first_seen = Map<[Size], Size>(), runs = List<UnbrokenRun>()
  for document in 0..documents.count() {
    span = documents.span(document)
    size = min(length, span.size())
    for later in span.start..span.end - size + 1 {
      invariant every passage, at in first_seen { is_at(keys, passage, at) and at < later }
      invariant every run in runs { is_repeat(keys, run) and run.start.later < later }

      first = first_seen.get_or_insert(keys[later..later + size], later)
      if first == later { continue }

      start = Pair { first, later }
      last = start.moved(size - 1)
      if later > span.start and runs.last()?.last == last.moved(-1) {
        runs[runs.size - 1].last = last
      } else {
        runs.push(UnbrokenRun { start, last })
      }
    }
  }

  runs
}

type Printings {
  keys: [Size],
  // For each position, the one earlier word that it reprints, or else itself.
  links: List<Size>,
  // Whether that link is part of an unbroken run.
  is_in_run: List<Bool>,
}
  claim link_alike(@keys, @links)

// Says that each word links to itself, or to an earlier word that it agrees with.
spec fn link_alike(keys: [Size], links: [Size]) -> Bool {
  links.size == keys.size and every at, link in links { link <= at and keys[link] == keys[at] }
}

// Links the words of each run. A word that's in several goes with the one that starts first.
fn Printings.of_runs(keys: [Size], runs: [UnbrokenRun]) -> Printings {
  proved require are_in_order(runs), every run in runs { is_repeat(keys, run) }
  claim result.keys == keys

  var links: List<Size> = List.filled_by(keys.size, at => at)
  var is_in_run = List.filled(keys.size, false)
  for run in runs {
    distance = run.start.later - run.start.first
    for later in run.start.later..run.last.later + 1 {
      if not is_in_run[later] { links[later] = later - distance }
      is_in_run[later] = true
    }
  }

  Printings { keys, links, is_in_run }
}

// A word in a run keeps its link. Any other ends up with the earliest word that it's given here,
// whatever the order of the calls.
fn Printings.link_across_slip(edit self, first: Size, later: Size) {
  proved require max(first, later) < @keys.size and @keys[first] == @keys[later]

  if not @is_in_run[later] { @links[later] = min(@links[later], first) }
}

fn Printings.origins(self) -> List<Size> {
  claim link_alike(@keys, result)

  var origins = List<Size>()
  for at, link in @links {
    origins.push(if link == at { at } else { origins[link] })
  }

  origins
}

// Follows a run from its end, and links the words that agree.
fn Printings.follow(edit self, reading: Reading, known: Shortcuts, end: Pair) {
  proved require reading.keys == @keys

  // No reprint is followed from one text into the next.
  claim before Printings.link_across_slip(_, a, b) {
    reading.first_text.has(a) and reading.later_text.has(b)
  }

  var at = end
  loop {
    at = reading.after(at) else return
    if known.is_same_passage(at) {
      at = reading.ahead(at, known.settled_after(at))
    } else {
      @link_across_slip(at.first, at.later)
    }

    // Another run takes over at its own end. And in a chant, a skip can bring both printings to one
    // place, which leaves nothing to compare.
    if known.is_end(at) or at.first == at.later { return }
  }
}

pub fn find(texts: Corpus, table: Variants, length: PassageLength) -> Reprints {
  // A word is never taken for a printing of a word that it doesn't agree with.
  claim link_alike(respelling_keys(texts, table), result.origins)

  keys = respelling_keys(texts, table)
  documents = texts.division(:document)
  runs = unbroken_runs(keys, documents, length)
  var printings = Printings.of_runs(keys, runs)
  for order in ReadingOrder.all {
    known = Shortcuts(runs, length, documents, order)
    for run in runs {
      end = run.end(order)
      (first_text, later_text) = (documents.span_at(end.first), documents.span_at(end.later))
      printings.follow(Reading { keys, first_text, later_text, order }, known, end)
    }
  }

  Reprints.from_origins(printings.origins())
}
