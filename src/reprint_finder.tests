import random
import ./fixtures { Drafts, corpus_of_bodies, corpus_of_drafts }

fn origins_in(bodies: [Text], rows: Str = "", length: PassageLength = 3) -> List<Size> {
  find(corpus_of_bodies(bodies), Variants.parse(rows), length).origins
}

test "a quoted passage is a reprint, and the words around it aren't" {
  expect origins_in(["h k m n", "p k m n r"]) == [0, 1, 2, 3, 4, 1, 2, 3, 8]
}

test "a shorter phrase isn't a reprint, even with the next text's words after it" {
  expect origins_in(["h k m", "n p r", "k m n"]) == [0, 1, 2, 3, 4, 5, 6, 7, 8]
}

test "a short text is a reprint if it's the whole of another" {
  expect origins_in(["h k", "h k m", "h k"]) == [0, 1, 2, 3, 4, 0, 1]
}

test "a reprint may change the spelling and the punctuation" {
  rows = each("whenua,wenua", "henua,wenua\nfenua,whenua\nvenua,henua,fenua")
  expect origins_in(["nga korero wenua", "Ngā koorero. Whenua!"], rows) == [0, 1, 2, 0, 1, 2]
}

test "a passage with a different word isn't a reprint, even if the table lists both words" {
  expect origins_in(["h k wenua", "h k tipuna"], "whenua,wenua\ntupuna,tipuna")
    == [0, 1, 2, 3, 4, 5]
}

test "a passage may be reprinted within one text" {
  expect origins_in(["h k m n h k m"]) == [0, 1, 2, 3, 0, 1, 2]
}

test "words that share a listed spelling don't tell passages apart" {
  expect origins_in(["h vai k", "h whai k"], "whai,wai\nvai,wai") == [0, 1, 2, 0, 1, 2]
}

test "a chant may reprint itself" {
  expect first_printings_in(["hei ha ".repeat(5)]) == 10
  expect first_printings_in(["hei ha ".repeat(6)]) == 2
}

test "a misprint that's copied with its passage counts once" {
  again = "1 2 3 4 5 6 7 8 9 10 p k m n"
  expect first_printings_in(["1 2 3 4 5 6 7 8 9 10 h k m n", again, again]) == 15
}

test "a word that agrees with each half of a doubled word reprints just the first" {
  expect origins_in(["h k tino tino m n", "h k tino m n"]) == [0, 1, 2, 3, 4, 5, 0, 1, 2, 4, 5]
}

test "of two runs, a word goes with the one that starts first, whichever was printed first" {
  expect origins_in(["m n p", "h k m", "h k m n p"]) == [0, 1, 2, 3, 4, 5, 3, 4, 5, 1, 2]
}

test "an unbroken run beats agreement across a slip" {
  expect origins_in(["1 2 3 4 h k m n", "k m n p", "1 2 3 4 k m n p"], length: 4)[8..]
    == [8, 9, 10, 11, 0, 1, 2, 3, 8, 9, 10, 11]
}

test "of two words that agree across slips, the earlier is the one that's reprinted" {
  (start, end, both) = ("1 2 3 4 h k m n", "k m n p 5 6 7 8", "1 2 3 4 k m n 5 6 7 8")
  expect origins_in([start, end, both], length: 4)[20..23] == [5, 6, 7]
  expect origins_in([end, start, both], length: 4)[20..23] == [0, 1, 2]
}

test "of two skips with as many words in all, a slip takes the one with fewer in the reprint" {
  expect origins_in(["1 2 3 4 5 h k m k m", "1 2 3 4 5 n m k m k"], length: 5)[15..]
    == [15, 7, 8, 9, 19]
}

// Takes the positions that lie ahead in two printings, nearest first, and pairs those that agree.
fn slow_follow(plain: [Text], first: [Int], later: [Int]) -> List<(Int, Int)> {
  var pairs = List<(Int, Int)>(), a = 0, b = 0
  while a < first.size and b < later.size {
    if plain[first[a]] == plain[later[b]] {
      pairs.push((first[a], later[b]))
      (a, b) = (a + 1, b + 1)
      continue
    }

    var ways = List<(Int, Int)>()
    for x in a..=min(a + 2, first.size - 3) {
      for y in b..=min(b + 2, later.size - 3) {
        if [0, 1, 2].all(at => plain[first[x + at]] == plain[later[y + at]]) { ways.push((x, y)) }
      }
    }

    (a, b) = ways.min_by(((x, y)) => (x + y, y)) else break
  }

  pairs
}

fn positions_after(texts: Corpus, passage: Span) -> List<Int> {
  text = texts.division(:document).span_at(passage.start)
  List.filled_by(text.end - passage.end, at => passage.end + at)
}

fn positions_before(texts: Corpus, passage: Span) -> List<Int> {
  text = texts.division(:document).span_at(passage.start)
  List.filled_by(passage.start - text.start, at => passage.start - 1 - at)
}

// Compares every passage with every other, follows each reprint both ways as far as it goes, and
// gives each word the origin of the best earlier word that it agrees with.
fn slow_origins(texts: Corpus, length: Int) -> List<Size> {
  plain = texts.words.map(word => texts.spellings[word].plain)
  var passages = List<Span>()
  for start in 0..plain.size {
    text = texts.division(:document).span_at(start)
    if start + length <= text.end {
      passages.push(Span { start, end: start + length })
    } else if start == text.start {
      passages.push(text)
    }
  }

  // For each word, the earlier ones that would do. Those in runs come with their run's start.
  var in_runs = List.filled(plain.size, List<(Int, Int)>())
  var across_slips = List.filled(plain.size, List<Int>())
  for later in passages {
    same = passages.filter(
      other => other.start < later.start
        and plain[other.start..other.end] == plain[later.start..later.end]
    )
    for other in same {
      for at in 0..later.size() {
        in_runs[later.start + at].push((later.start, other.start + at))
      }
    }

    first = same.first() else continue
    pairs = slow_follow(plain, positions_after(texts, first), positions_after(texts, later))
      + slow_follow(plain, positions_before(texts, first), positions_before(texts, later))
    for (a, b) in pairs {
      if a != b { across_slips[max(a, b)].push(min(a, b)) }
    }
  }

  var origins = List<Size>()
  for at in 0..plain.size {
    best = in_runs[at].min().map(((_, earlier)) => earlier) else across_slips[at].min()
    origins.push(if best is some(earlier) { origins[earlier] } else { at })
  }

  origins
}

test "finds what comparing every pair of passages finds" (drafts: Drafts) {
  texts = corpus_of_drafts(drafts)
  length = each(3, 5)
  expect find(texts, Variants.empty(), length).origins == slow_origins(texts, length)
}

// Puts up to three drawn words in the place of up to three others, here and there.
fn misprinted(words: [Int], vocabulary: Int, edit rng: random.Rng) -> List<Int> {
  var printed = copy words
  for _ in 0..rng.below(4) {
    at = rng.below(printed.size + 1)
    added = List.filled_by(rng.below(4), _ => Int(rng.below(vocabulary)))
    printed = printed[..at] + added + printed[min(at + rng.below(4), printed.size)..]
  }

  printed
}

// Each text is made of new words, chants, and copies of any text so far, its own included.
fn copied_texts(edit rng: random.Rng) -> Corpus {
  vocabulary = [2, 3, 5, 30][rng.below(4)]
  var texts = List<List<Int>>()
  for number in 0..1 + rng.below(4) {
    texts.push([rng.below(vocabulary)])
    for _ in 0..1 + rng.below(2) {
      fresh = List.filled_by(25, _ => Int(rng.below(vocabulary)))
      period = 1 + rng.below(4)
      piece = match rng.below(if number == 0 { 3 } else { 8 }) {
        0 => fresh
        1 => List.filled_by(25, at => fresh[at % period])
        else => copy texts[rng.below(texts.size)].last_items(20 + rng.below(20))
      }

      texts[number].append(misprinted(piece, vocabulary, edit rng))
    }
  }

  corpus_of_bodies(texts.map(words => words.map(word => "k{word}").join(" ")))
}

test "finds what following every reprint to its end finds, in copies of copies" (seed: u64) {
  var rng = random.new(seed)
  texts = copied_texts(edit rng)
  length = each(2, 4, 6, 10)
  expect find(texts, Variants.empty(), length).origins == slow_origins(texts, length)
}

// Which words count, and for whom, goes by their origins alone.
test "adding a text after all the others changes no earlier word's origin" (seed: u64) {
  var rng = random.new(seed)
  documents = copied_texts(edit rng).documents
  length = each(2, 4, 6, 10)
  var before = List<Size>()
  for count in 1..=documents.size {
    after = find(Corpus(documents[..count]), Variants.empty(), length).origins
    expect after[..before.size] == before
    before = after
  }
}

// A scan drops and adds up to two words, and then gets three or more right.
data Misreading { dropped: u8, added: u8, right: u8 }
type Misreadings = List<Misreading> where it.size <= 8
data Scan { before: Misreadings, after: Misreadings }
type Scans = List<Scan> where it.size <= 3

test "however an article is misread, each of its words counts once, and so does each misprint" (
  scans: Scans,
) {
  article = List.filled_by(210, at => "kupu{at}")
  var bodies: List<Text> = [article.join(" ")]
  for number, scan in scans {
    unbroken = Misreading { dropped: 0, added: 0, right: usual_passage_length - 3 }
    var words = List<Text>(), done = 0
    for slip in scan.before + [unbroken] + scan.after {
      for _ in 0..slip.added % 3 { words.push("hapa{number}x{words.size}") }
      start = done + slip.dropped % 3
      done = start + 3 + slip.right % 8
      words.extend(article[start..done])
    }

    bodies.push(words.join(" "))
  }

  // No two words of the article are alike, and nor are any two misprints.
  texts = corpus_of_bodies(bodies)
  for at, origin in find(texts, Variants.empty(), usual_passage_length).origins {
    expect texts.words.find(texts.words[at]) == origin
  }
}

fn first_printings_in(bodies: [Text]) -> Int {
  texts = corpus_of_bodies(bodies)
  copies = find(texts, Variants.empty(), usual_passage_length)
  texts.words.size - copies.reprinted_in(texts.whole())
}

test "a book with a slip in each line is followed quickly" {
  lines = List.filled_by(30_000, at => "h k m {at} n p r {at} t w ")

  // A doubled word starts the next run too, so that run is entered after its start.
  (misread, new_words) = each(("w ng", lines.size - 1), ("w w", 0))
  book = lines.join("")
  again = book.replace("w h", "{misread} h")
  expect first_printings_in([book, again]) == 10 * lines.size + new_words
}

test "a book that keeps a reprint's slips and adds its own is followed quickly" {
  lines = List.filled_by(20_000, at => "{at} h k {at} m n p r {at} t w e i {at} o u ")
  book = lines.join("")
  again = book.replace(" m ", " ng ")
  expect first_printings_in([book, again, again.replace(" u ", " wh ")]) == 18 * lines.size
}

test "a long chant with a slip is followed quickly" {
  half = "hei ha ".repeat(100_000)
  expect first_printings_in(["{half} hī {half}", half]) == 3
}

test "so is one whose lines were printed before, each with words of its own" {
  (line, turned) = ("hei ha ".repeat(5), "ha hei ".repeat(5))
  chant = "hei ha ".repeat(100_000)
  expect first_printings_in([line, chant]) == 10
  expect first_printings_in(["ae {line} hī", "e {turned} hū", "{chant} aue {chant}"]) == 25
}
