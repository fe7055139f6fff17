import ./fixtures { one_text }
import ./lookup { Lookup }
import ./screens { Viewer, panel_row, spellings_line }

fn compared(rows: Str, wanted: Str, found: Str) -> Match? {
  variants = Variants.parse(rows)
  variants.compare(variants.query(Spelling.of(wanted)), Spelling.of(found))
}

test "with no table, only the same spelling is exact" {
  expect compared("", "kēkē", "KĒKĒ") == :exact
  expect compared("", "kēkē", each("keke", "kekē", "keekee", "këkë")) == :loose
  expect compared("", "kēkē", "kākā") is none
}

test "the table, the lookup and the text may each have any kind of apostrophe" {
  forms = ["w'enua", "w’enua", "w‘enua", "wʼenua"]
  wanted = Lookup.parse(each(forms))?.word else panic("it's one word")
  expect compared("whenua,{each(forms)}", wanted, each(forms[..] + ["whenua"])) == :exact
}

test "a row makes its spellings exact, from any of them" {
  expect compared("kēkē,keekee", "kēkē", "keekee") == :exact
  expect compared("\u{feff}whenua\t wenua\t\r\n\r\nwhenua\thenua", "henua", "wenua") == :exact
}

test "a row for a vowel applies to every word" {
  rows = each("ā,aa,ä,a", "ā,ä\nā,aa")
  expect compared(rows, "kākā", each("kaakaa", "käkä", "kaakā")) == :exact
  expect compared(rows, "whakaāhua", "whakaaahua") == :exact
  expect compared(rows, "kākā", each("kaka", "kâkâ")) == :loose
  expect compared(rows, "kēkē", "keekee") == :loose
}

test "ways of writing a long vowel stay loose unless their rows are linked" {
  rows = each("ā,ä\naa,â", "ā,a\naa,a", "ā\naa")
  expect compared(rows, "kā", "kaa") == :loose and compared(rows, "kaa", "kā") == :loose
}

test "rows for a vowel are linked if they share a way of writing it long" {
  expect compared("ā,ä\naa,â", "kā", "kä") == :exact
  expect compared("ā,ä\naa,â", "kaa", "kâ") == :exact
  expect compared(each("ā,aa\nä,aa", "ā,á\nä,â\nâ,á"), "kā", "kä") == :exact
}

test "a listed spelling with other vowel lengths stays loose" {
  expect compared("kēkē,keke", "kēkē", "keke") == :loose
  expect compared("whānau,wanau", "whānau", "wanau") == :loose
}

test "rows for vowels and rows for words combine" {
  rows = "ā,aa\nwhānau,wānau"
  expect compared(rows, "whaanau", "waanau") == :exact
  expect compared(rows, "whānau", "wanau") == :loose
  expect compared(rows, "whanau", "wanau") == :loose
}

test "a vowel's spellings still apply if another form of that word is listed" {
  expect compared(each("ō,oo\nō,wō", "ō,oo,õ"), "kōrero", "koorero") == :exact
  expect compared("ō,oo\nō,wō", "oo", "wō") == :exact
  expect compared("ō,oo\nō,wō", "ōna", "wōna") is none
}

test "a row with two vowels doesn't equate them in other words" {
  expect compared("ā,ō", "ā", "ō") == :exact
  expect compared("ā,ō\ntāku,toku", "tāku", "tōku") == :loose
}

test "two words that share a spelling don't match each other" {
  expect compared("whai,wai\nvai,wai", "whai", "vai") is none
}

test "a cell that isn't one word is refused" {
  expect Variants.parse("ā,aa\nkōrero,te reo") fails NotAWord { line: 2, cell: "te reo" }
  expect Variants.parse("whenua,wenua*") fails NotAWord { line: 1, cell: "wenua*" }
}

test "an invisible character in a cell or a lookup is ignored" {
  word = each("\u{200e}wenua", "we\u{200b}nua", "wenua \u{2060}")
  expect compared("whenua,{word}", "whenua", "wenua") == :exact
  expect Lookup.parse(word) == Lookup { word: "wenua" }
}

const some_words = ["ā", "aa", "ä", "a", "kā", "kaa", "kä", "ka", "ngā", "nga", "ngaa"]

fn some_word(choice: u8) -> Str { some_words[choice % some_words.size] }

test "two words match the same way, whichever is looked up" (pairs: List<(u8, u8)>, a: u8, b: u8) {
  rows = pairs.map(pair => "{some_word(pair.0)},{some_word(pair.1)}").join("\n")
  expect compared(rows, some_word(a), some_word(b)) == compared(rows, some_word(b), some_word(a))
}

fn table_of(rows: [List<u8>]) -> Text {
  rows.map(row => row.map(choice => some_word(choice)).join(",")).join("\n")
}

type Row = List<u8> where it.size <= 4
type Rows = List<Row> where it.size <= 5

test "listing one more spelling never loses a match, or makes an exact one loose" (rows: Rows) {
  var listed = List<List<u8>>(), before = Variants.empty()
  for row in rows {
    listed.push([])
    for cell in row {
      listed[listed.size - 1].push(cell)
      after = Variants.parse(table_of(listed))
      expect_matches_kept(before, after)
      before = after
    }
  }
}

fn expect_matches_kept(before: Variants, after: Variants) {
  words = some_words[..].map(word => Spelling.of(word))
  for wanted in words {
    for found in words {
      was = before.compare(before.query(wanted), found) else continue
      expect after.compare(after.query(wanted), found) is some(now)
        and (now == was or now is :exact)
    }
  }
}

fn starred(rows: Str, wanted: Str, found: Str) -> Match? {
  variants = Variants.parse(rows)
  variants.compare_starts(variants.query(Spelling.of(wanted)), Spelling.of(found))
}

test "a word's start is judged with the table, whatever its ending" {
  rows = "ō,oo\nwhenua,wenua"
  expect starred(rows, "kōrero", each("kōrero", "KOOREROTIA", "kōrerotāia", "kōrero1")) == :exact
  expect starred(rows, "kōrero", each("korero", "korerotia", "körerotia", "kōrērotia")) == :loose
  expect starred(rows, "kōrero", each("kaikōrero", "kōrer")) is none
  expect starred("", "kōrero", "koorerotia") == :loose
  expect starred(rows, "whenua", "wenuatanga") == :exact
  expect starred(rows, each("when", "whenuatanga"), "wenuatanga") is none
}

test "half of a long vowel is never an exact start, however the vowel is written" {
  rows = each("", "ā,aa", "ā,aa,a")
  expect starred(rows, "ka", each("kā", "kaa", "kāinga", "kaainga")) == :loose
  expect starred(rows, "whaka", each("whakaaro", "whakaāhua", "whakaãhua")) == :loose
  expect starred(rows, each("kā", "kaa"), each("kainga", "kāa", "kaaahu")) == :loose
  expect starred(rows, "whakaa", "whakaaro") == :exact
}

test "an exact start wins over a loose one, whichever is longer" {
  rows = each("ngāti,ngāt", "ngāt,ngāti")
  expect starred(rows, each("ngāti", "ngāt"), "ngātīa") == :exact
  expect starred("ngāt,ngaati", each("ngāt", "ngaati"), "ngaatia") == :exact
}

test "a start that ends in ʼ finds each kind of apostrophe" {
  expect starred("", "wʼ", each("wʼ", "w'enua", "w’enua", "w‘enua", "wʼenua")) == :exact
  expect starred("", "wʼ", "wenua") is none
}

// Tries each start as a whole word. One that stops inside a run of a's has ignored a vowel's
// length.
fn slowly_starred(rows: Str, wanted: Str, found: Str) -> Match? {
  var kinds = List<Match>(), start = ""
  letters = found.char_list()
  for at, letter in letters {
    start.push_char(letter)
    kind = compared(rows, wanted, start) else continue
    splits_vowel = letters[at..] is ['a' | 'ā' | 'ä', 'a' | 'ā' | 'ä', ..]
    kinds.push(if splits_vowel { :loose } else { kind })
  }

  if kinds.has(:exact) { :exact } else { kinds.first() }
}

test "the best start is found, and is no worse a match than the whole word" (rows: Rows, end: Row) {
  table = table_of(rows) + each("", "\nkā,k,kāka")
  ending = end.map(choice => some_word(choice)).join("")
  for wanted in some_words {
    for start in some_words {
      (found, whole) = (start + ending, compared(table, wanted, start + ending))
      kind = starred(table, wanted, found)
      expect kind == slowly_starred(table, wanted, found)
      expect whole is none or kind == whole or kind == :exact
    }
  }
}

// Returns every list of up to four vowels, as the beats in each.
fn all_lengths() -> List<List<Int>> {
  var lists: List<List<Int>> = [[]]
  for _ in 0..4 {
    lists = [[]] + lists.flat_map(list => [1, 2, 3].map(beats => list + [beats]))
  }

  lists
}

// Returns what's left after each way of leaving out short vowels, or none.
fn shortenings(lengths: [Int]) -> List<List<Int>> {
  var ways: List<List<Int>> = [[]]
  for beats in lengths {
    kept = ways.map(way => way + [beats])
    ways = if beats == 1 { ways + kept } else { kept }
  }

  ways
}

test "listed spellings are exact just if leaving short vowels out of one gives the other's" {
  ways = each(["a", "ā", "aā"], ["a", "aa", "aaa"])
  for own in all_lengths() {
    for other in all_lengths() {
      wanted = "h" + own.map(beats => ["ko", "kō", "koō"][beats - 1]).join("")
      found = "w" + other.map(beats => "k{ways[beats - 1]}").join("")
      agree = shortenings(own).has(other) or shortenings(other).has(own)
      kind: Match = if agree { :exact } else { :loose }
      expect compared("{wanted},{found}", wanted, found) == kind
      expect starred("{wanted},{found}", wanted, "{found}tāia") == kind
    }
  }
}

fn listed_spellings_for(word: Str) -> Text {
  texts = one_text("ināianei nāianei naaianei naianei kuīni kwīnitanga kēke kekē")
  table = "ā,aa\nināianei,nāianei,naianei\nkuīni,kwīni\nkēke,kekē"
  spellings_line(Viewer(texts, table).after("{word}\r"))
}

test "a listed spelling is exact though it drops a short vowel before a long one" {
  expect listed_spellings_for(each("ināianei", "nāianei") + each("", "*"))
    == "exact: ināianei 1 · nāianei 1 · naaianei 1   loose: naianei 1"
  expect listed_spellings_for(each("kuīni*", "kwīni*")) == "exact: kuīni 1 · kwīnitanga 1"
}

test "a listed spelling is loose if another of its vowels is the long one" {
  expect listed_spellings_for(each("kēke", "kēke*")) == "exact: kēke 1   loose: kekē 1"
}

test "five marks show length, and the table can't add another" {
  texts = one_text("kōrero körero kôrero kórero kòrero kõrero")
  shown = Viewer(texts, "ō,ö,õ").after("kōrero\r")
  expect spellings_line(shown)
    == "exact: kōrero 1 · körero 1   loose: kôrero 1 · kórero 1 · kòrero 1"
  expect panel_row(shown, :found) == "found 2 3 5"
}
