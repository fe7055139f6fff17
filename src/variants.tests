fn compared(rows: Str, wanted: Str, found: Str) -> Match? {
  variants = Variants.parse(rows)
  variants.compare(variants.query(Spelling.of(wanted)), Spelling.of(found))
}

test "with no table, only the same spelling is exact" {
  expect compared("", "kēkē", "KĒKĒ") == :exact
  expect compared("", "kēkē", each("keke", "kekē", "keekee", "këkë")) == :loose
  expect compared("", "kēkē", "kākā") is none
}

test "the table, the lookup and the text may each have any kind of apostrophe" {
  forms = ["w'enua", "w’enua", "w‘enua", "wʼenua"]
  wanted = prose.typed_word(each(forms)) else panic("it's one word")
  expect compared("whenua,{each(forms)}", wanted, each(forms[..] + ["whenua"])) == :exact
}

test "a row makes its spellings exact, from any of them" {
  expect compared("kēkē,keekee", "kēkē", "keekee") == :exact
  expect compared("\u{feff}whenua\t wenua\t\r\n\r\nwhenua\thenua", "henua", "wenua") == :exact
}

test "a row for a vowel applies to every word" {
  rows = each("ā,aa,ä,a", "ā,ä\nā,aa")
  expect compared(rows, "kākā", each("kaakaa", "käkä", "kaakā")) == :exact
  expect compared(rows, "whakaāhua", "whakaaahua") == :exact
  expect compared(rows, "kākā", each("kaka", "kâkâ")) == :loose
  expect compared(rows, "kēkē", "keekee") == :loose
}

test "ways of writing a long vowel stay loose unless their rows are linked" {
  rows = each("ā,ä\naa,â", "ā,a\naa,a", "ā\naa")
  expect compared(rows, "kā", "kaa") == :loose and compared(rows, "kaa", "kā") == :loose
}

test "rows for a vowel are linked if they share a way of writing it long" {
  expect compared("ā,ä\naa,â", "kā", "kä") == :exact
  expect compared("ā,ä\naa,â", "kaa", "kâ") == :exact
  expect compared(each("ā,aa\nä,aa", "ā,á\nä,â\nâ,á"), "kā", "kä") == :exact
}

test "a listed spelling with other vowel lengths stays loose" {
  expect compared("kēkē,keke", "kēkē", "keke") == :loose
  expect compared("whānau,wanau", "whānau", "wanau") == :loose
}

test "rows for vowels and rows for words combine" {
  rows = "ā,aa\nwhānau,wānau"
  expect compared(rows, "whaanau", "waanau") == :exact
  expect compared(rows, "whānau", "wanau") == :loose
  expect compared(rows, "whanau", "wanau") == :loose
}

test "a vowel's spellings still apply if another form of that word is listed" {
  expect compared(each("ō,oo\nō,wō", "ō,oo,õ"), "kōrero", "koorero") == :exact
  expect compared("ō,oo\nō,wō", "oo", "wō") == :exact
  expect compared("ō,oo\nō,wō", "ōna", "wōna") is none
}

test "a row with two vowels doesn't equate them in other words" {
  expect compared("ā,ō", "ā", "ō") == :exact
  expect compared("ā,ō\ntāku,toku", "tāku", "tōku") == :loose
}

test "two words that share a spelling don't match each other" {
  expect compared("whai,wai\nvai,wai", "whai", "vai") is none
}

test "a cell that isn't one word is refused" {
  expect Variants.parse("ā,aa\nkōrero,te reo") fails NotAWord { line: 2, cell: "te reo" }
}

test "an invisible character in a cell or a lookup is ignored" {
  word = each("\u{200e}wenua", "we\u{200b}nua", "wenua \u{2060}")
  expect compared("whenua,{word}", "whenua", "wenua") == :exact
  expect prose.typed_word(word) == "wenua"
}

const some_words = ["ā", "aa", "ä", "a", "kā", "kaa", "kä", "ka", "ngā", "nga", "ngaa"]

fn some_word(choice: u8) -> Str { some_words[choice % some_words.size] }

test "two words match the same way, whichever is looked up" (pairs: List<(u8, u8)>, a: u8, b: u8) {
  rows = pairs.map(pair => "{some_word(pair.0)},{some_word(pair.1)}").join("\n")
  expect compared(rows, some_word(a), some_word(b)) == compared(rows, some_word(b), some_word(a))
}

fn table_of(rows: [List<u8>]) -> Text {
  rows.map(row => row.map(choice => some_word(choice)).join(",")).join("\n")
}

type Row = List<u8> where it.size <= 4
type Rows = List<Row> where it.size <= 5

test "listing one more spelling never loses a match, or makes an exact one loose" (rows: Rows) {
  var listed = List<List<u8>>(), before = Variants.empty()
  for row in rows {
    listed.push([])
    for cell in row {
      listed[listed.size - 1].push(cell)
      after = Variants.parse(table_of(listed))
      expect_matches_kept(before, after)
      before = after
    }
  }
}

fn expect_matches_kept(before: Variants, after: Variants) {
  words = some_words[..].map(word => Spelling.of(word))
  for wanted in words {
    for found in words {
      was = before.compare(before.query(wanted), found) else continue
      expect after.compare(after.query(wanted), found) is some(now)
        and (now == was or now is :exact)
    }
  }
}
