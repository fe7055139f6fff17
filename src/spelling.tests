test "capitals, encodings and soft hyphens don't change a spelling" {
  expect Spelling.of(each("KŌRERO", "ko\u{304}rero", "kō\u{ad}rero")) == Spelling.of("kōrero")
  expect Spelling.of("w’enua") == Spelling.of("w'enua")
}

test "‘ and ʼ are kept unless they're between letters, and ¬ unless it ends a line" {
  word = each("ʼae", "aeʼ", "ʼʼaeʼʼ", "te ‘rangi", "te¬rangi")
  expect Spelling.of(word).text == word
}

test "it matters which vowel is long, and how long" {
  expect Spelling.of("kēke").beats == [2, 1]
  expect Spelling.of("kekē").beats == [1, 2]
  expect Spelling.of(each("whakaāhua", "whakaaahua")).beats == [1, 3, 1, 1]
}

test "marked and doubled vowels are equally long, and plain ones are short" (
  syllables: List<(u8, Bool)>,
) {
  mark = each("\u{304}", "\u{308}", "\u{302}", "\u{301}", "\u{300}")
  var marked = "", doubled = "", plain = ""
  for (choice, is_long) in syllables {
    vowel = ["a", "e", "i", "o", "u"][choice % 5]
    plain.add("k{vowel}")
    marked.add(if is_long { "k{vowel}{mark}" } else { "k{vowel}" })
    doubled.add(if is_long { "k{vowel}{vowel}" } else { "k{vowel}" })
  }

  expect Spelling.of(marked).plain == plain and Spelling.of(doubled).plain == plain
  expect Spelling.of(marked).beats == Spelling.of(doubled).beats
  expect Spelling.of(marked).beats == syllables.map(((_, is_long)) => if is_long { 2 } else { 1 })
  expect Spelling.of(plain).beats == List.filled(syllables.size, 1)
}

test "a word's start is spelled as it would be by itself, and keeps all of its last vowel" {
  (word, start) = each(
    ("KOOREROTIA", "koorero"),
    ("kōrero-\ntanga", "kōrero"),
    ("kaikōrero", "kai"),
    ("kōrero", "kōrero"),
    ("ka\u{304}inga", "kā"),
    ("kaainga", "kaa"),
    ("whakaāhua", "whakaā"),
    ("piña", "piñ"),
    ("w’enua", "w"),
    ("w’enua", "wʼ"),
    ("w’enua", "w'e"),
  )
  expect Spelling.of(word).start(Spelling.of(start).plain) == Spelling.of(start)
}

test "a word doesn't start with its middle, with a longer word, or with a letter less its accent" {
  (word, plain) =
    each(("kaikōrero", "korero"), ("kōrero", "korerotia"), ("piña", "pin"), ("ng\u{303}a", "ng"))
  expect Spelling.of(word).start(plain) is none
}
