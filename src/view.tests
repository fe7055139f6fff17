import ./keyboard { backspace, down, end_key, escape, left, right, up }
import ./screens { hints_line, three_texts }

test "it starts by asking for a word, and counts each spelling that it finds" {
  expect three_texts(first_keys: "").after("").contains("Look up a word")
  expect three_texts(first_keys: "")
    .after(each("kōrero\r", " KO_RERO \r"))
    .contains("exact: kōrero 2 · koorero 1   loose: korero 1")
}

test "it says why there's nothing to show" {
  expect three_texts(first_keys: "").after(escape).contains("Press / to look up a word.")
  expect three_texts(first_keys: "").after(each("\r", "te reo\r")).contains("Type one word")
  expect three_texts(first_keys: "").after("quin\r").contains("“quin” isn't in the collection.")
  expect three_texts().after("\r/roa\r").contains("“roa” isn't in this view.")
}

test "Enter zooms from decades to documents to sentences, and Esc zooms back" {
  expect three_texts().after("").contains("1860s") and three_texts().after("").contains("1990s")
  expect three_texts().after("\r").contains("Mere")
    and not three_texts().after("\r").contains("Hone")
  expect three_texts().after("\r\r").contains("Ae.")
  expect three_texts().after("\r\r\r").contains("Tena te korero pai.")
  expect three_texts().after("\r\r\r").contains("All texts › 1860s › text 2 › sentence")
  expect not three_texts().after("\r\r\r").contains("Ae.")
  expect three_texts().after("\r\r\r{backspace}-{escape}") == three_texts().after("")
}

test "the arrows and n move to another decade" {
  expect three_texts()
    .after(each("{down}\r", "{right}\r", "n\r", "\rn"))
    .contains("All texts › 1990s")
}

test "a jump that finds nothing says so, until the next key" {
  expect three_texts().after("nn").contains("There's no later match.")
  expect three_texts().after("nvN").contains("There's no earlier exact match.")
  expect not three_texts().after("nn\r").contains("There's no")
}

test "the help fits the screen, and closes" {
  for line in help_text.lines() { expect three_texts().after("?").contains(line) }
  expect three_texts().after("?{escape}") == three_texts().after("")
}

test "the help on the lists can be read from each of them, and so can the key hints" {
  keys = each("", "w", "l", "wx\r")
  expect hints_line(three_texts().after(keys)).contains("? help")
  expect not hints_line(three_texts().after(keys)).contains("…")
  for line in help_text.lines() { expect three_texts().after("{keys}?").contains(line) }
  for topic in ["list the writers", "the lines", "set a writer aside", "every writer back"] {
    expect help_text.contains(topic)
  }
}

test "the help says that a favorite allows the other writers one more use" {
  expect three_texts().after("?").contains("even if the others had one more use")
}

const some_keys = [
  "\r",
  "-",
  "n",
  "N",
  "v",
  "/",
  "?",
  "te",
  "\t",
  up,
  down,
  right,
  left,
  end_key,
  "w",
  "l",
  "x",
  "X",
]

test "no keys or screen size cause a panic" (choices: List<u8>, columns: u8, rows: u8) {
  typed = choices.map(choice => some_keys[choice % some_keys.size]).join("")
  _ = three_texts(first_keys: "").after("korero\r{typed}", (columns, rows))
}
