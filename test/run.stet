// Types into the built program, PROGRAM, on a terminal of its own, and checks what it draws.
import exec
import io
import net
import random
import settings
import tasks
import extra/tui

// Plays the program's output on `screen`, which is a terminal emulator, until that shows `text`.
fn wait_for(terminal: net.Conn, edit screen: tui.Pane, text: Str) {
  while not screen.frame(0).text().words().list().join(" ").contains(text) {
    output = tasks.limit_waits(60s, () => terminal.next()) catch _ { none }
    _ = screen.push(output else panic("it didn't show {text}, but {screen.frame(0).text()}"))
  }
}

// Writes two million words. Each text has korero once, and every tenth reprints the one before.
fn write_texts() {
  io.make_folders("texts")
  var rng = random.new(1), body = ""
  for number in 0..2000 {
    if number % 10 != 9 {
      filler = List.filled_by(1000, _ => "kupu{rng.below(20_000)}")
      body = "He korero tenei. " + filler.chunks(20).map(sentence => sentence.join(" ")).join(". ")
    }

    header = "date: {1820 + number / 10}\nwriter: {number % 37}"
    io.save("texts/{number.zero_pad(4)}.txt", "{header}\n\n{body}", durable: false)
  }
}

// Changes, doubles or drops one word in twenty.
fn misread(words: [Text], edit rng: random.Rng) -> Text {
  lines = words.chunks(20).map(line => {
    slip: List<Text> = ["hapa{rng.below(1000)}", "{line[19]} {line[19]}", ""]
    "{line[..19].join(" ")} {slip[rng.below(slip.size)]}"
  })

  lines.join(". ")
}

// Writes ten million words: a book twice and a notice a thousand times, with slips in each reprint.
// Both have korero once, just after their last slip.
fn write_reprints() {
  io.make_folders("reprints")
  var rng = random.new(1)
  for (name, size, printings) in [("book", 4_500_000, 2), ("notice", 1000, 1000)] {
    words = List.filled_by(size, _ => "kupu{rng.below(20_000)}")
    for number in 0..printings {
      body = if number == 0 {
        words.chunks(20).map(line => line.join(" ")).join(". ")
      } else {
        misread(words, edit rng)
      }

      text = "date: 1860\nwriter: {name} {number}\n\n{body}. He korero tenei."
      io.save("reprints/{name}{number.zero_pad(4)}.txt", text, durable: false)
    }
  }
}

// Writes ten million words by two writers, with te as every tenth. Half are in one text that has no
// full stops.
fn write_common_word() {
  io.make_folders("common")
  var rng = random.new(1)
  for number in 0..=2000 {
    (writer, phrases, gap) = if number == 0 { ("Hēmi", 500_000, " ") } else { ("Mere", 250, ". ") }
    body =
      List.filled_by(phrases, _ => "te " + List.filled_by(9, _ => "k{rng.below(20_000)}").join(" "))
    text = "date: {1820 + number / 20}\nwriter: {writer}\n\n{body.join(gap)}"
    io.save("common/{number.zero_pad(4)}.txt", text, durable: false)
  }
}

// A key should take half a second at most. This allows for a slow or busy machine.
const key_time_limit = 5s

// Looks up korero, and waits for each of `panel`. Then it types each step's keys, and waits for its
// text.
fn look_up(folder: Str, panel: [Str], steps: [(Str, Str)]) {
  program = settings.program("PROGRAM") else panic("PROGRAM isn't set")
  options = exec.Start {
    input: :terminal,
    output: :terminal,
    rows: 24,
    columns: 80,
    input_permit: exec.any_input(),
  }

  :started(child) = exec.start("{program} {exec.any_argument(folder)} korero", options)
    else panic("it didn't start")
  terminal = Exec.stream(child, :input) else panic("it has no terminal")
  var screen = tui.Pane.new(80, 24, 0)
  for text in panel { wait_for(terminal, edit screen, text) }

  for (keys, text) in steps {
    start = Clock.monotonic()
    terminal.add(keys.bytes)
    wait_for(terminal, edit screen, text)
    if Clock.monotonic() - start > key_time_limit { panic("it was slow to show {text}") }
  }

  terminal.add("q".bytes)

  // Read to the end, since it can't end while the terminal's buffer is full.
  while tasks.limit_waits(10s, () => terminal.next()) is not none {}
  if not exec.wait_for_end(child) is :exited(0) { panic("it didn't end cleanly") }
}

fn main() {
  to_sentence = [("\r\r", "He korero tenei.")]
  write_texts()
  look_up("texts", ["korero 2,000", "texts, of 1,800", "widespread"], to_sentence)

  write_reprints()
  look_up("reprints", ["found 1,002 0 1,002", "without reprints 2 0 2"], to_sentence)

  write_common_word()
  look_up(
    "common",
    ["found 0 0 0"],
    [
      ("/t*\r", "t* All texts exact: te 1,000,000"),
      ("/k2*\r", "k2* All texts exact: k2"),  // This gathers over a thousand spellings.
      ("/te\r", "without reprints 1,000,000 0 1,000,000"),
      ("w", "Hēmi 5,000,000 │"),
      ("", "500,000 0 100,000 │"),
      ("x", "without reprints 500,000 0 500,000"),
      ("\r\x1b[F", "Lines of Hēmi 500,000 lines"),
      ("l", "aren't set aside 500,000 lines"),
      ("X", "1,000,000 lines, exact and loose"),
      ("v", "1,000,000 lines, exact only"),
      ("\x1b[F\r", "2000.txt › sentence"),
    ],
  )
}
