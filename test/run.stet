// Types into the built program, PROGRAM, on a terminal of its own, and checks what it draws.
import exec
import io
import net
import random
import settings
import tasks
import extra/tui

// Plays the program's output on `screen`, which is a terminal emulator, until that shows `text`.
fn wait_for(terminal: net.Conn, edit screen: tui.Pane, text: Str) {
  while not screen.frame(0).text().contains(text) {
    output = tasks.limit_waits(60s, () => terminal.next()) catch _ { none }
    _ = screen.push(output else panic("it didn't show {text}, but {screen.frame(0).text()}"))
  }
}

// Writes two million words. Each text has korero once, and every tenth reprints the one before.
fn write_texts() {
  io.make_folders("texts")
  var rng = random.new(1), body = ""
  for number in 0..2000 {
    if number % 10 != 9 {
      filler = List.filled_by(1000, _ => "kupu{rng.below(20_000)}")
      body = "He korero tenei. " + filler.chunks(20).map(sentence => sentence.join(" ")).join(". ")
    }

    header = "date: {1820 + number / 10}\nwriter: {number % 37}"
    io.save("texts/{number.zero_pad(4)}.txt", "{header}\n\n{body}", durable: false)
  }
}

fn main() {
  program = settings.program("PROGRAM") else panic("PROGRAM isn't set")
  options = exec.Start {
    input: :terminal,
    output: :terminal,
    rows: 24,
    columns: 80,
    input_permit: exec.any_input(),
  }

  write_texts()
  :started(child) = exec.start("{program} texts korero", options) else panic("it didn't start")
  terminal = Exec.stream(child, :input) else panic("it has no terminal")
  var screen = tui.Pane.new(80, 24, 0)
  for text in ["korero 2,000", "texts, of 1,800", "widespread"] {
    wait_for(terminal, edit screen, text)
  }

  terminal.add("\r\r".bytes)
  wait_for(terminal, edit screen, "He korero tenei.")
  terminal.add("q".bytes)

  // Read to the end, since it can't end while the terminal's buffer is full.
  while tasks.limit_waits(10s, () => terminal.next()) is not none {}
  if not exec.wait_for_end(child) is :exited(0) { panic("it didn't end cleanly") }
}
