// These tests run the real main on a fake terminal. Time is simulated, so waiting takes no time.
import sockets { FakeSignals }
import system { FakeDisk, FakeEnv, FakeLog, FakeStdin, FakeStdout }
import unix { FakeTerminal }

fn disk_with_texts() -> FakeDisk {
  var disk = FakeDisk.new()
  disk.files["texts/a.txt"] = copy "date: 1863\n\nHe korero mo te wenua.".bytes
  disk.files["texts/new/b.TXT"] = copy "date: 1999\n\nHe kōrero mō te whenua.".bytes
  disk.files["texts/._a.txt"] = [0xff]
  disk.files["texts/scan.png"] = [0xff]
  disk
}

with Env = FakeEnv { vars: Map(), arguments: ["texts", "whenua"] },
  Fs, Disk, FileInfo, FileControl = disk_with_texts(),
  Log = FakeLog.new(),
  Signals = FakeSignals.new(),
  Stdin = FakeStdin { input: [], stays_open: true },
  Stdout, Console = FakeStdout.new(),
  Terminal = FakeTerminal.new()

test "q quits, and the terminal is put back" {
  // If the q were lost, the program would rightly keep running.
  run_as_written()
  Stdin.after(2s, each("q", "wq", "lq"))
  expect main() == 0 and Terminal.mode is :normal
  expect Stdout.out.contains("186") and Stdout.out.contains("199")
}

test "Ctrl-C isn't a success" {
  run_as_written()
  Stdin.after(1s, "\x03")
  expect main() == 130
}

test "the terminal is put back after SIGTERM" {
  run_as_written()  // If the signal were lost, the program would rightly keep running.
  Signals.after(1s, :term)
  _ = main()
  expect Terminal.mode is :normal and Signals.exit_signal == :term
}

test "it says so if there's no terminal" {
  Terminal.attached = false
  expect main() == 1 and Log.lines.any(line => line.contains("can't use the terminal"))
}

test "every faulty text is named, and the viewer doesn't start" {
  run_as_written()
  Fs.files["texts/c.txt"] = copy "date: soon\n\nAe".bytes
  Fs.files["texts/d.txt"] = [0xff]
  expect main() == 1 and Stdout.out.is_empty() and Log.lines.size == 2
  expect Log.lines[0].contains(`c.txt: "soon" isn't a date`)
  expect Log.lines[1].contains("d.txt") and Log.lines[1].contains("UTF-8")
}

test "a folder that's missing or has no texts is refused" {
  run_as_written()
  Fs.files["scans/a.png"] = []
  (folder, message) = each(("scans", "has no .txt files"), ("nowhere", "no such file"))
  Env.arguments = [folder]
  expect main() == 1 and Log.lines[0].contains(message)
}

test "the table of variants is used" {
  run_as_written()
  Fs.files["table.csv"] = copy "whenua,wenua".bytes
  Env.arguments = ["texts", "whenua", "--variants", "table.csv"]
  Stdin.after(1s, "q")
  expect main() == 0 and Stdout.out.contains("wenua 1")
}

test "a faulty table is refused, with its line" {
  run_as_written()
  (row, fault) = each(("te reo", `"te reo" isn't one word`), (`"reo`, "a quote isn't closed"))
  Fs.files["table.csv"] = "a,aa\n{row}".into_bytes()
  Env.arguments = ["texts", "--variants", "table.csv"]
  expect main() == 1 and Log.lines[0] == "kupu: table.csv: {fault}, on line 2"
}

test "a phrase is refused as the word" {
  run_as_written()
  Env.arguments = ["texts", "te reo"]
  expect main() == 2
}

test "the word may end in a star" {
  run_as_written()
  Env.arguments = ["texts", each("kōre*", "ko_re*")]
  Stdin.after(1s, "q")
  expect main() == 0
  for shown in ["kōre*", "kōrero 1", "korero 1"] { expect Stdout.out.contains(shown) }
}

test "a star anywhere else is refused" {
  run_as_written()
  Env.arguments = ["texts", each("*", "*tia", "kō*rero", "kōrero**", "kōrero *")]
  expect main() == 2
}

test "--reprint-words sets how long a reprint has to be" {
  run_as_written()
  (length, is_reprint) = each(("4", true), ("5", false))
  Env.arguments = ["texts", "korero", "--reprint-words", length]
  Stdin.after(1s, "q")
  expect main() == 0 and Stdout.out.contains("░") == is_reprint
}

test "a reprint takes ten words, unless that's changed" {
  run_as_written()
  (passage, is_reprint) = each(("h k m n p r t w ng", false), ("h k m n p r t w ng wh", true))
  Fs.files["texts/c.txt"] = "date: 1870\n\nAe {passage}".into_bytes()
  Fs.files["texts/d.txt"] = "date: 1871\n\nKāo {passage}".into_bytes()
  Stdin.after(1s, "q")
  expect main() == 0 and Stdout.out.contains("░") == is_reprint
}
