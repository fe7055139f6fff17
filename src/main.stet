// kupu FOLDER [WORD] [--variants FILE] [--reprint-words N]
//
// Loads a collection of dated texts, and shows it on the terminal until the user quits.
import cli
import io
import screen_io { ScreenIo }
import system
import terminal
import extra/term_ui as ui
import ./app { App }
import ./corpus { Corpus }
import ./load
import ./lookup { Lookup }
import ./reprint_finder
import ./variants { Variants }
import ./view

// Shows where a word occurs in a collection of dated texts, and how widely it's used.
data Options {
  folder: cli.File,     // the folder of .txt files
  word: Text?,          // the word to start with, which may end in *
  variants: cli.File?,  // a CSV table, with a row for each word's spellings
  // N words in a row make a reprint
  reprint_words: reprint_finder.PassageLength = reprint_finder.usual_passage_length,
}

Options is cli.Cli { folder as "FOLDER", word as "WORD" }

// How long the program has to finish after a signal such as SIGTERM.
const time_to_stop = 5s

// Takes over the terminal, runs the view until it ends, and then puts the terminal back.
fn run_on_screen(take state: view.Screen) -> ui.Ending {
  (ending, received) = terminal.full_screen(time_to_stop, screen => with ScreenIo = screen.io() {
    // The mouse is left to the terminal, so that editors can select a sentence to quote.
    ui.run(
      edit state,
      ui.Options { uses_alt: false, uses_mouse: false },
      (edit draft, edit provider) => with ui.View = edit provider { view.show(edit draft) },
    )
  })

  // If a signal stopped the program, it exits by that signal once main has returned.
  if received is some(signal) { Signals.exit_with_signal(signal) }
  ending
}

fn open(options: Options) -> App {
  table = if options.variants is some(file) {
    load.variant_table(file.path())
  } else {
    Variants.empty()
  }

  App(Corpus(load.documents(options.folder.path())), table, options.reprint_words)
}

fn main() -> u8 {
  options = cli.read<Options>("kupu") catch e { return cli.report(e) }
  lookup = options.word.map(
    typed => Lookup.parse(typed)
      else fail cli.invalid("kupu", "WORD has to be one word, which may end in one *")
  ) catch e {
    return cli.report(e)
  }

  var app = open(options) catch e {
    for problem in e.problems { Log.line("kupu: {system.unquoted_line(problem)}") }
    return 1
  }

  if lookup is some(wanted) { app.look_up(wanted) }
  ending = run_on_screen(view.Screen(app)) catch e {
    return io.report(1, "kupu: can't use the terminal: {e}")
  }

  match ending {
    :quit => 0
    :interrupted => 130  // as a shell reports Ctrl-C
  }
}
