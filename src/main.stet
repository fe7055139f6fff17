// kupu FOLDER
//
// Loads a collection of dated texts, and shows it on the terminal until the user quits.
import cli
import io
import screen_io { ScreenIo }
import system
import terminal
import extra/term_ui as ui
import ./app { App }
import ./corpus { Corpus }
import ./load
import ./reprints
import ./variants { Variants }
import ./view

// Shows where a word occurs in a collection of dated texts, and how widely it's used.
data Options {
  folder: cli.File,  // the folder of .txt files
}

Options is cli.Cli { folder as "FOLDER" }

// How long the program has to finish after a signal such as SIGTERM.
const time_to_stop = 5s

// Takes over the terminal, runs the view until it ends, and then puts the terminal back.
fn run_on_screen(edit app: App) -> ui.Ending {
  (ending, received) = terminal.full_screen(time_to_stop, screen => with ScreenIo = screen.io() {
    ui.run(edit app, (edit draft, edit provider) => with ui.View = edit provider {
      view.show(edit draft)
    })
  })

  // If a signal stopped the program, it exits by that signal once main has returned.
  if received is some(signal) { Signals.exit_with_signal(signal) }
  ending
}

fn open(options: Options) -> App {
  App(
    Corpus(load.documents(options.folder.path())),
    Variants.empty(),
    reprints.usual_passage_length,
  )
}

fn main() -> u8 {
  options = cli.read<Options>("kupu") catch e { return cli.report(e) }
  var app = open(options) catch e {
    for problem in e.problems { Log.line("kupu: {system.unquoted_line(problem)}") }
    return 1
  }

  ending = run_on_screen(edit app) catch e {
    return io.report(1, "kupu: can't use the terminal: {e}")
  }

  match ending {
    :quit => 0
    :interrupted => 130  // as a shell reports Ctrl-C
  }
}
