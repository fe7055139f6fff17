// Reads the editors' files.
import csv
import io
import ./document { Document }
import ./variants { Variants }

// Has a line for each fault, so that the editors can mend them all at once.
pub data LoadError { problems: List<Text> }

fn is_hidden(path: Str) -> Bool { path.starts_with(".") or path.contains("/.") }

// Reads each .txt file in the folder and below it. If any is faulty, none is loaded, since a
// missing text would skew every count.
pub fn documents(folder: Path) -> List<Document> {
  var loaded = List<Document>(), problems = List<Text>()
  entries = io.walk(
    folder,
    below => not is_hidden(below),
    on_failure: (_, reason) => problems.push("{reason}"),
  ) catch e {
    fail LoadError { problems: ["{e}"] }
  }

  for entry in entries {
    if is_hidden(entry.name) or entry.stat.kind is :folder { continue }
    if entry.stat.kind is not :file {
      problems.push("{entry.name}: it's a link or a special file, which can't be loaded")
    } else if entry.name.lower_ascii().ends_with(".txt") {
      loaded.push(Document.parse(entry.name, io.read_text(entry.path))) catch e {
        problems.push(match e {
          document.Problem(problem) => "{entry.name}: {problem.message()}"
          io.Error(reason) => "{reason}"
        })
      }
    }
  }

  if not problems.is_empty() { fail LoadError { problems } }
  if loaded.is_empty() {
    fail LoadError { problems: ["{folder.display()} has no .txt files"] }
  }

  loaded
}

pub fn variant_table(path: Path) -> Variants {
  Variants.parse(io.read_text(path)) catch e {
    problem: Text = match e {
      io.Error(reason) => "{reason}"
      csv.ParseError(reason) => "{path.display()}: {reason}"
      variants.NotAWord(fault) =>
        "{path.display()}: \"{fault.cell}\" isn't one word, on line {fault.line}"
    }

    fail LoadError { problems: [problem] }
  }
}
