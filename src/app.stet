// The viewer's state. This module knows nothing about the screen.
import ./document { Document }

pub type App { pub readonly documents: Frozen<List<Document>>, pub selected: Size = 0 }

pub fn App.new(documents: [Document]) -> App {
  App { documents: Frozen.of(documents.sorted_by(text => text.date)) }
}
