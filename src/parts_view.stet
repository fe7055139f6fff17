// The list of decades, documents or sentences in view, or else the one sentence.
import extra/term_ui as ui
import extra/tui { Run, Style }
import ./app { App }
import ./corpus
import ./document { Document }
import ./look
import ./prose
import ./search { Tally }
import ./spans { Span }
import ./strip { Scale }
import ./strip_view

const reprint_mark_columns = 2

pub fn show(edit state: App) {
  // The component's name makes each view start with its own scroll position.
  ui.component("{state.level.name} {state.view().start}", () => {
    ui.with_size((width, _) => match state.level {
      :collection | :decade => count_table(edit state, width)
      :document => sentence_list(edit state, width - look.scroll_bar_columns)
      :sentence =>
        ui.scroll("sentence", () => sentence_page(state, width - look.scroll_bar_columns))
    })
  })
}

fn citation(text: Document) -> Text { "{text.date} · {text.writer_name()} · {text.title}" }

// The width that a text's row needs for its citation and counts. Its strip gets half of the rest.
const text_row_columns = 48

fn count_table(edit state: App, width: Size) {
  parts = state.parts().parts_in(state.view())
  is_decades = state.level is :collection
  spare_columns = max(width - text_row_columns, 0)
  columns = [
    if is_decades {
      ui.TableColumn { title: "Decade", width: :fit }
    } else {
      ui.TableColumn { title: "Text" }
    },
    ui.TableColumn { title: "", width: if is_decades { :fill } else { :fixed(spare_columns / 2) } },
    ui.TableColumn { title: "exact", width: :fit, align: :right },
    ui.TableColumn { title: "loose", width: :fit, align: :right },
  ]
  before = state.selected() - parts.start
  after = ui.table_list("parts", columns, parts.size(), before, (row, column) => {
    span = state.parts().span(parts.start + row)
    text = state.texts.document_at(span.start)
    match column {
      0 => ui.label(if is_decades { corpus.decade_name(text) } else { citation(text) })
      1 => row_strip(state, span)
      2 => look.count_label(Tally.of(state.found.hits_in(span)).exact, look.exact)
      else => look.count_label(Tally.of(state.found.hits_in(span)).loose, look.loose)
    }
  })

  if after != before { state.select(parts.start + after) }
}

fn row_strip(state: App, span: Span) {
  ui.canvas(height: :fixed(1), (edit frame) => {
    if frame.columns > 0 {
      frame.put_frame(0, 0, strip_view.overview(state, Scale { span, columns: frame.columns }))
    }
  })
}

// Returns the sentence as its file has it, with the matches picked out.
fn marked_sentence(state: App, sentence: Size) -> List<Run> {
  claim result.flat_map(run => run.text.bytes) == state.texts.sentence_text(sentence).bytes

  text = state.texts.sentence_text(sentence)
  span = state.texts.division(:sentence).span(sentence)
  words = prose.words(text)
  var runs = List<Run>(), done: Size = 0
  for hit in state.found.hits_in(span) {
    invariant done <= text.size and runs.flat_map(run => run.text.bytes) == text.bytes[..done]

    word = words[hit.position - span.start]
    style = look.in_sentence(hit.kind)
    runs.push(Run { text: text[done..word.start] })
    runs.push(Run { text: text[word.start..word.end], style })
    done = word.end
  }

  runs.push(Run { text: text[done..] })
  runs
}

// A file's line breaks suit its own width, so each stretch of white space becomes one space.
pub fn reflowed(runs: [Run]) -> List<Run> {
  var flowing = List<Run>(), is_after_space = true
  for run in runs {
    var text = ""
    for char in run.text.chars {
      if not char.is_space() { text.push_char(char) } else if not is_after_space { text.push(' ') }
      is_after_space = char.is_space()
    }

    flowing.push(Run { text, style: run.style })
  }

  flowing
}

const soft_hyphen = "\u{ad}"
const no_break_space = "\u{a0}"

// term_ui gives a soft hyphen no room as it wraps, but a column as it draws, which pushes letters
// off the edge. So such text gets its line breaks here, with a no-break space standing in for each
// soft hyphen. Reflowed text has none of its own.
fn wrapped_safely(take runs: List<Run>, width: Int) -> List<Run> {
  if width < 1 or not runs.any(run => run.text.contains(soft_hyphen)) { return runs }

  stand_ins = runs.map(run => Run { ..run, text: run.text.replace(soft_hyphen, no_break_space) })
  tui.wrap(stand_ins, width)
    .join([Run { text: "\n" }])
    .map(run => Run { ..run, text: run.text.replace(no_break_space, soft_hyphen) })
}

fn shown_sentence(state: App, sentence: Size, width: Int) -> List<Run> {
  wrapped_safely(reflowed(marked_sentence(state, sentence)), width)
}

// Returns the documents in which this sentence's reprinted words were first printed.
fn sources(state: App, span: Span) -> List<Size> {
  var documents = List<Size>()
  for at in span.start..span.end {
    if state.copies.is_reprint(at) {
      documents.push_unique(state.texts.division(:document).part_at(state.copies.origins[at]))
    }
  }

  documents
}

fn sentence_list(edit state: App, width: Int) {
  parts = state.parts().parts_in(state.view())
  before = state.selected() - parts.start
  ui.label(citation(state.texts.document_at(state.cursor)), look.heading)
  after = ui.list("sentences", parts.size(), before, row => {
    sentence = parts.start + row
    is_reprinted = not sources(state, state.parts().span(sentence)).is_empty()
    ui.row(() => {
      ui.label(if is_reprinted { "↺" } else { "" }, look.muted, width: :fixed(reprint_mark_columns))
      ui.styled_text(shown_sentence(state, sentence, width - reprint_mark_columns), width: :fill)
    })
  })

  if after != before { state.select(parts.start + after) }
}

// Use this in place of `ui.text` for anything that comes from the editors' files.
fn paragraph(text: Str, style: Style, width: Int) {
  ui.styled_text(wrapped_safely(reflowed([Run { text, style }]), width))
}

fn sentence_page(state: App, width: Int) {
  ui.column(gap: 1, () => {
    paragraph(citation(state.texts.document_at(state.cursor)), look.heading, width)
    ui.styled_text(shown_sentence(state, state.selected(), width))
    for source in sources(state, state.view()) {
      original = citation(state.texts.documents[source])
      paragraph("↺ Has words first printed in {original}", look.muted, width)
    }
  })
}
