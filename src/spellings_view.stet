// The line of spellings: the exact ones and then the loose ones, each with its count.
import extra/term_ui as ui
import extra/tui { Run }
import ./app { App }
import ./look
import ./search { SpellingCount }

pub fn show(state: App, columns: Size) {
  wanted = state.lookup else {
    ui.label("Press / to look up a word.")
    return
  }

  if state.found.hits.is_empty() {
    ui.label("“{wanted}” isn't in the collection.")
  } else if state.summary.spellings.is_empty() {
    ui.label("“{wanted}” isn't in this view.")
  } else {
    ui.styled_text(fitted(state.summary.spellings, columns), wraps: false)
  }
}

// The spellings of one kind, and how many of them are on the line.
data Group { spellings: [SpellingCount], shown: Size }

// `cut` ends a group that has lost some spellings, and `gap` parts a whole one from the next.
table Spacing | cut: Str | gap: Str {
  roomy       | " …"     | "   "
  tight       | "…"      | " "
}

fn line(groups: [Group], spacing: Spacing) -> List<Run> {
  var runs = List<Run>(), gap: Str = ""
  for group in groups {
    (kind, is_cut) = (group.spellings[0].kind, group.shown < group.spellings.size)
    counts = group.spellings.first_items(group.shown)
      .map(each => "{each.text} {each.count.with_commas()}")
      .join(" · ")
    runs.push(Run { text: "{gap}{kind.name}: ", style: look.muted })
    mark = if is_cut { spacing.cut } else { "" }
    runs.push(Run { text: counts + mark, style: look.of_match(kind) })
    gap = if is_cut { " " } else { spacing.gap }
  }

  runs
}

// Keeps the commonest spelling of each kind, and then as many others as fit, in order.
fn fitted(spellings: [SpellingCount], columns: Size) -> List<Run> {
  var groups = spellings.chunks_by(each => each.kind).map(own => Group { spellings: own, shown: 1 })
  if tui.row_width(line(groups, :roomy)) > columns { return line(groups, :tight) }

  for at in 0..groups.size {
    while groups[at].shown < groups[at].spellings.size {
      var wider = copy groups
      wider[at].shown += 1
      if tui.row_width(line(wider, :roomy)) > columns { break }
      groups = wider
    }
  }

  line(groups, :roomy)
}
