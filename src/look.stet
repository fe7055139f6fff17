// The styles that the parts of the screen share. Each difference also shows without color.
import extra/term_ui as ui
import extra/tui { Style }
import ./variants { Match }

pub const exact = Style { color: :yellow, bold: true }
pub const loose = Style { color: :cyan }
pub const muted = Style { dim: true }
pub const heading = Style { bold: true }

pub const scroll_bar_columns = 1

pub table of_match(kind: Match) -> Style {
  :exact => exact
  :loose => loose
}

pub fn in_sentence(kind: Match) -> Style { Style { ..of_match(kind), underline: true } }

pub fn count_label(count: Int, style: Style, width: ui.Length = :auto) {
  ui.label(count.with_commas(), if count == 0 { muted } else { style }, :right, width)
}
