// The styles that the parts of the screen share. Each difference also shows without color.
import extra/tui { Style }
import ./variants { Match }

pub const exact = Style { color: :yellow, bold: true }
pub const loose = Style { color: :cyan }
pub const muted = Style { dim: true }
pub const heading = Style { bold: true }

pub table of_match(kind: Match) -> Style {
  :exact => exact
  :loose => loose
}
