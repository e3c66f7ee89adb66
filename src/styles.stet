import extra/tui { Style }
import ./calls { Status }

pub const strong = Style { bold: true }
pub const muted = Style { dim: true }
pub const accent = Style { color: :cyan, bold: true }
pub const good = Style { color: :green }
pub const doubtful = Style { color: :yellow }
pub const bad = Style { color: :red, bold: true }

pub table status(of: Status) -> (Str, Style) {
  :held      => ("HELD", doubtful)
  :on_air(_) => ("on air", good)
  :discarded => ("discarded", muted)
}
