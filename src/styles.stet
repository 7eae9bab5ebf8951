// What each color means.
import extra/tui { Style }

pub const plain = Style {}
pub const strong = Style { bold: true }
pub const current = Style { reverse: true }
pub const quiet = Style { dim: true }
pub const key = Style { color: :cyan, bold: true }
pub const good = Style { color: :green }
pub const undecided = Style { color: :yellow }
pub const notice = Style { color: :magenta, bold: true }
pub const warning = Style { color: :red, bold: true }
