// Color only repeats what a word or a mark already says.
import extra/tui { Style }

pub const plain = Style {}
pub const strong = Style { bold: true }
pub const muted = Style { dim: true }
pub const stock = Style { color: :cyan }
pub const good = Style { color: :green }
pub const overfull = Style { color: :yellow, bold: true }
pub const short = Style { color: :red, bold: true }
