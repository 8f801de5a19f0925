// No meaning depends on color alone, so the screen also works under NO_COLOR.
import extra/tui { Style }

pub const muted = Style { dim: true }
pub const strong = Style { bold: true }
pub const warning = Style { color: :yellow, bold: true }
pub const cursor = Style { color: :cyan, bold: true }
pub const limit_line = Style { color: :red }
pub const center_line = Style { color: :green }
pub const alarm = Style { color: :red, bold: true }
pub const alarm_mark = Style { color: :red, bold: true, reverse: true }
pub const noted = Style { color: :green }
pub const noted_mark = Style { color: :green, bold: true, reverse: true }
