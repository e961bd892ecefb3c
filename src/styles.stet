// The colors that all parts of the screen share.
import extra/tui { Color, Style }

pub const plain = Style {}
pub const faint = Style { dim: true }
pub const strong = Style { bold: true }
pub const good = Style { color: :green, bold: true }
pub const caution = Style { color: :yellow, bold: true }
pub const bad = Style { color: :red, bold: true }

// Red is kept for cuts.
const loop_colors: [Color; 6] = [:cyan, :magenta, :green, :yellow, :blue, :white]

pub fn of_loop(column: Size) -> Style { Style { color: loop_colors[column % loop_colors.size] } }

pub fn marked(style: Style) -> Style { Style { ..style, dim: false, reverse: true } }
