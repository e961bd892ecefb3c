// The colors that all parts of the screen share.
import extra/tui { Color, Frame, Style }

pub const plain = Style {}
pub const faint = Style { dim: true }
pub const strong = Style { bold: true }
pub const good = Style { color: :green, bold: true }
pub const caution = Style { color: :yellow, bold: true }
pub const bad = Style { color: :red, bold: true }

// Red is kept for cuts.
const loop_colors: [Color; 6] = [:cyan, :magenta, :green, :yellow, :blue, :white]

pub fn of_loop(column: Size) -> Style { Style { color: loop_colors[column % loop_colors.size] } }

pub fn marked(style: Style) -> Style { Style { ..style, dim: false, reverse: true } }

// Draws a rule across the top of the frame, with a title in it.
pub fn heading(edit frame: Frame, title: Str) {
  frame.put(0, 0, "─".repeat(frame.columns), faint)
  frame.put(2, 0, " {title} ", strong)
}
