// What the table and the panes below it share in how they're laid out.
import unicode
import extra/tui { Frame }
import ./styles

const name_width = 10

// Returns the first of `count` things to show, so that `selected` is near the middle of `room`.
pub fn first_shown(selected: Int, count: Int, room: Int) -> Size {
  max(min(selected - room / 2, count - room), 0)
}

// Draws a rule across the top of the frame, with a title in it.
pub fn heading(edit frame: Frame, title: Str) {
  frame.put(0, 0, "─".repeat(frame.columns), styles.faint)
  frame.put(2, 0, " {title} ", styles.strong)
}

// Marks the bottom corner of a frame that hasn't room for all of its lines.
pub fn mark_more_lines(edit frame: Frame) {
  frame.put(frame.columns - 1, frame.rows - 1, "…", styles.strong)
}

// Returns a loop's name as it's shown in a line of a list.
pub fn short_name(name: Str) -> Text { unicode.truncate(name, name_width) }

// Returns the short name, padded so that what follows it lines up.
pub fn name_cell(name: Str) -> Text {
  short = short_name(name)
  short + " ".repeat(name_width + 1 - unicode.display_width(short))
}
