// Draws the pattern table, which has a column for each loop and a row for each step.
import unicode
import extra/tui { Frame, Style }
import ./app { App }
import ./editor { Field }
import ./song { Note }
import ./styles
import ./layout

const column_width = 12
const header_height = 1

pub fn draw(edit frame: Frame, state: App) {
  loops = state.editor.song.loops
  cursor = state.editor.cursor
  rows = max(frame.rows - header_height, 1)
  longest = loops.map(pattern => pattern.rows.size).max() else panic("a song has a loop")
  gutter_width = max("{longest}".size + 1, 5)
  columns = max((frame.columns - gutter_width) / column_width, 1)
  first_column = layout.first_shown(cursor.column, loops.size, columns)
  first_row = layout.first_shown(cursor.row, longest, rows)
  end_column = min(first_column + columns, loops.size)
  end_row = min(first_row + rows, longest)

  for row in first_row..end_row {
    style = if row % 4 == 0 { styles.plain } else { styles.faint }
    frame.put(0, header_height + row - first_row, "{row + 1}".pad_start(gutter_width - 1), style)
  }

  for column in first_column..end_column {
    x = gutter_width + (column - first_column) * column_width
    draw_header(edit frame, x, state, column)
    size = loops[column].rows.size
    for row in first_row..min(end_row, size) {
      draw_row(edit frame, (x, header_height + row - first_row), state, column, row)
    }

    if size >= first_row {
      frame.put(x, header_height + size - first_row, "╰───────╯", styles.of_loop(column))
    }
  }

  if first_column > 0 { frame.put(gutter_width - 2, 0, "‹", styles.strong) }
  if end_column < loops.size { frame.put(frame.columns - 1, 0, "›", styles.strong) }
}

fn draw_header(edit frame: Frame, x: Int, state: App, column: Size) {
  pattern = state.editor.song.loops[column]
  style = Style { ..styles.of_loop(column), bold: true }
  size = " {pattern.rows.size}"
  frame.put(x, 0, unicode.truncate(pattern.name, column_width - 1 - size.size), style)
  frame.append(size, styles.plain)
}

fn field_text(note: Note?, field: Field) -> Text {
  match field {
    :pitch => (note.map(played => song.pitch_name(played.pitch)) else "·").pad_end(4)
    :length => (note.map(played => "{played.length}") else "").pad_start(3)
    :priority => note.map(played => "{played.priority}") else " "
  }
}

fn draw_row(edit frame: Frame, at: (Int, Int), state: App, column: Size, row: Size) {
  note = state.editor.song.loops[column].rows[row]
  cursor = state.editor.cursor
  style = if note is none { styles.faint } else { styles.of_loop(column) }
  is_at_playhead = state.playhead() % state.editor.song.loops[column].rows.size == row
  frame.put(at.0 - 1, at.1, if is_at_playhead { "▸" } else { " " }, styles.strong)
  for field in Field.all {
    is_selected = cursor.column == column and cursor.row == row and cursor.field == field
    if field is :priority { frame.append(" ", style) }
    frame.append(field_text(note, field), Style { ..style, reverse: is_selected })
  }

  if state.survey.cuts_by_note[column][row] > 0 { frame.append("×", styles.bad) }
}
