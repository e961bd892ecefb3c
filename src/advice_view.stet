// Draws the suggestions, as the search finds them.
import extra/tui { Frame, Style }
import ./advice { Change, Search }
import ./app { App }
import ./damage { Damage }
import ./song { Song, pitch_name }
import ./styles
import ./summary
import ./table_view
import ./layout

const change_width = 44
const figure_width = 16
const header_height = 3

pub fn change_text(change: Change, song: Song) -> Text {
  name = layout.short_name(song.loops[change.target().column].name)
  match change {
    :shift(_, steps) => {
      "Shift {name} {steps.abs().with_noun("step")} {if steps > 0 { "later" } else { "earlier" }}"
    }
    :shorten(column, row, length) => {
      note = advice.note_at(song, column, row)
      "Shorten {name} row {row + 1} {pitch_name(note.pitch)}, {note.length} → {length}"
    }
  }
}

fn empty_text(search: Search) -> Str {
  if search.before.cuts() == 0 { return "There's nothing to mend." }
  if not search.is_finished() { return "Nothing yet." }
  "No shift or shorter note that was tried helps by itself."
}

pub fn draw(edit frame: Frame, state: App) {
  search = state.search else return layout.heading(edit frame, "Suggestions: waiting for the check")
  progress = if search.is_finished() {
    ""
  } else {
    " (tried {search.tried} of {search.ideas.size})"
  }

  layout.heading(
    edit frame,
    "Suggestions, with the damage {summary.damage_scope_text(state.survey)}{progress}",
  )
  selected = state.suggestion_index() else return frame.put(1, 1, empty_text(search), styles.faint)

  frame.put(change_width, 1, figures("notes cut", "steps lost"), styles.faint)
  draw_line(edit frame, 2, "As it is now", styles.plain, search.before)

  room = max(frame.rows - header_height, 1)
  first = layout.first_shown(selected, search.found.size, room)
  for line, suggestion in search.found[first..].first_items(room) {
    text = change_text(suggestion.change, state.editor.song)
    color = styles.of_loop(suggestion.change.target().column)
    style = if first + line == selected { styles.marked(color) } else { color }
    draw_line(edit frame, header_height + line, text, style, suggestion.after)
    if state.ticked.has(suggestion.change.target()) {
      frame.put(0, header_height + line, "✓", styles.good)
    }
  }

  if first + room < search.found.size { layout.mark_more_lines(edit frame) }
}

fn figures(cuts: Str, lost_steps: Str) -> Text {
  cuts.pad_start(figure_width) + lost_steps.pad_start(figure_width)
}

fn draw_line(edit frame: Frame, y: Int, text: Str, style: Style, damage: Damage) {
  frame.put(1, y, text, style)
  amounts = figures(damage.cuts().with_commas(), damage.lost_steps.with_commas())
  frame.put(change_width, y, amounts, styles.plain)
}
