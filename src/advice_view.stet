// Draws the suggestions, as the search finds them.
import unicode
import extra/tui { Frame, Style }
import ./advice { Change, Search }
import ./app { App }
import ./song { Song, pitch_name }
import ./styles
import ./summary
import ./table_view

const name_width = 10
const change_width = 42

pub fn change_text(change: Change, song: Song) -> Text {
  name = unicode.truncate(song.loops[change.target().column].name, name_width)
  match change {
    :shift(_, steps) => {
      "Shift {name} {steps.abs().with_noun("step")} {if steps > 0 { "later" } else { "earlier" }}"
    }
    :shorten(column, row, length) => {
      note = advice.note_at(song, column, row)
      "Shorten {name} row {row + 1} {pitch_name(note.pitch)}, {note.length} → {length}"
    }
  }
}

fn empty_text(search: Search) -> Str {
  if search.before.cuts() == 0 { return "There's nothing to mend." }
  if not search.is_finished() { return "Nothing yet." }
  "No shift or shorter note that was tried helps by itself."
}

pub fn draw(edit frame: Frame, state: App) {
  search = state.search else return styles.heading(edit frame, "Suggestions: waiting for the check")
  progress = if search.is_finished() {
    ""
  } else {
    " (tried {search.tried} of {search.ideas.size})"
  }

  styles.heading(
    edit frame,
    "Suggestions, with the damage {summary.scope_text(state.survey)}{progress}",
  )
  selected = state.suggestion_index() else return frame.put(1, 1, empty_text(search), styles.faint)

  room = max(frame.rows - 1, 1)
  first = table_view.first_shown(selected, search.found.size, room)
  for line, suggestion in search.found[first..].first_items(room) {
    (before, after) = (search.before, suggestion.after)
    style = Style {
      ..styles.of_loop(suggestion.change.target().column),
      reverse: first + line == selected,
    }

    frame.put(1, line + 1, change_text(suggestion.change, state.editor.song), style)
    frame.put(
      change_width,
      line + 1,
      "cuts {before.cuts()} → {after.cuts()}".pad_end(14),
      styles.strong,
    )
    frame.append("  steps lost {before.lost_steps} → {after.lost_steps}", styles.faint)
  }

  if first + room < search.found.size { frame.put(frame.columns - 1, room, "…", styles.strong) }
}
