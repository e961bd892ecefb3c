// Draws the list of cuts, and the list of when the loops line up.
import unicode
import extra/tui { Frame }
import ./app { App }
import ./replay
import ./song { common_period }
import ./styles
import ./summary
import ./synth { Cut }
import ./timing
import ./layout

fn outcome_text(cut: Cut) -> Text {
  heard = cut.step - cut.strike.start
  if heard == 0 { "never heard" } else { "heard {heard} of {cut.strike.note.length}" }
}

pub fn draw_cuts(edit frame: Frame, state: App) {
  survey = state.survey
  total = survey.stretches.sum(stretch => stretch.cuts)
  place = timing.position(state.playhead())
  scope = summary.cut_list_scope_text(survey)
  layout.heading(edit frame, "Cuts from bar {place}, of {total.with_commas()} {scope}")

  cuts = replay.cuts_from(survey, state.playhead(), max(frame.rows - 1, 0))
  if cuts.is_empty() { frame.put(1, 1, "None from here on.", styles.faint) }
  for index, cut in cuts {
    strike = cut.strike
    when = timing.position(cut.step).pad_start(10)
      + timing.clock(cut.step, survey.song.tempo).pad_start(14)
    frame.put(0, index + 1, "{when}  ", styles.plain)
    frame.append(
      layout.name_cell(survey.song.loops[strike.column].name),
      styles.of_loop(strike.column),
    )
    frame.append("row {strike.row + 1} ".pad_end(8), styles.plain)
    frame.append(song.pitch_name(strike.note.pitch).pad_end(5), styles.of_loop(strike.column))
    frame.append("priority {strike.note.priority}  ", styles.faint)
    frame.append(outcome_text(cut), styles.bad)
  }
}

// Lists when the loop under the cursor starts together with each of the others.
pub fn draw_line_ups(edit frame: Frame, state: App) {
  song = state.editor.song
  selected = state.editor.pattern()
  layout.heading(edit frame, "When {unicode.truncate(selected.name, 40)} lines up with the others")
  if song.loops.size == 1 {
    frame.put(1, 1, "There's no other loop. Press N to add one.", styles.faint)
  }

  var y = 1
  for column, other in song.loops {
    if column == state.editor.cursor.column { continue }
    period =
      common_period(selected.rows.size, other.rows.size) else panic("no two loops are that long")
    next = (state.playhead() / period + 1) * period
    frame.put(1, y, layout.name_cell(other.name), styles.of_loop(column))
    frame.append("every {summary.span_text(period, song.tempo)}".pad_end(36), styles.plain)
    if song.is_over_by(next) {
      frame.append(" not again in the set", styles.faint)
    } else {
      frame.append(" next at bar {timing.position(next)}", styles.faint)
    }

    y += 1
  }

  if y > frame.rows { layout.mark_more_lines(edit frame) }
}
