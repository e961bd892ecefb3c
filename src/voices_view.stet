// Draws the voices around the playhead, with a lane for each, and a map of the whole checked span.
import extra/tui { Frame, Style }
import ./app { App }
import ./replay { Played }
import ./song { Song }
import ./styles
import ./survey { Survey }
import ./table_view
import ./timing
import ./layout

const gutter_width = 5
const step_width = 4
const other_rows = 4  // The heading, the ruler, the cuts and the map.
const map_levels = ["▂", "▃", "▄", "▅", "▆", "▇", "█"]

pub fn height(song: Song) -> Size { song.voices + other_rows }

pub fn draw(edit frame: Frame, state: App) {
  survey = state.survey
  playhead = state.playhead()
  lanes = (frame.rows - other_rows).clamp(0, survey.song.voices)
  room = max((frame.columns - gutter_width) / step_width, 1)
  from = layout.first_shown(playhead, survey.span(), room)
  to = min(from + room, survey.span())

  place = "bar {timing.position(playhead)}, {timing.clock(playhead, survey.song.tempo)}"
  shown = if lanes < survey.song.voices {
    " (room for {lanes} of {survey.song.voices})"
  } else {
    ""
  }

  layout.heading(edit frame, "Voices at {place}{shown}")
  draw_ruler(edit frame, from, to, playhead)
  for lane in 0..lanes {
    frame.put(0, 2 + lane, "{lane + 1}".pad_start(gutter_width - 1), styles.faint)
    frame.put(x_of(playhead, from), 2 + lane, "┊", styles.faint)
  }

  notes = replay.notes_between(survey, from, to)
  for note in notes {
    if note.voice is some(voice) and voice < lanes {
      draw_note(edit frame, 2 + voice, note, from, to)
    }
  }

  draw_cuts(edit frame, 2 + lanes, notes, from, to)
  draw_map(edit frame, 3 + lanes, survey, playhead)
}

fn x_of(step: Int, from: Size) -> Int { gutter_width + (step - from) * step_width }

fn draw_ruler(edit frame: Frame, from: Size, to: Size, playhead: Size) {
  frame.put(1, 1, "bar", styles.faint)
  for step in from..to {
    if step % timing.steps_per_beat == 0 { frame.put(x_of(step, from), 1, "╵", styles.faint) }
    if step % timing.steps_per_bar == 0 {
      frame.append("{step / timing.steps_per_bar + 1}", styles.plain)
    }
  }

  frame.put(x_of(playhead, from), 1, "▼", styles.strong)
}

// A note that was cut short ends in a cross.
fn draw_note(edit frame: Frame, y: Int, note: Played, from: Size, to: Size) {
  start = max(note.strike.start, from)
  steps = min(note.stop(), to) - start
  if steps == 0 { return }

  style = styles.of_loop(note.strike.column)
  name = song.pitch_name(note.strike.note.pitch)
  frame.put(x_of(start, from), y, "━".repeat(steps * step_width - 1), style)
  frame.put(x_of(start, from), y, name, Style { ..style, bold: true })
  if note.cut_at is some(step) and step <= to {
    frame.put(x_of(step, from) - 1, y, "×", styles.bad)
  }
}

// Names the note that's cut on each step, or counts them if there are several.
fn draw_cuts(edit frame: Frame, y: Int, notes: [Played], from: Size, to: Size) {
  frame.put(1, y, "cut", styles.faint)
  for step in from..to {
    text = match notes.filter(note => note.cut_at == step) {
      [] => continue
      [only] => song.pitch_name(only.strike.note.pitch)
      several => "×{several.size}"
    }

    frame.put(x_of(step, from), y, text, styles.bad)
  }
}

// The taller a bar is, the more cuts there are in that part of the span.
fn draw_map(edit frame: Frame, y: Int, survey: Survey, playhead: Size) {
  count = survey.stretches.size
  width = max(min(frame.columns - gutter_width, count), 1)
  var cuts = List.filled(width, 0)
  for index, stretch in survey.stretches { cuts[index * width / count] += stretch.cuts }
  most = cuts.max() else panic("the map has a cell")

  frame.put(1, y, "all", styles.faint)
  for x, here in cuts {
    mark = if here == 0 { "·" } else { map_levels[(here * map_levels.size).ceil_div(most) - 1] }
    style = if here == 0 { styles.faint } else { styles.bad }
    is_at_playhead = x == playhead / survey.stretch_steps * width / count
    frame.put(gutter_width + x, y, mark, if is_at_playhead { styles.marked(style) } else { style })
  }
}
