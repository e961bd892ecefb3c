// The screen as a whole.
import extra/term_ui as ui
import ./app { App }
import ./keys
import ./song { Song }
import ./styles
import ./summary
import ./table_view
import ./timing
import ./voices_view

// This runs again after every key or timer, so the state only changes inside a handler.
pub fn show(edit state: App) {
  title_line(state.editor.song)
  summary.show(state.survey)
  ui.with_size((_, rows) => {
    ui.canvas((edit frame) => table_view.draw(edit frame, state))
    height = min(voices_view.height(state.editor.song), rows * 3 / 5)
    ui.canvas(height: :fixed(height), (edit frame) => voices_view.draw(edit frame, state))
  })

  status_line(state)
  keys.listen(edit state)
  if state.has_work() and ui.every("work", 1ms) { state.work() }
  step_time = Duration.from_ms(timing.milliseconds(1, state.editor.song.tempo))
  if state.is_playing and ui.every("play", step_time) { state.play_step() }
}

fn title_line(song: Song) {
  ui.row(() => {
    ui.label("Loops Sharing {song.voices.with_noun("Voice")}", style: styles.strong)
    ui.spacer()
    ui.label("{song.tempo} bpm", style: styles.faint)
  })
}

fn status_line(state: App) {
  if state.save_problem is some(problem) { ui.label("Not saved: {problem}", style: styles.bad) }
  match state.notice {
    some(:news(text)) => ui.text(text, style: styles.good)
    some(:problem(text)) => ui.text(text, style: styles.bad)
    none => ui.label("a-g note  0-9 value  n next cut  space play  q quit", style: styles.faint)
  }
}
