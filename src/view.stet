// The screen as a whole.
import extra/term_ui as ui
import extra/tui { Frame }
import ./advice_view
import ./app { App }
import ./dialogs
import ./keys
import ./lists_view
import ./song { Song }
import ./styles
import ./summary
import ./table_view
import ./timing
import ./voices_view

const list_height = 10

// A terminal sends Alt and a key as Esc and that key. Read apart, each would act as a command.
pub fn options() -> ui.Options { ui.Options { uses_mouse: false, uses_alt: true } }

// This runs again after every key or timer, so the state only changes inside a handler.
pub fn show(edit state: App) {
  title_line(state.editor.song)
  summary.show(state.survey)
  ui.with_size((_, rows) => {
    ui.canvas((edit frame) => table_view.draw(edit frame, state))
    height = min(pane_height(state), rows * 3 / 5)
    if height > 0 {
      ui.canvas(height: :fixed(height), (edit frame) => draw_pane(edit frame, state))
    }
  })

  status_line(state)
  keys.listen(edit state)
  dialogs.show(edit state)
  if state.has_work() and ui.every("work", 1ms) { state.work() }
  step_time = 1m / (state.editor.song.tempo * timing.steps_per_beat)
  if state.is_playing and ui.every("play", step_time) { state.play_step() }
}

fn pane_height(state: App) -> Size {
  if state.is_advising { return list_height }
  match state.pane {
    :voices => voices_view.height(state.editor.song)
    :cuts => list_height
    :line_ups => max(state.editor.song.loops.size, list_height)
    :hidden => 0
  }
}

fn draw_pane(edit frame: Frame, state: App) {
  if state.is_advising { return advice_view.draw(edit frame, state) }
  match state.pane {
    :voices => voices_view.draw(edit frame, state)
    :cuts => lists_view.draw_cuts(edit frame, state)
    :line_ups => lists_view.draw_line_ups(edit frame, state)
    :hidden => {}
  }
}

fn title_line(song: Song) {
  ui.row(() => {
    ui.label("Loops Sharing {song.voices.with_noun("Voice")}", style: styles.strong)
    ui.spacer()
    ui.label("{song.tempo} bpm", style: styles.faint)
  })
}

fn status_line(state: App) {
  if state.latest_kept is some(name) {
    ui.text(
      "table.json was changed outside. That version is kept in {name}.",
      style: styles.caution,
    )
  }

  if state.save_problem is some(problem) { ui.label("Not saved: {problem}", style: styles.bad) }
  if state.list_problems.values().last() is some(problem) {
    ui.text("The note list wasn't saved: {problem}", style: styles.bad)
  }

  notice = state.notice else return ui.label(hint(state), style: styles.faint)
  ui.text(notice.words(), style: if notice is :news(_) { styles.good } else { styles.bad })
}

fn hint(state: App) -> Str {
  if not state.ticked.is_empty() {
    return "↑↓ choose  x tick or untick  Enter take the ticked ones  u undo  Esc close"
  }

  if state.is_advising { return "↑↓ choose  x tick  Enter take it  u undo  Esc close" }
  "a-g note  0-9 value  n next cut  s suggest  w note list  i pane  ? keys  q quit"
}
