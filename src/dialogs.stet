// The list of keys, and the questions that need more than one key to answer.
import extra/term_ui as ui
import ./app { App, Question }
import ./styles

const key_width = 16

const key_list: List<(Text, Text)> = [
  ("arrows, Tab", "move by field or by loop. PgUp, PgDn, Home, End too"),
  ("a to g", "put a note in this row"),
  ("0 to 9", "set its octave, its length in steps or its priority"),
  ("+ -", "raise or lower its pitch, length or priority"),
  (". Delete", "make this row a rest"),
  ("[ ]", "make this loop shorter or longer"),
  ("< >", "shift this loop earlier or later"),
  ("N X r", "add, remove or rename a loop"),
  ("v V, t T", "fewer or more voices, a slower or faster tempo"),
  ("m", "give the length of the set, as bars or a time. 0 is none"),
  ("u U", "undo, redo"),
  ("n p", "go to the next or the previous cut"),
  ("h l, H L, j", "move the playhead by a step or a bar, or jump to a bar"),
  ("Space", "play, in silence, or stop"),
  ("i", "show the voices, the cuts, the line-ups or only the table"),
  ("s", "suggest shifts and shorter notes"),
  ("x", "tick or untick a suggestion. Enter takes the ticked ones"),
  ("w W", "save a note list of the checked span, or of 16 bars here"),
  ("q", "quit. The table is saved as you go"),
]

pub fn show(edit state: App) {
  if state.is_showing_keys { keys_dialog(edit state) }
  if state.question is some(question) { question_dialog(edit state, question) }
}

fn keys_dialog(edit state: App) {
  ui.dialog("keys", "Keys", width: :fixed(78), () => {
    for (key, action) in key_list { ui.label(key.pad_end(key_width) + action) }
    ui.label(
      "A × marks a note that gets cut. Priority 9 is the last to give way.",
      style: styles.faint,
    )
    if ui.is_pressed(:escape)
        or ui.is_pressed(:enter)
        or ui.is_pressed(:char('?'))
        or ui.is_pressed(:char('q')) {
      state.is_showing_keys = false
    }
  })
}

fn question_dialog(edit state: App, question: Question) {
  ui.dialog(question.name, question.title, () => {
    if ui.text_input("answer", edit state.answer) { state.submit_answer() }
    if ui.is_pressed(:escape) { state.question = none }
  })
}
