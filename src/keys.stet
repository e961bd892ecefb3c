// What each key does.
import extra/term_ui as ui
import extra/tui { Key, Mods }
import ./app { App }
import ./editor as editing { Editor }
import ./timing

table semitone_of(letter: Char) -> Int? {
  'c'  => 0
  'd'  => 2
  'e'  => 4
  'f'  => 5
  'g'  => 7
  'a'  => 9
  'b'  => 11
  else => none
}

fn edit_table(edit editor: Editor, key: Key, mods: Mods) {
  match key {
    :up => editor.move_rows(-1)
    :down => editor.move_rows(1)
    :page_up => editor.move_rows(-4)
    :page_down => editor.move_rows(4)
    :home => editor.select(editor.cursor.column, 0)
    :end => editor.select(editor.cursor.column, editor.pattern().rows.size - 1)
    :left => editor.move_fields(-1)
    :right => editor.move_fields(1)
    :tab => editor.move_loops(if mods.has_shift { -1 } else { 1 })
    :delete | :backspace | :char('.') => editor.set_note(none)
    :char('+' | '=') => editor.nudge(1)
    :char('-') => editor.nudge(-1)
    :char(']') => editor.add_row()
    :char('[') => editor.remove_last_row()
    :char('>') => editor.shift(1)
    :char('<') => editor.shift(-1)
    :char('N') => editor.add_loop()
    :char('X') => editor.remove_loop()
    :char('V') => editor.change_voices(1)
    :char('v') => editor.change_voices(-1)
    :char('T') => editor.change_tempo(1)
    :char('t') => editor.change_tempo(-1)
    :char('u') => editor.undo()
    :char('U') => editor.redo()
    :char(typed) => {
      if semitone_of(typed) is some(semitone) { editor.type_letter(semitone) }
      if typed.to_digit(10) is some(digit) { editor.type_digit(digit, ui.elapsed()) }
    }
    else => {}
  }
}

fn press(edit state: App, key: Key, mods: Mods) {
  match key {
    :char('q') => ui.quit()
    :char(' ') => state.is_playing = not state.is_playing
    :char('s') => state.open_advice()
    :char('w') => state.ask_for_list(:checked_span)
    :char('W') => state.ask_for_list(:around(state.wanted_step))
    :char('?') => state.is_showing_keys = true
    :char('r') => state.ask(:loop_name)
    :char('j') => state.ask(:bar)
    :char('m') => state.ask(:set_length)
    :char('i') => state.next_pane()
    :char('n') => state.next_cut()
    :char('p') => state.previous_cut()
    :char('h') => state.move_playhead(-1)
    :char('l') => state.move_playhead(1)
    :char('H') => state.move_playhead(-timing.steps_per_bar)
    :char('L') => state.move_playhead(timing.steps_per_bar)
    else => state.change((edit editor) => edit_table(edit editor, key, mods))
  }
}

// While the suggestions are open, they take these keys, and the others work as usual.
fn press_in_advice(edit state: App, key: Key, mods: Mods) {
  match key {
    :up => state.move_suggestion(-1)
    :down => state.move_suggestion(1)
    :char('x') => state.toggle_tick()
    :enter => state.take_suggestions()
    :escape | :char('s' | 'i') => state.close_advice()
    else => press(edit state, key, mods)
  }
}

// This sees every key, even one that a dialog takes or that the program has no use for.
fn end_length_at_other_keys(edit editor: Editor) {
  ui.intercept_keys(event => {
    if event is not :key(:char('0'..='9'), :plain | :shift) { editor.end_length() }
    false
  })
}

// Keys with Ctrl or Alt are left alone, so that Ctrl-C, Ctrl-L and Ctrl-Z work as usual.
pub fn listen(edit state: App) {
  end_length_at_other_keys(edit state.editor)
  ui.on_event(event => {
    :key(key, mods) = event else return false
    if mods is not :plain | :shift { return false }
    state.notice = none
    if state.is_advising {
      press_in_advice(edit state, key, mods)
    } else {
      press(edit state, key, mods)
    }

    true
  })
}
