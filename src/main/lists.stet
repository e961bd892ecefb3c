// Saves the note lists that were asked for.
part of main

fn save_list(folder: Path, edit app: App, extent: Extent) {
  while not app.survey.is_finished() {
    if not tasks.yield_now() { return }
    app.work()
  }

  passage = extent.passage(app.survey)
  _ = app.list_problems.swap_remove(passage.file_name)
  count = piece.save_note_list(folder, app.survey, passage) catch e {
    app.list_problems[passage.file_name] = "{e}"
    app.notice = none
    return
  }

  notes = count.with_noun("note")
  (first, last) = (timing.position(passage.from), timing.position(passage.to - 1))
  app.notice = :news("Saved {notes}, from bar {first} to {last}, in {passage.file_name}.")
}

fn save_lists(folder: Path, edit state: State) {
  // Nothing else happens while a list is written, which can take minutes. So by now the table is
  // saved, or the screen says that it isn't, or the screen has closed and the table was printed.
  proved require state.saved == state.app.editor.song
    or state.app.save_problem is not none
    or state.why_printed is not none

  for extent in replace(edit state.app.wanted_lists, []) {
    save_list(folder, edit state.app, extent)
  }
}

// The timer lets the screen say that it's saving first, since a long list takes a moment.
fn save_lists_when_ready(folder: Path, edit state: State) {
  is_ready = not state.app.wanted_lists.is_empty() and state.app.survey.is_finished()
  if is_ready and ui.after("lists", 1ms) {
    save_or_warn(folder, edit state)
    save_lists(folder, edit state)
  }
}
