// Saves the table as it's edited.
part of main

const save_interval = 500ms

fn save_changes(folder: Path, edit state: State) {
  // It's only taken as saved if a save of this very table has worked, now or before.
  claim if succeeds {
    state.saved == state.app.editor.song
      and (old state.saved == state.saved
        or TableFile.save(_, folder, state.app.editor.song) returned _)
  }

  claim if fails { state.saved is none }
  claim state.app.editor.song == old state.app.editor.song

  if state.saved != state.app.editor.song {
    // A save that fails may still have replaced the file, so nothing is known until it's done.
    state.saved = none
    state.file.save(folder, state.app.editor.song)
    state.saved = state.app.editor.song
  }

  state.app.save_problem = none
}

fn save_or_warn(folder: Path, edit state: State) {
  claim state.saved == state.app.editor.song or state.app.save_problem is not none

  save_changes(folder, edit state) catch e { state.app.save_problem = "{e}" }
  state.app.latest_kept = state.file.kept.last()
}

fn autosave(folder: Path, edit state: State) {
  if state.saved != state.app.editor.song and ui.every("save", save_interval) {
    save_or_warn(folder, edit state)
  }
}
