// All that happens once the screen has closed: the last save, the note lists that are still wanted,
// and saying what went wrong.
part of main

type Ending = quit | interrupted | signaled | terminal_failed(reason: LogLine)

// Returns the exit code. A save that fails is noted in `state`, and doesn't stop what follows.
fn end_run(folder: Path, edit state: State, screen_ending: Ending) -> u8 {
  var ending = screen_ending
  match screen_ending {
    :quit | :interrupted => {
      save_or_print(folder, edit state)

      // Catching a signal lets a list that it stops remove its temporary file.
      (_, received) = sockets.until_signal([:int, :term, :hup], time_to_stop, () => {
        save_lists(folder, edit state)
      })

      ending = heed_signal(received) else screen_ending
    }
    :signaled => save_or_print(folder, edit state)
    :terminal_failed(_) => save_if_edited(folder, edit state)
  }

  report(state, ending)
}

// If a signal was received, the program exits by it once main has returned. This is called as soon
// as that's known, since it also starts the `time_to_stop` for what's left to do.
fn heed_signal(received: unix.SignalKind?) -> Ending? {
  Signals.exit_with_signal(try received)
  :signaled
}

// This is the last save, so it doesn't trust that an earlier one is still there.
fn save_or_print(folder: Path, edit state: State) {
  claim if state.why_printed is none {
    state.saved == old state.app.editor.song
  } else {
    Console.print called
  }

  claim state.app.editor.song == old state.app.editor.song

  // An earlier save only counts if table.json is still a table: that one, or a valid hand edit.
  claim if state.why_printed is none {
    TableFile.save(_, folder, state.app.editor.song) returned _
      or (old state.saved == state.app.editor.song and piece.has_table(folder) returned true)
  }

  state.why_printed = none
  if not piece.has_table(folder) { state.saved = none }
  save_changes(folder, edit state) catch e {
    Console.print(piece.table_text(state.app.editor.song))
    state.why_printed = "{e}"
  }
}

// An edit that was undone counts, since the folder may hold the table from before the undo.
fn save_if_edited(folder: Path, edit state: State) {
  claim if (old state.app.editor).has_history() { save_or_print called }

  if state.app.editor.has_history() { save_or_print(folder, edit state) }
}

// Returns what makes the run a failure, gravest first.
fn problems_of(state: State, ending: Ending) -> List<LogLine> {
  var problems = List<LogLine>()
  if state.why_printed is some(reason) {
    problems.push("can't save the table, so it's printed above: {reason}")
  }

  // A failed terminal cuts the run short, so just one thing is said, and nothing of the lists.
  if ending is :terminal_failed(reason) {
    if problems.is_empty() { problems.push("can't use the terminal: {reason}") }
  } else if not state.app.list_problems.is_empty() {
    reasons = state.app.list_problems.values().join("; ")
    problems.push("can't save the note list: {system.unquoted_line(reasons)}")
  }

  problems
}

// Names the problems and the kept files, with the gravest problem last, and returns the exit code.
fn report(state: State, ending: Ending) -> u8 {
  var problems = problems_of(state, ending).reversed()
  gravest = problems.pop()
  for problem in problems { Log.line("sixvoices: {problem}") }
  for name in state.file.kept {
    Log.line("sixvoices: table.json was changed outside. That version is kept in {name}")
  }

  if gravest is some(problem) { return io.report(1, "sixvoices: {problem}") }
  if ending is :quit { 0 } else { 130 }  // as a shell reports Ctrl-C
}
