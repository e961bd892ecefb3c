// sixvoices FOLDER
//
// A pattern table for loops that share a synthesizer's voices. The table is saved in FOLDER as it
// changes.
import cli
import io
import screen_io { ScreenIo }
import sockets
import system
import tasks
import terminal
import extra/term_ui as ui
import ./app { App }
import ./note_list { Extent }
import ./piece { HeldLocks, Locks, TableFile }
import ./sample
import ./song { Song }
import ./timing
import ./view

// Finds the moments when loops of unequal length run a synthesizer out of voices.
data Options {
  folder: cli.File,  // where the piece is kept. It's made if it isn't there
  blank: Bool,       // start a new piece with one empty loop, in place of the sample
}

Options is cli.Cli { folder as "FOLDER" }

// How long the program has to finish after a signal such as SIGTERM.
const time_to_stop = 5s
const save_interval = 500ms

type Ending = quit | interrupted | signaled
type Failure { message: LogLine }

// `saved` is the table that was last loaded or saved.
type State { app: App, saved: Song?, file: TableFile = TableFile.new() }

fn save_changes(folder: Path, edit state: State) {
  // It's only taken as saved if a save of this very table has worked, now or before.
  claim if succeeds {
    state.saved == state.app.editor.song
      and (old state.saved == state.saved
        or TableFile.save(_, folder, state.app.editor.song) returned _)
  }

  claim if fails { state.saved is none }
  claim state.app.editor.song == old state.app.editor.song

  if state.saved != state.app.editor.song {
    // A save that fails may still have replaced the file, so nothing is known until it's done.
    state.saved = none
    state.file.save(folder, state.app.editor.song)
    state.saved = state.app.editor.song
  }

  state.app.save_problem = none
}

// This is the last save, so it doesn't trust that an earlier one is still there.
fn save_or_print(folder: Path, edit state: State) {
  claim if succeeds { state.saved == old state.app.editor.song } else { Console.print called }
  claim state.app.editor.song == old state.app.editor.song

  // An earlier save only counts if table.json is still a table: that one, or a valid hand edit.
  claim if succeeds {
    TableFile.save(_, folder, state.app.editor.song) returned _
      or (old state.saved == state.app.editor.song and piece.has_table(folder) returned true)
  }

  if not piece.has_table(folder) { state.saved = none }
  save_changes(folder, edit state) catch e {
    Console.print(piece.table_text(state.app.editor.song))
    fail Failure { message: "can't save the table, so it's printed above: {e}" }
  }
}

// An edit that was undone counts, since the folder may hold the table from before the undo.
fn save_if_edited(folder: Path, edit state: State) {
  claim if (old state.app.editor).has_history() { save_or_print called }

  if state.app.editor.has_history() { save_or_print(folder, edit state) }
}

fn save_or_warn(folder: Path, edit state: State) {
  claim state.saved == state.app.editor.song or state.app.save_problem is not none

  save_changes(folder, edit state) catch e { state.app.save_problem = "{e}" }
  state.app.latest_kept = state.file.kept.last()
}

fn autosave(folder: Path, edit state: State) {
  if state.saved != state.app.editor.song and ui.every("save", save_interval) {
    save_or_warn(folder, edit state)
  }
}

fn save_list(folder: Path, edit app: App, extent: Extent) {
  while not app.survey.is_finished() {
    if not tasks.yield_now() { return }
    app.work()
  }

  passage = extent.passage(app.survey)
  _ = app.list_problems.swap_remove(passage.file_name)
  count = piece.save_note_list(folder, app.survey, passage) catch e {
    app.list_problems[passage.file_name] = "{e}"
    app.notice = none
    return
  }

  notes = count.with_noun("note")
  (first, last) = (timing.position(passage.from), timing.position(passage.to - 1))
  app.notice = :news("Saved {notes}, from bar {first} to {last}, in {passage.file_name}.")
}

fn save_lists(folder: Path, edit state: State) {
  // Nothing else happens while a list is written, which can take minutes. So by now the table is
  // saved, or the screen says that it isn't.
  proved require state.saved == state.app.editor.song or state.app.save_problem is not none

  for extent in replace(edit state.app.wanted_lists, []) {
    save_list(folder, edit state.app, extent)
  }
}

// The timer lets the screen say that it's saving first, since a long list takes a moment.
fn save_lists_when_ready(folder: Path, edit state: State) {
  is_ready = not state.app.wanted_lists.is_empty() and state.app.survey.is_finished()
  if is_ready and ui.after("lists", 1ms) {
    save_or_warn(folder, edit state)
    save_lists(folder, edit state)
  }
}

// Takes over the terminal, runs the view until it ends, and then puts the terminal back.
fn run_on_screen(folder: Path, edit state: State) -> Ending {
  claim (succeeds and result is :signaled) or Signals.exit_with_signal never called

  (ending, received) = terminal.full_screen(time_to_stop, screen => with ScreenIo = screen.io() {
    ui.run(edit state, view.options(), (edit draft, edit provider) => with ui.View = edit provider {
      view.show(edit draft.app)
      autosave(folder, edit draft)
      save_lists_when_ready(folder, edit draft)
    })
  })

  // If a signal stopped the program, it exits by that signal once main has returned.
  if received is some(signal) {
    Signals.exit_with_signal(signal)
    return :signaled
  }

  if ending is :quit { :quit } else { :interrupted }
}

fn run(folder: Path, starting_song: Song) -> Ending {
  // A table is only loaded once the folder's lock was taken, and only saved after that.
  claim before TableFile.load(_, _) { piece.hold(folder) returned _ }
  claim before TableFile.save(_, _, _) { TableFile.load returned _ }
  claim never uses files except [
    io.make_folders,
    piece.hold,
    TableFile.load,
    TableFile.save,
    piece.has_table,
    piece.save_note_list,
  ]

  // However the screen closes, the last save is tried.
  claim after run_on_screen(_, _) returned _ { save_or_print called }
  claim after run_on_screen(_, _) failed _ { save_if_edited called }

  // A signal leaves only `time_to_stop`, so no list is begun once the screen has closed for one.
  claim before save_lists(_, _) { Signals.exit_with_signal never called }

  io.make_folders(folder) catch e { fail Failure { message: "can't make the folder: {e}" } }

  // Two copies of the program would save over each other's work.
  piece.hold(folder) catch e {
    if e.reason is :busy {
      fail Failure { message: "that piece is already open somewhere else" }
    }

    fail Failure { message: "can't open the folder: {e}" }
  }

  var file = TableFile.new()
  saved = file.load(folder) catch e { fail Failure { message: "can't read table.json: {e}" } }

  var state = State { app: App.new(saved else starting_song), saved, file }
  ending = edit_piece(folder, edit state) catch failure {
    name_kept_files(state.file)
    fail failure
  }

  name_kept_files(state.file)
  ending
}

fn name_kept_files(file: TableFile) {
  for name in file.kept {
    Log.line("sixvoices: table.json was changed outside. That version is kept in {name}")
  }
}

// Runs the screen, and then saves what's left to save.
fn edit_piece(folder: Path, edit state: State) -> Ending {
  ending = run_on_screen(folder, edit state) catch e {
    save_if_edited(folder, edit state)
    fail Failure { message: "can't use the terminal: {e}" }
  }

  save_or_print(folder, edit state) catch failure {
    state.app.save_problem = "{failure.message}"
    _ = finish_lists(folder, edit state, ending) catch e { Log.line("sixvoices: {e.message}") }
    fail failure
  }

  finish_lists(folder, edit state, ending)
}

// Saves the lists that are still wanted, and fails if any list is left unsaved. A signal meanwhile
// changes how the program ends.
fn finish_lists(folder: Path, edit state: State, screen_ending: Ending) -> Ending {
  proved require state.saved == state.app.editor.song or state.app.save_problem is not none

  var ending = screen_ending
  if ending is not :signaled {
    // Catching the signal lets a list that it stops remove its temporary file.
    (_, received) = sockets.until_signal([:int, :term, :hup], time_to_stop, () => {
      save_lists(folder, edit state)
    })

    if received is some(signal) {
      Signals.exit_with_signal(signal)
      ending = :signaled
    }
  }

  if not state.app.list_problems.is_empty() {
    problems = state.app.list_problems.values().join("; ")
    fail Failure { message: "can't save the note list: {system.unquoted_line(problems)}" }
  }

  ending
}

fn main() -> u8 {
  options = cli.read<Options>("sixvoices") catch e { return cli.report(e) }
  starting_song = if options.blank { sample.blank() } else { sample.loops() }
  ending = with Locks = HeldLocks.new() {
    run(options.folder.path(), starting_song) catch failure {
      return io.report(1, "sixvoices: {failure.message}")
    }
  }

  match ending {
    :quit => 0
    :interrupted | :signaled => 130  // as a shell reports Ctrl-C
  }
}
