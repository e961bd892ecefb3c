// sixvoices FOLDER
//
// A pattern table for loops that share a synthesizer's voices. The table is saved in FOLDER as it
// changes.
part main/ending, main/lists, main/saving

import cli
import io
import screen_io { ScreenIo }
import sockets
import system
import tasks
import terminal
import unix
import extra/term_ui as ui
import ./app { App }
import ./note_list { Extent }
import ./piece { HeldLocks, Locks, TableFile }
import ./sample
import ./song { Song }
import ./timing
import ./view

// Finds the moments when loops of unequal length run a synthesizer out of voices.
data Options {
  folder: cli.File,  // where the piece is kept. It's made if it isn't there
  blank: Bool,       // start a new piece with one empty loop, in place of the sample
}

Options is cli.Cli { folder as "FOLDER" }

// How long the program has to finish after a signal such as SIGTERM.
const time_to_stop = 5s

type Failure { message: LogLine }

type State {
  app: App,
  saved: Song?,  // The table that was last loaded or saved.
  file: TableFile = TableFile.new(),
  why_printed: LogLine? = none,  // Why the last save failed, if the table had to be printed.
}

// Takes over the terminal, runs the view until it ends, and then puts the terminal back.
fn run_on_screen(folder: Path, edit state: State) -> Ending {
  claim if succeeds { result is not :terminal_failed(_) }  // It fails instead.
  claim (succeeds and result is :signaled) or Signals.exit_with_signal never called

  (ending, received) = terminal.full_screen(time_to_stop, screen => with ScreenIo = screen.io() {
    ui.run(edit state, view.options(), (edit draft, edit provider) => with ui.View = edit provider {
      view.show(edit draft.app)
      autosave(folder, edit draft)
      save_lists_when_ready(folder, edit draft)
    })
  })

  heed_signal(received) else if ending is :quit { :quit } else { :interrupted }
}

fn open_piece(folder: Path, starting_song: Song) -> State {
  io.make_folders(folder) catch e { fail Failure { message: "can't make the folder: {e}" } }

  // Two copies of the program would save over each other's work.
  piece.hold(folder) catch e {
    if e.reason is :busy {
      fail Failure { message: "that piece is already open somewhere else" }
    }

    fail Failure { message: "can't open the folder: {e}" }
  }

  var file = TableFile.new()
  saved = file.load(folder) catch e { fail Failure { message: "can't read table.json: {e}" } }

  State { app: App.new(saved else starting_song), saved, file }
}

// Returns the exit code. It only fails if the piece can't be opened.
fn run(folder: Path, starting_song: Song) -> u8 {
  // A table is only loaded once the folder's lock was taken, and only saved after that.
  claim before TableFile.load(_, _) { piece.hold(folder) returned _ }
  claim before TableFile.save(_, _, _) { TableFile.load returned _ }
  claim never uses files except [
    io.make_folders,
    piece.hold,
    TableFile.load,
    TableFile.save,
    piece.has_table,
    piece.save_note_list,
  ]

  // However the screen closes, the last save is tried.
  claim after run_on_screen(_, _) returned _ { save_or_print called }
  claim after run_on_screen(_, _) failed _ { save_if_edited called }

  // A signal leaves only `time_to_stop`, so no list is begun once the screen has closed for one.
  claim before save_lists(_, _) { Signals.exit_with_signal never called }

  var state = open_piece(folder, starting_song)
  ending = run_on_screen(folder, edit state) catch e { Ending.terminal_failed("{e}") }
  end_run(folder, edit state, ending)
}

fn main() -> u8 {
  options = cli.read<Options>("sixvoices") catch e { return cli.report(e) }
  starting_song = if options.blank { sample.blank() } else { sample.loops() }
  with Locks = HeldLocks.new() {
    run(options.folder.path(), starting_song) catch failure {
      io.report(1, "sixvoices: {failure.message}")
    }
  }
}
