// A fake machine for tests to run the real main on, which they get by `with main`. The piece is in
// the folder "set", and a new one is blank. Time is simulated, so waiting takes no time.
import sockets { FakeSignals }
import system { FakeDisk, FakeEnv, FakeLog, FakeStdin, FakeStdout }
import unix { FakeTerminal }
import ./helpers { loop_of, with_loop_added }
import ./screens
import ./song { Pitch, Tempo }

with Env = FakeEnv { vars: Map(), arguments: ["set", "--blank"] },
  Fs, Disk, FileInfo, FileControl = FakeDisk.new(),
  Locks = HeldLocks.new(),
  Log = FakeLog.new(),
  Signals = FakeSignals.new(),
  Stdin = FakeStdin { input: [], stays_open: true },
  Stdout, Console = FakeStdout.new(),
  Terminal = FakeTerminal.new()

// Runs the program to its end, and returns its exit code. The first of `turns` is typed 1.1 seconds
// in, and the others follow `gap` apart. `act` runs beside it, by default from just before the
// first turn, when the piece is open.
pub fn run_program<E>(
  turns: [Str],
  act: concurrent fn() fails E = do_nothing,
  gap: Duration = 1s,
  act_from: Duration = 1s,
) -> u8 {
  run_as_written()  // If a q or a signal were lost, the program would rightly keep running.
  for at, keys in turns { Stdin.after(1100ms + gap * at, keys) }
  (exit_code, _) = tasks.all(main, () => {
    _ = tasks.sleep(act_from)
    act()
  })

  exit_code
}

pub fn do_nothing() {}

// In `act`, this waits until just before the next turn, if they're a second apart.
pub fn next_turn() { _ = tasks.sleep(1s) }

pub fn screen_text() -> Text { screens.text_drawn_by(Stdout.out) }

pub fn logged(text: Str) -> Int { Log.lines.count(line => line.contains(text)) }

pub fn blank_at(tempo: Tempo) -> Song { Song { ..sample.blank(), tempo } }
pub fn sample_at(tempo: Tempo) -> Song { Song { ..sample.loops(), tempo } }

pub const blank_text = piece.table_text(sample.blank())
pub const hand_edit = piece.table_text(with_loop_added(sample.blank(), loop_of("Mine", 3, [])))

// These two write in the piece's folder, as another program would.
pub fn write_outside(name: Str, contents: Str) { Fs.write_file("set/{name}", contents.bytes) }
pub fn write_table(song: Song) { write_outside("table.json", piece.table_text(song)) }

pub fn load_table() -> Song? {
  var file = TableFile.new()
  file.load("set")
}

pub fn first_saved_pitch() -> Pitch? { (try load_table()).loops[0].rows[0]?.pitch }

// Returns the name and the contents of each kept file, in order of name.
pub fn kept_files() -> List<(Text, Text)> {
  io.list_names("set")
    .filter(name => name.starts_with("table-kept"))
    .map(name => (name, Fs.files["set/{name}"].utf8_lossy()))
}
