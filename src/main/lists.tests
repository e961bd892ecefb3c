import sim
import ../helpers { loop_of, song_of }
import ../screens { Screen }

with main

test "w saves the note list, even if the program ends at once" {
  expect run_program(["cW", "dwq"]) == 0 and Stdout.out.contains("notes-bar-1.csv")
  expect io.read_text("set/notes-bar-1.csv").contains(",C4,")
  expect io.read_text("set/notes.csv").contains("0:00.000,0,250,1,1,1,Loop 1,1,D4,62,5,1,2,2,whole")
}

test "W saves the bars around the playhead, and says what it saved" {
  write_table(song_of(6, [loop_of("a", 32, [(0, 1, 1)]), loop_of("b", 25, [])]))
  saved = load_table() else panic("it was saved")
  var state = State { app: App.new(saved), saved }
  state.app.ask_for_list(:around(19 * 16))
  with Locks = HeldLocks.new() { save_lists("set", edit state) }
  expect state.app.notice == :news("Saved 8 notes, from bar 12.1.1 to 27.4.4, in notes-bar-20.csv.")

  io.remove("set/notes-bar-20.csv")
  expect run_program(["j20\rWq"]) == 0
  expect io.read_text("set/notes-bar-20.csv").lines()[1..].map(line => line.cut(',').0) == [
    "0:24.000", "0:28.000", "0:32.000", "0:36.000", "0:40.000", "0:44.000", "0:48.000", "0:52.000",
  ]
}

test "an edit leaves a saved list as it was, and W lists fewer bars at the start of the span" {
  write_table(sample.loops())
  exit_code = run_program(["w", "s", "", "", "", "\r", "W", "q"], () => {
    next_turn()
    list = io.read_text("set/notes.csv")
    notes = list.lines().size - 1
    expect notes == 79_841 and notes - list.count(",whole\n") == 16

    for _ in 0..4 { next_turn() }
    expect screen_text().contains("Shift Bass 3 steps later")
      and not screen_text().contains("(tried")
    for _ in 0..2 { next_turn() }
    expect screen_text().contains("Saved 155 notes, from bar 1.1.1 to 8.4.4, in notes-bar-1.csv.")
    next_turn()
    expect Terminal.mode is :normal and io.read_text("set/notes.csv") == list
  })

  expect exit_code == 0
  expect load_table() == sample.loops().with_loop(0, sample.loops().loops[0].shifted(3))
}

test "a list that's asked for during a long check is whole, even if the program ends first" {
  // Otherwise a fake call takes longer than the check's 1 ms timer, and the keys come after it.
  sim.set_max_delay(0ms)

  // The cycle has 99,221 steps, which take several slices to check, and a note on the last.
  loops = [loop_of("a", 313, []), loop_of("b", 317, [(316, 1, 1)])]
  write_table(song_of(64, loops))
  (keys, exit_code) = each(("wq", 0), ("w\x03", 130))
  Stdin.input = copy keys.bytes
  expect run_program([]) == u8(exit_code)
  expect Stdout.out.contains("Checking…") and not Stdout.out.contains("Checked the whole")

  lines = io.read_text("set/notes.csv").lines().map(line => Text(line))
  expect lines.size == 1 + 313 and lines[313].starts_with("3:26:42.500,")
}

test "a note list that can't be saved is reported, and the next one is tried" {
  Fs.denied = ["set/notes.csv"]
  expect run_program(["cw", "W", "wq"]) == 1 and Stdout.out.contains("The note list wasn't saved")
  expect Stdout.out.contains("notes-bar-1.csv") and first_saved_pitch() == 60
  expect Log.lines.any(line => line.contains("can't save the note list"))
}

test "a note list that fails while I'm typing is still reported" {
  Fs.denied = ["set/notes.csv"]
  expect run_program(["cw", "q"], gap: 100ms) == 1
  expect Log.lines.any(line => line.contains("set/notes.csv"))
}

test "a note list that fails doesn't take the next one with it" {
  Fs.denied = ["set/notes.csv"]
  expect run_program(["cwWq"]) == 1 and io.exists("set/notes-bar-1.csv")
}

test "the warning about a note list stays until that list is saved" {
  io.make_folders("set")
  var screen = Screen(sample.blank())
  for is_denied in [true, false] {
    Fs.denied = if is_denied { ["set/notes.csv"] } else { [] }
    _ = screen.press("wW")
    var state = State { app: screen.state, saved: sample.blank() }
    save_lists("set", edit state)
    screen.state = state.app
    expect screen.press("l").contains("The note list wasn't saved") == is_denied
  }
}

test "a list that I ask for just before q is saved, even if the table can't be" {
  write_table(sample.blank())
  exit_code = run_program(["wq"], () => Fs.denied = ["set/table.json"])
  expect exit_code == 1 and logged("printed above") == 1 and io.exists("set/notes.csv")
}

test "a list that can't be saved because the folder is gone is named" {
  write_table(sample.blank())
  exit_code = run_program(["w", "q"], () => io.remove_tree("set"))
  expect exit_code == 1 and logged("set/notes.csv") == 1 and logged("printed above") == 1
}

type ListKey = whole | passage | note | move

test "each list that's asked for is saved, or else it's named at the end" (
  keys: [(ListKey, Bool); 5],
  is_denied: [Bool; 2],
  does_table_fail: Bool,
) {
  files = ["set/notes.csv", "set/notes-bar-1.csv"]
  for at, file in files {
    if is_denied[at] { Fs.denied.push(file) }
  }

  var turns = List<Text>(), turn = ""
  for (key, is_followed_by_pause) in keys {
    turn += match key {
      :whole => "w"
      :passage => "W"
      :note => "c"
      :move => "l"
    }

    if is_followed_by_pause { turns.push(replace(edit turn, "")) }
  }

  turns.push(turn + "q")
  exit_code = run_program(turns.map(typed => typed[..]), gap: 200ms, act_from: 300ms, act: () => {
    if does_table_fail { Fs.denied.push("set/table.json") }
  })

  expect logged("printed above") == if does_table_fail { 1 } else { 0 }
  is_wanted = [keys.any(key => key.0 is :whole), keys.any(key => key.0 is :passage)]
  for at, file in files {
    expect Fs.files.has(file) == (is_wanted[at] and not is_denied[at])
    expect Log.lines.any(line => line.contains(file)) == (is_wanted[at] and is_denied[at])
  }

  expect exit_code == if Log.lines.is_empty() { 0 } else { 1 }
}
