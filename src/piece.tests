// These tests run whole copies of the program on one simulated machine.
import extra/tui
import server/scenarios { HostProcess, becomes_true, read_file, start_command, wait, write_file }
import ./main
import ./sample

fn screen_of(program: HostProcess) -> Text {
  var pane = tui.Pane.new(80, 24, 0)
  _ = pane.push(program.terminal_output().bytes)
  pane.frame(0).text()
}

// Types the keys, and waits for the screen to show the text.
fn press(program: HostProcess, keys: Str, expected: Str) {
  program.type_text(keys)
  expect becomes_true(1s, () => screen_of(program).contains(expected))
}

test "a second copy is turned away, and an edit survives a kill" with scenarios {
  scenarios.run(main.main, autostart: false, () => {
    first = start_command("set --blank", has_terminal: true)
    press(first, "b", "B4")
    second = start_command("set", has_terminal: true)
    expect second.wait_for_exit(1s) == 1

    expect becomes_true(1s, () => read_file("set/table.json") is some(text) and text.contains("71"))
    first.signal(:kill)
    _ = first.wait_for_exit(1s)
    third = start_command("set", has_terminal: true)
    press(third, "", "B4")
    third.type_text("q")
    expect third.wait_for_exit(1s) == 0
  })
}

fn open_piece() -> HostProcess {
  program = start_command("set", has_terminal: true)
  press(program, "", "bpm")
  program
}

fn expect_turned_away() {
  program = start_command("set", has_terminal: true)
  expect program.wait_for_exit(1s) == 1
  expect program.terminal_output().contains("that piece is already open somewhere else")
}

// Moves the folder away, and puts a copy in its place.
fn restore(moved_to: Path) {
  io.rename("set", moved_to)
  io.make_folders("set")
  for name in io.list_names(moved_to) { io.copy_file("{moved_to}/{name}", "set/{name}") }
}

fn saved_tempo() -> Int { json.decode_saved<Song>(io.read("set/table.json")).tempo }

test "a replaced folder belongs to a second copy that opens it first" with scenarios {
  scenarios.run(main.main, autostart: false, () => {
    write_file("set/table.json", table_text(sample.loops()))
    first = open_piece()
    restore("old")
    second = open_piece()
    press(second, "T", "121 bpm")
    wait(1s)
    press(first, "t", "Not saved: the piece is open somewhere else")
    press(first, "w", "The note list wasn't saved: the piece is open somewhere else")
    first.type_text("q")
    expect first.wait_for_exit(1s) == 1
    expect first.terminal_output().contains(`"tempo": 119`)
    expect saved_tempo() == 121 and io.list_names("set") == ["table.json"]
    second.type_text("q")
    expect second.wait_for_exit(1s) == 0
  })
}

test "a replaced folder belongs to the first copy once that has saved to it" with scenarios {
  scenarios.run(main.main, autostart: false, () => {
    write_file("set/table.json", table_text(sample.loops()))
    first = open_piece()
    restore("old")
    press(first, "t", "119 bpm")
    wait(1s)
    expect_turned_away()
    expect saved_tempo() == 119
    first.type_text("q")
    expect first.wait_for_exit(1s) == 0
  })
}
