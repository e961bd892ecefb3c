// These tests run whole copies of the program on one simulated machine.
import extra/tui
import server/scenarios { HostProcess, becomes_true, read_file, start_command }
import ./main

// Types the keys, and waits for the screen to show the text.
fn press(program: HostProcess, keys: Str, expected: Str) {
  program.type_text(keys)
  expect becomes_true(1s, () => {
    var pane = tui.Pane.new(80, 24, 0)
    _ = pane.push(program.terminal_output().bytes)
    pane.frame(0).text().contains(expected)
  })
}

test "a second copy is turned away, and an edit survives a kill" with scenarios {
  scenarios.run(main.main, autostart: false, () => {
    first = start_command("set --blank", has_terminal: true)
    press(first, "b", "B4")
    second = start_command("set", has_terminal: true)
    expect second.wait_for_exit(1s) == 1

    expect becomes_true(1s, () => read_file("set/table.json") is some(text) and text.contains("71"))
    first.signal(:kill)
    _ = first.wait_for_exit(1s)
    third = start_command("set", has_terminal: true)
    press(third, "", "B4")
    third.type_text("q")
    expect third.wait_for_exit(1s) == 0
  })
}
