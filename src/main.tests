// These tests run the real main on the fake machine of main.fakes.
import file_details
import sim
import ./helpers { loop_of, song_of, with_set }
import ./screens { Screen, down }
import ./song { Note }

with main

test "a file that isn't a valid table is left alone" {
  contents = each(
    "shopping list",
    `{"loops":[]}`,
    `{"loops":[{"name":"a","rows":[]}]}`,
    `{"voices":0,"loops":[{"name":"a","rows":[null]}]}`,
    `{"loops":[{"name":"a","rows":[{"pitch":60,"length":0,"priority":1}]}]}`,
    `{"set_bars":0,"loops":[{"name":"a","rows":[null]}]}`,
    `{"set_bars":62501,"loops":[{"name":"a","rows":[null]}]}`,
    `{"set_bars":4.5,"loops":[{"name":"a","rows":[null]}]}`,
    `{"swing":3,"loops":[{"name":"a","rows":[null]}]}`,
  )
  Fs.files["set/table.json"] = copy contents.bytes
  expect run_program([]) == 1 and Fs.files["set/table.json"] == contents
  expect Log.lines.any(line => line.contains("can't read table.json"))
}

test "a table that's there but can't be opened isn't replaced by a new one" {
  expect run_program(["bq"]) == 0

  Fs.denied = ["set/table.json"]
  expect run_program(["cq"]) == 1 and Log.lines.any(line => line.contains("can't read table.json"))
  Fs.denied = []
  expect first_saved_pitch() == 71
}

test "it says so if there's no terminal" {
  // This calls main itself, so that stet also tries it with faults, which `run_program` turns off.
  Terminal.attached = false
  expect main() == 1 and Log.lines.any(line => line.contains("can't use the terminal"))
  expect load_table() is none
}

test "a key with Alt closes nothing, and leaves the table as it was" {
  (opening, alt_key, still_shown) = each(
    ("rKick drum", "\x1b\x7f", "New name for this loop"),
    ("m", "\x1bb", "Length of the set"),
    ("?", "\x1bd", "shift this loop earlier or later"),
    ("s", "\x1b\r", "Suggestions"),
    ("", "\x1bb", "Voices at"),
    ("", "\x1b\x7f", "Voices at"),
    ("", "\x1bX", "Voices at"),
    ("", "\x1b\x03", "Voices at"),
  )

  write_table(sample.loops())
  exit_code = run_program([opening, alt_key, screens.escape, "q"], () => {
    for _ in 0..2 { next_turn() }
    expect screen_text().contains(still_shown)
  })

  expect exit_code == 0 and Fs.files["set/table.json"] == piece.table_text(sample.loops())
}

test "a key that comes half a second after Esc is a plain one" {
  write_table(sample.loops())
  exit_code = run_program([screens.escape, "b", "q"], gap: 500ms, act_from: 2s, act: () => {
    expect screen_text().contains("B1")
  })

  expect exit_code == 0 and first_saved_pitch() == 35
}

test "a length is ended by Ctrl-Z, or by a pause in which nothing is drawn" {
  (keys, pause, length) = each(("4", 1900ms, 42), ("4", 2100ms, 2), ("4\x1a", 500ms, 2))
  Stdin.after(1100ms + pause, "2q")
  write_table(sample.loops())
  exit_code = run_program([screens.right + keys])
  expect exit_code == 0 and load_table()?.loops[0].rows[0]?.length == length
}

test "a piece whose folder is read-only can still be looked at" {
  write_table(sample.blank())
  file_details.chmod("set", 0o555)
  expect run_program(["q"]) == 0 and Log.lines.is_empty()
}

test "a file in place of the folder is left alone" {
  Fs.write_file("set", "shopping list")
  expect run_program([]) == 1 and logged("can't make the folder") == 1
  expect Fs.files["set"] == "shopping list"
}
