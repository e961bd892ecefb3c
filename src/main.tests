// How the program starts, or refuses to. Saving and ending are tested in src/main/.
import file_details

with main

test "README.md's example runs as shown, from finding a cut to saving the note list" {
  Env.arguments = ["set"]
  steps = [
    ("", "16 notes are cut in each cycle, losing 16 steps. The first is at 12:42.000."),
    ("n", "Voices at bar 382.1.1"),
    ("s", "Shift Bass 3 steps later"),
    ("\r", "No note is ever cut."),
    ("w", "Saved 79,840 notes, from bar 1.1.1 to 4096.1.1, in notes.csv."),
  ]

  exit_code = run_program(steps.map(step => step.0) + ["q"], gap: 5s, act: () => {
    for (_, shown) in steps {
      _ = tasks.sleep(5s)
      expect screen_text().contains(shown)
    }
  })

  expect exit_code == 0
  expect io.read_text("set/notes.csv").lines()[1]
    == "0:00.000,0,1250,1,1,1,Pad,1,E3,52,2,1,10,10,whole"
}

test "a file in place of the folder is left alone" {
  Fs.write_file("set", "shopping list")
  expect run_program([]) == 1 and logged("can't make the folder") == 1
  expect Fs.files["set"] == "shopping list"
}

test "a file that isn't a valid table is left alone" {
  contents = each(
    "shopping list",
    `{"loops":[]}`,
    `{"loops":[{"name":"a","rows":[]}]}`,
    `{"voices":0,"loops":[{"name":"a","rows":[null]}]}`,
    `{"loops":[{"name":"a","rows":[{"pitch":60,"length":0,"priority":1}]}]}`,
    `{"set_bars":0,"loops":[{"name":"a","rows":[null]}]}`,
    `{"set_bars":62501,"loops":[{"name":"a","rows":[null]}]}`,
    `{"set_bars":4.5,"loops":[{"name":"a","rows":[null]}]}`,
    `{"swing":3,"loops":[{"name":"a","rows":[null]}]}`,
  )
  Fs.files["set/table.json"] = copy contents.bytes
  expect run_program([]) == 1 and Fs.files["set/table.json"] == contents
  expect Log.lines.any(line => line.contains("can't read table.json"))
}

test "a table that's there but can't be opened isn't replaced by a new one" {
  expect run_program(["bq"]) == 0

  Fs.denied = ["set/table.json"]
  expect run_program(["cq"]) == 1 and Log.lines.any(line => line.contains("can't read table.json"))
  Fs.denied = []
  expect first_saved_pitch() == 71
}

test "a piece whose folder is read-only can still be looked at" {
  write_table(sample.blank())
  file_details.chmod("set", 0o555)
  expect run_program(["q"]) == 0 and Log.lines.is_empty()
}

test "it says so if there's no terminal" {
  // This calls main itself, so that stet also tries it with faults, which `run_program` turns off.
  Terminal.attached = false
  expect main() == 1 and Log.lines.any(line => line.contains("can't use the terminal"))
  expect load_table() is none
}
