// How the program starts, or refuses to. The rest of a run is tested in src/main/.
import file_details

with main

test "a file in place of the folder is left alone" {
  Fs.write_file("set", "shopping list")
  expect run_program([]) == 1 and logged("can't make the folder") == 1
  expect Fs.files["set"] == "shopping list"
}

test "a file that isn't a valid table is left alone" {
  contents = each(
    "shopping list",
    `{"loops":[]}`,
    `{"loops":[{"name":"a","rows":[]}]}`,
    `{"voices":0,"loops":[{"name":"a","rows":[null]}]}`,
    `{"loops":[{"name":"a","rows":[{"pitch":60,"length":0,"priority":1}]}]}`,
    `{"set_bars":0,"loops":[{"name":"a","rows":[null]}]}`,
    `{"set_bars":62501,"loops":[{"name":"a","rows":[null]}]}`,
    `{"set_bars":4.5,"loops":[{"name":"a","rows":[null]}]}`,
    `{"swing":3,"loops":[{"name":"a","rows":[null]}]}`,
  )
  Fs.files["set/table.json"] = copy contents.bytes
  expect run_program([]) == 1 and Fs.files["set/table.json"] == contents
  expect Log.lines.any(line => line.contains("can't read table.json"))
}

test "a table that's there but can't be opened isn't replaced by a new one" {
  expect run_program(["bq"]) == 0

  Fs.denied = ["set/table.json"]
  expect run_program(["cq"]) == 1 and Log.lines.any(line => line.contains("can't read table.json"))
  Fs.denied = []
  expect first_saved_pitch() == 71
}

test "a piece whose folder is read-only can still be looked at" {
  write_table(sample.blank())
  file_details.chmod("set", 0o555)
  expect run_program(["q"]) == 0 and Log.lines.is_empty()
}

test "it says so if there's no terminal" {
  // This calls main itself, so that stet also tries it with faults, which `run_program` turns off.
  Terminal.attached = false
  expect main() == 1 and Log.lines.any(line => line.contains("can't use the terminal"))
  expect load_table() is none
}
