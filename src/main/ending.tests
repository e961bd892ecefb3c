import file_details

with main

test "q saves and quits, the terminal is put back, and the next run carries on" {
  expect run_program(["bq"]) == 0 and Terminal.mode is :normal and first_saved_pitch() == 71
  expect run_program(["+q"]) == 0 and first_saved_pitch() == 72
}

test "Ctrl-C isn't a success, but it saves" {
  expect run_program(["d\x03"]) == 130 and first_saved_pitch() == 62
}

test "after SIGTERM, the table is saved and the terminal is put back" {
  Signals.after(1200ms, :term)
  _ = run_program(["e"])
  expect Terminal.mode is :normal and Signals.exit_signal == :term and first_saved_pitch() == 64
}

test "if the terminal fails, the last edit is saved, even if it's an undo of all the others" {
  io.make_folders("set")
  var state = State { app: App.new(sample.blank()), saved: none }
  state.app.change((edit editing) => editing.type_letter(2))
  save_if_edited("set", edit state)
  expect first_saved_pitch() == 62

  state.app.change((edit editing) => editing.undo())
  save_if_edited("set", edit state)
  expect load_table() == sample.blank()
}

test "a table that can't be saved is printed at the end" {
  Fs.free_bytes = 0
  expect run_program(["b", "q"]) == 1
  expect Stdout.out.contains("Not saved") and Stdout.out.contains(`"pitch": 71`)
}

test "at the end, each thing that went wrong is said once, and the gravest comes last" {
  does_table_fail = each(true, false)
  write_table(sample.blank())
  exit_code = run_program(["T", "wq"], () => {
    write_outside("table.json", hand_edit)
    next_turn()
    Fs.denied = if does_table_fail {
      ["set/notes.csv", "set/table.json"]
    } else {
      ["set/notes.csv"]
    }
  })

  (list, kept) = ("can't save the note list", "table-kept-1.json")
  expected: List<Str> = if does_table_fail { [list, kept, "printed above"] } else { [kept, list] }
  expect exit_code == 1 and Log.lines.size == expected.size
  for at, words in expected { expect Log.lines[at].contains(words) }
}

test "q brings back a table.json that I deleted after the last save" {
  write_table(sample.loops())
  exit_code = run_program(["T", "q"], () => {
    next_turn()
    expect load_table() == sample_at(121)
    io.remove("set/table.json")
  })

  expect exit_code == 0 and load_table() == sample_at(121) and kept_files().is_empty()
}

test "SIGTERM brings back a table.json that I deleted, even with no edit" {
  Signals.after(2s, :term)
  write_table(sample.loops())
  _ = run_program([], () => io.remove("set/table.json"))
  expect Signals.exit_signal == :term and load_table() == sample.loops() and kept_files().is_empty()
}

test "if I deleted the whole folder, q prints the table" {
  write_table(sample.loops())
  exit_code = run_program(["T", "q"], () => {
    next_turn()
    io.remove_tree("set")
  })

  expect exit_code == 1 and Stdout.out.contains(piece.table_text(sample_at(121)))
  expect not io.exists("set")
}

test "q keeps a table.json that was cut short, and saves the table in its place" {
  write_table(sample.loops())
  exit_code = run_program(["q"], () => write_outside("table.json", `{`))
  expect exit_code == 0 and load_table() == sample.loops()
  expect kept_files() == [("table-kept-1.json", `{`)] and logged("table-kept-1.json") == 1
}

test "q leaves the sample at another tempo where I wrote it" {
  slower = piece.table_text(sample_at(90))
  write_table(sample.loops())
  exit_code = run_program(["q"], () => write_outside("table.json", slower))
  expect exit_code == 0 and Fs.files["set/table.json"] == slower and kept_files().is_empty()
}

// What may become of table.json, and whether a save can then replace it.
table Mishap           | can_be_replaced: Bool {
  deleted              | true
  cut_short            | true
  emptied              | true
  not_utf8             | true
  out_of_range         | true
  unknown_field        | true
  link_to_nothing      | true
  unreadable           | false
  folder               | false
  pipe                 | false
  deleted_on_full_disk | false
  folder_deleted       | false
}

// Returns the bytes that are then in table.json, if any can be read.
fn Mishap.happen(self) -> List<u8>? {
  io.remove("set/table.json")
  match self {
    :deleted => {}
    :cut_short => write_outside("table.json", blank_text[..blank_text.size - 1])
    :emptied => write_outside("table.json", "")
    :not_utf8 => Fs.write_file("set/table.json", [0xff])
    :out_of_range => write_outside("table.json", blank_text.replace("120", "301"))
    :unknown_field => write_outside("table.json", blank_text.replace("tempo", "swing"))
    :link_to_nothing => file_details.make_symlink("live.json", "set/table.json")
    :unreadable => {
      write_outside("table.json", hand_edit)
      Fs.denied = ["set/table.json"]
    }
    :folder => io.make_folders("set/table.json")
    :pipe => file_details.make_pipe("set/table.json", 0o644)
    :deleted_on_full_disk => Fs.free_bytes = 0
    :folder_deleted => io.remove_tree("set")
  }

  if self is :pipe { return none }
  io.read("set/table.json") catch _ { none }
}

test "whatever became of table.json, and however I quit, my table is saved or printed" {
  mishap = each(Mishap.all)

  // There's no edit, or one that was saved, one that's undone at once, or one that isn't yet saved.
  (earlier, later, tempo) = each(("", "", 120), ("T", "", 121), ("", "Tu", 120), ("", "T", 121))
  (key, signal) =
    each(("q", none), ("\x03", none), ("", some(each(unix.SignalKind.term, :hup, :int, :quit))))
  if signal is some(kind) { Signals.after(2200ms, kind) }
  write_table(sample.blank())
  exit_code = run_program([earlier, later + key], () => {
    next_turn()
    found = mishap.happen()
    next_turn()
    if mishap.can_be_replaced {
      expect load_table() == blank_at(tempo) and not Stdout.out.contains(`"tempo"`)
      expect kept_files().size == logged("table-kept-1.json") == if found is none { 0 } else { 1 }
      expect Fs.files.get("set/table-kept-1.json") == found
    } else {
      expect Stdout.out.contains(piece.table_text(blank_at(tempo))) and logged("printed above") == 1
      if mishap is :unreadable { expect Fs.files["set/table.json"] == hand_edit }
    }
  })

  expect Signals.exit_signal == signal
  expect exit_code == if not mishap.can_be_replaced { 1 } else if key == "q" { 0 } else { 130 }
}
