// These tests run the real main on the fake machine of main.fakes.
import file_details
import sim
import ./helpers { loop_of, song_of, with_set }
import ./screens { Screen, down }
import ./song { Note }

with main

test "q saves and quits, the terminal is put back, and the next run carries on" {
  expect run_program(["bq"]) == 0 and Terminal.mode is :normal and first_saved_pitch() == 71
  expect run_program(["+q"]) == 0 and first_saved_pitch() == 72
}

test "Ctrl-C isn't a success, but it saves" {
  expect run_program(["d\x03"]) == 130 and first_saved_pitch() == 62
}

test "after SIGTERM, the table is saved and the terminal is put back" {
  Signals.after(1200ms, :term)
  _ = run_program(["e"])
  expect Terminal.mode is :normal and Signals.exit_signal == :term and first_saved_pitch() == 64
}

test "a table that can't be saved is printed at the end" {
  Fs.free_bytes = 0
  expect run_program(["b", "q"]) == 1
  expect Stdout.out.contains("Not saved") and Stdout.out.contains(`"pitch": 71`)
}

test "a file that isn't a valid table is left alone" {
  contents = each(
    "shopping list",
    `{"loops":[]}`,
    `{"loops":[{"name":"a","rows":[]}]}`,
    `{"voices":0,"loops":[{"name":"a","rows":[null]}]}`,
    `{"loops":[{"name":"a","rows":[{"pitch":60,"length":0,"priority":1}]}]}`,
    `{"set_bars":0,"loops":[{"name":"a","rows":[null]}]}`,
    `{"set_bars":62501,"loops":[{"name":"a","rows":[null]}]}`,
    `{"set_bars":4.5,"loops":[{"name":"a","rows":[null]}]}`,
    `{"swing":3,"loops":[{"name":"a","rows":[null]}]}`,
  )
  Fs.files["set/table.json"] = copy contents.bytes
  expect run_program([]) == 1 and Fs.files["set/table.json"] == contents
  expect Log.lines.any(line => line.contains("can't read table.json"))
}

test "a table that's there but can't be opened isn't replaced by a new one" {
  expect run_program(["bq"]) == 0

  Fs.denied = ["set/table.json"]
  expect run_program(["cq"]) == 1 and Log.lines.any(line => line.contains("can't read table.json"))
  Fs.denied = []
  expect first_saved_pitch() == 71
}

test "it says so if there's no terminal" {
  // This calls main itself, so that stet also tries it with faults, which `run_program` turns off.
  Terminal.attached = false
  expect main() == 1 and Log.lines.any(line => line.contains("can't use the terminal"))
  expect load_table() is none
}

test "if the terminal fails, the last edit is saved, even if it's an undo of all the others" {
  io.make_folders("set")
  var state = State { app: App.new(sample.blank()), saved: none }
  state.app.change((edit editing) => editing.type_letter(2))
  save_if_edited("set", edit state)
  expect first_saved_pitch() == 62

  state.app.change((edit editing) => editing.undo())
  save_if_edited("set", edit state)
  expect load_table() == sample.blank()
}

test "a loop that I add by hand is kept, once, and I'm told where" {
  write_table(sample.blank())
  exit_code = run_program(["T", screens.down, "Tq"], () => {
    write_outside("table.json", hand_edit)
    for _ in 0..2 {
      next_turn()
      expect kept_files() == [("table-kept-1.json", hand_edit)] and load_table() == blank_at(121)
      expect screen_text().contains("table.json was changed outside")
      expect screen_text().contains("table-kept-1.json") and not screen_text().contains("Mine")
    }
  })

  expect exit_code == 0 and kept_files().size == 1 and load_table() == blank_at(122)
  expect Log.lines.size == 1 and logged("table-kept-1.json") == 1
}

test "the last save keeps even half a table, under the lowest free name" {
  write_outside("table-kept-1.json", "one")
  write_outside("table-kept-3.json", "three")
  (keys, expected_code) = each(("Tq", 0), ("T\x03", 130), ("T", 130))
  if keys == "T" { Signals.after(1200ms, each(:term, :hup, :int)) }
  write_table(sample.blank())
  exit_code = run_program([keys], () => write_outside("table.json", `{ half done`))
  expect kept_files() == [
    ("table-kept-1.json", "one"),
    ("table-kept-2.json", `{ half done`),
    ("table-kept-3.json", "three"),
  ]

  expect load_table() == blank_at(121) and exit_code == u8(expected_code)
  expect Log.lines.size == 1 and logged("table-kept-2.json") == 1
}

test "a table that appears in a new piece before its first save is kept" {
  _ = run_program(["", "q"], act_from: 300ms, act: () => {
    expect not Fs.files.has("set/table.json")
    write_outside("table.json", hand_edit)
  })

  expect kept_files() == [("table-kept-1.json", hand_edit)] and load_table() == sample.blank()
}

test "with nothing to save, my hand edit stays where it is" {
  write_table(sample.blank())
  exit_code = run_program(["w", "q"], () => write_outside("table.json", hand_edit))
  expect exit_code == 0 and Fs.files["set/table.json"] == hand_edit
  expect kept_files().is_empty() and Log.lines.is_empty()
}

test "the same bytes, or a missing file, need no keeping" {
  write_table(sample.blank())
  exit_code = run_program(["T", "q"], () => {
    io.remove("set/table.json")
    if each(true, false) { write_outside("table.json", blank_text) }
    next_turn()
    expect load_table() == blank_at(121) and not screen_text().contains("outside")
  })

  expect exit_code == 0 and kept_files().is_empty() and Log.lines.is_empty()
}

test "a hand edit that can't be read or kept is left alone, and the save fails" {
  write_table(sample.blank())
  exit_code = run_program(["T", "q"], () => {
    write_outside("table.json", hand_edit)
    match each(0..3) {
      0 => Fs.denied = ["set/table.json"]
      1 => Fs.denied = ["set/table-kept-1.json"]
      else => Fs.max_file_size = hand_edit.size - 1  // The screen's table would fit.
    }

    next_turn()
    expect screen_text().contains("Not saved") and not screen_text().contains("outside")
  })

  expect exit_code == 1 and Stdout.out.contains(`"tempo": 121`)
  expect Fs.files["set/table.json"] == hand_edit and kept_files().is_empty()
}

type Outside = nothing | write(Bool) | restore_first | touch | delete | take_name(Bool) | free_name
type Turn { outside: Outside, is_edited: Bool }

test "whatever I do in the folder between saves, just my own versions are kept" (turns: [Turn; 8]) {
  keys = turns.map(turn => if turn.is_edited { "T" } else { "l" }) + ["q"]
  write_table(sample.blank())
  exit_code = run_program(keys.map(key => key[..]), () => {
    var kept = Map<Text, Text>(), named = List<Text>(), tempo = 120
    var on_disk: Text? = blank_text, programs_own = copy blank_text
    for at, turn in turns[..] + [Turn { outside: :nothing, is_edited: false }] {
      is_quitting = at == turns.size
      match turn.outside {
        :nothing | :touch => {}
        :write(is_valid) => on_disk = if is_valid { hand_edit } else { "" }
        :restore_first => on_disk = blank_text
        :delete => on_disk = none
        :take_name(is_second) => {
          name = "table-kept-{if is_second { 2 } else { 3 }}.json"
          kept[name] = "mine"
          write_outside(name, "mine")
        }
        :free_name => {
          _ = kept.swap_remove("table-kept-1.json")
          io.remove("set/table-kept-1.json")
        }
      }

      if turn.outside is not :nothing {
        io.remove("set/table.json")
        if on_disk is some(text) { write_outside("table.json", text) }
      }

      if turn.is_edited or (is_quitting and (on_disk is none or on_disk == "")) {
        if on_disk is some(text) and text != programs_own {
          var number = 1
          while kept.has("table-kept-{number}.json") { number += 1 }
          kept["table-kept-{number}.json"] = text
          named.push("table-kept-{number}.json")
        }

        if turn.is_edited { tempo += 1 }
        programs_own = "{piece.table_text(blank_at(tempo))}\n"
        on_disk = programs_own
      }

      next_turn()
      expect Fs.files.get("set/table.json")?.utf8_lossy() == on_disk
      expect Map.of_pairs(kept_files()) == kept
      if is_quitting { break }
      expect screen_text().contains(named.last() else "outside") == not named.is_empty()
    }

    expect Log.lines.size == named.size
    for at, name in named { expect Log.lines[at].contains(name) }
  })

  expect exit_code == 0
}

// A save that keeps a file makes fewer calls on the disk than this.
const calls_in_a_save = 60

test "wherever a save fails, the next keeps a hand edit once, and nothing of its own" {
  is_changed = each(true, false)
  failing_call = each(0..=calls_in_a_save)

  // The second edit comes before the save is tried again, or long after.
  Stdin.after(each(1700ms, 2900ms), "T")
  write_table(sample.blank())
  exit_code = run_program(["T", "", "q"], () => {
    if is_changed { write_outside("table.json", hand_edit) }
    Fs.failing_calls = [failing_call]
    next_turn()
    if failing_call == calls_in_a_save { expect not Fs.failing_calls.is_empty() }
    Fs.failing_calls = []
  })

  expect exit_code == 0 and load_table() == blank_at(122)
  expect kept_files() == if is_changed { [("table-kept-1.json", hand_edit)] } else { [] }
  expect Log.lines.size == kept_files().size and logged("table-kept-1.json") == Log.lines.size
}

test "a hand edit survives a power cut at any point of a save, or of one that's tried again" {
  write_table(sample.blank())
  exit_code = run_program(["T", "q"], () => {
    io.save("set/table.json", hand_edit)
    io.sync_parent("set")
    Fs.failing_changes = [each(0..8)]
    Disk.power_loss_after = each(0..24)
  })

  Disk.restart(each(0..4))
  expect Fs.files["set/table.json"] == hand_edit
    or kept_files().has(("table-kept-1.json", hand_edit))
  expect exit_code == 1 or load_table() == blank_at(121)
}

test "a kept file is named even if the table isn't saved, and is made again if I remove it" {
  is_removed = each(true, false)
  write_table(sample.blank())
  exit_code = run_program(["T", "", "", "q"], () => {
    write_outside("table.json", "short")
    Fs.max_file_size = 10
    next_turn()
    if is_removed { io.remove("set/table-kept-1.json") }
    next_turn()
    expect screen_text().contains("Not saved") and screen_text().contains("table-kept-1.json")
  })

  expect exit_code == 1 and Fs.files["set/table.json"] == "short"
  expect kept_files() == [("table-kept-1.json", "short")]
  expect logged("table-kept-1.json") == if is_removed { 2 } else { 1 }
}

test "a save follows a link, unless that would replace a kept file" {
  is_kept = each(true, false)
  write_table(sample.blank())
  exit_code = run_program(["T", "q"], () => {
    target: Path = if is_kept { "table-kept-1.json" } else { "live.json" }
    io.rename("set/table.json", "set/{target.display()}")
    file_details.make_symlink(target, "set/table.json")
  })

  if not is_kept {
    expect exit_code == 0 and load_table() == blank_at(121) and kept_files().is_empty()
  } else {
    expect exit_code == 1 and kept_files() == [("table-kept-1.json", blank_text)]
  }
}

test "a pipe in place of table.json fails the save, and isn't waited for" {
  write_table(sample.blank())
  exit_code = run_program(["T", "q"], () => {
    io.remove("set/table.json")
    file_details.make_pipe("set/table.json", 0o644)
  })

  expect exit_code == 1 and Stdout.out.contains(`"tempo": 121`) and kept_files().is_empty()
}

test "a signal in the middle of a save keeps a hand edit once, and nothing else" {
  is_changed = each(true, false)

  // The save begins half a second after the key, and takes about 15 ms on the fake disk.
  Signals.after(1600ms + 1ms * each(0..30), :term)
  write_table(sample.blank())
  _ = run_program(["T"], () => {
    if is_changed { write_outside("table.json", hand_edit) }
  })

  expect load_table() == blank_at(121) and Log.lines.size == kept_files().size
  expect kept_files() == if is_changed { [("table-kept-1.json", hand_edit)] } else { [] }
}

test "a key with Alt closes nothing, and leaves the table as it was" {
  (opening, alt_key, still_shown) = each(
    ("rKick drum", "\x1b\x7f", "New name for this loop"),
    ("m", "\x1bb", "Length of the set"),
    ("?", "\x1bd", "shift this loop earlier or later"),
    ("s", "\x1b\r", "Suggestions"),
    ("", "\x1bb", "Voices at"),
    ("", "\x1b\x7f", "Voices at"),
    ("", "\x1bX", "Voices at"),
    ("", "\x1b\x03", "Voices at"),
  )

  write_table(sample.loops())
  exit_code = run_program([opening, alt_key, screens.escape, "q"], () => {
    for _ in 0..2 { next_turn() }
    expect screen_text().contains(still_shown)
  })

  expect exit_code == 0 and Fs.files["set/table.json"] == piece.table_text(sample.loops())
}

test "a key that comes half a second after Esc is a plain one" {
  write_table(sample.loops())
  exit_code = run_program([screens.escape, "b", "q"], gap: 500ms, act_from: 2s, act: () => {
    expect screen_text().contains("B1")
  })

  expect exit_code == 0 and first_saved_pitch() == 35
}

test "q brings back a table.json that I deleted after the last save" {
  write_table(sample.loops())
  exit_code = run_program(["T", "q"], () => {
    next_turn()
    expect load_table() == sample_at(121)
    io.remove("set/table.json")
  })

  expect exit_code == 0 and load_table() == sample_at(121) and kept_files().is_empty()
}

test "SIGTERM brings back a table.json that I deleted, even with no edit" {
  Signals.after(2s, :term)
  write_table(sample.loops())
  _ = run_program([], () => io.remove("set/table.json"))
  expect Signals.exit_signal == :term and load_table() == sample.loops() and kept_files().is_empty()
}

test "if I deleted the whole folder, q prints the table" {
  write_table(sample.loops())
  exit_code = run_program(["T", "q"], () => {
    next_turn()
    io.remove_tree("set")
  })

  expect exit_code == 1 and Stdout.out.contains(piece.table_text(sample_at(121)))
  expect not io.exists("set")
}

test "q keeps a table.json that was cut short, and saves the table in its place" {
  write_table(sample.loops())
  exit_code = run_program(["q"], () => write_outside("table.json", `{`))
  expect exit_code == 0 and load_table() == sample.loops()
  expect kept_files() == [("table-kept-1.json", `{`)] and logged("table-kept-1.json") == 1
}

test "q leaves the sample at another tempo where I wrote it" {
  slower = piece.table_text(sample_at(90))
  write_table(sample.loops())
  exit_code = run_program(["q"], () => write_outside("table.json", slower))
  expect exit_code == 0 and Fs.files["set/table.json"] == slower and kept_files().is_empty()
}

// What may become of table.json, and whether a save can then replace it.
table Mishap           | can_be_replaced: Bool {
  deleted              | true
  cut_short            | true
  emptied              | true
  not_utf8             | true
  out_of_range         | true
  unknown_field        | true
  link_to_nothing      | true
  unreadable           | false
  folder               | false
  pipe                 | false
  deleted_on_full_disk | false
  folder_deleted       | false
}

// Returns the bytes that are then in table.json, if any can be read.
fn Mishap.happen(self) -> List<u8>? {
  io.remove("set/table.json")
  match self {
    :deleted => {}
    :cut_short => write_outside("table.json", blank_text[..blank_text.size - 1])
    :emptied => write_outside("table.json", "")
    :not_utf8 => Fs.write_file("set/table.json", [0xff])
    :out_of_range => write_outside("table.json", blank_text.replace("120", "301"))
    :unknown_field => write_outside("table.json", blank_text.replace("tempo", "swing"))
    :link_to_nothing => file_details.make_symlink("live.json", "set/table.json")
    :unreadable => {
      write_outside("table.json", hand_edit)
      Fs.denied = ["set/table.json"]
    }
    :folder => io.make_folders("set/table.json")
    :pipe => file_details.make_pipe("set/table.json", 0o644)
    :deleted_on_full_disk => Fs.free_bytes = 0
    :folder_deleted => io.remove_tree("set")
  }

  if self is :pipe { return none }
  io.read("set/table.json") catch _ { none }
}

test "whatever became of table.json, and however I quit, my table is saved or printed" {
  mishap = each(Mishap.all)

  // There's no edit, or one that was saved, one that's undone at once, or one that isn't yet saved.
  (earlier, later, tempo) = each(("", "", 120), ("T", "", 121), ("", "Tu", 120), ("", "T", 121))
  (key, signal) =
    each(("q", none), ("\x03", none), ("", some(each(unix.SignalKind.term, :hup, :int, :quit))))
  if signal is some(kind) { Signals.after(2200ms, kind) }
  write_table(sample.blank())
  exit_code = run_program([earlier, later + key], () => {
    next_turn()
    found = mishap.happen()
    next_turn()
    if mishap.can_be_replaced {
      expect load_table() == blank_at(tempo) and not Stdout.out.contains(`"tempo"`)
      expect kept_files().size == logged("table-kept-1.json") == if found is none { 0 } else { 1 }
      expect Fs.files.get("set/table-kept-1.json") == found
    } else {
      expect Stdout.out.contains(piece.table_text(blank_at(tempo))) and logged("printed above") == 1
      if mishap is :unreadable { expect Fs.files["set/table.json"] == hand_edit }
    }
  })

  expect Signals.exit_signal == signal
  expect exit_code == if not mishap.can_be_replaced { 1 } else if key == "q" { 0 } else { 130 }
}

test "a length is ended by Ctrl-Z, or by a pause in which nothing is drawn" {
  (keys, pause, length) = each(("4", 1900ms, 42), ("4", 2100ms, 2), ("4\x1a", 500ms, 2))
  Stdin.after(1100ms + pause, "2q")
  write_table(sample.loops())
  exit_code = run_program([screens.right + keys])
  expect exit_code == 0 and load_table()?.loops[0].rows[0]?.length == length
}

test "a piece whose folder is read-only can still be looked at" {
  write_table(sample.blank())
  file_details.chmod("set", 0o555)
  expect run_program(["q"]) == 0 and Log.lines.is_empty()
}

test "a file in place of the folder is left alone" {
  Fs.write_file("set", "shopping list")
  expect run_program([]) == 1 and logged("can't make the folder") == 1
  expect Fs.files["set"] == "shopping list"
}

test "at the end, each thing that went wrong is said once, and the gravest comes last" {
  does_table_fail = each(true, false)
  write_table(sample.blank())
  exit_code = run_program(["T", "wq"], () => {
    write_outside("table.json", hand_edit)
    next_turn()
    Fs.denied = if does_table_fail {
      ["set/notes.csv", "set/table.json"]
    } else {
      ["set/notes.csv"]
    }
  })

  (list, kept) = ("can't save the note list", "table-kept-1.json")
  expected: List<Str> = if does_table_fail { [list, kept, "printed above"] } else { [kept, list] }
  expect exit_code == 1 and Log.lines.size == expected.size
  for at, words in expected { expect Log.lines[at].contains(words) }
}
