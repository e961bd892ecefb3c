// What a save does when table.json was changed outside the program.
import file_details
import io
import ../main {
  blank_at, blank_text, hand_edit, kept_files, load_table, logged, next_turn, run_program,
  screen_text, write_outside, write_table,
}
import ../piece
import ../sample
import ../screens

with main

test "a loop that I add by hand is kept, once, and I'm told where" {
  write_table(sample.blank())
  exit_code = run_program(["T", screens.down, "Tq"], () => {
    write_outside("table.json", hand_edit)
    for _ in 0..2 {
      next_turn()
      expect kept_files() == [("table-kept-1.json", hand_edit)] and load_table() == blank_at(121)
      expect screen_text().contains("table.json was changed outside")
      expect screen_text().contains("table-kept-1.json") and not screen_text().contains("Mine")
    }
  })

  expect exit_code == 0 and kept_files().size == 1 and load_table() == blank_at(122)
  expect Log.lines.size == 1 and logged("table-kept-1.json") == 1
}

test "the last save keeps even half a table, under the lowest free name" {
  write_outside("table-kept-1.json", "one")
  write_outside("table-kept-3.json", "three")
  (keys, expected_code) = each(("Tq", 0), ("T\x03", 130), ("T", 130))
  if keys == "T" { Signals.after(1200ms, each(:term, :hup, :int)) }
  write_table(sample.blank())
  exit_code = run_program([keys], () => write_outside("table.json", `{ half done`))
  expect kept_files() == [
    ("table-kept-1.json", "one"),
    ("table-kept-2.json", `{ half done`),
    ("table-kept-3.json", "three"),
  ]

  expect load_table() == blank_at(121) and exit_code == u8(expected_code)
  expect Log.lines.size == 1 and logged("table-kept-2.json") == 1
}

test "a table that appears in a new piece before its first save is kept" {
  _ = run_program(["", "q"], act_from: 300ms, act: () => {
    expect not Fs.files.has("set/table.json")
    write_outside("table.json", hand_edit)
  })

  expect kept_files() == [("table-kept-1.json", hand_edit)] and load_table() == sample.blank()
}

test "with nothing to save, my hand edit stays where it is" {
  write_table(sample.blank())
  exit_code = run_program(["w", "q"], () => write_outside("table.json", hand_edit))
  expect exit_code == 0 and Fs.files["set/table.json"] == hand_edit
  expect kept_files().is_empty() and Log.lines.is_empty()
}

test "the same bytes, or a missing file, need no keeping" {
  write_table(sample.blank())
  exit_code = run_program(["T", "q"], () => {
    io.remove("set/table.json")
    if each(true, false) { write_outside("table.json", blank_text) }
    next_turn()
    expect load_table() == blank_at(121) and not screen_text().contains("outside")
  })

  expect exit_code == 0 and kept_files().is_empty() and Log.lines.is_empty()
}

test "a hand edit that can't be read or kept is left alone, and the save fails" {
  write_table(sample.blank())
  exit_code = run_program(["T", "q"], () => {
    write_outside("table.json", hand_edit)
    match each(0..3) {
      0 => Fs.denied = ["set/table.json"]
      1 => Fs.denied = ["set/table-kept-1.json"]
      else => Fs.max_file_size = hand_edit.size - 1  // The screen's table would fit.
    }

    next_turn()
    expect screen_text().contains("Not saved") and not screen_text().contains("outside")
  })

  expect exit_code == 1 and Stdout.out.contains(`"tempo": 121`)
  expect Fs.files["set/table.json"] == hand_edit and kept_files().is_empty()
}

test "a kept file is named even if the table isn't saved, and is made again if I remove it" {
  is_removed = each(true, false)
  write_table(sample.blank())
  exit_code = run_program(["T", "", "", "q"], () => {
    write_outside("table.json", "short")
    Fs.max_file_size = 10
    next_turn()
    if is_removed { io.remove("set/table-kept-1.json") }
    next_turn()
    expect screen_text().contains("Not saved") and screen_text().contains("table-kept-1.json")
  })

  expect exit_code == 1 and Fs.files["set/table.json"] == "short"
  expect kept_files() == [("table-kept-1.json", "short")]
  expect logged("table-kept-1.json") == if is_removed { 2 } else { 1 }
}

test "a save follows a link, unless that would replace a kept file" {
  is_kept = each(true, false)
  write_table(sample.blank())
  exit_code = run_program(["T", "q"], () => {
    target: Path = if is_kept { "table-kept-1.json" } else { "live.json" }
    io.rename("set/table.json", "set/{target.display()}")
    file_details.make_symlink(target, "set/table.json")
  })

  if not is_kept {
    expect exit_code == 0 and load_table() == blank_at(121) and kept_files().is_empty()
  } else {
    expect exit_code == 1 and kept_files() == [("table-kept-1.json", blank_text)]
  }
}

test "a pipe in place of table.json fails the save, and isn't waited for" {
  write_table(sample.blank())
  exit_code = run_program(["T", "q"], () => {
    io.remove("set/table.json")
    file_details.make_pipe("set/table.json", 0o644)
  })

  expect exit_code == 1 and Stdout.out.contains(`"tempo": 121`) and kept_files().is_empty()
}

type Outside = nothing | write(Bool) | restore_first | touch | delete | take_name(Bool) | free_name
type Turn { outside: Outside, is_edited: Bool }

test "whatever I do in the folder between saves, just my own versions are kept" (turns: [Turn; 8]) {
  keys = turns.map(turn => if turn.is_edited { "T" } else { "l" }) + ["q"]
  write_table(sample.blank())
  exit_code = run_program(keys.map(key => key[..]), () => {
    var kept = Map<Text, Text>(), named = List<Text>(), tempo = 120
    var on_disk: Text? = blank_text, programs_own = copy blank_text
    for at, turn in turns[..] + [Turn { outside: :nothing, is_edited: false }] {
      is_quitting = at == turns.size
      match turn.outside {
        :nothing | :touch => {}
        :write(is_valid) => on_disk = if is_valid { hand_edit } else { "" }
        :restore_first => on_disk = blank_text
        :delete => on_disk = none
        :take_name(is_second) => {
          name = "table-kept-{if is_second { 2 } else { 3 }}.json"
          kept[name] = "mine"
          write_outside(name, "mine")
        }
        :free_name => {
          _ = kept.swap_remove("table-kept-1.json")
          io.remove("set/table-kept-1.json")
        }
      }

      if turn.outside is not :nothing {
        io.remove("set/table.json")
        if on_disk is some(text) { write_outside("table.json", text) }
      }

      if turn.is_edited or (is_quitting and (on_disk is none or on_disk == "")) {
        if on_disk is some(text) and text != programs_own {
          var number = 1
          while kept.has("table-kept-{number}.json") { number += 1 }
          kept["table-kept-{number}.json"] = text
          named.push("table-kept-{number}.json")
        }

        if turn.is_edited { tempo += 1 }
        programs_own = "{piece.table_text(blank_at(tempo))}\n"
        on_disk = programs_own
      }

      next_turn()
      expect Fs.files.get("set/table.json")?.utf8_lossy() == on_disk
      expect Map.of_pairs(kept_files()) == kept
      if is_quitting { break }
      expect screen_text().contains(named.last() else "outside") == not named.is_empty()
    }

    expect Log.lines.size == named.size
    for at, name in named { expect Log.lines[at].contains(name) }
  })

  expect exit_code == 0
}

// A save that keeps a file makes fewer calls on the disk than this.
const calls_in_a_save = 60

test "wherever a save fails, the next keeps a hand edit once, and nothing of its own" {
  is_changed = each(true, false)
  failing_call = each(0..=calls_in_a_save)

  // The second edit comes before the save is tried again, or long after.
  Stdin.after(each(1700ms, 2900ms), "T")
  write_table(sample.blank())
  exit_code = run_program(["T", "", "q"], () => {
    if is_changed { write_outside("table.json", hand_edit) }
    Fs.failing_calls = [failing_call]
    next_turn()
    if failing_call == calls_in_a_save { expect not Fs.failing_calls.is_empty() }
    Fs.failing_calls = []
  })

  expect exit_code == 0 and load_table() == blank_at(122)
  expect kept_files() == if is_changed { [("table-kept-1.json", hand_edit)] } else { [] }
  expect Log.lines.size == kept_files().size and logged("table-kept-1.json") == Log.lines.size
}

test "a hand edit survives a power cut at any point of a save, or of one that's tried again" {
  write_table(sample.blank())
  exit_code = run_program(["T", "q"], () => {
    io.save("set/table.json", hand_edit)
    io.sync_parent("set")
    Fs.failing_changes = [each(0..8)]
    Disk.power_loss_after = each(0..24)
  })

  Disk.restart(each(0..4))
  expect Fs.files["set/table.json"] == hand_edit
    or kept_files().has(("table-kept-1.json", hand_edit))
  expect exit_code == 1 or load_table() == blank_at(121)
}

test "a signal in the middle of a save keeps a hand edit once, and nothing else" {
  is_changed = each(true, false)

  // The save begins half a second after the key, and takes about 15 ms on the fake disk.
  Signals.after(1600ms + 1ms * each(0..30), :term)
  write_table(sample.blank())
  _ = run_program(["T"], () => {
    if is_changed { write_outside("table.json", hand_edit) }
  })

  expect load_table() == blank_at(121) and Log.lines.size == kept_files().size
  expect kept_files() == if is_changed { [("table-kept-1.json", hand_edit)] } else { [] }
}
