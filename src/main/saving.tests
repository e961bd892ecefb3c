import ../helpers { with_set }
import ../screens { down }
import ../song { Note }

with main

test "the set is saved in bars, and the next run lists just its notes" {
  expect run_program(["c{"T".repeat(13)}m45:00\rTq"]) == 0
    and io.read_text("set/table.json").contains(`"set_bars": 1497`)
  expect run_program(["wq"]) == 0 and Stdout.out.contains("1,497 bars (44:41)")
  expect io.read_text("set/notes.csv").lines().size == 1 + 1497
}

test "suggestions that are taken together are saved, and ticks aren't" {
  song = with_set(sample.loops(), 1350)
  write_table(song)

  // The fourth line shortens a note of the Lead, and the sixth shifts the Arp.
  ticking = "{down.repeat(3)}x{down.repeat(2)}x"
  for keys in ["{ticking}q", "{ticking}\rq"] {
    expect load_table() == song
    expect run_program(["s", keys], gap: 4s) == 0
  }

  var taken = song.with_loop(2, song.loops[2].shifted(-1))
  taken.loops[3].rows[6] = Note { pitch: 64, length: 2, priority: 7 }
  expect load_table() == taken
  expect run_program(["q"]) == 0 and Stdout.out.contains("1 note is cut in the set, losing 1 step.")
}

test "edits that never pause are saved every half second all the same" {
  turns: List<Str> = ["c"] + List.filled(20, "+") + ["q"]
  _ = run_program(turns, gap: 100ms, act_from: 2650ms, act: () => {
    // By then, pitch 70 was typed over half a second ago.
    expect first_saved_pitch() is some(pitch) and pitch >= 70
  })
}

test "a failed save is tried again with no further edit" {
  room = Fs.free_bytes
  Fs.free_bytes = 0
  _ = run_program(["b", "", "", "q"], () => {
    next_turn()
    expect Stdout.out.contains("Not saved")
    Fs.free_bytes = room
    _ = tasks.sleep(600ms)
    expect first_saved_pitch() == 71
  })
}

test "a power cut during a save leaves the old table or the new one" {
  expect run_program(["cq"]) == 0

  Disk.power_loss_after = each(0..12)
  is_saved = run_program(["dq"]) == 0
  Disk.restart(each(0..4))
  expect first_saved_pitch() == 62 or (not is_saved and first_saved_pitch() == 60)
}

test "after a save fails at any point, the next one puts the file right, even after an undo" {
  io.make_folders("set")
  var state = State { app: App.new(sample.blank()), saved: none }
  save_changes("set", edit state)

  state.app.change((edit editing) => editing.type_letter(2))
  Fs.failing_changes = [each(0..6)]
  save_changes("set", edit state) catch _ {}
  Fs.failing_changes = []
  if each(true, false) { state.app.change((edit editing) => editing.undo()) }
  state.app.save_problem = "the disk failed"
  save_changes("set", edit state)
  expect load_table() == state.app.editor.song and state.app.save_problem is none
}
