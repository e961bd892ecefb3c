import random
import server/scenarios { HostProcess, becomes_true, read_file, start_command, wait, write_file }
import ./helpers { with_set }
import ./main
import ./sample
import ./screens

test "any table reads back as it was saved" (written: Song) {
  expect json.decode_saved<Song>(table_text(written)) == written
}

test "a table from before there were sets has none, and is saved as it was" {
  old_table = `{"tempo":90,"voices":2,"loops":[{"name":"a","rows":[null]}]}`
  song = json.decode_saved<Song>(old_table)
  expect song.set_bars is none and json.encode(song) == old_table
  expect table_text(with_set(song, 62_500)).contains(`"set_bars": 62500`)
}

// The other tests run whole copies of the program on one simulated machine, to try the locks.

fn screen_of(program: HostProcess) -> Text {
  screens.text_drawn_by(program.terminal_output().bytes)
}

// Types the keys, and waits for the screen to show the text.
fn press(program: HostProcess, keys: Str, expected: Str) {
  program.type_text(keys)
  expect becomes_true(1s, () => screen_of(program).contains(expected))
}

test "a second copy is turned away, and an edit survives a kill" with scenarios {
  scenarios.run(main.main, autostart: false, () => {
    first = start_command("set --blank", has_terminal: true)
    press(first, "b", "B4")
    second = start_command("set", has_terminal: true)
    expect second.wait_for_exit(1s) == 1

    expect becomes_true(1s, () => read_file("set/table.json") is some(text) and text.contains("71"))
    first.signal(:kill)
    _ = first.wait_for_exit(1s)
    third = start_command("set", has_terminal: true)
    press(third, "", "B4")
    third.type_text("q")
    expect third.wait_for_exit(1s) == 0
  })
}

fn open_piece() -> HostProcess {
  program = start_command("set", has_terminal: true)
  press(program, "", "bpm")
  program
}

fn expect_turned_away() {
  program = start_command("set", has_terminal: true)
  expect program.wait_for_exit(1s) == 1
  expect program.terminal_output().contains("that piece is already open somewhere else")
}

// Has the piece's folder and another change places.
fn swap_in(other: Path) {
  io.rename("set", "aside")
  io.rename(other, "set")
  io.rename("aside", other)
}

// Moves the folder away, and puts a copy in its place.
fn restore(moved_to: Path) {
  io.make_folders(moved_to)
  io.copy_file("set/table.json", "{moved_to}/table.json")
  swap_in(moved_to)
}

fn saved_tempo() -> Int { json.decode_saved<Song>(io.read("set/table.json")).tempo }

test "a replaced folder belongs to a second copy that opens it first" with scenarios {
  scenarios.run(main.main, autostart: false, () => {
    write_file("set/table.json", table_text(sample.loops()))
    first = open_piece()
    restore("old")
    second = open_piece()
    press(second, "T", "121 bpm")
    wait(1s)
    press(first, "t", "Not saved: the piece is open somewhere else")
    press(first, "w", "The note list wasn't saved: the piece is open somewhere else")
    first.type_text("q")
    expect first.wait_for_exit(1s) == 1
    expect first.terminal_output().contains(`"tempo": 119`)
    expect saved_tempo() == 121 and io.list_names("set") == ["table.json"]
    second.type_text("q")
    expect second.wait_for_exit(1s) == 0
  })
}

test "a replaced folder belongs to the first copy once that has saved to it" with scenarios {
  scenarios.run(main.main, autostart: false, () => {
    write_file("set/table.json", table_text(sample.loops()))
    first = open_piece()
    restore("old")
    press(first, "t", "119 bpm")
    wait(1s)
    expect_turned_away()
    expect saved_tempo() == 119
    first.type_text("q")
    expect first.wait_for_exit(1s) == 0
  })
}

// What the rules say of a copy of the program, and of a folder. A folder's owner is the place of a
// copy in the list of them.
data Running { program: HostProcess, tempo: Int, is_saved: Bool = true }
data Place { tempo: Int, owner: Size? = none }

test "however folders are replaced, just the copy that has one opens it or saves there" (seed: u32)
    with scenarios {
  scenarios.run(main.main, autostart: false, () => {
    write_file("set/table.json", table_text(sample.blank()))
    var rng = random.new(seed), copies: List<Running?> = [none, none]
    var folder = Place { tempo: 120 }, moved = List<Place>()
    for _ in 0..16 {
      at = rng.below(copies.size)
      may_use = folder.owner is none or folder.owner == at
      if rng.chance(0.2) {
        restore("old-{moved.size}")
        moved.push(folder)
        folder.owner = none
      } else if not moved.is_empty() and rng.chance(0.15) {
        earlier = rng.below(moved.size)
        swap_in("old-{earlier}")
        swap(edit folder, edit moved[earlier])
      } else if copies[at] is none {
        if may_use {
          copies[at] = Running { program: open_piece(), tempo: folder.tempo }
        }

        if may_use { folder.owner = at } else { expect_turned_away() }
      } else if rng.chance(0.2) and copies[at].take() is some(ending) {
        ending.program.type_text("q")
        expect ending.program.wait_for_exit(1s) is not none
        expect ending.program.terminal_output().contains(`"tempo": `) == not ending.is_saved
        if folder.owner == at { folder.owner = none }
        for edit other in moved {
          if other.owner == at { other.owner = none }
        }
      } else if edit copies[at] is some(running) {
        if rng.chance(0.7) {
          running.program.type_text(if at == 0 { "t" } else { "T" })
          running.tempo += if at == 0 { -1 } else { 1 }
          running.is_saved = false
        } else {
          running.program.type_text("w")
          wait(1s)
          expect io.exists("set/notes.csv") == may_use
          io.remove("set/notes.csv")
          if may_use { folder.owner = at }
        }
      }

      // By now an edit is saved if it may be, even one that was refused before.
      wait(1s)
      for index, edit slot in copies {
        edit running = slot else continue
        if not running.is_saved and (folder.owner is none or folder.owner == index) {
          folder = Place { tempo: running.tempo, owner: index }
          running.is_saved = true
        }

        expect screen_of(running.program).contains("Not saved: the piece is open somewhere else")
          == not running.is_saved
      }

      expect saved_tempo() == folder.tempo
    }
  })
}
