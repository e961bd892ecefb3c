import random
import ./helpers { loop_of, song_of }
import ./main { first_saved_pitch, load_table, next_turn, run_program, screen_text, write_table }
import ./piece
import ./sample
import ./screens { Screen, backspace, delete, end_key, escape, home_key, page_down, page_up }
import ./song { Note, Song }

// In the sample, the cursor starts on the pitch of Bass row 1, an A1 of length 3 and priority 9.
fn sample_after(keys: Str) -> Song {
  var screen = Screen(sample.loops())
  _ = screen.press(keys)
  screen.state.editor.song
}

test "PgDn and PgUp move by four rows, and End and Home to the ends of the loop" {
  var expected = sample.loops()
  expected.loops[0].rows[4] = Note { pitch: 24, length: 3, priority: 9 }
  expected.loops[0].rows[15] = Note { pitch: 26, length: 2, priority: 8 }
  expected.loops[0].rows[12] = Note { pitch: 40, length: 2, priority: 8 }
  expect sample_after("{page_down}c{end_key}d{home_key}{page_up}e") == expected
}

test "= and - nudge a pitch, and Backspace and Delete make a rest" {
  (key, pitch) = each<(Str, song.Pitch?)>(("=", 34), ("-", 32), (backspace, none), (delete, none))
  var expected = sample.loops()
  expected.loops[0].rows[0] = pitch.map(nudged => Note { pitch: nudged, length: 3, priority: 9 })
  expect sample_after(key) == expected
}

test "the cursor goes with its note when the loop is shifted" {
  var expected = sample.loops()
  bass = expected.loops[0].rows
  expected.loops[0].rows = bass[1..] + [some(Note { pitch: 34, length: 3, priority: 9 })]
  expect [6, 10, 14, 16].all(row => expected.loops[0].rows[row - 1] is not none)
  expect sample_after("<+") == expected
}

// Returns every way in which a terminal sends a key with Alt: as Esc and the key, or as a sequence
// that has the modifiers. Esc twice is left out, since that's read as two presses of Esc.
fn alt_keys() -> List<Text> {
  var keys: List<Text> = ["{escape}é", "{escape}{escape}[Z"]
  for byte in 0..128 {
    if byte != 0x1b { keys.push("{escape}{Char(u8(byte))}") }
  }

  for (number, end) in [(1, "A"), (1, "B"), (1, "C"), (1, "D"), (1, "H"), (1, "F"), (3, "~")] {
    keys.push("{escape}{escape}[{if number == 1 { "" } else { "{number}" }}{end}")
    for mods in [3, 4, 7, 8] { keys.push("{escape}[{number};{mods}{end}") }
  }

  keys
}

// There's an edit to undo and one to redo, and the cursor is on a note that has suggestions.
fn in_use() -> Screen {
  var screen = Screen(song_of(1, [loop_of("a", 8, [(0, 4, 2)]), loop_of("b", 8, [(3, 1, 3)])]))
  _ = screen.press("TTu")
  screen
}

test "outside a question, a key with Alt does nothing" {
  var screen = in_use()
  text = screen.press(each("", "?", "s", "sx", screens.right))
  before = copy screen.state
  for key in alt_keys() {
    expect (key, screen.press(key)) == (key, text)
    expect screen.state.editor == before.editor and screen.state.chosen == before.chosen
    expect not screen.session.has_quit() and not screen.state.is_playing
  }
}

test "Alt-Backspace rubs out a word of a name" {
  var screen = in_use()
  _ = screen.press("rKick drum{escape}\x7f\r")
  expect screen.state.editor.pattern().name == "Kick"
}

test "in a question, a key with Alt changes nothing but the answer" {
  var asking = in_use()
  _ = asking.press(each("", "sx") + each("rKick drum", "m12", "j2"))
  for key in alt_keys() {
    var screen = copy asking
    _ = screen.press(key)
    expect (key, screen.state.question) == (key, asking.state.question)
    expect screen.state.editor == asking.state.editor and screen.state.ticked == asking.state.ticked
    expect screen.state.playhead() == 0 and not screen.session.has_quit()
  }
}

test "a key with Alt closes nothing, and leaves the table as it was" with main {
  (opening, alt_key, still_shown) = each(
    ("rKick drum", "\x1b\x7f", "New name for this loop"),
    ("m", "\x1bb", "Length of the set"),
    ("?", "\x1bd", "shift this loop earlier or later"),
    ("s", "\x1b\r", "Suggestions"),
    ("", "\x1bb", "Voices at"),
    ("", "\x1b\x7f", "Voices at"),
    ("", "\x1bX", "Voices at"),
    ("", "\x1b\x03", "Voices at"),
  )

  write_table(sample.loops())
  exit_code = run_program([opening, alt_key, escape, "q"], () => {
    for _ in 0..2 { next_turn() }
    expect screen_text().contains(still_shown)
  })

  expect exit_code == 0 and Fs.files["set/table.json"] == piece.table_text(sample.loops())
}

test "a key that comes half a second after Esc is a plain one" with main {
  write_table(sample.loops())
  exit_code = run_program([escape, "b", "q"], gap: 500ms, act_from: 2s, act: () => {
    expect screen_text().contains("B1")
  })

  expect exit_code == 0 and first_saved_pitch() == 35
}

const too_long = "Lengths go from 1 to 999 steps."

// The cursor is on the length of Bass row 1, which is 3.
fn on_a_length() -> Screen {
  var screen = Screen(sample.loops())
  _ = screen.press(screens.right)
  screen
}

fn Screen.length(self) -> Int? { (try @state.editor.song.loops[0].rows[0]).length }

test "digits make one length, until another key comes between them" {
  (keys, length) = each(("12", 12), ("4l2", 2), ("4\r2", 2), ("4  2", 2), ("4ss2", 2))
  var screen = on_a_length()
  _ = screen.press(keys)
  expect screen.length() == length
}

test "a digit that comes three seconds later starts a new length" {
  var screen = on_a_length()
  _ = screen.press("4")
  screen.session.advance(3s)
  _ = screen.press("2")
  expect screen.length() == 2
}

// A Screen takes no key after Ctrl-Z, so this runs the whole program.
test "a length is ended by Ctrl-Z, or by a pause in which nothing is drawn" with main {
  (keys, pause, length) = each(("4", 1900ms, 42), ("4", 2100ms, 2), ("4\x1a", 500ms, 2))
  Stdin.after(1100ms + pause, "2q")
  write_table(sample.loops())
  exit_code = run_program([screens.right + keys])
  expect exit_code == 0 and load_table()?.loops[0].rows[0]?.length == length
}

test "every digit after the third is refused" {
  var screen = on_a_length()
  expect screen.press(each("1024", "10245")).contains(too_long) and screen.length() == 102
  screen.session.advance(3s)
  expect not screen.press("7").contains(too_long) and screen.length() == 7
}

// None of these moves the cursor or changes a note.
const other_keys = [
  "l", "\r", "z", " ", "i", "w", "T", "U", "ss", "?\r", "r\r", "m\r", "j1\r", "\x1b", "\x1b4",
  "\x0c", "\x1bOP", "\x1b[2~", "\x1b[200~4\x1b[201~",
]

const pauses = [1ms, 700ms, 1999ms, 2s, 1h]

test "a length is the digits since the last other key or two seconds' pause, up to three" (
  seed: u32,
) {
  var screen = in_use(), rng = random.new(seed), typed = "", length = 4, quiet_for = 0s
  _ = screen.press("T{screens.right}")  // This leaves nothing for U to redo.
  for _ in 0..40 {
    if rng.chance(0.3) {
      pause = pauses[rng.below(pauses.size)]
      screen.session.advance(pause)
      quiet_for += pause
      if quiet_for >= 2s { typed = "" }
      continue
    }

    quiet_for = 0s
    if rng.chance(0.25) {
      _ = screen.press(other_keys[rng.below(other_keys.size)])
      typed = ""
    } else {
      digit = rng.below(10)
      is_refused = typed.size == 3 or (typed == "" and digit == 0)
      expect screen.press("{digit}").contains(too_long) == is_refused
      if not is_refused {
        typed += "{digit}"
        length = typed.to_int() else panic("it's digits")
      }
    }

    expect screen.length() == length
  }
}
