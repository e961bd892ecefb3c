import ./helpers { held_over_each_bar, with_set }
import ./sample
import ./screens { Screen, escape }

test "the keys are listed, and do nothing until the list is closed" {
  var screen = Screen(sample.loops())
  expect screen.press("?X").contains("shift this loop earlier or later")
  expect not screen.press(escape).contains("shift this loop")
  expect screen.state.editor.song == sample.loops()
}

test "q or a second ? closes the list of keys, and the program goes on" {
  var screen = Screen(sample.loops())
  expect screen.press("?").contains("shift this loop")
  expect not screen.press(each("q", "?")).contains("shift this loop")
  expect not screen.session.has_quit() and screen.state.editor.song == sample.loops()
}

test "letters that are typed into a name aren't commands" {
  var screen = Screen(sample.loops())
  expect screen.press("r Größe Xq \r").contains("Größe Xq 16") and not screen.session.has_quit()
  expect screen.press("rother{escape}").contains("Größe Xq 16")
  expect screen.press("r \r").contains("Größe Xq 16") and screen.press("u").contains("Bass 16")
}

test "a jump stays in the checked span" {
  var screen = Screen(sample.loops())
  _ = screen.settle()
  expect screen.press("j4,096\r").contains("Voices at bar 4096.1.1, 2:16:30.000")
  text = screen.press("j{each("4097", "0", "soon", "99999999999999999999")}\r")
  expect text.contains("The checked span has bars 1 to 4,096.") and text.contains("bar 4096.1.1")
}

test "m and x are among the keys, and their whole box fits on 80 by 24" {
  var screen = Screen(sample.loops())
  text = screen.press("?")
  expect text.contains("m               give the length of the set, as bars or a time. 0 is none")
  expect text.contains("x               tick or untick a suggestion. Enter takes the ticked ones")
  expect text.contains("arrows, Tab") and text.contains("Priority 9 is the last to give way.")
  expect text.contains("╮") and text.contains("╯")
}

test "the set's length is typed as bars or as a time" {
  (answer, checked) = each(
    ("1350", "1,350 bars (45:00)"),
    (" 1,350 ", "1,350 bars (45:00)"),
    ("45:00", "1,350 bars (45:00)"),
    ("60:00", "1,800 bars (1:00:00)"),
    ("1:00:00", "1,800 bars (1:00:00)"),
    ("0:01", "1 bar (2 s)"),
    ("34:43:20", "62,500 bars (34:43:20)"),
  )

  var screen = Screen(sample.loops())
  expect screen.press("m").contains("Length of the set: bars, M:SS or H:MM:SS")
  _ = screen.press("{answer}\r")
  expect screen.settle().contains("Checked the set: {checked}.")
}

test "any other length is refused, and the screen says what's allowed" {
  answer = each(
    "34:43:21",
    "62501",
    "-1",
    "4.5",
    "1:5",
    "1:60",
    "long",
    "4,5",
    "1,35",
    ",",
    "+5",
    "-0",
    "1 350",
    ":30",
    "1:",
    "1:000",
    "1:+5",
    "-0:01",
    "1:60:00",
    "1:0:00",
    "1:00:00:00",
    "1,000:00",
    "٤",
    "99999999999999999999",
    "9223372036854775807:00",
    "153722867280912930:08",
    "99999999999999999:00",
  )

  song = with_set(held_over_each_bar(), 7)
  var screen = Screen(song)
  expect screen.press("m{answer}\r")
    .contains("A set has 1 to 62,500 bars. Type the bars, M:SS or H:MM:SS, or 0 for no set.")
  expect screen.state.editor.song == song and not screen.state.editor.has_history()
}

test "a length of 0 takes the set away, and a blank answer or Esc changes nothing" {
  var screen = Screen(with_set(held_over_each_bar(), 7))
  for keys in ["m\r", "m \r", "m9{escape}"] {
    expect screen.press(keys).contains("Checked the set: 7 bars")
    expect screen.state.notice is none and not screen.state.editor.has_history()
  }

  expect screen.press("m{each("0", "0:00", "0:00:00")}\r").contains("cut in each cycle")
  expect screen.state.editor.song == held_over_each_bar()
}

test "a set of 381 bars ends just before the sample's first cut, and is undone like any edit" {
  var screen = Screen(sample.loops())
  _ = screen.press("m381\r")
  clean = screen.settle()
  expect clean.contains("No note is cut in the set.") and not clean.contains("×")
  expect screen.state.survey.cuts_by_note.all(rows => rows.sum() == 0)
  expect screen.press("n").contains("There's no cut in the checked span.")
  expect screen.press("j382\r").contains("The checked span has bars 1 to 381.")

  for (keys, words) in [
    ("m382\r", "1 note is cut in the set, losing 1 step. The first is at 12:42.000."),
    ("u", "Checked the set: 381 bars (12:42)."),
    ("u", "16 notes are cut in each cycle"),
    ("U", "Checked the set: 381 bars (12:42)."),
  ] {
    _ = screen.press(keys)
    expect screen.settle().contains(words)
  }
}

test "a time is read at the present tempo, and the length then stays in bars" {
  var screen = Screen(sample.loops())
  _ = screen.press("{"T".repeat(13)}m45:00\r")
  expect screen.settle().contains("Checked the set: 1,497 bars (45:01).")
  _ = screen.press("T")
  expect screen.settle().contains("Checked the set: 1,497 bars (44:41).")
}

test "a shorter set takes the playhead with it, and the bars that W lists" {
  var screen = Screen(with_set(held_over_each_bar(), 40))
  expect screen.press("j30\rm20\rW").contains("Voices at bar 20.4.4")
  passage = screen.state.wanted_lists[0].passage(screen.state.survey)
  expect passage.to == 20 * 16 and passage.file_name == "notes-bar-20.csv"
}
