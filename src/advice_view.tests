import ./helpers { loop_of, song_of }
import ./screens { Screen, down, escape }

fn clash() -> Screen {
  Screen(song_of(1, [loop_of("Pad", 8, [(0, 4, 1)]), loop_of("Bass", 8, [(3, 1, 2)])]))
}

test "a suggestion is chosen, taken and undone" {
  var screen = clash()
  text = screen.press("s")
  expect text.contains("Shift Pad 1 step earlier") and text.contains("Shift Bass 1 step later")
  expect text.contains("Shorten Pad row 1 C4, 4 → 3") and text.contains("cuts 1 → 0")

  taken = screen.press("{down}{down}{down}\r")
  expect taken.contains("C4    3 1") and taken.contains("No note is ever cut.")
  expect taken.contains("There's nothing to mend.")
  expect screen.press("u").contains("Shift Pad 1 step earlier")
  expect screen.press(escape).contains("Voices at")
}

test "an edit drops the suggestions that were made for the old table" {
  var screen = clash()
  _ = screen.press("s{down}{escape}X")
  text = screen.press("s\r")
  expect text.contains("There's nothing to mend.") and not text.contains("Done.")
}

test "on a long cycle, the best suggestion is found in slices and keeps its promise" {
  loops = [loop_of("Pad", 998, [(0, 3, 1)]), loop_of("Bass", 994, [(0, 1, 2)])]
  var screen = Screen(song_of(1, loops))
  expect screen.press("s").contains("Suggestions") and screen.state.has_work()
  expect screen.settle().contains("Shift Pad 1 step later                   cuts 2 → 1")
  _ = screen.press("\r")
  expect screen.settle().contains("1 note is cut in each cycle")
}
