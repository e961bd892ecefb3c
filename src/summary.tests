import ./helpers { loop_of, song_of }
import ./sample
import ./screens { Screen }

test "the cycle and its cuts are shown, and follow each edit" {
  var screen = Screen(sample.loops())
  text = screen.settle()
  expect text.contains("The loops line up every 65,520 steps (2:16:30).")
  expect text.contains("Checked the whole cycle, and 1 step more for notes held over its end.")
  expect text.contains(
    "16 notes are cut in each cycle, losing 16 steps. The first is at 12:42.000."
  )
  _ = screen.press("V")
  expect screen.settle().contains("No note is ever cut.")
}

test "a note that gets cut is marked in the table" {
  var screen = Screen(song_of(1, [loop_of("a", 4, [(0, 4, 1)]), loop_of("b", 4, [(1, 1, 2)])]))
  text = screen.settle()
  expect text.contains("1 note is cut in each cycle, losing 3 steps.")
  expect text.contains("C4    4 1×") and text.cut_text("Voices at").0.count("×") == 1
}

test "a cycle that's too long is never called clean, and the span is stated" {
  // The two notes first meet on step 1,022,116.
  loops = [loop_of("a", 1009, [(1008, 1, 1)]), loop_of("b", 1013, [(1012, 1, 2)])]
  var screen = Screen(song_of(1, loops))
  expect not screen.press("").contains("No note")
  text = screen.settle()
  expect text.contains("Checked only the first 1,000,000 steps (34:43:20).")
  expect text.contains("No note is cut in the checked span. Later ones may be.")
}
