import ./helpers { loop_of, song_of, with_set }
import ./model { Drawn }
import ./screens { Screen, down, escape }

// Returns the notes cut and the steps lost, from the line that has this text.
fn figures_of(screen_text: Str, text: Str) -> Text {
  line = screen_text.lines().first_where(line => line.contains(text)) else return "no such line"
  line.words().list().last_items(2).join(" ")
}

fn clash() -> Screen {
  Screen(song_of(1, [loop_of("Pad", 8, [(0, 4, 1)]), loop_of("Bass", 8, [(3, 1, 2)])]))
}

test "a suggestion is chosen, taken and undone" {
  var screen = clash()
  text = screen.press("s")
  expect text.contains("Shift Pad 1 step earlier") and text.contains("Shift Bass 1 step later")
  expect figures_of(text, "As it is now") == "1 1"
  expect figures_of(text, "Shorten Pad row 1 C4, 4 → 3") == "0 0"

  taken = screen.press("{down}{down}{down}\r")
  expect taken.contains("C4    3 1") and taken.contains("No note is ever cut.")
  expect taken.contains("There's nothing to mend.")
  expect screen.press("u").contains("Shift Pad 1 step earlier")
  expect screen.press(escape).contains("Voices at")
}

test "an edit drops the suggestions that were made for the old table" {
  var screen = clash()
  _ = screen.press("s{down}{escape}X")
  text = screen.press("s\r")
  expect text.contains("There's nothing to mend.") and not text.contains("Done.")
}

test "after a suggestion is taken, the best of the next ones is selected" {
  pad = loop_of("Pad", 8, [(0, 2, 1), (4, 2, 1)])
  var screen = Screen(song_of(1, [pad, loop_of("Bass", 8, [(1, 1, 2), (5, 1, 2)])]))
  _ = screen.press("s{down.repeat(9)}\r")
  expect screen.state.survey.damage.cuts() == 1 and screen.state.suggestion_index() == 0
}

test "it only says that nothing helps once everything has been tried" {
  var screen = Screen(song_of(1, [loop_of("a", 8, [(0, 1, 1)]), loop_of("b", 7, [(0, 9, 2)])]))
  _ = screen.settle()
  screen.state.search = Search.new(screen.state.survey)
  screen.state.is_advising = true
  text = screen.press("")
  expect text.contains("(tried 0 of 7)") and text.contains("Nothing yet.")

  twin = loop_of("a", 1, [(0, 1, 5)])
  var hopeless = Screen(song_of(1, [twin, twin]))
  expect hopeless.press("s").contains("No shift or shorter note that was tried helps by itself.")
  expect not hopeless.press("").contains("(tried")
}

test "on a long cycle, the best suggestion is found in slices and keeps its promise" {
  loops = [loop_of("Pad", 998, [(0, 3, 1)]), loop_of("Bass", 994, [(0, 1, 2)])]
  var screen = Screen(song_of(1, loops))
  expect screen.press("s").contains("Suggestions") and screen.state.has_work()
  text = screen.settle()
  expect figures_of(text, "As it is now") == "2 4" and figures_of(text, "Pad 1 step later") == "1 2"
  _ = screen.press("\r")
  expect screen.settle().contains("1 note is cut in each cycle")
}

test "on a cycle that's too long, the figures are the span's, and come true" {
  // In the span, the Bass once starts a step into the Pad's note, and once starts with it.
  loops = [loop_of("Pad", 1009, [(0, 2, 1)]), loop_of("Bass", 1013, [(1, 1, 2)])]
  var screen = Screen(song_of(1, loops))
  _ = screen.press("s")
  text = screen.settle()
  expect text.contains("Suggestions, with the damage in the checked span")
  expect not text.contains("each cycle") and figures_of(text, "As it is now") == "2 3"
  expect figures_of(text, "Shorten Pad row 1 C4, 2 → 1") == "1 1"
  _ = screen.press("\r{escape}")
  expect screen.settle().contains("1 note is cut in the checked span, losing 1 step.")
}

test "giving a length while the suggestions are open takes none, and makes them the set's" {
  var screen = clash()
  song = screen.state.editor.song
  expect figures_of(screen.press("s"), "As it is now") == "1 1"
  text = screen.press("m5\r")
  expect screen.state.editor.song == with_set(song, 5)
  expect text.contains("Suggestions, with the damage in the set")
  expect figures_of(text, "As it is now") == "10 10"
  expect screen.press("m{escape}").contains("Suggestions")
  expect screen.press("\r").contains("No note is cut in the set.")
}

test "whichever suggestion is taken, the check then gives its figures" (drawn: Drawn, lines: u8) {
  var screen = Screen(Song { ..drawn.song(), set_bars: each(none, 3) })
  _ = screen.press("s")
  _ = screen.settle()
  search = screen.state.search else panic("it has settled")
  if search.found.is_empty() { return }

  at = lines % search.found.size
  promised = search.found[at].after
  text = screen.press(down.repeat(at))
  expect figures_of(text, change_text(search.found[at].change, screen.state.editor.song) + " ")
    == "{promised.cuts().with_commas()} {promised.lost_steps.with_commas()}"

  _ = screen.press("\r{escape}")
  _ = screen.settle()
  expect screen.state.survey.damage == promised
}
