import ./helpers { loop_of, song_of, surveyed }
import ./sample
import ./screens { Screen }

fn clash() -> Screen {
  Screen(song_of(1, [loop_of("a", 8, [(0, 4, 1)]), loop_of("b", 8, [(2, 2, 2)])]))
}

test "a lane shows a note until it's cut, and then the note that took its voice" {
  var screen = clash()
  text = screen.settle()
  expect text.contains("   1 C4━━━━━×C4━━━━━\n")
  expect text.contains(" cut         C4\n") and text.contains(" all ··█·····\n")
}

test "several cuts on one step are counted" {
  triplet = loop_of("a", 2, [(1, 1, 1)])
  var screen = Screen(song_of(1, [triplet, triplet, triplet]))
  expect screen.settle().contains(" cut     ×2\n")
}

test "n and p go to the distant cuts, and select the note that gives way" {
  var screen = Screen(sample.loops())
  _ = screen.settle()
  expect screen.press("n").contains("Voices at bar 382.1.1, 12:42.000")
  expect screen.state.editor.pattern().name == "Bell" and screen.state.editor.cursor.row == 12
  expect screen.press("n").contains("bar 499.1.1") and screen.press("p").contains("bar 382.1.1")
  expect not screen.press("p").contains("bar 382.1.1") and screen.press("n").contains("bar 382.1.1")
}

test "the playhead stays where it is while a cut is mended" {
  var screen = Screen(sample.loops())
  _ = screen.settle()
  _ = screen.press("nV")
  expect screen.settle().contains("bar 382.1.1")
  expect screen.press("n").contains("There's no cut in the checked span.")
}

test "the playhead can't leave the checked span" {
  var screen = clash()
  expect screen.press("h").contains("bar 1.1.1") and screen.press("ll").contains("bar 1.1.3")
  expect screen.press("L").contains("bar 1.2.4") and screen.press("H").contains("bar 1.1.1")
}

test "playing moves at the tempo, and goes round the cycle" {
  var screen = clash()
  _ = screen.press(" ")
  for step in 1..=10 {
    screen.session.advance(125ms)
    _ = screen.frame()
    expect screen.state.playhead() == step % 8
  }
}

test "playing stops at the end of a partly checked cycle, and doesn't go round" {
  var screen = clash()
  screen.state.survey = surveyed(screen.state.editor.song, 5)
  _ = screen.press(" ")
  for step in 1..=10 {
    screen.session.advance(125ms)
    _ = screen.frame()
    expect screen.state.playhead() == min(step, 4)
  }

  expect not screen.state.is_playing
}
