import ./helpers { held_over_each_bar, loop_of, song_of, spread, surveyed, with_set }
import ./model { Drawn }
import ./sample
import ./screens { Screen }
import ./editor
import ./note_list

// The second loop cuts the first one's note after two of its four steps.
fn cut_halfway() -> Screen {
  Screen(song_of(1, [loop_of("a", 8, [(0, 4, 1)]), loop_of("b", 8, [(2, 2, 2)])]))
}

test "a lane shows a note until it's cut, and then the note that took its voice" {
  var screen = cut_halfway()
  text = screen.settle()
  expect text.contains("   1 C4━━━━━×C4━━━━━\n")
  expect text.contains(" cut         C4\n") and text.contains(" all ··█·····\n")
}

test "several cuts on one step are counted" {
  triplet = loop_of("a", 2, [(1, 1, 1)])
  var screen = Screen(song_of(1, [triplet, triplet, triplet]))
  expect screen.settle().contains(" cut     ×2\n")
}

test "n and p go to the distant cuts, and select the note that gives way" {
  var screen = Screen(sample.loops())
  _ = screen.settle()
  expect screen.press("n").contains("Voices at bar 382.1.1, 12:42.000")
  expect screen.state.editor.pattern().name == "Bell" and screen.state.editor.cursor.row == 12
  expect screen.press("n").contains("bar 499.1.1") and screen.press("p").contains("bar 382.1.1")
  expect not screen.press("p").contains("bar 382.1.1") and screen.press("n").contains("bar 382.1.1")
}

test "the playhead stays where it is while a cut is mended" {
  var screen = Screen(sample.loops())
  _ = screen.settle()
  _ = screen.press("nV")
  expect screen.settle().contains("bar 382.1.1")
  expect screen.press("n").contains("There's no cut in the checked span.")
}

test "the playhead can't leave the checked span" {
  var screen = cut_halfway()
  expect screen.press("h").contains("bar 1.1.1") and screen.press("ll").contains("bar 1.1.3")
  expect screen.press("L").contains("bar 1.2.4") and screen.press("H").contains("bar 1.1.1")
}

test "playing moves at the tempo, and goes round the cycle" {
  var screen = cut_halfway()
  _ = screen.press(" ")
  for step in 1..=10 {
    screen.session.advance(125ms)
    _ = screen.frame()
    expect screen.state.playhead() == step % 8
  }
}

test "playing keeps time at a tempo whose step isn't a whole number of milliseconds" {
  // At 297 beats a minute, 99 steps take five seconds.
  var screen = Screen(Song { ..song_of(1, [loop_of("a", 200, [])]), tempo: 297 })
  _ = screen.press(" ")
  for _ in 0..501 {
    screen.session.advance(10ms)
    _ = screen.frame()
  }

  expect screen.state.playhead() == 99
}

test "at any tempo, a quarter of a minute of playing is that many steps" (tempo: song.Tempo) {
  var screen = Screen(Song { ..song_of(1, [loop_of("a", 301, [])]), tempo }, (20, 5))
  _ = screen.press(" ")

  // These come to 14,999 ms.
  for _ in 0..283 {
    for pause in [26ms, 27ms] {
      screen.session.advance(pause)
      _ = screen.frame()
    }
  }

  expect screen.state.playhead() == tempo - 1
  screen.session.advance(2ms)
  _ = screen.frame()
  expect screen.state.playhead() == tempo
}

test "playing stops at the end of a partly checked cycle, and doesn't go round" {
  var screen = cut_halfway()
  screen.state.survey = surveyed(screen.state.editor.song, 5)
  _ = screen.press(" ")
  for step in 1..=10 {
    screen.session.advance(125ms)
    _ = screen.frame()
    expect screen.state.playhead() == min(step, 4)
  }

  expect not screen.state.is_playing
}

test "playing stops on a set's last step, whether that's before or after the cycle's" {
  var screen = Screen(with_set(song_of(1, [loop_of("a", each(4, 16, 50), [(3, 2, 1)])]), 1))
  _ = screen.press(" ")
  for step in 1..=20 {
    screen.session.advance(125ms)
    _ = screen.frame()
    expect screen.state.playhead() == min(step, 15)
  }

  expect not screen.state.is_playing
}

test "a cut that would come just after the set is marked nowhere" {
  var screen = Screen(with_set(held_over_each_bar(), 1))
  text = screen.press("LL")
  expect text.contains("Voices at bar 1.4.4") and not text.contains("×")
  expect text.contains(" cut\n") and text.contains(" all {"·".repeat(16)}\n")
  expect screen.press(each("n", "p")).contains("There's no cut in the checked span.")
  expect screen.press("i").contains("of 0 in the set")
}

test "n, p and a jump keep to the set" {
  var screen = Screen(with_set(held_over_each_bar(), 3))
  for (key, bar) in [("n", 2), ("n", 3), ("n", 2), ("p", 3), ("j1\r", 1), ("j3\r", 3)] {
    expect screen.press(key).contains("Voices at bar {bar}.1.1")
  }

  expect screen.press("j4\r").contains("The checked span has bars 1 to 3.")
}

test "each of six voices has its own lane, and a screen with fewer says so" {
  loops = List.filled_by(6, at => loop_of("a", 8, [(at, 8 - at, 1)]))
  var screen = Screen(song_of(6, loops))
  text = screen.settle()
  expect not text.contains("room for")
  for lane in 0..6 {
    line = text.cut_text("Voices at").1?.lines().get(2 + lane) else panic("there are six lanes")
    expect line.starts_with("   {lane + 1} ") and line.count("C4") == 1
    expect line.cut_text("C4").0.char_count() == 5 + 4 * lane
  }

  expect screen.press("V".repeat(14)).contains("of 20)")
}

test "playing goes on from the same point in the cycle, past notes held over its end" {
  var screen = Screen(song_of(2, [loop_of("a", 4, [(3, 4, 1)])]))
  _ = screen.press(" ")
  expect screen.state.survey.span() == 7
  for step in [1, 2, 3, 4, 5, 6, 3, 4] {
    screen.session.advance(125ms)
    _ = screen.frame()
    expect screen.state.playhead() == step
  }
}

test "if an edit shortens the span, the playhead moves on from where it's shown" {
  var screen = cut_halfway()
  expect screen.press("L[[[X").contains("bar 1.2.4")
  expect screen.press("[[[[").contains("bar 1.1.4") and screen.press("h").contains("bar 1.1.3")
}

// The cycle takes several slices to check, and has two cuts, of which the last is in bar 6,202.
fn editing_far_in() -> Screen {
  loops = [loop_of("a", 313, [(312, 1, 1)]), loop_of("b", 317, [(311, 1, 2), (316, 1, 2)])]
  var screen = Screen(song_of(1, loops + List.filled(30, loop_of("c", 1, []))))
  _ = screen.settle()
  expect screen.press("j6000\rT").contains("Checking…")
  screen
}

test "just after an edit, W still means the bars that I was looking at" {
  var screen = editing_far_in()
  _ = screen.press("W")
  _ = screen.settle()
  expect screen.state.wanted_lists[0].passage(screen.state.survey).file_name == "notes-bar-6000.csv"
}

test "just after an edit, no key loses my place or says that there's no cut" {
  var screen = editing_far_in()
  expect screen.press(each("h", "l", "H", "L", "n", "p")).contains("Still checking")
  expect screen.settle().contains("Voices at bar 6000.1.1")
}

// Returns where the playhead and the cursor are once the check ends, and which list is then saved.
fn outcome(edit screen: Screen) -> (Size, editor.Cursor, List<note_list.Passage>) {
  _ = screen.settle()
  state = screen.state
  (
    state.playhead(),
    state.editor.cursor,
    state.wanted_lists.map(list => list.passage(state.survey)),
  )
}

test "during a check, a key does what it would after it, or nothing and says so" (
  drawn: Drawn,
  checked: u8,
  place: u8,
) {
  song = Song { ..drawn.song(), set_bars: each(none, 3) }
  key = each("h", "l", "H", "L", "n", "p", "w", "W", "j3\r")
  var late = Screen(song)
  late.state.wanted_step = spread(place, 70)

  var early = copy late
  early.state.survey = Survey.new(song)
  for _ in 0..=spread(checked, 70) { _ = early.state.survey.advance(1) }

  if early.press(key).contains("Still checking") {
    expect not early.state.survey.is_finished() and key != "w" and key != "W"
    if key != "n" and key != "p" {
      expect early.state.survey.span() <= max(late.state.wanted_step + 16, 32)
    }
  } else {
    _ = late.press(key)
    expect early.state.notice == late.state.notice
  }

  expect outcome(edit early) == outcome(edit late)
}
