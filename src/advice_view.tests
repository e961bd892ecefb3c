import random
import extra/term_ui as ui
import ./helpers { loop_of, song_of, with_set }
import ./model { Drawn }
import ./sample
import ./screens { Screen, down, escape, right, up }
import ./song { Note }

// Returns the notes cut and the steps lost, from the line that has this text.
fn figures_of(screen_text: Str, text: Str) -> Text {
  line = screen_text.lines().first_where(line => line.contains(text)) else return "no such line"
  line.words().list().last_items(2).join(" ")
}

// The Pad's note only loses its last step, which a shift or a shorter note would mend.
fn pad_cut_by_bass() -> Screen {
  Screen(song_of(1, [loop_of("Pad", 8, [(0, 4, 1)]), loop_of("Bass", 8, [(3, 1, 2)])]))
}

test "a suggestion is chosen, taken and undone" {
  var screen = pad_cut_by_bass()
  text = screen.press("s")
  expect text.contains("Shift Pad 1 step earlier") and text.contains("Shift Bass 1 step later")
  expect figures_of(text, "As it is now") == "1 1"
  expect figures_of(text, "Shorten Pad row 1 C4, 4 → 3") == "0 0"

  taken = screen.press("{down}{down}{down}\r")
  expect taken.contains("C4    3 1") and taken.contains("No note is ever cut.")
  expect taken.contains("There's nothing to mend.")
  expect screen.press("u").contains("Shift Pad 1 step earlier")
  expect screen.press(escape).contains("Voices at")
}

test "an edit drops the suggestions that were made for the old table" {
  var screen = pad_cut_by_bass()
  _ = screen.press("s{down}{escape}")
  text = screen.press("Xs\r")
  expect text.contains("There's nothing to mend.") and not text.contains("Done.")
}

test "after a suggestion is taken, the best of the next ones is selected" {
  pad = loop_of("Pad", 8, [(0, 2, 1), (4, 2, 1)])
  var screen = Screen(song_of(1, [pad, loop_of("Bass", 8, [(1, 1, 2), (5, 1, 2)])]))
  _ = screen.press("s{down.repeat(9)}\r")
  expect screen.state.survey.damage.cuts() == 1 and screen.state.suggestion_index() == 0
}

test "it only says that nothing helps once everything has been tried" {
  var screen = Screen(song_of(1, [loop_of("a", 8, [(0, 1, 1)]), loop_of("b", 7, [(0, 9, 2)])]))
  _ = screen.settle()
  screen.state.search = Search.new(screen.state.survey)
  screen.state.is_advising = true
  text = screen.press("")
  expect text.contains("(tried 0 of 7)") and text.contains("Nothing yet.")

  twin = loop_of("a", 1, [(0, 1, 5)])
  var hopeless = Screen(song_of(1, [twin, twin]))
  expect hopeless.press("s").contains("No shift or shorter note that was tried helps by itself.")
  expect not hopeless.press("").contains("(tried")
}

test "on a long cycle, the best suggestion is found in slices and keeps its promise" {
  loops = [loop_of("Pad", 998, [(0, 3, 1)]), loop_of("Bass", 994, [(0, 1, 2)])]
  var screen = Screen(song_of(1, loops))
  expect screen.press("s").contains("Suggestions") and screen.state.has_work()
  text = screen.settle()
  expect figures_of(text, "As it is now") == "2 4" and figures_of(text, "Pad 1 step later") == "1 2"
  _ = screen.press("\r")
  expect screen.settle().contains("1 note is cut in each cycle")
}

test "on a cycle that's too long, the figures are the span's, and come true" {
  // In the span, the Bass once starts a step into the Pad's note, and once starts with it.
  loops = [loop_of("Pad", 1009, [(0, 2, 1)]), loop_of("Bass", 1013, [(1, 1, 2)])]
  var screen = Screen(song_of(1, loops))
  _ = screen.press("s")
  text = screen.settle()
  expect text.contains("Suggestions, with the damage in the checked span")
  expect not text.contains("each cycle") and figures_of(text, "As it is now") == "2 3"
  expect figures_of(text, "Shorten Pad row 1 C4, 2 → 1") == "1 1"
  _ = screen.press("\r{escape}")
  expect screen.settle().contains("1 note is cut in the checked span, losing 1 step.")
}

test "giving a length while the suggestions are open takes none, and makes them the set's" {
  var screen = pad_cut_by_bass()
  song = screen.state.editor.song
  expect figures_of(screen.press("s"), "As it is now") == "1 1"
  text = screen.press("m5\r")
  expect screen.state.editor.song == with_set(song, 5)
  expect text.contains("Suggestions, with the damage in the set")
  expect figures_of(text, "As it is now") == "10 10"
  expect screen.press("m{escape}").contains("Suggestions")
  expect screen.press("\r").contains("No note is cut in the set.")
}

test "whichever suggestion is taken, the check then gives its figures" (drawn: Drawn, lines: u8) {
  var screen = Screen(Song { ..drawn.song(), set_bars: each(none, 3) })
  _ = screen.press("s")
  _ = screen.settle()
  search = screen.state.search else panic("it has settled")
  if search.found.is_empty() { return }

  at = lines % search.found.size
  promised = search.found[at].after
  text = screen.press(down.repeat(at))
  expect figures_of(text, change_text(search.found[at].change, screen.state.editor.song) + " ")
    == "{promised.cuts().with_commas()} {promised.lost_steps.with_commas()}"

  _ = screen.press("\r{escape}")
  _ = screen.settle()
  expect screen.state.survey.damage == promised
}

// Returns a screen with the song's whole list of suggestions open.
fn advised(song: Song) -> Screen {
  var screen = Screen(song)
  _ = screen.press("s")
  _ = screen.settle()
  screen
}

// Moves the selection to the line with these words.
fn Screen.select(edit self, words: Str) {
  search = @state.search else panic("the list is open")
  at = search.found.find_where(found => change_text(found.change, @state.editor.song) == words)
  _ = @press(up.repeat(search.found.size) + down.repeat(at else panic("{words} isn't listed")))
}

fn Screen.tick(edit self, lines: [Str]) {
  for words in lines {
    @select(words)
    expect @press("x").contains("✓{words}")
  }
}

const lead_7 = "Shorten Lead row 7 E4, 4 → 2"
const lead_16 = "Shorten Lead row 16 G4, 3 → 1"

test "the cursor follows the selection, and stays there when the list closes" {
  var screen = advised(sample.loops())
  _ = screen.press(down.repeat(3))
  expect ui.highlighted_text(screen.frame()).contains(lead_7)
  _ = screen.press(escape)
  screen.session.advance(500ms)
  _ = screen.press("+")

  var raised = sample.loops()
  raised.loops[3].rows[6] = Note { pitch: 65, length: 4, priority: 7 }
  expect screen.state.editor.song == raised
}

test "x ticks the selected line or unticks it, and the list is otherwise as it was" {
  var screen = advised(sample.loops())
  screen.select(lead_7)
  before = screen.press("")
  expect before.contains("x tick") and not before.contains("✓")
  ticked = screen.press("x")
  expect ticked.count("✓") == 1 and ticked.contains("✓{lead_7}")
  expect ticked.replace("✓", " ").cut_text("↑↓").0 == before.cut_text("↑↓").0
  expect screen.press("x") == before and not screen.state.editor.has_history()
}

test "a tick stays through whatever leaves the table as it is and the list open" {
  var screen = advised(sample.loops())
  screen.tick([lead_7])
  for keys in ["l", "n", down, right, "\t", "j3\r", " ", "u", "m0\r", "rx{escape}", "?x{escape}"] {
    text = screen.press(keys)
    expect text.count("✓") == 1 and text.contains("✓{lead_7}")
  }
}

test "closing the list or changing the table clears the ticks" {
  var screen = advised(sample.loops())
  screen.tick([lead_7, lead_16])
  for key in each("{escape}s", "ss", "is", "T", "Tu", "rnew\r", "m1350\r").chars {
    _ = screen.press("{key}")
  }

  text = screen.settle()
  expect text.contains("row 7 E4, 4 → 2") and not text.contains("✓")
}

test "x is refused until the list is complete" {
  var screen = Screen(sample.loops())
  _ = screen.press("s")
  var has_seen_lines = false
  while screen.state.has_work() {
    has_seen_lines = has_seen_lines or screen.state.suggestion_index() is not none
    expect screen.press("x").contains("wait until the list is complete")
    expect screen.state.ticked.is_empty()
    screen.state.work()
  }

  expect has_seen_lines and screen.press("x").contains("✓Shift Bass 3 steps later")
}

test "x is refused while the list waits for the check" {
  var screen = Screen(song_of(1, [loop_of("a", 1009, [(0, 2, 1)]), loop_of("b", 1013, [])]))
  text = screen.press("sx")
  expect text.contains("waiting for the check") and text.contains("wait until the list is complete")
}

test "x does nothing if the list is closed or empty" {
  var closed = advised(sample.loops())
  before = closed.press(escape)
  expect closed.press("x") == before and not closed.press("s").contains("✓")

  twin = loop_of("a", 1, [(0, 1, 5)])
  var empty = advised(song_of(each(1, 2), [twin, twin]))
  shown = empty.press("")
  expect empty.press("x") == shown
}

test "a tick scrolls with its line" {
  var screen = advised(with_set(sample.loops(), 1350))
  screen.tick(["Shift Bass 3 steps later", "Shorten Arp row 6 E5, 2 → 1"])
  expect screen.press("").count("✓") == 1
  text = screen.press(up.repeat(9))
  expect text.count("✓") == 1 and text.contains("✓Shift Bass 3 steps later")
}

// Lets the check finish, and returns the notes cut and the steps lost.
fn Screen.damage(edit self) -> (Int, Int) {
  _ = @settle()
  (@state.survey.damage.cuts(), @state.survey.damage.lost_steps)
}

test "Enter takes the ticked ones and not the selected one, as one edit" {
  var screen = advised(sample.loops())
  screen.tick([lead_7, lead_16])
  screen.select("Shift Bass 3 steps later")
  expect screen.press("").contains("Enter take the ticked ones")
  cursor = screen.state.editor.cursor
  _ = screen.press("\r")
  text = screen.settle()
  expect text.contains("Took 2 suggestions. Press u to undo them.")
  expect text.contains("No note is ever cut.") and screen.state.editor.cursor == cursor

  var shortened = sample.loops()
  shortened.loops[3].rows[6] = Note { pitch: 64, length: 2, priority: 7 }
  shortened.loops[3].rows[15] = Note { pitch: 67, length: 1, priority: 7 }
  expect screen.state.editor.song == shortened

  _ = screen.press("u")
  expect screen.state.editor.song == sample.loops() and screen.damage() == (16, 16)
  expect not screen.press("").contains("✓")
  _ = screen.press("U")
  expect screen.state.editor.song == shortened
}

test "a shift and a shorter note are taken together in a set, which keeps its length" {
  var screen = advised(with_set(sample.loops(), 1350))
  screen.tick([lead_7, "Shift Arp 1 step earlier"])
  _ = screen.press("\r")
  expect screen.damage() == (1, 1) and screen.state.editor.song.set_bars == 1350
  expect figures_of(screen.settle(), "As it is now") == "1 1"
}

test "one that's ticked alone is taken as if it were selected" {
  var screen = advised(sample.loops())
  screen.tick(["Shorten Arp row 6 E5, 2 → 1"])
  screen.select("Shift Bass 3 steps later")
  expect screen.press("\r").contains("Done. Press u to undo it.") and screen.damage() == (12, 12)
  expect screen.state.editor.song.loops[0] == sample.loops().loops[0]
  expect (screen.state.editor.cursor.column, screen.state.editor.cursor.row) == (2, 5)
}

test "once the tick is taken off, Enter takes the selected line again" {
  var screen = advised(sample.loops())
  screen.tick([lead_7])
  expect screen.press("ln").contains("✓{lead_7}") and not screen.press("x").contains("✓")
  screen.select("Shift Bass 3 steps later")
  expect screen.press("\r").contains("Done. Press u to undo it.")
  expect screen.state.editor.song == Change.shift(0, 3).applied_to(sample.loops())
}

test "a ticked note is shortened and moves with its loop, in whichever order they were ticked" {
  other = loop_of("B", 8, [(0, 4, 1)])
  var screen = advised(with_set(song_of(1, [loop_of("A", 6, [(0, 7, 2)]), other]), 3))
  (shorten, shift) = ("Shorten A row 1 C4, 7 → 4", "Shift A 1 step earlier")
  expect screen.damage() == (13, 31)
  screen.tick(each([shorten, shift], [shift, shorten]))
  text = screen.press("")
  expect figures_of(text, shorten) == "6 20" and figures_of(text, shift) == "12 27"
  _ = screen.press("\r")
  expect screen.state.editor.song == with_set(song_of(1, [loop_of("A", 6, [(5, 4, 2)]), other]), 3)
  expect screen.damage() == (5, 18)
}

test "three are taken, and x and Enter then do nothing to the empty list" {
  long = loop_of("A", 16, [(0, 3, 1), (4, 3, 1), (8, 3, 1)])
  var screen = advised(song_of(1, [long, loop_of("B", 16, [(2, 1, 2), (6, 1, 2), (10, 1, 2)])]))
  expect screen.damage() == (3, 3)
  for row in [1, 5, 9] { screen.tick(["Shorten A row {row} C4, 3 → 2"]) }
  text = screen.press("\r")
  expect text.contains("Took 3 suggestions. Press u to undo them.")
  expect text.contains("No note is ever cut.") and text.contains("There's nothing to mend.")

  song = screen.state.editor.song
  expect not screen.press("x\r").contains("✓") and screen.state.notice is none
  expect screen.state.editor.song == song
}

test "ticked ones that are worse together are refused, and stay ticked to choose among" {
  song = with_set(sample.loops(), 1350)
  var screen = advised(song)
  screen.tick(["Shift Lead 2 steps earlier", "Shift Stab 6 steps earlier"])
  text = screen.press("\r")
  expect text.contains("Together they'd make things worse, so none was taken. Untick some with x.")
  expect text.count("✓") == 2 and screen.damage() == (6, 6)
  expect screen.state.editor.song == song and not screen.state.editor.has_history()
  expect screen.press("x\r").contains("Done.") and screen.damage() == (4, 4)
  expect screen.state.editor.song == Change.shift(3, -2).applied_to(song)
}

test "whatever is ticked, Enter takes just that or says why not, and one u undoes it" (
  drawn: Drawn,
  seed: u32,
) {
  // The edit before it shows whether u goes back too far.
  var screen = advised(Song { ..drawn.song(), set_bars: each(none, 3) })
  _ = screen.press("rnew\r")
  _ = screen.settle()
  (song, before) = (screen.state.editor.song, screen.state.survey.damage)
  search = screen.state.search else panic("it has settled")
  var rng = random.new(seed), picked = List<Change>()
  for found in search.found.first_items(6) {
    if rng.chance(0.5) {
      picked.push(found.change)
      _ = screen.press("x")
    }

    _ = screen.press(down)
  }

  if picked.is_empty() { return }
  if screen.press("\r").contains("Untick some with x.") {
    expect picked.size > 1 and screen.state.ticked.size == picked.size
    expect search.combined(picked) fails _
  } else {
    expect screen.state.editor.song == advice.all_applied(picked, song)
    _ = screen.press(escape)
    _ = screen.settle()
    expect screen.state.survey.damage.is_within(before)
    for line in search.found.filter(found => picked.has(found.change)) {
      expect screen.damage() <= (line.after.cuts(), line.after.lost_steps)
    }

    _ = screen.press("u")
  }

  expect screen.state.editor.song == song
}

const less_good = "Together they do less good than one alone. None was taken. Untick some with x."

test "ticked ones that cancel out are refused, and stay ticked to choose among" {
  var screen = advised(sample.loops())
  screen.tick(["Shift Bass 3 steps later", "Shift Pad 3 steps later"])
  text = screen.press("\r")
  expect text.lines().has(less_good) and text.count("✓") == 2
  expect screen.state.editor.song == sample.loops() and not screen.state.editor.has_history()

  _ = screen.press("x")
  screen.tick([lead_7])
  expect screen.press("\r").contains("Took 2 suggestions") and screen.damage() == (0, 0)
}

test "ticked ones have to do as well as the best of them, and a tie is taken" {
  (other, words, damage) = each(
    (lead_7, less_good, (6, 6)),
    ("Shift Arp 1 step earlier", "Took 2 suggestions", (4, 4)),
    ("Shift Stab 6 steps earlier", "Together they'd make things worse", (6, 6)),
  )

  var screen = advised(with_set(sample.loops(), 1350))
  screen.tick([other, "Shift Lead 2 steps earlier"])
  expect screen.press("\r").contains(words) and screen.damage() == damage
}

test "if I press x too early, the screen stops saying so once the list is complete" {
  var screen = Screen(sample.loops())
  expect screen.press("sx").contains("Still looking")
  text = screen.settle()
  expect not text.contains("Still looking") and not text.contains("✓") and text.contains("x tick")
}

test "whenever x came too early, the complete list looks as if it hadn't been pressed" {
  song = Song { ..sample.loops(), set_bars: each(none, 1350) }
  complete = advised(song).press("")
  var screen = Screen(song)
  _ = screen.press("s")
  for _ in 0..each(0, 1, 5) { screen.state.work() }
  expect screen.press("x").contains("Still looking")
  screen.state.work()
  expect screen.press("").contains("Still looking") and screen.settle() == complete
}

test "any other message outlasts the search" {
  var screen = Screen(sample.loops())
  _ = screen.press("sxu")
  expect screen.settle().contains("There's nothing to undo.")
}
