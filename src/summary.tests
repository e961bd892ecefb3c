import ./helpers { loop_of, song_of, surveyed, with_set }
import ./model { Drawn, DrawnSet }
import ./sample
import ./screens { Screen }

test "the cycle and its cuts are shown, and follow each edit" {
  var screen = Screen(sample.loops())
  text = screen.settle()
  expect text.contains("The loops line up every 65,520 steps (2:16:30).")
  expect text.contains("Checked the whole cycle, and 1 step more for notes held over its end.")
  expect text.contains(
    "16 notes are cut in each cycle, losing 16 steps. The first is at 12:42.000."
  )
  _ = screen.press("V")
  expect screen.settle().contains("No note is ever cut.")
}

test "a note that gets cut is marked in the table" {
  var screen = Screen(song_of(1, [loop_of("a", 4, [(0, 4, 1)]), loop_of("b", 4, [(1, 1, 2)])]))
  text = screen.settle()
  expect text.contains("1 note is cut in each cycle, losing 3 steps.")
  expect text.contains("C4    4 1×") and text.cut_text("Voices at").0.count("×") == 1
}

test "a note that's cut several times is marked too" {
  var screen = Screen(song_of(1, [loop_of("a", 2, [(0, 2, 1)]), loop_of("b", 4, [(1, 3, 2)])]))
  expect screen.settle().contains("2 notes are cut") and screen.press("").contains("C4    2 1×")
}

test "a cycle that's too long is never called clean, and the span is stated" {
  // The two notes first meet on step 1,022,116.
  loops = [loop_of("a", 1009, [(1008, 1, 1)]), loop_of("b", 1013, [(1012, 1, 2)])]
  var screen = Screen(song_of(1, loops))
  expect not screen.press("").contains("No note")
  text = screen.settle()
  expect text.contains("Checked only the first 1,000,000 steps (34:43:20).")
  expect text.contains("No note is cut in the checked span. Later ones may be.")
}

test "the cuts of a partly checked cycle aren't shown as those of a whole one" {
  // The notes meet on the first step, and next when the cycle ends, on step 1,022,117.
  loops = [loop_of("a", 1009, [(0, 1, 1)]), loop_of("b", 1013, [(0, 1, 2)])]
  var screen = Screen(song_of(1, loops))
  early = screen.press("")
  expect early.contains("Checking… {screen.state.survey.span().with_commas()} steps")
  expect not early.contains("is cut") and not early.contains("Checked")

  text = screen.settle()
  expect text.contains("The loops line up every 1,022,117 steps")
  expect text.contains("Too long to check in full. Checked only the first 1,000,000 steps")
  expect text.contains("1 note is cut in the checked span, losing 1 step.")
  expect not text.contains("each cycle") and not text.contains("whole cycle")
}

test "a cycle that's too long to count has its span stated too" {
  survey = surveyed(song_of(1, List.filled_by(60, i => loop_of("a", i + 1, [(0, 1, 1)]))), 1)
  expect cycle_text(survey) == "The loops line up again after more than 9 quintillion steps."
  expect coverage_text(survey).contains("Checked only the first 1 step (0.125 s).")
  expect damage_text(survey).starts_with("59 notes are cut in the checked span, losing 59 steps.")
}

test "at every point of a check, the words say no more than was checked" (drawn: Drawn, limit: u8) {
  var survey = Survey.new(drawn.song(), limit % model.common_cycle + 1)
  cycle = survey.cycle else panic("drawn loops have a cycle")
  while not survey.is_finished() {
    expect coverage_text(survey).starts_with("Checking… {survey.span()} step")
    expect damage_text(survey).is_blank() and damage_scope_text(survey) == "in the checked span"
    _ = survey.advance(1)
  }

  is_whole = cycle <= survey.limit
  heard = model.hear(survey.song, if is_whole { model.settled + cycle } else { survey.limit })
  first_cut = heard.filter_map(note => note.cut_at).min()
  (coverage, damage) = (coverage_text(survey), damage_text(survey))
  expect coverage.contains("whole cycle") == is_whole
  expect coverage.contains("only the first {survey.limit} step") == not is_whole
  expect coverage.contains("repeats exactly") == (is_whole and survey.span() == cycle)
  expect damage.contains("in the checked span") == not is_whole
  expect damage.contains("in each cycle") == (is_whole and first_cut is not none)
  expect (damage == "No note is ever cut.") == (is_whole and first_cut is none)
  if first_cut is some(step) {
    expect damage.ends_with("The first is at {timing.clock(step, survey.song.tempo)}.")
  }
}

test "with a set, the cycle is still shown, and the cuts are counted in the set" {
  var screen = Screen(with_set(sample.loops(), 1350))
  expect screen.settle().lines()[1..4] == [
    "The loops line up every 65,520 steps (2:16:30).",
    "Checked the set: 1,350 bars (45:00).",
    "6 notes are cut in the set, losing 6 steps. The first is at 12:42.000.",
  ]

  expect screen.press("i").contains("Cuts from bar 1.1.1, of 6 in the set")
}

test "a set says nothing of a cycle that's too long" {
  loops = [
    loop_of("A", 101, [(0, 1, 3)]),
    loop_of("B", 103, [(0, 1, 2)]),
    loop_of("C", 107, [(0, 1, 1)]),
  ]

  var screen = Screen(with_set(song_of(1, loops), 1000))
  expect screen.settle().lines()[1..4] == [
    "The loops line up every 1,113,121 steps (38:39:00).",
    "Checked the set: 1,000 bars (33:20).",
    "5 notes are cut in the set, losing 5 steps. The first is at 0:00.000.",
  ]

  cuts = screen.press("i").lines().filter(line => line.contains("never heard"))
  expect cuts.map(line => line.words().list()[1])
    == ["0:00.000", "0:00.000", "21:40.375", "22:30.875", "22:57.625"]
}

test "a set is only spoken of once it's checked, and nothing is said of later" (drawn: DrawnSet) {
  var survey = Survey.new(drawn.song())
  while not survey.is_finished() {
    expect coverage_text(survey).starts_with("Checking… {survey.span()} step")
    expect damage_text(survey).is_blank() and cut_list_scope_text(survey) == "in the checked span"
    _ = survey.advance(1)
  }

  expect coverage_text(survey).starts_with("Checked the set: {drawn.steps() / 16} bar")
  cuts = model.hear(survey.song, model.after_any_set).filter_map(note => note.cut_at)
  if cuts.min() is some(first) {
    expect damage_text(survey).starts_with("{cuts.size} note")
    expect damage_text(survey).contains(" cut in the set, losing ")
    expect damage_text(survey).ends_with("at {timing.clock(first, survey.song.tempo)}.")
  } else {
    expect damage_text(survey) == "No note is cut in the set."
  }
}
