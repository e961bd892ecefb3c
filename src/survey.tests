import ./helpers { held_over_each_bar, loop_of, song_of, surveyed, with_loop_added, with_set }
import ./model { Drawn, DrawnSet }

// Adds up the model's cuts that happen from step `from` up to `to`.
fn model_damage(song: Song, from: Int, to: Int) -> Damage {
  var total = Damage {}
  for note in model.hear(song, to) {
    if note.cut_at is some(step) and step >= from {
      total.by_priority[note.priority - 1] += 1
      total.lost_steps += note.start + note.length - step
    }
  }

  total
}

test "with nothing held over, one cycle is checked" {
  survey = surveyed(song_of(1, [loop_of("a", 4, [(0, 1, 1)]), loop_of("b", 3, [(0, 1, 2)])]))
  expect survey.coverage is :whole_cycle and survey.span() == 12
  expect survey.damage.cuts() == 1 and survey.cuts_by_note == [[1, 0, 0, 0], [0, 0, 0]]
}

test "a cut that only happens after the end of the cycle is found" {
  survey = surveyed(song_of(1, [loop_of("a", 4, [(3, 3, 1)]), loop_of("b", 4, [(0, 1, 2)])]))
  expect survey.coverage is :whole_cycle and survey.span() == 5
  expect survey.damage.cuts() == 1 and survey.damage.lost_steps == 2
}

test "a drone that takes many cycles to fill the voices is followed" {
  survey = surveyed(song_of(6, [loop_of("a", 2, [(0, 13, 1)])]))
  expect survey.coverage is :whole_cycle and survey.span() == 13
  expect survey.damage.cuts() == 1 and survey.damage.lost_steps == 1
}

test "the longest notes, at every priority and in 64 voices, settle and agree with the model" {
  sizes = [48, 60, 80]
  loops = List.filled_by(9, at => loop_of("a", sizes[at % 3], [(at, 999 - 60 * at, 9 - at)]))
  survey = surveyed(song_of(64, loops))
  expect survey.coverage is :whole_cycle and 999 < survey.span() <= 240 + 9 * 999
  expect survey.damage.cuts() > 0
  expect survey.damage == model_damage(survey.song, 9 * 999, 9 * 999 + 240)
}

test "a cycle of exactly the limit is checked, and a longer one stops there" {
  song = song_of(1, [loop_of("a", 7, [(6, 2, 1)]), loop_of("b", 5, [(0, 1, 2)])])
  expect surveyed(song, 35).coverage is :whole_cycle and surveyed(song, 35).span() == 36
  expect surveyed(song, 34).coverage is :too_long and surveyed(song, 34).span() == 34
}

test "a cycle that's too long to count stops at the limit" {
  survey = surveyed(song_of(6, List.filled_by(60, i => loop_of("a", i + 1, []))), 100)
  expect survey.cycle is none and survey.coverage is :too_long and survey.span() == 100
}

test "the damage is that of the last cycle checked, and of any later one" (
  drawn: Drawn,
  offset: u8,
) {
  survey = surveyed(drawn.song())
  cycle = survey.cycle else panic("drawn loops have a cycle")
  expect survey.coverage is :whole_cycle and survey.span() <= cycle + model.settled
  from = each(survey.span() - cycle, model.settled) + offset
  expect survey.damage == model_damage(survey.song, from, from + cycle)
}

test "every cut after the checked span repeats the one a cycle before" (drawn: Drawn) {
  survey = surveyed(drawn.song())
  cycle = survey.cycle else panic("drawn loops have a cycle")
  cuts = model.hear(survey.song, 250)
    .filter_map(note => { note.cut_at.map(step => (step, note.column, note.start)) })
  moved = cuts.map(((step, column, start)) => (step + cycle, column, start + cycle))
  expect cuts.filter(cut => cut.0 >= survey.span())
    == moved.filter(cut => survey.span() <= cut.0 < 250)
}

test "each note's cuts are counted, and a clean cycle means no cut at all" (drawn: Drawn) {
  survey = surveyed(drawn.song())
  var counts = survey.song.loops.map(pattern => List.filled(pattern.rows.size, 0))
  for note in model.hear(survey.song, survey.span()) {
    if note.cut_at is not none { counts[note.column][note.row] += 1 }
  }

  expect survey.cuts_by_note == counts
  expect (survey.damage.cuts() == 0)
    == model.hear(survey.song, 250).all(note => note.cut_at is none)
}

test "if the cycle is too long, the damage is that of the span" (drawn: Drawn) {
  song = with_loop_added(drawn.song(), loop_of("long", 101, []))
  survey = surveyed(song, 100)
  expect survey.coverage is :too_long and survey.damage == model_damage(song, 0, 100)
}

test "working in slices gives the same answer" (drawn: Drawn) {
  song = drawn.song()
  var survey = Survey.new(song)
  while not survey.is_finished() { _ = survey.advance(1) }
  expect survey == surveyed(song)
}

test "a set is checked in full, whatever the cycle and the limit, and has the model's cuts" (
  drawn: DrawnSet,
) {
  song = with_loop_added(drawn.song(), loop_of("rests", each(1, 101), []))
  survey = surveyed(song, each(1, 100, default_limit))
  expect survey.coverage is :whole_set and survey.span() == drawn.steps()
  expect survey.damage == model_damage(song, 0, model.after_any_set)

  var counts = song.loops.map(pattern => List.filled(pattern.rows.size, 0))
  for note in model.hear(song, model.after_any_set) {
    if note.cut_at is not none { counts[note.column][note.row] += 1 }
  }

  expect survey.cuts_by_note == counts
}

test "a cut counts in a set only if the note that causes it starts in the set" {
  (bars, cuts, lost) = each((1, 0, 0), (2, 1, 4), (62_500, 62_499, 249_996))
  survey = surveyed(with_set(held_over_each_bar(), bars))
  expect survey.damage.cuts() == cuts and survey.damage.lost_steps == lost

  // However short the cycle is, a long set doesn't keep a synthesizer for each step.
  expect survey.stretches.size <= stretch_count
}

test "a set is checked even if the cycle is too long to count" {
  survey = surveyed(with_set(song_of(6, List.filled_by(60, i => loop_of("a", i + 1, []))), 3))
  expect survey.cycle is none and survey.coverage is :whole_set and survey.span() == 48
}
