import ./helpers { loop_of, surveyed, with_loop_added }
import ./model { Drawn }

// The extra loop makes the cycle long enough for a stretch to have several steps.
fn long_survey(drawn: Drawn) -> Survey {
  surveyed(with_loop_added(drawn.song(), loop_of("long", 2003, [(70, 9, 3)])), 2002)
}

test "any window has the model's notes, each followed to its end" (drawn: Drawn, at: u8) {
  survey = long_survey(drawn)
  (from, to) = (Int(at), Int(at) + 7)
  expected = model.in_window(model.hear(survey.song, to + model.longest_note), from, to)
  expect notes_between(survey, from, to).map(
    note => (Int(note.strike.start), Int(note.strike.column), note.cut_at.map(step => Int(step)))
  ) == expected.map(note => (note.start, note.column, note.cut_at))
}

test "a voice has one note at a time, and a note has one voice" (drawn: Drawn, at: u8) {
  survey = long_survey(drawn)
  notes = notes_between(survey, 0, 300)
  var free_from = List.filled(survey.song.voices, 0)
  for note in notes {
    expect (note.voice is none) == (note.cut_at == note.strike.start)
    voice = note.voice else continue
    expect free_from[voice] <= note.strike.start
    free_from[voice] = note.stop()
  }

  expect notes_between(survey, at, Int(at) + 1).all(note => notes.has(note))
}

test "the cuts on each side of a step are the model's" (drawn: Drawn, at: u8) {
  survey = long_survey(drawn)
  steps = model.hear(survey.song, 2002).filter_map(note => note.cut_at).sorted()
  expect cuts_from(survey, at, 5).map(cut => Int(cut.step))
    == steps.filter(step => step >= at).first_items(5)
  expect last_cut_before(survey, at).map(cut => Int(cut.step))
    == steps.filter(step => step < at).max()
  expect cuts_from(survey, 0, 100_000).size == steps.size and cuts_from(survey, 2002, 1).is_empty()
}
