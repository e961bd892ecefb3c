import ./helpers { held_over_each_bar, loop_of, song_of, with_set }
import ./model { Drawn, DrawnSet }

// Returns the step, the column and the start of each cut in the first `steps` steps.
fn cuts_in(song: Song, steps: Int) -> List<(Int, Int, Int)> {
  var synth = Synth.new(song.voices), cuts = List<(Int, Int, Int)>()
  for step in 0..steps {
    for cut in synth.play_step(song) { cuts.push((step, cut.column, cut.start)) }
  }

  cuts
}

test "the lowest priority gives way, even if it isn't the oldest" {
  loops = [loop_of("a", 8, [(0, 8, 5)]), loop_of("b", 8, [(1, 7, 2)]), loop_of("c", 8, [(2, 1, 3)])]
  expect cuts_in(song_of(2, loops), 8) == [(2, 1, 1)]
}

test "of equal priorities, the oldest gives way" {
  loops = [loop_of("a", 8, [(1, 7, 5)]), loop_of("b", 8, [(0, 8, 5)]), loop_of("c", 8, [(2, 1, 5)])]
  expect cuts_in(song_of(2, loops), 8) == [(2, 1, 0)]
}

test "of equal notes that start together, the left one gives way" {
  twin = loop_of("a", 4, [(0, 1, 5)])
  expect cuts_in(song_of(1, [twin, twin]), 4) == [(0, 0, 0)]
}

test "a new note doesn't take the voice of a higher priority" {
  loops = [loop_of("a", 4, [(0, 4, 9)]), loop_of("b", 4, [(2, 1, 1)])]
  expect cuts_in(song_of(1, loops), 4) == [(2, 1, 2)]
}

test "a note that ends frees its voice for that same step" {
  expect cuts_in(song_of(1, [loop_of("a", 4, [(0, 2, 5), (2, 2, 5)])]), 12).is_empty()
}

test "a note keeps its voice across the end of its loop" {
  song = song_of(2, [loop_of("a", 4, [(3, 3, 1)]), loop_of("b", 4, [(2, 2, 9)])])
  var synth = Synth.new(2)
  for step in 0..7 {
    expect synth.play_step(song).is_empty()
    expect (synth.voices[1]?.start == 3) == (3 <= step <= 5)
  }
}

test "a note that's longer than its loop needs a second voice" {
  drone = loop_of("a", 2, [(0, 3, 5)])
  expect cuts_in(song_of(2, [drone]), 6).is_empty()
  expect cuts_in(song_of(1, [drone]), 6) == [(2, 0, 0), (4, 0, 2)]
}

test "the cuts are those of the plain model" (drawn: Drawn) {
  song = drawn.song()
  expected = model.hear(song, 80)
    .filter_map(note => { note.cut_at.map(step => (step, note.column, note.start)) })
  expect cuts_in(song, 80).sorted() == expected.sorted()
}

test "after a set no note starts, and the last rings on in its voice to its full length" {
  song = with_set(held_over_each_bar(), 1)
  var synth = Synth.new(1)
  for step in 0..40 {
    expect synth.play_step(song).is_empty()
    if step >= 12 {
      expect synth.voices[0]?.start == if step < 20 { 12 } else { none }
    }
  }
}

test "the cuts of a set are the plain model's, and none comes after it" (drawn: DrawnSet) {
  song = drawn.song()
  expected = model.hear(song, model.after_any_set)
    .filter_map(note => { note.cut_at.map(step => (step, note.column, note.start)) })
  cuts = cuts_in(song, model.after_any_set)
  expect cuts.sorted() == expected.sorted() and cuts.all(cut => cut.0 < drawn.steps())
}
