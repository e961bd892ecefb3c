// Why a step that keeps the claims of `Synth.play_step` is the step that the rules give.
part of synth

spec fn tones_in(voices: [Strike?], step: Int) -> [Tone] {
  claim result.size <= voices.size
  claim if every voice in voices { voice is not none } { result.size == voices.size }
  claim every tone: Tone { result.has(tone) == sounds(voices, step, tone) }
  claim if are_distinct(voices) { ideal.are_unique(result) }

  last = voices.last() else return []
  earlier = tones_in(voices[..voices.size - 1], step)
  if last is some(strike) { earlier + [tone_of(strike, step)] } else { earlier }
}

proof fn candidate_asks(song: Song, before: Synth, strike: Strike) {
  require before.follows(song), is_due_or_held(strike, song, before.step, before.voices)
  claim ideal.asking(song, before.step).has(tone_of(strike, before.step))
}

// Each note that's held or due is in a voice afterward, or among the cuts.
spec fn loses_none(song: Song, before: Synth, after: Synth, cuts: [Strike]) -> Bool {
  every strike: Strike {
    if is_due_or_held(strike, song, before.step, before.voices) {
      after.voices.has(strike) or cuts.has(strike)
    }
  }
}

proof fn asker_is_played(song: Song, before: Synth, after: Synth, cuts: [Strike], tone: Tone) {
  require before.follows(song), loses_none(song, before, after, cuts)
  require ideal.asking(song, before.step).has(tone)
  claim sounds(after.voices, before.step, tone)
    or any cut in cuts { tone_of(cut, before.step) == tone }

  step = before.step
  ideal.who_asks(song, step, tone)
  if ideal.is_held(song, step, tone) {
    prove sounds(before.voices, step - 1, ideal.aged(tone, -1))
    if before.voices.first_where(
      voice => voice is some(held) and tone_of(held, step - 1) == ideal.aged(tone, -1)
    ) is some(some(strike)) {
      prove is_due_or_held(strike, song, step, before.voices) and tone_of(strike, step) == tone
      prove after.voices.has(strike) or cuts.has(strike)
    }
  } else {
    rows = song.loops[tone.column].rows
    if rows[step % rows.size] is some(note) {
      strike = Strike { column: tone.column, row: step % rows.size, note, start: step }
      prove is_due_or_held(strike, song, step, before.voices) and tone_of(strike, step) == tone
      prove after.voices.has(strike) or cuts.has(strike)
    }
  }
}

proof fn step_follows(song: Song, before: Synth, after: Synth, cuts: [Strike]) {
  require before.follows(song),
    after.voices.size == before.voices.size,
    after.step == before.step + 1
  require loses_none(song, before, after, cuts), cuts.all_distinct(cut => (cut.start, cut.column))
  require every cut in cuts {
    all_outrank(after.voices, cut) and is_due_or_held(cut, song, before.step, before.voices)
  }

  require every voice in after.voices {
    if voice is some(strike) { is_due_or_held(strike, song, before.step, before.voices) }
  }

  claim after.follows(song)
  claim is_permutation(cuts.map(cut => tone_of(cut, before.step)), ideal.cuts_on(song, before.step))

  step = before.step
  asking = ideal.asking(song, step)
  kept = tones_in(after.voices, step)
  lost = cuts.map(cut => tone_of(cut, step))
  prove every voice in after.voices {
    if voice is some(strike) { asking.has(tone_of(strike, step)) }
  } by {
    if voice is some(strike) { candidate_asks(song, before, strike) }
  }

  prove every tone in kept { asking.has(tone) }

  prove every tone in asking { kept.has(tone) or lost.has(tone) } by {
    asker_is_played(song, before, after, cuts, tone)
  }

  prove every loser in lost {
    kept.size == song.voices and every winner in kept { ideal.beats(winner, loser) }
  }

  prove every tone in asking { ideal.has_voice(tone, asking, song.voices) == kept.has(tone) } by {
    ideal.best_are_kept(asking, kept, song.voices, tone)
  }

  ideal.same_tones(lost, ideal.cuts_on(song, step))
}
