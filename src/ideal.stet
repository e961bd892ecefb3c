// The spec's rules for a whole performance, which starts in silence, and only ends if there's a
// set. Only claims use this. It has no voices to hand out: a note is heard if too few others have a
// better right.
part proofs/ideal

import ./song { Song }

// A note as it is on some step, `age` steps after it began.
pub spec data Tone { column: Int, age: Int, length: Int, priority: Int }

// The higher priority wins, then the newer note, and then the one on the right.
pub spec fn beats(winner: Tone, loser: Tone) -> Bool {
  if winner.priority != loser.priority { return winner.priority > loser.priority }
  if winner.age != loser.age { return winner.age < loser.age }
  winner.column > loser.column
}

pub spec fn has_voice(tone: Tone, rivals: [Tone], voices: Int) -> Bool {
  rivals.count(rival => beats(rival, tone)) < voices
}

// No note starts after the last step of a set, whose bars have 16 steps.
pub spec fn may_start(song: Song, step: Int) -> Bool {
  if song.set_bars is some(bars) { step < bars * 16 }
}

// The table has this note sounding on this step, if nothing cuts it.
pub spec fn is_written(song: Song, step: Int, tone: Tone) -> Bool {
  0 <= tone.age <= step and tone.age < tone.length and 0 <= tone.column < song.loops.size and {
    rows = song.loops[tone.column].rows
    rows[(step - tone.age) % rows.size] is some(note)
      and note.length == tone.length
      and note.priority == tone.priority
      and may_start(song, step - tone.age)
  }
}

pub spec fn are_unique(tones: [Tone]) -> Bool { tones.all_distinct(tone => tone) }

pub spec fn aged(tone: Tone, steps: Int) -> Tone { Tone { ..tone, age: tone.age + steps } }

// Returns the notes that the first `columns` loops start on this step.
spec fn starting(song: Song, step: Int, columns: Int) -> [Tone] {
  require step >= 0, 0 <= columns <= song.loops.size
  claim are_unique(result)
  claim every tone: Tone {
    result.has(tone) == (tone.age == 0 and tone.column < columns and is_written(song, step, tone))
  }

  if columns == 0 or not may_start(song, step) { return [] }
  column = columns - 1
  rows = song.loops[column].rows
  earlier = starting(song, step, column)
  note = rows[step % rows.size] else return earlier
  earlier + [Tone { column, age: 0, length: note.length, priority: note.priority }]
}

// Returns those of a step's notes that keep a voice and last into the next step, as they are then.
spec fn carried(tones: [Tone], voices: Int) -> [Tone] {
  claim if are_unique(tones) { are_unique(result) }
  claim every tone: Tone {
    result.has(tone)
      == (tone.age < tone.length
        and tones.has(aged(tone, -1))
        and has_voice(aged(tone, -1), tones, voices))
  }

  tones
    .filter(tone => has_voice(tone, tones, voices) and tone.age + 1 < tone.length)
    .map(tone => aged(tone, 1))
}

// Returns the notes that want a voice on this step: those that are held into it, and the new ones.
pub spec fn asking(song: Song, step: Int) -> [Tone] {
  claim are_unique(result)
  claim every tone in result { is_written(song, step, tone) }

  decreases max(step + 1, 0)

  if step < 0 { return [] }
  carried(asking(song, step - 1), song.voices) + starting(song, step, song.loops.size)
}

pub spec fn is_heard(song: Song, step: Int, tone: Tone) -> Bool {
  asking(song, step).has(tone) and has_voice(tone, asking(song, step), song.voices)
}

pub spec fn is_cut(song: Song, step: Int, tone: Tone) -> Bool {
  asking(song, step).has(tone) and not has_voice(tone, asking(song, step), song.voices)
}

pub spec fn cuts_on(song: Song, step: Int) -> [Tone] {
  claim are_unique(result)
  claim every tone: Tone { result.has(tone) == is_cut(song, step, tone) }

  asking(song, step).filter(tone => not has_voice(tone, asking(song, step), song.voices))
}

// Returns the notes that are cut from step `from` up to `to`, each as it is when it's cut.
pub spec fn cuts_between(song: Song, from: Int, to: Int) -> [Tone] {
  claim every tone in result { 1 <= tone.priority <= 9 }

  decreases to - from

  if to <= from { [] } else { cuts_between(song, from, to - 1) + cuts_on(song, to - 1) }
}

pub spec fn is_held(song: Song, step: Int, tone: Tone) -> Bool {
  tone.age < tone.length and is_heard(song, step - 1, aged(tone, -1))
}

// The table starts just the same notes this many steps later, which it can't if a set ends.
pub spec fn is_line_up(song: Song, steps: Int) -> Bool {
  song.set_bars is none
    and steps >= 0
    and every pattern in song.loops { steps % pattern.rows.size == 0 }
}

// From this step on, just the same notes are heard and cut as `cycle` steps later.
pub spec fn repeats_from(song: Song, from: Int, cycle: Int) -> Bool {
  every at: Step {
    if at.step >= from {
      every tone: Tone {
        is_heard(song, at.step, tone) == is_heard(song, at.step + cycle, tone)
          and is_cut(song, at.step, tone) == is_cut(song, at.step + cycle, tone)
      }
    }
  }
}

pub spec fn has_no_cut(song: Song) -> Bool {
  every at: Step { cuts_on(song, at.step).size == 0 }
}

// Measure 0 is the steps that these cuts lose, and 1 to 9 count those at or above that priority.
pub spec fn harm(cuts: [Tone], measure: Int) -> Int {
  if measure == 0 {
    cuts.sum(cut => cut.length - cut.age)
  } else {
    cuts.count(cut => cut.priority >= measure)
  }
}

pub spec fn is_no_worse_up_to(changed: Song, song: Song, steps: Int) -> Bool {
  every measure in 0..10 {
    harm(cuts_between(changed, 0, steps), measure) <= harm(cuts_between(song, 0, steps), measure)
  }
}

// However many whole cycles are played from the start, `changed` is no worse than `song`.
pub spec fn is_never_behind(changed: Song, song: Song, cycle: Int) -> Bool {
  every cycles: Step { is_no_worse_up_to(changed, song, cycles.step * cycle) }
}

// Claims range over this to mean any step at all, since an `every` over Int stops at 64 bits.
pub spec data Step { step: Int }
