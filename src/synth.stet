// The synthesizer: which notes get a voice, and which give way.
part proofs/synth

import ./ideal { Tone }
import ./song { Note, Song, VoiceCount }

// One playing of a note: the one in this column and row of the table, begun on step `start`.
pub data Strike { column: Size, row: Size, note: Note, start: Size }

// Returns the first step on which the note is over, if nothing cuts it.
pub fn Strike.end(self) -> Int { @start + @note.length }

// A note that's cut on the step where it starts is never heard.
pub data Cut { strike: Strike, step: Size }

pub fn Cut.lost_steps(self) -> Int { @strike.end() - @step }

// Notes that start together are sent from left to right, so the left one is the older.
fn Strike.gives_way_to(self, other: Strike) -> Bool {
  if @note.priority != other.note.priority { return @note.priority < other.note.priority }
  if @start != other.start { return @start < other.start }
  @column < other.column
}

spec fn is_older(first: Strike, second: Strike) -> Bool {
  first.start < second.start or (first.start == second.start and first.column < second.column)
}

spec fn outranks(kept: Strike, cut: Strike) -> Bool {
  kept.note.priority > cut.note.priority
    or (kept.note.priority == cut.note.priority and is_older(cut, kept))
}

spec fn lasts_into(strike: Strike, step: Int) -> Bool { step - strike.start < strike.note.length }

// No note is in two voices.
spec fn are_distinct(voices: [Strike?]) -> Bool {
  every i in 0..voices.size {
    every j in 0..voices.size {
      if i != j and voices[i] is some(first) and voices[j] is some(second) {
        first.start != second.start or first.column != second.column
      }
    }
  }
}

spec fn all_outrank(voices: [Strike?], cut: Strike) -> Bool {
  every voice in voices { voice is some(kept) and outranks(kept, cut) }
}

// The table has this note at this step.
spec fn is_due(strike: Strike, song: Song, step: Int) -> Bool {
  strike.start == step
    and ideal.may_start(song, step)
    and song.loops.get(strike.column) is some(pattern)
    and strike.row == step % pattern.rows.size
    and pattern.rows[strike.row] == strike.note
}

// The note starts on this step, or is held into it by one of the voices of the step before.
spec fn is_due_or_held(strike: Strike, song: Song, step: Int, voices: [Strike?]) -> Bool {
  is_due(strike, song, step) or (voices.has(strike) and lasts_into(strike, step))
}

// Returns the note that the loop in this column starts on this step, if it has one.
pub fn strike_at(song: Song, column: Size, step: Size) -> Strike? {
  require column < song.loops.size
  claim {
    rows = song.loops[column].rows
    match result {
      some(strike) => strike.column == column
        and strike.start == step
        and strike.row == step % rows.size
        and rows[strike.row] == strike.note
        and ideal.may_start(song, step)
      none => rows[step % rows.size] is none or not ideal.may_start(song, step)
    }
  }

  rows = song.loops[column].rows
  row = step % rows.size
  note = try rows[row]
  if song.is_over_by(step) { return none }
  Strike { column, row, note, start: step }
}

// `step` is the next step to play, and `voices` has what sounded on the one before it.
pub type Synth { pub readonly voices: List<Strike?>, pub readonly step: Size }
  claim @voices.size > 0 and are_distinct(@voices)
  claim every voice in @voices {
    if voice is some(strike) { strike.start < @step }
  }

pub spec fn tone_of(strike: Strike, step: Int) -> Tone {
  Tone {
    column: strike.column,
    age: step - strike.start,
    length: strike.note.length,
    priority: strike.note.priority,
  }
}

pub spec fn sounds(voices: [Strike?], step: Int, tone: Tone) -> Bool {
  any voice in voices { voice is some(strike) and tone_of(strike, step) == tone }
}

// It has the song's number of voices, and they hold what the rules say of the step before.
pub spec fn Synth.follows(self, song: Song) -> Bool {
  opaque
  @voices.size == song.voices and every tone: Tone {
    sounds(@voices, @step - 1, tone) == ideal.is_heard(song, @step - 1, tone)
  }
}

pub fn Synth.new(voices: VoiceCount) -> Synth {
  claim result.voices.size == voices and result.step == 0
  claim every voice in result.voices { voice is none }

  Synth { voices: List.filled_by(voices, _ => none), step: 0 }
}

// Returns the notes that will still be sounding on the next step, unless it cuts them.
pub fn Synth.held_over(self) -> List<Strike> {
  claim every strike: Strike {
    result.has(strike) == (@voices.has(strike) and lasts_into(strike, @step))
  }

  @voices.filter_map(voice => voice).filter(strike => strike.end() > @step)
}

// Gives the new note the first free voice, or else the weakest note's. Returns the note that gave
// way, which may be the new one.
fn assign(edit voices: List<Strike?>, strike: Strike) -> Strike? {
  proved require are_distinct(voices)
  proved require every voice in voices {
    if voice is some(held) { is_older(held, strike) }
  }

  claim voices.size == (old voices).size and are_distinct(voices)
  claim if result is some(cut) { all_outrank(voices, cut) }
  claim voices.has(strike) or result == strike
  claim if result is some(cut) { cut == strike or (old voices).has(cut) }
  claim every at in 0..voices.size {
    if voices[at] == strike {
      every lower in 0..at { voices[lower] is not none }
    }
  }

  claim every at in 0..voices.size {
    voices[at] == (old voices)[at] or (voices[at] == strike and result == (old voices)[at])
  }

  var weakest = strike, weakest_at: Size? = none
  for at in 0..voices.size {
    invariant match weakest_at {
      some(index) => index < at and voices[index] == weakest and outranks(strike, weakest)
      none => weakest == strike
    }

    invariant every i in 0..at {
      voices[i] is some(seen) and (weakest_at == i or outranks(seen, weakest))
    }

    held = voices[at] else {
      voices[at] = strike
      return none
    }

    if held.gives_way_to(weakest) { (weakest, weakest_at) = (held, at) }
  }

  if weakest_at is some(at) { voices[at] = strike }
  weakest
}

// Plays one step, and returns the notes that it cuts.
pub fn Synth.play_step(edit self, song: Song) -> List<Strike> {
  // A note only sounds in a voice, and there are never more of those.
  claim @voices.size == (old @voices).size and @step == old @step + 1

  // A note is cut only when every voice has a note with a better right to it.
  claim every cut in result { all_outrank(@voices, cut) }

  // Otherwise a held note stays in its voice until it ends, whichever loops start again.
  claim every at in 0..@voices.size {
    if (old @voices)[at] is some(held) and lasts_into(held, old @step) {
      @voices[at] == held or result.has(held)
    }
  }

  // Every note that's due is either heard or reported, and none outstays its length.
  claim every column in 0..song.loops.size {
    if strike_at(song, column, old @step) is some(due) { @voices.has(due) or result.has(due) }
  }

  claim every voice in @voices {
    if voice is some(strike) { lasts_into(strike, old @step) }
  }

  // No other note is heard or reported, and none is reported twice.
  claim every voice in @voices {
    if voice is some(strike) { is_due_or_held(strike, song, old @step, old @voices) }
  }

  claim every cut in result { is_due_or_held(cut, song, old @step, old @voices) }
  claim result.all_distinct(cut => (cut.start, cut.column))

  // Once a set is over, nothing is cut and nothing new is heard.
  claim if not ideal.may_start(song, old @step) {
    result.is_empty() and every voice in @voices { voice is none or (old @voices).has(voice) }
  }

  // A new note passes over no free voice.
  claim every at in 0..@voices.size {
    if @voices[at] is some(strike) and strike.start == old @step {
      every lower in 0..at { @voices[lower] is not none }
    }
  }

  // So over a whole performance, it hears and cuts just what the rules say.
  claim if (old self).follows(song) {
    @follows(song)
      and is_permutation(result.map(cut => tone_of(cut, old @step)), ideal.cuts_on(song, old @step))
  } by {
    step_follows(song, old self, self, result)
  }

  for edit voice in @voices {
    if voice is some(held) and held.end() <= @step { voice = none }
  }

  var cuts = List<Strike>()
  for column in 0..song.loops.size {
    invariant cuts.all_distinct(cut => (cut.start, cut.column))
    invariant every cut in cuts {
      (cut.start < @step or (cut.start == @step and cut.column < column))
        and every voice in @voices {
          if voice is some(kept) { kept.start != cut.start or kept.column != cut.column }
        }
    }

    strike = strike_at(song, column, @step) else continue
    if assign(edit @voices, strike) is some(cut) { cuts.push(cut) }
  }

  @step += 1
  cuts
}
