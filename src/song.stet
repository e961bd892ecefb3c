// What the player writes: loops of notes, which all start together and repeat at their own lengths.
part proofs/song

import json { Json }
import ./timing { steps_per_bar }

pub type Pitch = Int where 0 <= it <= 127   // A MIDI note number, so 60 is C4.
pub type Length = Int where 1 <= it <= 999  // In steps. A step is a sixteenth note.
pub type Priority = Int where 1 <= it <= 9  // The higher one keeps its voice.
pub type VoiceCount = Int where 1 <= it <= 64
pub type Tempo = Int where 20 <= it <= 300  // In quarter notes a minute.
pub type SetBars = Int where 1 <= it <= 62_500

pub data Note { pitch: Pitch, length: Length, priority: Priority }

// There's a row for each step of the loop, and none is a rest.
pub data Loop { name: Text, rows: List<Note?> } where rows.size > 0, "a loop needs a row"

// With no set, the loops play for ever.
pub data Song {
  tempo: Tempo = 120,
  voices: VoiceCount = 6,
  set_bars: SetBars? = none,
  loops: List<Loop>,
} where loops.size > 0, "there has to be a loop"

pub Song is Json { is_saved = true }

const pitch_classes = ["C", "C#", "D", "D#", "E", "F", "F#", "G", "G#", "A", "A#", "B"]

pub fn pitch_name(pitch: Pitch) -> Text { "{pitch_classes[pitch % 12]}{pitch / 12 - 1}" }

pub fn Loop.of_rests(name: Str, size: Size) -> Loop {
  require size > 0

  Loop { name, rows: List.filled_by(size, _ => none) }
}

pub fn Loop.with_row(self, row: Size, note: Note?) -> Loop {
  require row < @rows.size

  var changed = copy self
  changed.rows[row] = note
  changed
}

pub fn Song.with_loop(self, column: Size, take pattern: Loop) -> Song {
  require column < @loops.size

  var changed = copy self
  changed.loops[column] = pattern
  changed
}

pub fn Song.set_steps(self) -> Size? { (try @set_bars) * steps_per_bar }

// Says whether this step is past the set's last, so that no note starts on it.
pub fn Song.is_over_by(self, step: Int) -> Bool { @set_steps() is some(end) and step >= end }

// Returns the loop with all of its notes `steps` later, or earlier if that's negative. Notes that
// pass one end come back in at the other.
pub fn Loop.shifted(self, steps: Int) -> Loop {
  split = @rows.size - steps.floor_mod(@rows.size)
  Loop { name: @name, rows: @rows[split..] + @rows[..split] }
}

// Returns none if the answer doesn't fit in an Int.
pub fn common_period(first: Int, second: Int) -> Int? {
  require first > 0, second > 0
  claim if result is some(period) { period > 0 and period % first == 0 and period % second == 0 }
  claim every step: Int {
    if step > 0 and step % first == 0 and step % second == 0 {
      result is some(period) and step % period == 0
    }
  }

  gcd = first.gcd(second)
  prove every step: Int {
    if step > 0 and step % first == 0 and step % second == 0 {
      first / gcd * second <= step and step % (first / gcd * second) == 0
    }
  } by {
    period_divides(first, second, gcd, step)
  }

  (first / gcd).checked_mul(second)
}

// Returns the number of steps after which all of the loops start together again, or none if that
// doesn't fit in an Int.
pub fn Song.cycle(self) -> Int? {
  claim if result is some(steps) {
    steps > 0 and every pattern in @loops { steps % pattern.rows.size == 0 }
  }

  // They start together on no step that isn't a multiple of it, so it's the first. If it's none,
  // they don't on any step that fits in an Int.
  claim every step: Int {
    if step > 0 and every pattern in @loops { step % pattern.rows.size == 0 } {
      result is some(steps) and step % steps == 0
    }
  }

  var steps = 1
  for pattern in @loops { steps = try common_period(steps, pattern.rows.size) }
  steps
}
