// A slow, plain synthesizer that's written from SPEC.md and NOTES.md, and songs to try it on. It
// calls none of the program's code.
import random
import ./song { Loop, Note, Song }

pub data Heard {
  column: Int,
  row: Int,
  start: Int,
  length: Int,
  priority: Int,
  cut_at: Int? = none,
}

fn Heard.is_sounding(self, step: Int) -> Bool { @cut_at is none and step < @start + @length }

// Returns every note that starts in the first `steps` steps, oldest first.
pub fn hear(song: Song, steps: Int) -> List<Heard> {
  var notes = List<Heard>(), sounding = List<Size>()
  for step in 0..steps {
    for column, pattern in song.loops {
      if song.set_bars is some(bars) and step / 16 + 1 > bars { break }
      row = step % pattern.rows.size
      note = pattern.rows[row] else continue
      sounding.push(notes.size)
      notes.push(Heard { column, row, start: step, length: note.length, priority: note.priority })
    }

    sounding.retain(at => notes[at].is_sounding(step))
    sounding.sort_by(at => (notes[at].priority, at))
    while sounding.size > song.voices { notes[sounding.remove(0)].cut_at = step }
  }

  notes
}

// Returns those of the notes that are held into step `from`, or start from there up to `to`.
pub fn in_window(notes: [Heard], from: Int, to: Int) -> List<Heard> {
  notes.filter(note => {
    note.start < to and note.start + note.length > from and (note.cut_at else from) >= from
  })
}

// Few voices and priorities make cuts and ties common, and notes often outlast their loops.
type Few = Int where 1 <= it <= 3
type SmallLength = Int where 1 <= it <= 9
type SmallSize = Int where 1 <= it <= 6
data SmallLoop { size: SmallSize, rows: [(SmallLength, Few)?; 6] }
data SmallSong { voices: Few, loops: [SmallLoop; 3] }

fn SmallSong.song(self) -> Song {
  loops = List.filled_by(3, column => Loop {
    name: "Loop {column + 1}",
    rows: @loops[column].rows[..@loops[column].size].map(row => row.map(((length, priority)) => {
      Note { pitch: 60 + column, length, priority }
    })),
  })

  Song { voices: @voices, loops }
}

// The cycle of every drawn song divides this.
pub const common_cycle = 60
pub const longest_note = 20

// By this step, every drawn song repeats. It allows one long note for each priority.
pub const settled = 9 * longest_note

// A song as a player might write it: four to eight loops, usually six voices, and any priority,
// pitch and tempo. It's made from a seed, since generated values are too sparse to fill six voices.
fn full_song(seed: u32) -> Song {
  var rng = random.new(seed), loops = List<Loop>()
  sizes = [3, 4, 5, 6, 10, 12, 15, 20]
  longest = rng.between(4, longest_note)
  for column in 0..rng.between(4, 8) {
    rows = List.filled_by(sizes[rng.below(sizes.size)], _ => {
      if rng.chance(0.7) { return none }
      Note { pitch: rng.below(128), length: rng.between(1, longest), priority: rng.between(1, 9) }
    })

    loops.push(Loop { name: "Loop {column + 1}", rows })
  }

  voices = if rng.chance(0.5) { 6 } else { rng.between(1, 12) }
  Song { tempo: rng.between(20, 300), voices, loops }
}

pub type Drawn { small: SmallSong, seed: u32 }

// A test that calls this runs twice, once for each kind of song.
pub fn Drawn.song(self) -> Song {
  if each(true, false) { @small.song() } else { full_song(@seed) }
}

// A set of 1 to 6 bars may be shorter or longer than the cycle, and often ends inside a note.
pub type DrawnSet { drawn: Drawn, bars: SmallSize }

pub fn DrawnSet.song(self) -> Song { Song { ..@drawn.song(), set_bars: @bars } }
pub fn DrawnSet.steps(self) -> Size { @bars * 16 }

// By this step, the last note of every drawn set has rung out.
pub const after_any_set = 6 * 16 + longest_note

test "full songs often fill six voices, and have cuts of every priority" {
  songs = List.filled_by(100, seed => full_song(u32(seed))).filter(song => song.voices == 6)
  cuts = songs.map(song => hear(song, common_cycle).filter(note => note.cut_at is not none))
  expect cuts.count(some_cuts => not some_cuts.is_empty()) >= 25
  expect cuts.any(some_cuts => some_cuts.is_empty())
  expect Set.of(cuts.flat_map(some_cuts => some_cuts.map(note => note.priority))).size == 9
}
