// A slow, plain synthesizer that's written from SPEC.md, and small songs to try it on. It calls
// none of the program's code.
import ./song { Loop, Note, Song }

pub data Heard {
  column: Int,
  row: Int,
  start: Int,
  length: Int,
  priority: Int,
  cut_at: Int? = none,
}

fn Heard.is_sounding(self, step: Int) -> Bool { @cut_at is none and step < @start + @length }

// Returns every note that starts in the first `steps` steps, oldest first.
pub fn hear(song: Song, steps: Int) -> List<Heard> {
  var notes = List<Heard>(), sounding = List<Size>()
  for step in 0..steps {
    for column, pattern in song.loops {
      row = step % pattern.rows.size
      note = pattern.rows[row] else continue
      sounding.push(notes.size)
      notes.push(Heard { column, row, start: step, length: note.length, priority: note.priority })
    }

    sounding.retain(at => notes[at].is_sounding(step))
    sounding.sort_by(at => (notes[at].priority, at))
    while sounding.size > song.voices { notes[sounding.remove(0)].cut_at = step }
  }

  notes
}

// Few voices and priorities make cuts and ties common, and notes often outlast their loops.
pub type Few = Int where 1 <= it <= 3
pub type SmallLength = Int where 1 <= it <= 9
pub type SmallSize = Int where 1 <= it <= 6
pub data SmallLoop { size: SmallSize, rows: [(SmallLength, Few)?; 6] }
pub data SmallSong { voices: Few, loops: [SmallLoop; 3] }

pub fn SmallSong.song(self) -> Song {
  loops = List.filled_by(3, column => Loop {
    name: "Loop {column + 1}",
    rows: @loops[column].rows[..@loops[column].size].map(row => row.map(((length, priority)) => {
      Note { pitch: 60 + column, length, priority }
    })),
  })

  Song { voices: @voices, loops }
}
