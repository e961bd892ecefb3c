// The loops that a new piece starts with. They play for nearly 13 minutes before six voices first
// aren't enough.
import ./song { Length, Loop, Note, Pitch, Priority, Song }

// Each note is its row, pitch, length and priority.
fn pattern(name: Str, size: Size, notes: [(Size, Pitch, Length, Priority)]) -> Loop {
  var built = Loop.of_rests(name, size)
  for (row, pitch, length, priority) in notes { built.rows[row] = Note { pitch, length, priority } }
  built
}

pub fn loops() -> Song {
  Song {
    loops: [
      pattern("Bass", 16, [(0, 33, 3, 9), (6, 33, 2, 8), (10, 36, 2, 8), (14, 31, 2, 8)]),
      pattern("Pad", 24, [(0, 52, 10, 2), (8, 55, 7, 2), (20, 57, 5, 2)]),
      pattern("Arp", 7, [(0, 69, 1, 4), (2, 72, 1, 4), (5, 76, 2, 4)]),
      pattern("Lead", 20, [(6, 64, 4, 7), (14, 62, 1, 6), (15, 67, 3, 7)]),
      pattern("Bell", 13, [(6, 83, 1, 3), (12, 88, 1, 1)]),
      pattern("Stab", 18, [(4, 60, 1, 5), (12, 59, 2, 5)]),
    ],
  }
}

pub fn blank() -> Song { Song { loops: [Loop.of_rests("Loop 1", 16)] } }
