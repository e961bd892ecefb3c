// Short ways to write the songs that tests play.
import ./song { Length, Loop, Note, Priority, Song, VoiceCount }
import ./survey { Limit, Survey }

// Makes a loop of `size` rows, from notes that are written as (row, length, priority).
pub fn loop_of(name: Str, size: Size, notes: [(Size, Length, Priority)]) -> Loop {
  var pattern = Loop.of_rests(name, size)
  for (row, length, priority) in notes { pattern.rows[row] = Note { pitch: 60, length, priority } }
  pattern
}

pub fn song_of(voices: VoiceCount, loops: [Loop]) -> Song { Song { voices, loops } }

pub fn with_loop_added(song: Song, added: Loop) -> Song {
  Song { ..song, loops: song.loops + [added] }
}

pub fn surveyed(song: Song, limit: Limit = survey.default_limit) -> Survey {
  var finished = Survey.new(song, limit)
  _ = finished.advance(Int.max_value())
  finished
}
