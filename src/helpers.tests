// Short ways to write the songs and numbers that tests use.
import ./song { Length, Loop, Note, Priority, SetBars, Song, VoiceCount }
import ./survey { Limit, Survey }

// Makes a loop of `size` rows, from notes that are written as (row, length, priority).
pub fn loop_of(name: Str, size: Size, notes: [(Size, Length, Priority)]) -> Loop {
  var pattern = Loop.of_rests(name, size)
  for (row, length, priority) in notes { pattern.rows[row] = Note { pitch: 60, length, priority } }
  pattern
}

pub fn song_of(voices: VoiceCount, loops: [Loop]) -> Song { Song { voices, loops } }

pub fn with_loop_added(song: Song, added: Loop) -> Song {
  Song { ..song, loops: song.loops + [added] }
}

pub fn with_set(song: Song, bars: SetBars) -> Song { Song { ..song, set_bars: bars } }

// A's note is held over the end of each bar, where B cuts it if there's another bar.
pub fn held_over_each_bar() -> Song {
  song_of(1, [loop_of("A", 16, [(12, 8, 1)]), loop_of("B", 16, [(0, 1, 2)])])
}

pub fn surveyed(song: Song, limit: Limit = survey.default_limit) -> Survey {
  var finished = Survey.new(song, limit)
  _ = finished.advance(Int.max_value())
  finished
}

// Returns a number below `count`. Generated numbers are mostly small, so this spreads them out.
pub fn spread(generated: Size, count: Size) -> Size { generated * 37 % count }
