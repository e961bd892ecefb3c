// The table as the player edits it: a cursor, the changes that keys make, and undo.
import ./song { Length, Loop, Note, Pitch, Priority, SetBars, Song, Tempo, VoiceCount }
import ./timing

const new_loop_rows = 16
const pause_after_length = 2s

pub type Field = pitch | length | priority
pub data Cursor { column: Size = 0, row: Size = 0, field: Field = :pitch }

// A refused edit leaves the table and the cursor as they were.
pub table Refusal | message: Str {
  on_a_rest       | "That row is a rest. Press a letter from a to g to put a note there."
  pitch_range     | "Pitches go from C-1 to G9."
  length_range    | "Lengths go from 1 to 999 steps."
  priority_range  | "Priorities go from 1 to 9."
  voices_range    | "There can be from 1 to 64 voices."
  tempo_range     | "The tempo goes from 20 to 300."
  set_range       | "A set has 1 to 62,500 bars. Type the bars, M:SS or H:MM:SS, or 0 for no set."
  last_row        | "A loop needs at least one row."
  last_loop       | "The table needs at least one loop."
  nothing_to_undo | "There's nothing to undo."
  nothing_to_redo | "There's nothing to redo."
}

data Version { song: Song, cursor: Cursor }

pub type Editor {
  pub readonly song: Song,
  pub readonly cursor: Cursor = Cursor {},
  last_digit_at: Duration? = none,  // This is only set while a length is being typed.
  past: List<Frozen<Version>> = [],
  future: List<Frozen<Version>> = [],
}
  // The cursor is always on a row of the table.
  claim @cursor.column < @song.loops.size and @cursor.row < @song.loops[@cursor.column].rows.size

pub fn Editor.new(song: Song) -> Editor { Editor { song } }

pub fn Editor.pattern(self) -> read Loop { @song.loops[@cursor.column] }
pub fn Editor.note(self) -> Note? { @pattern().rows[@cursor.row] }

// Shows this song, with the cursor as near to `wanted` as the song allows.
fn Editor.show(edit self, take song: Song, wanted: Cursor) {
  column = min(wanted.column, song.loops.size - 1)
  @cursor = Cursor { ..wanted, column, row: min(wanted.row, song.loops[column].rows.size - 1) }
  @song = song
  @end_length()
}

pub fn Editor.select(edit self, column: Size, row: Size) {
  @show(@song, Cursor { ..@cursor, column, row })
}

// The cursor goes round the ends of the loop, as the music does.
pub fn Editor.move_rows(edit self, rows: Int) {
  @select(@cursor.column, (@cursor.row + rows).floor_mod(@pattern().rows.size))
}

pub fn Editor.move_loops(edit self, loops: Int) { @move_fields(loops * Field.all.size) }

pub fn Editor.move_fields(edit self, fields: Int) {
  count = Field.all.size
  at = (@cursor.column * count + Int(@cursor.field) + fields).floor_mod(@song.loops.size * count)
  @show(@song, Cursor { column: at / count, row: @cursor.row, field: Field.all[at % count] })
}

// Returns the song that one undo would bring back.
pub spec fn Editor.previous_song(self) -> Song? { (try @past.last()).song }

// Every edit comes through here, so that it can be undone.
pub fn Editor.replace_song(edit self, take song: Song) {
  claim @song == old @song or @previous_song() == old @song

  if song != @song {
    @past.push(Frozen.of(Version { song: @song, cursor: @cursor }))
    @future.clear()
  }

  @show(song, @cursor)
}

pub fn Editor.has_history(self) -> Bool { not @past.is_empty() or not @future.is_empty() }

pub fn Editor.undo(edit self) {
  claim if (old self).previous_song() is some(previous) { succeeds and @song == previous }

  earlier = @past.pop() else fail Refusal.nothing_to_undo
  @future.push(Frozen.of(Version { song: @song, cursor: @cursor }))
  @show(earlier.song, earlier.cursor)
}

pub fn Editor.redo(edit self) {
  later = @future.pop() else fail Refusal.nothing_to_redo
  @past.push(Frozen.of(Version { song: @song, cursor: @cursor }))
  @show(later.song, later.cursor)
}

fn Editor.replace_loop(edit self, take pattern: Loop) {
  @replace_song(@song.with_loop(@cursor.column, pattern))
}

pub fn Editor.set_note(edit self, note: Note?) {
  @replace_loop(@pattern().with_row(@cursor.row, note))
}

// A new note takes its length, priority and octave from the nearest note above it.
fn Editor.nearest_note(self) -> Note {
  rows = @pattern().rows
  for back in 0..rows.size {
    if rows[(@cursor.row - back).floor_mod(rows.size)] is some(note) { return note }
  }

  Note { pitch: 60, length: 2, priority: 5 }
}

// `semitone` counts up from C.
pub fn Editor.type_letter(edit self, semitone: Int) {
  note = @nearest_note()
  pitch = Pitch.of(note.pitch / 12 * 12 + semitone) else fail Refusal.pitch_range
  @set_note(Note { ..note, pitch })
}

fn Editor.set_field(edit self, note: Note, value: Int) {
  @set_note(match @cursor.field {
    :pitch => Note { ..note, pitch: Pitch.of(value) else fail Refusal.pitch_range }
    :length => Note { ..note, length: Length.of(value) else fail Refusal.length_range }
    :priority => Note { ..note, priority: Priority.of(value) else fail Refusal.priority_range }
  })
}

// A digit is a pitch's octave, the next digit of a length, or a priority. `now` is when it was
// pressed, counting from the start of the program.
pub fn Editor.type_digit(edit self, digit: Int, now: Duration) {
  note = @note() else fail Refusal.on_a_rest
  match @cursor.field {
    :pitch => @set_field(note, (digit + 1) * 12 + note.pitch % 12)
    :length => @type_length_digit(note, digit, now)
    :priority => @set_field(note, digit)
  }
}

// Digits make one length, until there's a pause or `end_length` is called.
fn Editor.type_length_digit(edit self, note: Note, digit: Int, now: Duration) {
  var length = digit
  if @last_digit_at is some(earlier) and now - earlier < pause_after_length {
    length = note.length * 10 + digit
    @last_digit_at = now  // Even a digit that's then refused starts the pause again.
  }

  @set_field(note, length)
  @last_digit_at = now
}

// The next digit starts a new length.
pub fn Editor.end_length(edit self) { @last_digit_at = none }

pub fn Editor.nudge(edit self, amount: Int) {
  note = @note() else fail Refusal.on_a_rest
  value: Int = match @cursor.field {
    :pitch => note.pitch
    :length => note.length
    :priority => note.priority
  }

  @set_field(note, value + amount)
}

pub fn Editor.shift(edit self, steps: Int) {
  @replace_loop(@pattern().shifted(steps))
  @move_rows(steps)
}

pub fn Editor.add_row(edit self) {
  @replace_loop(Loop { name: @pattern().name, rows: @pattern().rows + [none] })
}

pub fn Editor.remove_last_row(edit self) {
  rows = @pattern().rows
  if rows.size == 1 { fail Refusal.last_row }
  @replace_loop(Loop { name: @pattern().name, rows: rows[..rows.size - 1] })
}

pub fn Editor.rename(edit self, name: Str) { @replace_loop(Loop { name, rows: @pattern().rows }) }

pub fn Editor.add_loop(edit self) {
  var number = @song.loops.size + 1
  while @song.loops.any(pattern => pattern.name == "Loop {number}") { number += 1 }
  added = Loop.of_rests("Loop {number}", new_loop_rows)
  @replace_song(Song { ..@song, loops: @song.loops + [added] })
  @show(@song, Cursor { column: @song.loops.size - 1 })
}

pub fn Editor.remove_loop(edit self) {
  if @song.loops.size == 1 { fail Refusal.last_loop }
  loops = @song.loops[..@cursor.column] + @song.loops[@cursor.column + 1..]
  @replace_song(Song { ..@song, loops })
}

pub fn Editor.change_voices(edit self, amount: Int) {
  voices = VoiceCount.of(@song.voices + amount) else fail Refusal.voices_range
  @replace_song(Song { ..@song, voices })
}

pub fn Editor.change_tempo(edit self, amount: Int) {
  tempo = Tempo.of(@song.tempo + amount) else fail Refusal.tempo_range
  @replace_song(Song { ..@song, tempo })
}

// An answer that comes to 0 takes the set away.
pub fn Editor.type_set_length(edit self, answer: Str) {
  bars = timing.parse_bars(answer, @song.tempo) else fail Refusal.set_range
  set_bars = SetBars.of(bars)
  if set_bars is none and bars != 0 { fail Refusal.set_range }
  @replace_song(Song { ..@song, set_bars })
}
