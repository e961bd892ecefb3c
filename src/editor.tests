import ./helpers { loop_of, song_of, spread }

fn two_loops() -> Editor {
  Editor.new(song_of(6, [loop_of("a", 4, [(0, 3, 7)]), loop_of("b", 2, [])]))
}

test "the cursor goes round a loop, and lands inside a shorter one" {
  var editor = two_loops()
  editor.move_rows(-1)
  expect editor.cursor == Cursor { row: 3 }
  editor.move_fields(-1)
  expect editor.cursor == Cursor { column: 1, row: 1, field: :priority }
  editor.move_loops(1)
  expect editor.cursor == Cursor { row: 1, field: :priority }
}

test "a new note follows the one above it" {
  var editor = two_loops()
  editor.type_digit(2, 0s)
  editor.move_rows(2)
  editor.type_letter(7)
  expect editor.note() == Note { pitch: 43, length: 3, priority: 7 }
}

test "digits build up a length until something else happens" {
  var editor = two_loops()
  editor.move_fields(1)
  for digit in [1, 2, 0] { editor.type_digit(digit, 0s) }
  expect editor.note()?.length == 120
  expect editor.type_digit(4, 0s) fails :length_range
  editor.end_length()
  editor.type_digit(4, 0s)
  expect editor.note()?.length == 4
  editor.move_rows(4)
  editor.type_digit(8, 0s)
  expect editor.note()?.length == 8
}

test "a value that's out of range is refused" {
  var editor = two_loops()
  expect editor.nudge(68) fails :pitch_range
  editor.move_fields(1)
  expect editor.type_digit(0, 0s) fails :length_range
  editor.move_fields(1)
  expect editor.nudge(3) fails :priority_range
  expect editor.change_voices(-6) fails :voices_range
  expect editor.change_tempo(181) fails :tempo_range
  editor.move_rows(1)
  expect editor.nudge(1) fails :on_a_rest
  expect editor.song == two_loops().song
}

test "the last row and the last loop stay" {
  var editor = two_loops()
  editor.remove_loop()
  editor.remove_last_row()
  expect editor.remove_last_row() fails :last_row
  expect editor.remove_loop() fails :last_loop
  expect editor.song.loops == [loop_of("b", 1, [])]
}

test "a new loop gets a name of its own" {
  var editor = two_loops()
  editor.rename("Loop 3")
  editor.add_loop()
  expect editor.pattern() == loop_of("Loop 4", 16, [])
}

test "an edit after an undo leaves nothing to redo over it" {
  var editor = two_loops()
  editor.type_letter(2)
  editor.undo()
  editor.type_letter(4)
  expect editor.redo() fails :nothing_to_redo
  expect editor.note()?.pitch == 64
}

test "a time gives the fewest bars that last so long, or is refused" (
  tempo: Tempo,
  hours: u8,
  rest: u16,
) {
  past_hour = spread(rest, 3600)
  (minutes, seconds) = (past_hour / 60, past_hour % 60)
  answer = each(
    "{hours}:{minutes.zero_pad(2)}:{seconds.zero_pad(2)}",
    "{Int(hours) * 60 + minutes}:{seconds.zero_pad(2)}",
  )

  // A minute has `tempo` beats, and a bar has four.
  var bars = 0
  while bars * 4 * 60 < (Int(hours) * 3600 + minutes * 60 + seconds) * tempo { bars += 1 }

  var editor = Editor.new(Song { ..two_loops().song, tempo, set_bars: 7 })
  if bars > 62_500 {
    expect editor.type_set_length(answer) fails :set_range
  } else {
    editor.type_set_length(answer)
    expect (editor.song.set_bars else 0) == bars
  }
}

test "only a change of the set's length changes it" {
  var editor = two_loops()
  editor.type_set_length("9")
  editor.type_letter(2)
  editor.shift(1)
  editor.add_loop()
  editor.remove_loop()
  editor.change_voices(1)
  editor.change_tempo(1)
  expect editor.song.set_bars == 9
}

type Edit = move(i8) | letter | digit | rest | shift | grow | shrink | add | remove | set(u8)

test "undo goes back through every edit, and redo returns" (edits: List<Edit>) {
  var editor = two_loops(), versions: List<Song> = [editor.song]
  for step in edits {
    {
      match step {
        :move(amount) => editor.move_fields(amount)
        :letter => editor.type_letter(4)
        :digit => editor.type_digit(3, 0s)
        :rest => editor.set_note(none)
        :shift => editor.shift(1)
        :grow => editor.add_row()
        :shrink => editor.remove_last_row()
        :add => editor.add_loop()
        :remove => editor.remove_loop()
        :set(bars) => editor.type_set_length("{bars}")
      }
    } catch _ {
      expect versions.last() == editor.song
    }

    if versions.last() != editor.song { versions.push(editor.song) }
  }

  for version in reverse versions[..versions.size - 1] {
    editor.undo()
    expect editor.song == version
  }

  expect editor.undo() fails :nothing_to_undo
  for version in versions[1..] {
    editor.redo()
    expect editor.song == version
  }

  expect editor.redo() fails :nothing_to_redo
}
