import ./helpers { loop_of, song_of, surveyed, with_loop_added }
import ./model { Drawn }

fn listed(survey: Survey, extent: Extent) -> Text {
  var bytes = List<u8>()
  _ = write(survey, extent.passage(survey), part => bytes.extend(part))
  bytes.into_text() else panic("the list is text")
}

test "the list has each note's times, voice and fate" {
  loops = [loop_of("Pad, low", 8, [(0, 4, 1), (3, 1, 1)]), loop_of("=Bass", 8, [(2, 4, 2)])]
  expect listed(surveyed(song_of(1, loops)), :checked_span).lines() == [
    "time,start_ms,end_ms,bar,beat,step,loop,row,note,midi,priority,voice,length,heard,outcome",
    `0:00.000,0,250,1,1,1,"Pad, low",1,C4,60,1,1,4,2,cut`,
    // The writer quotes all of a row in which it has disarmed a spreadsheet formula.
    `"0:00.250","250","750","1","1","3","'=Bass","3","C4","60","2","1","4","4","whole"`,
    `0:00.375,375,375,1,1,4,"Pad, low",4,C4,60,1,,1,0,dropped`,
  ]
}

test "a passage begins with the notes that are held into it" {
  survey = surveyed(song_of(6, [loop_of("a", 1000, [(30, 9, 1), (287, 5, 1), (288, 1, 1)])]))
  expect Extent.around(165).passage(survey)
    == Passage { from: 32, to: 288, file_name: "notes-bar-11.csv" }
  expect listed(survey, :around(165)).lines()[1..].map(line => line.cut(',').0)
    == ["0:03.750", "0:35.875"]
}

test "across batches, the list has the model's notes, and no voice plays two" (drawn: Drawn) {
  song = Song { ..with_loop_added(drawn.song(), loop_of("long", 4201, [])), tempo: 120 }
  rows = csv.rows(listed(surveyed(song, 4200), :checked_span), ',')[1..]
  expected = model.hear(song, 4200 + model.longest_note).filter(note => note.start < 4200)
  expect rows.size == expected.size

  var free_from = List.filled(song.voices, 0)
  for at, note in expected {
    row = rows[at]
    stop = note.cut_at else (note.start + note.length)
    expect row[1].to_int() == note.start * 125 and row[2].to_int() == stop * 125
    expect row[6] == song.loops[note.column].name and (row[14] == "whole") == (note.cut_at is none)
    if stop == note.start { continue }
    voice = (row[11].to_int() else panic("a note that's heard has a voice")) - 1
    expect free_from[voice] <= note.start
    free_from[voice] = stop
  }
}
