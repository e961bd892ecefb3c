import ./helpers {
  held_over_each_bar, loop_of, song_of, spread, surveyed, with_loop_added, with_set,
}
import ./model { Drawn, Heard }
import ./sample

fn listed(survey: Survey, extent: Extent) -> Text {
  var bytes = List<u8>()
  _ = write(survey, extent.passage(survey), part => bytes.extend(part))
  bytes.into_text() else panic("the list is text")
}

test "the list has each note's times, voice and fate" {
  loops = [loop_of("Pad, low", 8, [(0, 4, 1), (3, 1, 1)]), loop_of("=Bass", 8, [(2, 4, 2)])]
  expect listed(surveyed(song_of(1, loops)), :checked_span).lines() == [
    "time,start_ms,end_ms,bar,beat,step,loop,row,note,midi,priority,voice,length,heard,outcome",
    `0:00.000,0,250,1,1,1,"Pad, low",1,C4,60,1,1,4,2,cut`,
    // The writer quotes all of a row in which it has disarmed a spreadsheet formula.
    `"0:00.250","250","750","1","1","3","'=Bass","3","C4","60","2","1","4","4","whole"`,
    `0:00.375,375,375,1,1,4,"Pad, low",4,C4,60,1,,1,0,dropped`,
  ]
}

test "a passage begins with the notes that are held into it" {
  survey = surveyed(song_of(6, [loop_of("a", 1000, [(30, 9, 1), (287, 5, 1), (288, 1, 1)])]))
  expect Extent.around(165).passage(survey)
    == Passage { from: 32, to: 288, file_name: "notes-bar-11.csv" }
  expect listed(survey, :around(165)).lines()[1..].map(line => line.cut(',').0)
    == ["0:03.750", "0:35.875"]
}

test "times follow the tempo, for a note's end as well as its start" {
  loops = [loop_of("a", 8, [(1, 4, 1)]), loop_of("b", 8, [(3, 4, 2)])]
  expect listed(surveyed(Song { ..song_of(1, loops), tempo: 90 }), :checked_span).lines()[1..] == [
    "0:00.167,167,500,1,1,2,a,2,C4,60,1,1,4,2,cut",
    "0:00.500,500,1167,1,1,4,b,4,C4,60,2,1,4,4,whole",
  ]
}

test "a long note is followed to a cut that comes far past the end of the list" {
  song = song_of(1, [loop_of("a", 2000, [(127, 999, 1)]), loop_of("b", 2000, [(1125, 1, 2)])])
  expect listed(surveyed(song), :around(0)).lines()[1..]
    == ["0:15.875,15875,140625,8,4,4,a,128,C4,60,1,1,999,998,cut"]
}

fn number(cell: Str) -> Int { cell.to_int() else panic("{cell} isn't a number") }

// Reads a time such as 1:02.500.
fn clock_ms(cell: Str) -> Int {
  var seconds = 0
  for part in cell.cut('.').0.split(':') { seconds = seconds * 60 + number(part) }
  seconds * 1000 + number(cell.last_bytes(3))
}

// Says whether this is the time of the step, to the nearest millisecond. A beat has four steps.
fn is_time_of(ms: Int, step: Int, tempo: Int) -> Bool {
  (ms * tempo * 4 - step * 60_000).abs() * 2 <= tempo * 4
}

// Checks each cell of the list against the model's notes, and that no voice plays two at once.
fn check_list(list: Str, song: Song, expected: [Heard]) {
  rows = csv.rows(list, ',')[1..]
  expect rows.size == expected.size

  var free_from = List.filled(song.voices, 0)
  for at, note in expected {
    row = rows[at]
    stop = note.cut_at else (note.start + note.length)
    expect is_time_of(number(row[1]), note.start, song.tempo) and clock_ms(row[0]) == number(row[1])
    expect is_time_of(number(row[2]), stop, song.tempo)
    expect row[3..6].map(cell => number(cell) - 1)
      == [note.start / 16, note.start / 4 % 4, note.start % 4]

    pitch = song.loops[note.column].rows[note.row]?.pitch else panic("the model played it")
    expect row[6] == song.loops[note.column].name and number(row[7]) == note.row + 1
    expect row[8] == pitch_name(pitch) and number(row[9]) == pitch
    expect number(row[10]) == note.priority and number(row[12]) == note.length
    expect number(row[13]) == stop - note.start
    if stop == note.start {
      expect row[11] == "" and row[14] == "dropped"
      continue
    }

    expect row[14] == if note.cut_at is none { "whole" } else { "cut" }
    voice = number(row[11]) - 1
    expect free_from[voice] <= note.start
    free_from[voice] = stop
  }
}

test "across batches, the list has the model's notes, and no voice plays two" (drawn: Drawn) {
  song = with_loop_added(drawn.song(), loop_of("long", 4201, []))
  expected = model.hear(song, 4200 + model.longest_note).filter(note => note.start < 4200)
  check_list(listed(surveyed(song, 4200), :checked_span), song, expected)
}

test "a list of 16 bars has the model's notes for those bars" (drawn: Drawn, at: u16) {
  song = with_loop_added(drawn.song(), loop_of("long", 503, []))
  step = spread(at, 500)
  bar_start = step - step % 16
  (from, to) = (max(bar_start - 8 * 16, 0), min(bar_start + 8 * 16, 500))
  expected = model.in_window(model.hear(song, to + model.longest_note), from, to)
  check_list(listed(surveyed(song, 500), :around(step)), song, expected)
}

test "a set's last note rings on whole, since nothing starts after the set to cut it" {
  extent = each(Extent.checked_span, :around(0))
  first_bar = listed(surveyed(with_set(held_over_each_bar(), 1)), extent)
  expect first_bar.lines()[1..] == [
    "0:00.000,0,125,1,1,1,B,1,C4,60,2,1,1,1,whole",
    "0:01.500,1500,2500,1,4,1,A,13,C4,60,1,1,8,8,whole",
  ]

  expect listed(surveyed(with_set(held_over_each_bar(), 2)), extent).lines()[1..] == [
    "0:00.000,0,125,1,1,1,B,1,C4,60,2,1,1,1,whole",
    "0:01.500,1500,2000,1,4,1,A,13,C4,60,1,1,8,4,cut",
    "0:02.000,2000,2125,2,1,1,B,1,C4,60,2,1,1,1,whole",
    "0:03.500,3500,4500,2,4,1,A,13,C4,60,1,1,8,8,whole",
  ]
}

test "a list that ends before the set does shows a later cut in the set, but none after it" {
  song = song_of(1, [loop_of("a", 2000, [(127, 999, 1)]), loop_of("b", 2000, [(160, 1, 2)])])
  (bars, ending) = each((10, ",999,999,whole\n"), (11, ",999,33,cut\n"))
  expect listed(surveyed(with_set(song, bars)), :around(0)).ends_with(ending)
}

test "the sample's list has just the notes that start in its set" {
  (bars, notes, whole) = each((1350, 26_320, 26_314), (381, 7428, 7428))
  list = listed(surveyed(with_set(sample.loops(), bars)), :checked_span)
  expect list.lines().size == 1 + notes and list.count(",whole\n") == whole
}

test "a set's lists have the model's notes, as they're heard with that ending" (
  drawn: Drawn,
  at: u8,
) {
  // With the longest of these, notes are held from one batch into a last one of a single bar.
  bars = each(1, Int(at) % 24 + 1, batch_steps / 16 + 1)
  song = with_set(drawn.song(), bars)
  survey = surveyed(song)
  heard = model.hear(song, bars * 16 + model.longest_note)
  check_list(listed(survey, :checked_span), song, heard)

  bar = spread(at, bars)
  (from, to) = ((bar - 8) * 16, (bar + 8) * 16)
  check_list(listed(survey, :around(bar * 16)), song, model.in_window(heard, from, to))
}
