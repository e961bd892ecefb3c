// The timed note list for rehearsal, as CSV.
import csv
import ./replay { Played }
import ./song { Song, pitch_name }
import ./survey { Survey }
import ./timing { steps_per_bar }

// The list is made this many steps at a time, since a long span has millions of notes.
const batch_steps = 4096
const bars_each_side = 8

const header =
  "time,start_ms,end_ms,bar,beat,step,loop,row,note,midi,priority,voice,length,heard,outcome"

pub type Extent = checked_span | around(step: Size)

// The steps from `from` up to `to`, and the file that lists them.
pub data Passage { from: Size, to: Size, file_name: Text }

pub fn Extent.passage(self, survey: Survey) -> Passage {
  :around(step) = self else return Passage { from: 0, to: survey.span(), file_name: "notes.csv" }
  bar = min(step, survey.span() - 1) / steps_per_bar
  Passage {
    from: max(bar - bars_each_side, 0) * steps_per_bar,
    to: min((bar + bars_each_side) * steps_per_bar, survey.span()),
    file_name: "notes-bar-{bar + 1}.csv",
  }
}

fn cells(song: Song, played: Played) -> List<Text> {
  strike = played.strike
  outcome = if played.cut_at is none {
    "whole"
  } else if played.voice is none {
    "dropped"
  } else {
    "cut"
  }

  (bar, beat, step) = timing.bar_beat_step(strike.start)
  [
    timing.clock(strike.start, song.tempo),
    "{timing.milliseconds(strike.start, song.tempo)}",
    "{timing.milliseconds(played.stop(), song.tempo)}",
    "{bar}",
    "{beat}",
    "{step}",
    song.loops[strike.column].name,
    "{strike.row + 1}",
    pitch_name(strike.note.pitch),
    "{strike.note.pitch}",
    "{strike.note.priority}",
    played.voice.map(voice => "{voice + 1}") else "",
    "{strike.note.length}",
    "{played.stop() - strike.start}",
    outcome,
  ]
}

// Passes the list to `add` in pieces, and returns how many notes it has. It begins with any notes
// that are held into the passage.
pub fn write<E>(survey: Survey, passage: Passage, add: fn([u8]) fails E) -> Int {
  var writer = csv.Writer.for_people(',', line_ending: :lf), count = 0
  writer.write_row(header.split(',').map(name => Text(name)))
  for from in passage.from..passage.to by batch_steps {
    for played in replay.notes_between(survey, from, min(from + batch_steps, passage.to)) {
      // An earlier batch has listed this one.
      if from > passage.from and played.strike.start < from { continue }
      writer.write_row(cells(survey.song, played))
      count += 1
    }

    add(writer.take_text())
  }

  count
}
