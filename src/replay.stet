// Plays any part of the checked span again, to see just what happens there.
import ./ideal
import ./survey { Survey }
import ./synth { Cut, Strike, Synth }

// What became of a note. One that's cut as it starts has no voice.
pub data Played { strike: Strike, voice: Size?, cut_at: Size? = none }

// Returns the first step on which the note no longer sounds.
pub fn Played.stop(self) -> Int { @cut_at else @strike.end() }

// Returns the synthesizer as it is just before it plays this step.
fn synth_before(survey: Survey, step: Size) -> Synth {
  require step < survey.span()

  var player = copy survey.stretches[step / survey.stretch_steps].synth.value
  while player.step < step { _ = player.play_step(survey.song) }
  player
}

// Returns the notes that are held into step `from`, and those that start from there up to `to`,
// oldest first. Each is followed to its end, even if that's after `to`.
pub fn notes_between(survey: Survey, from: Size, to: Size) -> List<Played> {
  require from < to <= survey.span()

  // Nothing after the end of a set cuts a note.
  claim every note in result {
    if note.cut_at is some(step) { ideal.may_start(survey.song, step) }
  }

  var player = synth_before(survey, from)
  var notes = player.held_over()
    .sorted_by(strike => (strike.start, strike.column))
    .map(strike => Played { strike, voice: player.voices.find(strike) })

  while player.step < to or player.held_over().any(strike => strike.start < to) {
    step = player.step
    cuts = player.play_step(survey.song)
    if step < to {
      for column in 0..survey.song.loops.size {
        strike = synth.strike_at(survey.song, column, step) else continue
        notes.push(Played { strike, voice: player.voices.find(strike) })
      }
    }

    for cut in cuts {
      if cut.start >= to { continue }
      at = notes.partition_point(
        note => (note.strike.start, note.strike.column) < (cut.start, cut.column)
      )
      notes[at].cut_at = step
    }
  }

  notes
}

fn cuts_in_stretch(survey: Survey, index: Size) -> List<Cut> {
  stretch = survey.stretches[index]
  if stretch.cuts == 0 { return [] }

  var player = copy stretch.synth.value, cuts = List<Cut>()
  while cuts.size < stretch.cuts {
    step = player.step
    for strike in player.play_step(survey.song) { cuts.push(Cut { strike, step }) }
  }

  cuts
}

// Returns the first `count` cuts in the checked span that happen on this step or later.
pub fn cuts_from(survey: Survey, step: Size, count: Size) -> List<Cut> {
  var cuts = List<Cut>(), index = step / survey.stretch_steps
  while index < survey.stretches.size and cuts.size < count {
    cuts.append(cuts_in_stretch(survey, index).filter(cut => cut.step >= step))
    index += 1
  }

  cuts.truncate(count)
  cuts
}

pub fn last_cut_before(survey: Survey, step: Size) -> Cut? {
  for index in reverse 0..min(step.ceil_div(survey.stretch_steps), survey.stretches.size) {
    if cuts_in_stretch(survey, index).last_where(cut => cut.step < step) is some(cut) { return cut }
  }

  none
}
