// Why a survey may stop once the synthesizer and its echo hold the same notes, and why its figures
// are then those of every later cycle.
part of survey

// The synthesizer holds a note from this column into its next step, when the note will be this old.
spec fn holds(player: Synth, column: Int, age: Int) -> Bool {
  any voice in player.voices {
    voice is some(strike)
      and strike.column == column
      and player.step - strike.start == age
      and age < strike.note.length
  }
}

spec fn lists_held(listed: [(Int, Int)], player: Synth) -> Bool {
  every phase in listed { holds(player, phase.0, phase.1) } and every voice in player.voices {
    if voice is some(strike) and player.step - strike.start < strike.note.length {
      listed.has((Int(strike.column), player.step - strike.start))
    }
  }
}

spec fn holds_all_of(player: Synth, other: Synth) -> Bool {
  every voice in other.voices {
    if voice is some(strike) and other.step - strike.start < strike.note.length {
      holds(player, strike.column, other.step - strike.start)
    }
  }
}

// At the same point in the cycle, a note's column and age say which note it is.
proof fn held_by_both(song: Song, player: Synth, other: Synth, tone: Tone) {
  require player.follows(song), other.follows(song), holds_all_of(player, other)
  require ideal.is_line_up(song, (player.step - other.step).abs())
  require ideal.is_held(song, other.step, tone)
  claim ideal.is_held(song, player.step, tone)

  prove synth.sounds(other.voices, other.step - 1, ideal.aged(tone, -1))
  prove every voice in player.voices {
    if voice is some(strike)
        and strike.column == tone.column
        and player.step - strike.start == tone.age {
      ideal.is_held(song, player.step, tone)
    }
  } by {
    if voice is some(strike) {
      twin = synth.tone_of(strike, player.step - 1)
      prove ideal.is_heard(song, player.step - 1, twin)
      ideal.written_again(
        song,
        min(player.step, other.step) - 1,
        (player.step - other.step).abs(),
        twin,
      )
    }
  }
}

proof fn echo_repeats(song: Song, player: Synth, echo: Synth, cycle: Int) {
  require player.follows(song), echo.follows(song)
  require ideal.is_line_up(song, cycle), player.step == echo.step + cycle
  require holds_all_of(player, echo), holds_all_of(echo, player)
  claim ideal.repeats_from(song, echo.step, cycle)

  prove every tone: Tone {
    ideal.is_held(song, echo.step, tone) == ideal.is_held(song, player.step, tone)
  } by {
    if ideal.is_held(song, echo.step, tone) { held_by_both(song, player, echo, tone) }

    // And the other way round.
    if ideal.is_held(song, player.step, tone) { held_by_both(song, echo, player, tone) }
  }

  ideal.repeats_for_good(song, echo.step, cycle)
}

spec fn tones_of(cuts: [Strike], step: Int) -> [Tone] { cuts.map(cut => synth.tone_of(cut, step)) }

proof fn step_added(song: Song, before: Damage, after: Damage, cuts: [Tone], from: Int, to: Int) {
  require from <= to, before.counts(ideal.cuts_between(song, from, to))
  require after.differs_by(before, 1, cuts), is_permutation(cuts, ideal.cuts_on(song, to))
  claim after.counts(ideal.cuts_between(song, from, to + 1))
}

proof fn step_removed(song: Song, before: Damage, after: Damage, cuts: [Tone], from: Int, to: Int) {
  require from < to, before.counts(ideal.cuts_between(song, from, to))
  require after.differs_by(before, -1, cuts), is_permutation(cuts, ideal.cuts_on(song, from))
  claim after.counts(ideal.cuts_between(song, from + 1, to))

  ideal.first_cuts(song, from, to)
}

proof fn none_counted(damage: Damage, cuts: [Tone]) {
  require damage.counts(cuts), damage.by_priority.sum() == 0
  require every cut in cuts { 1 <= cut.priority <= 9 }
  claim cuts.size == 0

  prove every at in 0..9 { damage.by_priority[at] >= 0 }
}

proof fn clean_for_good(survey: Survey) {
  require survey.coverage is :whole_cycle, survey.damage.by_priority.sum() == 0
  claim ideal.has_no_cut(survey.song)

  if survey.cycle is some(cycle) {
    from = survey.synth.step - cycle
    none_counted(survey.damage, ideal.cuts_between(survey.song, from, from + cycle))
    ideal.clean_cycle_is_enough(survey.song, from, cycle)
  }
}

proof fn clean_set(survey: Survey) {
  claim if survey.coverage is :whole_set {
    (survey.damage.by_priority.sum() == 0) == ideal.has_no_cut(survey.song)
  }

  if survey.coverage is :whole_set and survey.damage.by_priority.sum() == 0 {
    none_counted(survey.damage, ideal.cuts_between(survey.song, 0, survey.synth.step))
    ideal.clean_set_is_enough(survey.song, survey.synth.step)
  }

  if ideal.has_no_cut(survey.song) { ideal.no_cuts_between(survey.song, 0, survey.synth.step) }
}

// Moving a cycle on by a step leaves out the same cuts as it takes in.
proof fn later_cycle_counts(damage: Damage, song: Song, from: Int, cycle: Int, step: Int) {
  require cycle > 0, step >= from, ideal.repeats_from(song, from, cycle)
  require damage.counts(ideal.cuts_between(song, from, from + cycle))
  claim damage.counts(ideal.cuts_between(song, step, step + cycle))

  decreases step - from

  if step > from {
    last = Step { step: step - 1 }
    later_cycle_counts(damage, song, from, cycle, last.step)
    ideal.same_tones(ideal.cuts_on(song, last.step), ideal.cuts_on(song, last.step + cycle))
    ideal.first_cuts(song, last.step, step + cycle)
  }
}

proof fn each_cycle_counts(damage: Damage, song: Song, from: Int, cycle: Int) {
  require cycle > 0, ideal.repeats_from(song, from, cycle)
  require damage.counts(ideal.cuts_between(song, from, from + cycle))
  claim counts_each_cycle(damage, song, from, cycle)

  prove every at: Step {
    if at.step >= from {
      damage.counts(ideal.cuts_between(song, at.step, at.step + cycle))
    }
  } by {
    later_cycle_counts(damage, song, from, cycle, at.step)
  }
}

// Both count the same cuts: those of the span, or of any cycle that's late enough for both.
proof fn figures_are_unique(first: Damage, second: Damage, song: Song, limit: Int) {
  require is_damage_of(first, song, limit), is_damage_of(second, song, limit)
  claim first == second
}

// It has the damage of each whole cycle in the first `steps` steps.
spec fn lists_cycles(opening: [Damage], song: Song, cycle: Int, steps: Int) -> Bool {
  opening.size * cycle <= steps < (opening.size + 1) * cycle and every at in 0..opening.size {
    opening[at].counts(ideal.cuts_between(song, at * cycle, at * cycle + cycle))
  }
}

// The music repeats from less than a cycle before the end of the opening.
proof fn opening_is_enough(played: Performance, song: Song, cycle: Int, steps: Int) {
  require cycle > 0, lists_cycles(played.opening, song, cycle, steps)
  require ideal.repeats_from(song, steps - cycle, cycle)
  require played.later.counts(ideal.cuts_between(song, steps - cycle, steps))
  claim played.describes(song, cycle)

  prove every at: Step {
    if at.step >= played.opening.size {
      played.later.counts(ideal.cuts_between(song, at.step * cycle, at.step * cycle + cycle))
    }
  } by {
    later_cycle_counts(played.later, song, steps - cycle, cycle, at.step * cycle)
  }
}
