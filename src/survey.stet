// Works through a song's set, or its combined cycle if it has none, a slice at a time so that the
// screen stays alive.
//
// One cycle isn't always enough. The first begins in silence, but the second begins with whatever
// is held over from the first, and can have cuts that the first hadn't. So the survey goes on until
// the held notes are those of exactly one cycle before, after which everything has to repeat. That
// takes at most one note's length for each priority, since a note's fate only depends on earlier
// notes if they have a higher priority.
part proofs/survey

import ./damage { Damage, Performance }
import ./ideal { Step, Tone }
import ./song { Song }
import ./synth { Cut, Strike, Synth }

// The longest cycle that's checked in full. At 120 beats a minute, it lasts nearly 35 hours.
pub const default_limit = 1_000_000

pub type Limit = Size where it > 0
pub type Coverage = unfinished | whole_set | whole_cycle | too_long

// The span is divided into about this many stretches.
const stretch_count = 1000

// A long cycle has too many cuts to keep. So each stretch of it keeps their number, and the
// synthesizer as it was at the start, from which they can be played again.
pub data Stretch { synth: Frozen<Synth>, cuts: Int }

pub type Survey {
  pub readonly song: Song,
  pub readonly limit: Limit,
  pub readonly cycle: Int?,
  pub readonly coverage: Coverage = :unfinished,
  // The cuts in one cycle once it repeats, or else in the set or the span of too long a cycle.
  pub readonly damage: Damage = Damage {},
  // The cuts in each whole cycle that has been played. There are none unless a cycle is checked.
  opening: List<Damage> = [],
  // How often each note is cut in the checked span, by column and row.
  pub readonly cuts_by_note: List<List<Int>>,
  pub readonly stretches: List<Stretch> = [],
  pub readonly stretch_steps: Size,
  synth: Synth,
  echo: Synth,  // Once a cycle has been played, this follows one cycle behind `synth`.
}
  claim @cycle == @song.cycle() and @synth.voices.size == @song.voices
  claim @synth.follows(@song) and @echo.follows(@song)
  claim @echo.step
    == if checked_cycle(@song, @limit) is some(steps) { max(@synth.step - steps, 0) } else { 0 }

  // The damage is that of the steps that the echo hasn't reached: the last cycle, or else them all.
  claim @damage.counts(ideal.cuts_between(@song, @echo.step, @synth.step))

  claim if checked_cycle(@song, @limit) is some(steps) {
    lists_cycles(@opening, @song, steps, @synth.step)
  }

  // A set is played to its last step and no further, whatever the cycle and the limit are.
  claim match @song.set_bars {
    some(bars) => (@coverage is :unfinished and @synth.step < bars * 16)
      or (@coverage is :whole_set and @synth.step == bars * 16)
    none => @coverage is not :whole_set
  }

  // It only says that it covered the cycle if it played all of it.
  claim if @coverage is :whole_cycle {
    @cycle is some(steps) and steps <= @synth.step and steps <= @limit
  }

  // From the last cycle that it played, the same notes are then heard and cut in each, for ever.
  claim if @coverage is :whole_cycle and @cycle is some(steps) {
    ideal.repeats_from(@song, @synth.step - steps, steps)
  }

  // It only gives up on a cycle that's over the limit, and then it has played up to the limit.
  claim if @coverage is :too_long { @synth.step == @limit and not is_within(@cycle, @limit) }
  claim if @coverage is :unfinished and @song.set_bars is none {
    @synth.step < @limit or is_within(@cycle, @limit)
  }

spec fn is_within(cycle: Int?, limit: Int) -> Bool { cycle is some(steps) and steps <= limit }

// Returns the song's cycle if that's checked in full, which is when it fits and there's no set.
pub spec fn checked_cycle(song: Song, limit: Int) -> Int? {
  if song.set_bars is none and is_within(song.cycle(), limit) { song.cycle() } else { none }
}

// These are the song's true figures: those of its set, or else of every cycle from some step on, or
// of the steps up to the limit if the cycle is longer.
pub spec fn is_damage_of(damage: Damage, song: Song, limit: Int) -> Bool {
  if song.set_bars is some(bars) {
    damage.counts(ideal.cuts_between(song, 0, bars * 16))
  } else if song.cycle() is some(cycle) and cycle <= limit {
    any from: Step { counts_each_cycle(damage, song, from.step, cycle) }
  } else {
    damage.counts(ideal.cuts_between(song, 0, limit))
  }
}

spec fn counts_each_cycle(damage: Damage, song: Song, from: Int, cycle: Int) -> Bool {
  every at: Step {
    if at.step >= from {
      damage.counts(ideal.cuts_between(song, at.step, at.step + cycle))
    }
  }
}

pub fn Survey.new(song: Song, limit: Limit = default_limit) -> Survey {
  claim result.song == song and result.limit == limit

  cycle = song.cycle()
  Survey {
    song,
    limit,
    cycle,
    stretch_steps: (song.set_steps() else min(cycle else limit, limit)).ceil_div(stretch_count),
    cuts_by_note: song.loops.map(pattern => List.filled(pattern.rows.size, 0)),
    synth: Synth.new(song.voices),
    echo: Synth.new(song.voices),
  }
}

// Returns how many steps have been checked, counting from the start.
pub fn Survey.span(self) -> Size { @synth.step }

pub fn Survey.is_finished(self) -> Bool { @coverage is not :unfinished }

pub fn Survey.performance(self) -> Performance {
  require @is_finished()
  claim if checked_cycle(@song, @limit) is some(steps) { result.describes(@song, steps) } by {
    if @cycle is some(steps) { opening_is_enough(result, @song, steps, @synth.step) }
  }

  Performance { opening: @opening, later: @damage }
}

pub proof fn figures_are_true(survey: Survey) {
  require survey.is_finished()
  claim is_damage_of(survey.damage, survey.song, survey.limit)

  if survey.coverage is :whole_cycle and survey.cycle is some(cycle) {
    from = Step { step: survey.synth.step - cycle }
    prove counts_each_cycle(survey.damage, survey.song, from.step, cycle) by {
      each_cycle_counts(survey.damage, survey.song, from.step, cycle)
    }
  }
}

// However long we listen after a set, its figures are those of all that's ever cut.
pub proof fn set_figures_are_final(survey: Survey, later: Step) {
  require survey.is_finished(), not ideal.may_start(survey.song, later.step)
  claim survey.damage.counts(ideal.cuts_between(survey.song, 0, later.step))

  ideal.set_has_every_cut(survey.song, survey.synth.step, later.step)
}

// A song has only one set of true figures, so a finished survey gives any that were promised.
pub proof fn keeps_promise(survey: Survey, promised: Damage) {
  require survey.is_finished(), is_damage_of(promised, survey.song, survey.limit)
  claim survey.damage == promised

  figures_are_true(survey)
  figures_are_unique(survey.damage, promised, survey.song, survey.limit)
}

// Says whether the whole cycle was checked and no note is cut, however long the loops play.
pub fn Survey.is_clean(self) -> Bool {
  claim if result { ideal.has_no_cut(@song) } by { clean_for_good(self) }
  claim if @coverage is :whole_cycle and ideal.has_no_cut(@song) { result } by {
    ideal.no_cuts_between(@song, @echo.step, @synth.step)
  }

  @coverage is :whole_cycle and @damage.cuts() == 0
}

// Says whether a set was checked and no note is cut in it, or while its last notes ring on.
pub fn Survey.is_clean_set(self) -> Bool {
  claim result == (@coverage is :whole_set and ideal.has_no_cut(@song)) by { clean_set(self) }

  @coverage is :whole_set and @damage.cuts() == 0
}

// Says whether `later` holds the same notes as `earlier`, as far along. Which voice has which note
// makes no difference to what's cut.
fn holds_the_same(later: Synth, earlier: Synth) -> Bool {
  claim if result {
    holds_all_of(later, earlier) and holds_all_of(earlier, later)
  }

  phases(later) == phases(earlier)
}

fn phases(player: Synth) -> List<(Int, Int)> {
  claim lists_held(result, player)

  player.held_over().map(strike => (Int(strike.column), player.step - strike.start)).sorted()
}

fn Survey.play_step(edit self) {
  require @coverage is :unfinished

  step = @synth.step
  if step % @stretch_steps == 0 {
    @stretches.push(Stretch { synth: Frozen.of(@synth), cuts: 0 })
  }

  spec before = @damage
  cuts = @synth.play_step(@song)
  for done, strike in cuts {
    invariant @damage.differs_by(before, 1, tones_of(cuts[..done], step))

    @stretches[@stretches.size - 1].cuts += 1
    @damage.add(Cut { strike, step })
    @cuts_by_note[strike.column][strike.row] += 1
  }

  proof step_added(@song, before, @damage, tones_of(cuts, step), @echo.step, step)
  if @song.set_bars is not none {
    if @song.is_over_by(@synth.step) { @coverage = :whole_set }
  } else if @cycle is some(cycle) and cycle <= @limit {
    // What the echo cuts is more than a cycle ago, so it no longer counts.
    if step >= cycle {
      spec with_old_cuts = @damage
      old_cuts = @echo.play_step(@song)
      for done, strike in old_cuts {
        invariant @damage.differs_by(with_old_cuts, -1, tones_of(old_cuts[..done], step - cycle))

        @damage.remove(Cut { strike, step: step - cycle })
      }

      proof step_removed(
        @song,
        with_old_cuts,
        @damage,
        tones_of(old_cuts, step - cycle),
        step - cycle,
        step + 1,
      )
    }

    if @synth.step == (@opening.size + 1) * cycle { @opening.push(@damage) }
    if @synth.step >= cycle and holds_the_same(@synth, @echo) {
      proof echo_repeats(@song, @synth, @echo, cycle)
      @coverage = :whole_cycle
    }
  } else if @synth.step >= @limit {
    @coverage = :too_long
  }
}

// Goes on until it's finished or has done about this much work, where a unit takes a nanosecond or
// so. Returns the work that's left over.
pub fn Survey.advance(edit self, work: Int) -> Int {
  step_cost = (@song.loops.size + 1) * (@song.voices + 8)
  var left = work
  while left > 0 and not @is_finished() {
    @play_step()
    left -= step_cost
  }

  left
}
