// Why comparing two openings, and then one later cycle, covers any number of cycles.
part of damage

// One of the ten things that mustn't grow, numbered as in `ideal.harm`.
spec fn amount(damage: Damage, measure: Int) -> Int {
  if 1 <= measure <= 9 { damage.by_priority[measure - 1..].sum() } else { damage.lost_steps }
}

spec fn nth_cycle(played: Performance, at: Int) -> Damage {
  if 0 <= at < played.opening.size { played.opening[at] } else { played.later }
}

spec fn total_of(played: Performance, cycles: Int, measure: Int) -> Int {
  decreases max(cycles, 0)

  if cycles <= 0 { return 0 }
  total_of(played, cycles - 1, measure) + amount(nth_cycle(played, cycles - 1), measure)
}

// Each of its figures is that of the song's cycle with the same number.
pub spec fn Performance.describes(self, song: Song, cycle: Int) -> Bool {
  every at: Step {
    if at.step >= 0 {
      nth_cycle(self, at.step)
        .counts(ideal.cuts_between(song, at.step * cycle, at.step * cycle + cycle))
    }
  }
}

spec fn keeps_up_for(after: Performance, before: Performance, cycles: Int) -> Bool {
  every measure in 0..10 {
    total_of(after, cycles, measure) <= total_of(before, cycles, measure)
  }
}

// No total is worse during either opening, and nor is a cycle after them.
pub spec fn keeps_up(after: Performance, before: Performance) -> Bool {
  is_no_worse(after.later, before.later)
    and every cycles in 0..=max(after.opening.size, before.opening.size) {
      keeps_up_for(after, before, cycles)
    }
}

proof fn no_amount_is_worse(after: Damage, before: Damage) {
  claim is_no_worse(after, before)
    == every measure in 0..10 { amount(after, measure) <= amount(before, measure) }
}

proof fn keeps_up_for_good(after: Performance, before: Performance, cycles: Int) {
  require keeps_up(after, before)
  claim keeps_up_for(after, before, cycles)

  decreases max(cycles, 0)

  if cycles > max(after.opening.size, before.opening.size) {
    keeps_up_for_good(after, before, cycles - 1)
    no_amount_is_worse(after.later, before.later)
  }
}

proof fn amount_is_harm(damage: Damage, cuts: [Tone], measure: Int) {
  require damage.counts(cuts), 0 <= measure <= 9, every cut in cuts { cut.priority <= 9 }
  claim amount(damage, measure) == ideal.harm(cuts, measure)

  decreases 9 - measure

  if measure < 9 { amount_is_harm(damage, cuts, measure + 1) }
}

proof fn total_is_harm(played: Performance, song: Song, cycle: Int, cycles: Int, measure: Int) {
  require cycle > 0, played.describes(song, cycle), 0 <= measure <= 9
  claim total_of(played, cycles, measure)
    == ideal.harm(ideal.cuts_between(song, 0, cycles * cycle), measure)

  decreases max(cycles, 0)

  if cycles > 0 {
    last = Step { step: cycles - 1 }
    from = last.step * cycle
    total_is_harm(played, song, cycle, last.step, measure)
    amount_is_harm(
      nth_cycle(played, last.step),
      ideal.cuts_between(song, from, from + cycle),
      measure,
    )
    ideal.cuts_join(song, 0, from, from + cycle)
  }
}

pub proof fn never_falls_behind(
  after: Performance,
  changed: Song,
  before: Performance,
  song: Song,
  cycle: Int,
) {
  require cycle > 0, keeps_up(after, before)
  require after.describes(changed, cycle), before.describes(song, cycle)
  claim ideal.is_never_behind(changed, song, cycle)

  prove every cycles: Step { ideal.is_no_worse_up_to(changed, song, cycles.step * cycle) } by {
    keeps_up_for_good(after, before, cycles.step)
    prove every measure in 0..10 {
      ideal.harm(ideal.cuts_between(changed, 0, cycles.step * cycle), measure)
        <= ideal.harm(ideal.cuts_between(song, 0, cycles.step * cycle), measure)
    } by {
      total_is_harm(after, changed, cycle, cycles.step, measure)

      // And the same for the song as it is.
      total_is_harm(before, song, cycle, cycles.step, measure)
    }
  }
}

pub proof fn figures_show_harm(
  after: Damage,
  changed: Song,
  before: Damage,
  song: Song,
  steps: Int,
) {
  require is_no_worse(after, before)
  require after.counts(ideal.cuts_between(changed, 0, steps))
  require before.counts(ideal.cuts_between(song, 0, steps))
  claim ideal.is_no_worse_up_to(changed, song, steps)

  prove every measure in 0..10 {
    ideal.harm(ideal.cuts_between(changed, 0, steps), measure)
      <= ideal.harm(ideal.cuts_between(song, 0, steps), measure)
  } by {
    amount_is_harm(after, ideal.cuts_between(changed, 0, steps), measure)

    // And the same for the song as it is.
    amount_is_harm(before, ideal.cuts_between(song, 0, steps), measure)
  }
}
