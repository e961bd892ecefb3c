// What follows from the rules: a performance repeats once its held notes do, and if it then has no
// cut, it never had one. Nothing is cut after a set.
part of ideal

pub proof fn who_asks(song: Song, step: Int, tone: Tone) {
  require step >= 0
  claim asking(song, step).has(tone)
    == (is_held(song, step, tone) or (tone.age == 0 and is_written(song, step, tone)))
}

proof fn more_rivals(few: [Tone], many: [Tone], tone: Tone) {
  require are_unique(few), every rival in few { many.has(rival) }
  claim few.count(rival => beats(rival, tone)) <= many.count(rival => beats(rival, tone))

  pigeonhole(
    few.filter(rival => beats(rival, tone)),
    rival => rival,
    many.filter(rival => beats(rival, tone)),
  )
}

pub proof fn written_again(song: Song, step: Int, later: Int, tone: Tone) {
  require is_line_up(song, later), tone.age <= step
  claim is_written(song, step, tone) == is_written(song, step + later, tone)
}

spec fn holds_alike(song: Song, step: Int, other: Int) -> Bool {
  every tone: Tone { is_held(song, step, tone) == is_held(song, other, tone) }
}

proof fn plays_alike(song: Song, step: Int, cycle: Int, tone: Tone) {
  require step >= 0, is_line_up(song, cycle), holds_alike(song, step, step + cycle)
  claim is_heard(song, step, tone) == is_heard(song, step + cycle, tone)
  claim is_cut(song, step, tone) == is_cut(song, step + cycle, tone)

  (now, later) = (asking(song, step), asking(song, step + cycle))
  prove every rival: Tone { now.has(rival) == later.has(rival) } by {
    // Both steps hold the same notes, and start the same ones.
    who_asks(song, step, rival)

    // The same rule says who asks a cycle later.
    who_asks(song, step + cycle, rival)
  }

  more_rivals(now, later, tone)
  more_rivals(later, now, tone)
}

proof fn goes_on_alike(song: Song, from: Int, cycle: Int, step: Int) {
  require 0 <= from <= step, is_line_up(song, cycle), holds_alike(song, from, from + cycle)
  claim holds_alike(song, step, step + cycle)

  decreases step

  if step > from {
    goes_on_alike(song, from, cycle, step - 1)
    prove every tone: Tone {
      is_held(song, step, tone) == is_held(song, step + cycle, tone)
    } by {
      plays_alike(song, step - 1, cycle, aged(tone, -1))
    }
  }
}

pub proof fn repeats_for_good(song: Song, from: Int, cycle: Int) {
  require from >= 0, is_line_up(song, cycle)
  require every tone: Tone {
    is_held(song, from, tone) == is_held(song, from + cycle, tone)
  }

  claim repeats_from(song, from, cycle)

  prove every at: Step {
    if at.step >= from {
      every tone: Tone {
        is_heard(song, at.step, tone) == is_heard(song, at.step + cycle, tone)
          and is_cut(song, at.step, tone) == is_cut(song, at.step + cycle, tone)
      }
    }
  } by {
    goes_on_alike(song, from, cycle, at.step)
    prove every tone: Tone {
      is_heard(song, at.step, tone) == is_heard(song, at.step + cycle, tone)
        and is_cut(song, at.step, tone) == is_cut(song, at.step + cycle, tone)
    } by {
      plays_alike(song, at.step, cycle, tone)
    }
  }
}

// If a note only goes without when every voice has a better one, the voices have the best notes.
pub proof fn best_are_kept(rivals: [Tone], kept: [Tone], voices: Int, tone: Tone) {
  require are_unique(rivals), are_unique(kept), kept.size <= voices, rivals.has(tone)
  require every winner in kept { rivals.has(winner) }
  require every loser in rivals {
    kept.has(loser) or (kept.size == voices and every winner in kept { beats(winner, loser) })
  }

  claim has_voice(tone, rivals, voices) == kept.has(tone)

  better = rivals.filter(rival => beats(rival, tone))
  if kept.has(tone) {
    pigeonhole(better + [tone], rival => rival, kept)
  } else {
    pigeonhole(kept, rival => rival, better)
  }
}

pub proof fn same_tones(first: [Tone], second: [Tone]) {
  require are_unique(first), are_unique(second)
  require every tone: Tone { first.has(tone) == second.has(tone) }
  claim is_permutation(first, second)
}

pub proof fn first_cuts(song: Song, from: Int, to: Int) {
  require from < to
  claim cuts_between(song, from, to) == cuts_on(song, from) + cuts_between(song, from + 1, to)

  decreases to - from

  if from + 1 < to { first_cuts(song, from, to - 1) }
}

pub proof fn cuts_join(song: Song, from: Int, middle: Int, to: Int) {
  require from <= middle <= to
  claim cuts_between(song, from, to)
    == cuts_between(song, from, middle) + cuts_between(song, middle, to)

  decreases to - middle

  if middle < to { cuts_join(song, from, middle, to - 1) }
}

proof fn between_has(song: Song, from: Int, to: Int, step: Int, tone: Tone) {
  require from <= step < to, is_cut(song, step, tone)
  claim cuts_between(song, from, to).size > 0

  decreases to - from

  if step < to - 1 { between_has(song, from, to - 1, step, tone) }
}

// From this step on, there's a cycle with no cut, and then the same again for ever.
spec fn settles_clean(song: Song, from: Int, cycle: Int) -> Bool {
  from >= 0
    and cycle > 0
    and is_line_up(song, cycle)
    and repeats_from(song, from, cycle)
    and cuts_between(song, from, from + cycle).size == 0
}

proof fn no_later_cut(song: Song, from: Int, cycle: Int, step: Int, tone: Tone) {
  require settles_clean(song, from, cycle), step >= from
  claim not is_cut(song, step, tone)

  decreases step

  if step >= from + cycle {
    no_later_cut(song, from, cycle, step - cycle, tone)
  } else if is_cut(song, step, tone) {
    between_has(song, from, from + cycle, step, tone)
  }
}

proof fn later_notes_sound(song: Song, from: Int, cycle: Int, step: Int, tone: Tone) {
  require settles_clean(song, from, cycle), is_written(song, step, tone), step - tone.age >= from
  claim is_heard(song, step, tone)

  decreases tone.age

  if tone.age > 0 {
    later_notes_sound(song, from, cycle, step - 1, aged(tone, -1))
  }

  no_later_cut(song, from, cycle, step, tone)
}

// The notes that crowded out an early one would all be there again some cycles later, and uncut.
proof fn no_early_cut(song: Song, from: Int, cycle: Int, step: Int, tone: Tone) {
  require settles_clean(song, from, cycle)
  claim not is_cut(song, step, tone)

  later = from * cycle
  prove every rival in asking(song, step) { is_heard(song, step + later, rival) } by {
    // The table has the same note there, and it starts after the last cut.
    written_again(song, step, later, rival)
    later_notes_sound(song, from, cycle, step + later, rival)
  }

  more_rivals(asking(song, step), asking(song, step + later), tone)
}

pub proof fn clean_cycle_is_enough(song: Song, from: Int, cycle: Int) {
  require from >= 0, cycle > 0, is_line_up(song, cycle), repeats_from(song, from, cycle)
  require cuts_between(song, from, from + cycle).size == 0
  claim has_no_cut(song)

  prove every at: Step { cuts_on(song, at.step).size == 0 } by {
    if cuts_on(song, at.step).first() is some(tone) {
      no_early_cut(song, from, cycle, at.step, tone)
    }
  }
}

pub proof fn no_cuts_between(song: Song, from: Int, to: Int) {
  require has_no_cut(song)
  claim cuts_between(song, from, to).size == 0
}

// With no new note, each note's rivals are among those that it had on the step before.
proof fn no_cut_after_set(song: Song, step: Int, tone: Tone) {
  require step >= 0, not may_start(song, step)
  claim not is_cut(song, step, tone)

  better = asking(song, step).filter(rival => beats(rival, tone))
  earlier = asking(song, step - 1).filter(rival => beats(rival, aged(tone, -1)))
  pigeonhole(better, rival => aged(rival, -1), earlier)
}

pub proof fn set_has_every_cut(song: Song, end: Int, to: Int) {
  require 0 <= end <= to, not may_start(song, end)
  claim cuts_between(song, 0, to) == cuts_between(song, 0, end)

  decreases to - end

  if to > end {
    set_has_every_cut(song, end, to - 1)
    if cuts_on(song, to - 1).first() is some(tone) { no_cut_after_set(song, to - 1, tone) }
  }
}

pub proof fn clean_set_is_enough(song: Song, end: Int) {
  require end >= 0, not may_start(song, end), cuts_between(song, 0, end).size == 0
  claim has_no_cut(song)

  prove every at: Step { cuts_on(song, at.step).size == 0 } by {
    if cuts_on(song, at.step).first() is some(tone) {
      if at.step < end {
        between_has(song, 0, end, at.step, tone)
      } else {
        no_cut_after_set(song, at.step, tone)
      }
    }
  }
}
