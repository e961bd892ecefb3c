// What follows from the rules: a performance repeats once its held notes do.
part of ideal

pub proof fn who_asks(song: Song, step: Int, tone: Tone) {
  require step >= 0
  claim asking(song, step).has(tone)
    == (is_held(song, step, tone) or (tone.age == 0 and is_written(song, step, tone)))
}

proof fn more_rivals(few: [Tone], many: [Tone], tone: Tone) {
  require are_unique(few), every rival in few { many.has(rival) }
  claim few.count(rival => beats(rival, tone)) <= many.count(rival => beats(rival, tone))

  pigeonhole(
    few.filter(rival => beats(rival, tone)),
    rival => rival,
    many.filter(rival => beats(rival, tone)),
  )
}

pub proof fn written_again(song: Song, step: Int, later: Int, tone: Tone) {
  require is_line_up(song, later), tone.age <= step
  claim is_written(song, step, tone) == is_written(song, step + later, tone)

  if 0 <= tone.column < song.loops.size {
    size = song.loops[tone.column].rows.size
    prove later % size == 0
    prove (step - tone.age + later) % size == (step - tone.age) % size
  }
}

spec fn holds_alike(song: Song, step: Int, other: Int) -> Bool {
  every tone: Tone { is_held(song, step, tone) == is_held(song, other, tone) }
}

proof fn plays_alike(song: Song, step: Int, cycle: Int, tone: Tone) {
  require step >= 0, is_line_up(song, cycle), holds_alike(song, step, step + cycle)
  claim is_heard(song, step, tone) == is_heard(song, step + cycle, tone)
  claim is_cut(song, step, tone) == is_cut(song, step + cycle, tone)

  (now, later) = (asking(song, step), asking(song, step + cycle))
  prove every rival: Tone { now.has(rival) == later.has(rival) } by {
    who_asks(song, step, rival)
    who_asks(song, step + cycle, rival)
    if rival.age == 0 { written_again(song, step, cycle, rival) }
  }

  more_rivals(now, later, tone)
  more_rivals(later, now, tone)
}

proof fn goes_on_alike(song: Song, from: Int, cycle: Int, step: Int) {
  require 0 <= from <= step, is_line_up(song, cycle), holds_alike(song, from, from + cycle)
  claim holds_alike(song, step, step + cycle)

  decreases step

  if step > from {
    goes_on_alike(song, from, cycle, step - 1)
    prove every tone: Tone {
      is_held(song, step, tone) == is_held(song, step + cycle, tone)
    } by {
      plays_alike(song, step - 1, cycle, aged(tone, -1))
    }
  }
}

pub proof fn repeats_for_good(song: Song, from: Int, cycle: Int) {
  require from >= 0, is_line_up(song, cycle)
  require every tone: Tone {
    is_held(song, from, tone) == is_held(song, from + cycle, tone)
  }

  claim repeats_from(song, from, cycle)

  prove every at: Step {
    if at.step >= from {
      every tone: Tone {
        is_heard(song, at.step, tone) == is_heard(song, at.step + cycle, tone)
          and is_cut(song, at.step, tone) == is_cut(song, at.step + cycle, tone)
      }
    }
  } by {
    goes_on_alike(song, from, cycle, at.step)
    prove every tone: Tone {
      is_heard(song, at.step, tone) == is_heard(song, at.step + cycle, tone)
        and is_cut(song, at.step, tone) == is_cut(song, at.step + cycle, tone)
    } by {
      plays_alike(song, at.step, cycle, tone)
    }
  }
}

// If a note only goes without when every voice has a better one, the voices have the best notes.
pub proof fn best_are_kept(rivals: [Tone], kept: [Tone], voices: Int, tone: Tone) {
  require are_unique(rivals), are_unique(kept), kept.size <= voices, rivals.has(tone)
  require every winner in kept { rivals.has(winner) }
  require every loser in rivals {
    kept.has(loser) or (kept.size == voices and every winner in kept { beats(winner, loser) })
  }

  claim has_voice(tone, rivals, voices) == kept.has(tone)

  better = rivals.filter(rival => beats(rival, tone))
  if kept.has(tone) {
    prove every rival in better { kept.has(rival) }
    pigeonhole(better + [tone], rival => rival, kept)
  } else {
    pigeonhole(kept, rival => rival, better)
  }
}

proof fn counted_once(tones: [Tone], tone: Tone) {
  require are_unique(tones)
  claim tones.count_of(tone) == if tones.has(tone) { 1 } else { 0 }
}

pub proof fn same_tones(first: [Tone], second: [Tone]) {
  require are_unique(first), are_unique(second)
  require every tone: Tone { first.has(tone) == second.has(tone) }
  claim is_permutation(first, second)

  prove every tone in first + second { first.count_of(tone) == second.count_of(tone) } by {
    counted_once(first, tone)
    counted_once(second, tone)
  }
}

pub proof fn first_cuts(song: Song, from: Int, to: Int) {
  require from < to
  claim cuts_between(song, from, to) == cuts_on(song, from) + cuts_between(song, from + 1, to)

  decreases to - from

  if from + 1 < to { first_cuts(song, from, to - 1) }
}
