// How much harm a run of cuts does.
part proofs/damage

import ./ideal { Step, Tone }
import ./song { Song }
import ./synth { Cut }

// `by_priority` counts the cut notes of each priority, from 1 to 9.
pub data Damage { by_priority: [Int; 9] = [0; 9], lost_steps: Int = 0 }

pub fn Damage.cuts(self) -> Int { @by_priority.sum() }

// The lower rank is the better: fewer cuts come first, and then fewer lost steps.
pub fn Damage.rank(self) -> (Int, Int) { (@cuts(), @lost_steps) }

// It's the damage of just these cuts.
pub spec fn Damage.counts(self, cuts: [Tone]) -> Bool {
  @lost_steps == cuts.sum(cut => cut.length - cut.age) and every at in 0..9 {
    @by_priority[at] == cuts.count(cut => cut.priority == at + 1)
  }
}

// It's `before` with these cuts added, or with them removed if `sign` is -1.
pub spec fn Damage.differs_by(self, before: Damage, sign: Int, cuts: [Tone]) -> Bool {
  @lost_steps == before.lost_steps + sign * cuts.sum(cut => cut.length - cut.age)
    and every at in 0..9 {
      @by_priority[at] == before.by_priority[at] + sign * cuts.count(cut => cut.priority == at + 1)
    }
}

pub fn Damage.add(edit self, cut: Cut) {
  @by_priority[cut.strike.note.priority - 1] += 1
  @lost_steps += cut.lost_steps()
}

pub fn Damage.remove(edit self, cut: Cut) {
  @by_priority[cut.strike.note.priority - 1] -= 1
  @lost_steps -= cut.lost_steps()
}

// Says whether this is nowhere worse than `before`. Many cuts of low priority can't be traded for
// more cuts of a high one.
pub fn Damage.is_within(self, before: Damage) -> Bool {
  claim result == is_no_worse(self, before)

  @lost_steps <= before.lost_steps and [0, 1, 2, 3, 4, 5, 6, 7, 8].all(lowest => {
    @by_priority[lowest..].sum() <= before.by_priority[lowest..].sum()
  })
}

// No more steps are lost, and no more notes are cut at or above any priority.
pub spec fn is_no_worse(after: Damage, before: Damage) -> Bool {
  after.lost_steps <= before.lost_steps and every at in 0..9 {
    after.by_priority[at..].sum() <= before.by_priority[at..].sum()
  }
}

fn Damage.plus(self, other: Damage) -> Damage {
  claim every measure in 0..10 {
    amount(result, measure) == amount(self, measure) + amount(other, measure)
  }

  var total = Damage { lost_steps: @lost_steps + other.lost_steps }
  for at in 0..9 {
    total.by_priority[at] = @by_priority[at] + other.by_priority[at]
  }

  total
}

// The damage of each whole cycle from the start: first those in `opening`, then `later` for ever.
pub data Performance { opening: List<Damage>, later: Damage }

fn Performance.in_cycle(self, at: Size) -> Damage { @opening.get(at) else @later }

// Says whether its total is nowhere worse than that of `before`, after any number of cycles.
pub fn Performance.is_within(self, before: Performance) -> Bool {
  claim result == keeps_up(self, before)

  var total = Damage {}, total_before = Damage {}
  for at in 0..max(@opening.size, before.opening.size) {
    invariant every measure in 0..10 {
      amount(total, measure) == total_of(self, at, measure)
        and amount(total_before, measure) == total_of(before, at, measure)
    }

    invariant every cycles in 0..=at { keeps_up_for(self, before, cycles) }

    total = total.plus(@in_cycle(at))
    total_before = total_before.plus(before.in_cycle(at))
    proof no_amount_is_worse(total, total_before)
    prove is_no_worse(total, total_before) == keeps_up_for(self, before, at + 1)
    if not total.is_within(total_before) { return false }
  }

  @later.is_within(before.later)
}
