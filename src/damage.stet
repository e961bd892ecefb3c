// How much harm a run of cuts does.
import ./synth { Cut }

// `by_priority` counts the cut notes of each priority, from 1 to 9.
pub data Damage { by_priority: [Int; 9] = [0; 9], lost_steps: Int = 0 }

pub fn Damage.cuts(self) -> Int { @by_priority.sum() }

pub fn Damage.add(edit self, cut: Cut) {
  @by_priority[cut.strike.note.priority - 1] += 1
  @lost_steps += cut.lost_steps()
}

pub fn Damage.remove(edit self, cut: Cut) {
  @by_priority[cut.strike.note.priority - 1] -= 1
  @lost_steps -= cut.lost_steps()
}
