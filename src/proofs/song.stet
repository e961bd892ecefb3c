// Why `common_period` is the least common multiple.
part of song

// Returns (x, y) such that `a * x + b * y` divides both numbers, by Euclid's algorithm.
spec fn bezout(a: Int, b: Int) -> (Int, Int) {
  require a > 0, b >= 0
  claim {
    divisor = a * result.0 + b * result.1
    divisor > 0 and a % divisor == 0 and b % divisor == 0
  }

  decreases b

  if b == 0 { return (1, 0) }
  (x, y) = bezout(b, a % b)
  prove a * y + b * (x - a / b * y) == b * x + a % b * y
  (y, x - a / b * y)
}

// Any step on which two loops start together is a multiple of `a / gcd * b`.
proof fn period_divides(a: Int, b: Int, gcd: Int, step: Int) {
  require 0 < a <= Int.max_value(), b > 0, gcd > 0, step > 0
  require a % gcd == 0, step % a == 0, step % b == 0
  require every d: Int {
    if d > 0 and a % d == 0 and b % d == 0 { gcd % d == 0 }
  }

  claim 0 < a / gcd * b <= step and step % (a / gcd * b) == 0

  (x, y) = bezout(a, b)
  divisor = a * x + b * y
  prove gcd % divisor == 0
  times = gcd / divisor * (step / b * x + step / a * y)

  // Both `step * a` and `step * b` are multiples of `a * b`, so `step * gcd` is one too.
  prove step * gcd == a * b * times
  prove step == a / gcd * b * times
}

// Each of the two cycles divides the other.
pub proof fn same_cycle(first: Song, second: Song) {
  require first.loops.size == second.loops.size
  require every at in 0..first.loops.size {
    first.loops[at].rows.size == second.loops[at].rows.size
  }

  claim first.cycle() == second.cycle()

  if first.cycle() is some(steps) {
    prove every pattern in second.loops { steps % pattern.rows.size == 0 }
    prove second.cycle() is some(other) and steps % other == 0 and other <= steps
  }

  if second.cycle() is some(steps) {
    prove every pattern in first.loops { steps % pattern.rows.size == 0 }
    prove first.cycle() is some(other) and steps % other == 0 and other <= steps
  }
}
