import ./helpers { loop_of, song_of }

type SmallSize = Int where 1 <= it <= 12

fn cycle_of(sizes: [Int]) -> Int? {
  song_of(6, sizes.map(size => loop_of("a", size, []))).cycle()
}

test "pitches are named as on a keyboard whose middle C is C4" {
  expect pitch_name(60) == "C4" and pitch_name(70) == "A#4"
  expect pitch_name(0) == "C-1" and pitch_name(127) == "G9"
}

test "the cycle is the first step on which all loops start again" (sizes: [SmallSize; 4]) {
  var step = 1
  while sizes.any(size => step % size != 0) { step += 1 }
  expect cycle_of(sizes.map(size => Int(size))) == step
}

test "a cycle that's too long to count doesn't wrap" {
  primes = [2, 3, 5, 7, 11, 13, 17, 19, 23, 29, 31, 37, 41, 43, 47, 53]
  expect cycle_of(primes[..15]) == 614_889_782_588_491_410
  expect cycle_of(primes) is none
}

test "a shift moves notes round the end of the loop" {
  pattern = loop_of("a", 4, [(0, 1, 1), (3, 2, 2)])
  expect pattern.shifted(1) == loop_of("a", 4, [(1, 1, 1), (0, 2, 2)])
  expect pattern.shifted(-1) == loop_of("a", 4, [(3, 1, 1), (2, 2, 2)])
  expect pattern.shifted(4) == pattern
}

test "shifting back undoes a shift" (pattern: Loop, steps: i16) {
  expect pattern.shifted(steps).shifted(-Int(steps)) == pattern
}
