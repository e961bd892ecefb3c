// Steps as bars and as time on the clock. A step is a sixteenth note, in four-four time.
import ./song { Tempo }

pub const steps_per_beat = 4
pub const steps_per_bar = 16

fn scaled(amount: Int, numerator: Int, denominator: Int) -> Int {
  amount.mul_div(numerator, denominator, :half_even) else panic("no span is that long")
}

// Each time is rounded by itself, so that no error builds up over a long cycle.
pub fn milliseconds(step: Size, tempo: Tempo) -> Int {
  // It's within half a millisecond of the true time. A minute has `tempo` beats, of four steps.
  claim (result * tempo * 4 - step * 60_000).abs() * 2 <= tempo * 4

  scaled(step, 60_000 / steps_per_beat, tempo)
}

// As on a sequencer, this is the bar, the beat and the step, each counted from 1.
pub fn bar_beat_step(step: Size) -> (Int, Int, Int) {
  (step / steps_per_bar + 1, step % steps_per_bar / steps_per_beat + 1, step % steps_per_beat + 1)
}

pub fn position(step: Size) -> Text {
  (bar, beat, sixteenth) = bar_beat_step(step)
  "{bar}.{beat}.{sixteenth}"
}

// Returns a time such as 0:01.250 or 2:16:30.000.
pub fn clock(step: Size, tempo: Tempo) -> Text {
  ms = milliseconds(step, tempo)
  "{whole_seconds(ms / 1000)}.{(ms % 1000).zero_pad(3)}"
}

fn whole_seconds(total: Int) -> Text {
  seconds = (total % 60).zero_pad(2)
  if total < 3600 { return "{total / 60}:{seconds}" }
  "{total / 3600}:{(total / 60 % 60).zero_pad(2)}:{seconds}"
}

// Says how long this many steps last, in a unit that suits. A cycle can outlast the universe.
pub fn duration(steps: Int, tempo: Tempo) -> Text {
  require steps >= 0

  days = scaled(steps, 1, tempo * steps_per_beat * 60 * 24)
  if days >= 730 { return "about {scaled(days, 4, 1461).with_noun("year")}" }
  if days >= 4 { return "about {days} days" }

  ms = milliseconds(steps, tempo)
  if ms < 60_000 { "{F64(ms) / 1000.0} s" } else { whole_seconds(ms / 1000) }
}

// Reads a whole number such as 1350 or 1,350. To us 4,5 is a fraction, so a comma has to be between
// thousands.
fn parse_count(text: Str) -> Int? {
  count = try text.replace(",", "").parse_digits(10)
  if text.has(',') and text != count.with_commas() { return none }
  count
}

// Reads M:SS or H:MM:SS.
fn parse_seconds(text: Str) -> Int? {
  parts = text.split(':').list()
  if not 2 <= parts.size <= 3 { return none }

  var seconds = try parts[0].parse_digits(10)
  for part in parts[1..] {
    sixtieths = try part.parse_digits(10)
    if part.size != 2 or sixtieths >= 60 { return none }
    seconds = try (try seconds.checked_mul(60)).checked_add(sixtieths)
  }

  seconds
}

// Returns the fewest bars that last this long, or none if there are too many to count.
fn bars_lasting(seconds: Int, tempo: Tempo) -> Int? {
  // A bar has four beats, so it lasts 240 / `tempo` seconds.
  claim if result is some(bars) { (bars - 1) * 240 < seconds * tempo <= bars * 240 }

  (try seconds.checked_mul(tempo * steps_per_beat)).ceil_div(60 * steps_per_bar)
}

// Reads a length as a number of bars, or as a time that's rounded up to whole bars.
pub fn parse_bars(text: Str, tempo: Tempo) -> Int? {
  if text.has(':') { bars_lasting(try parse_seconds(text), tempo) } else { parse_count(text) }
}

expect position(0) == "1.1.1" and position(15) == "1.4.4" and position(6096) == "382.1.1"
expect clock(10, 120) == "0:01.250" and clock(65_520, 120) == "2:16:30.000"
expect clock(1, 133) == "0:00.113" and clock(532_000, 133) == "16:40:00.000"
expect duration(7, 120) == "0.875 s" and duration(480, 120) == "1:00"
expect duration(1_000_000, 120) == "34:43:20" and duration(10_000_000, 120) == "about 14 days"
expect duration(Int.max_value(), 20) == "about 219,203,267,284 years"
