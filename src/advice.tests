import random
import ./advice_view
import ./helpers { loop_of, song_of, spread, surveyed, with_loop_added, with_set }
import ./model { Drawn, DrawnSet }
import ./sample

fn suggestions(
  song: Song,
  work: Int = 1 << 40,
  limit: Limit = survey.default_limit,
) -> List<Suggestion> {
  var search = Search.new(surveyed(song, limit))
  while not search.is_finished() { search.advance(work) }
  search.found
}

fn changes(song: Song) -> List<Change> { suggestions(song).map(suggestion => suggestion.change) }

// Returns the priority of each note that the model cuts from step `from` up to `to`, highest first,
// and the steps that they lose.
fn model_cuts(song: Song, from: Int, to: Int) -> (List<Int>, Int) {
  cut = model.hear(song, to).filter(note => note.cut_at is some(step) and step >= from)
  lost = cut.sum(note => note.start + note.length - (note.cut_at else panic("it was cut")))
  (cut.map(note => note.priority).sorted().reversed(), lost)
}

fn distant_cuts(song: Song) -> (List<Int>, Int) {
  model_cuts(song, model.settled, model.settled + model.common_cycle)
}

test "the smallest shift that does most comes first, and then a shorter note" {
  song = song_of(1, [loop_of("a", 8, [(0, 4, 1)]), loop_of("b", 8, [(3, 1, 2)])])
  expect changes(song) == [:shift(0, -1), :shift(1, 1), :shorten(0, 0, 3)]
}

test "loops whose lengths share no factor aren't shifted, since they meet in every way anyway" {
  song = song_of(1, [loop_of("a", 5, [(0, 2, 1)]), loop_of("b", 7, [(0, 1, 2)])])
  expect changes(song) == [:shorten(0, 0, 1)]
}

test "a note loses more than half only if nothing gentler helps" {
  blocker = loop_of("a", 17, [(0, 16, 9)])
  expect changes(song_of(1, [blocker, loop_of("b", 1, [(0, 1, 1)])])) == [:shorten(0, 0, 8)]
  expect changes(song_of(1, [blocker, loop_of("b", 17, [(4, 1, 1)])])).has(:shorten(0, 0, 4))
}

test "nothing is suggested if nothing is cut, or if nothing would help" {
  twin = loop_of("a", 1, [(0, 1, 5)])
  expect changes(song_of(2, [twin, twin])).is_empty()
    and changes(song_of(1, [twin, twin])).is_empty()
}

test "cuts of low priority aren't traded for one of high priority" {
  before = Damage { by_priority: [50, 0, 0, 0, 0, 0, 1, 0, 0], lost_steps: 51 }
  expect not Damage { by_priority: [0, 0, 0, 0, 0, 0, 2, 0, 0], lost_steps: 2 }.is_within(before)
  expect Damage { by_priority: [0, 0, 0, 0, 0, 1, 0, 0, 0], lost_steps: 2 }.is_within(before)
}

test "in the model, each suggestion does what it promised, and no harm" (drawn: Drawn) {
  song = drawn.song()
  (cuts_before, lost_before) = distant_cuts(song)
  cycles = model.common_cycle / (song.cycle() else panic("drawn loops have a cycle"))
  for suggestion in suggestions(song, work: 500) {
    (cuts, lost) = distant_cuts(suggestion.change.applied_to(song))
    expect cuts.size == suggestion.after.cuts() * cycles
    expect lost == suggestion.after.lost_steps * cycles
    expect lost <= lost_before and (cuts.size < cuts_before.size or lost < lost_before)
    for at, priority in cuts { expect priority <= cuts_before[at] }
  }
}

test "no shift that was left untried would have done better once it repeats" (drawn: Drawn) {
  song = drawn.song()
  before = surveyed(song).damage
  ideas = ideas_for(song)
  for column, pattern in song.loops {
    tried = ideas
      .filter(change => change.target() == Target { column, row: none })
      .map(change => surveyed(change.applied_to(song)).damage)
    for steps in 0..pattern.rows.size {
      after = surveyed(song.with_loop(column, pattern.shifted(steps))).damage
      expect after == before or tried.has(after)
    }
  }
}

test "if the cycle is too long, suggestions are judged on the checked span" {
  // The Bass cuts the Pad on step 0, which nothing mends, and next on step 4,970.
  song = song_of(1, [loop_of("Pad", 4969, [(0, 3, 1)]), loop_of("Bass", 4970, [(0, 1, 2)])])
  expect suggestions(song, limit: 4970).is_empty()

  found = suggestions(song, limit: 4971)
  expect found.map(suggestion => suggestion.change) == [:shorten(0, 0, 1)]
  expect found[0].after.cuts() == 1 and found[0].after.lost_steps == 1
}

test "an empty loop doesn't let a shift hide a clash beyond the checked span" {
  // The Pad and the Bass meet once in 104 steps however they're shifted.
  loops = [loop_of("Pad", 8, [(0, 1, 1)]), loop_of("Bass", 13, [(0, 1, 2)]), loop_of("new", 16, [])]
  expect suggestions(song_of(1, loops), limit: 30).is_empty()
}

test "a trial stops at the same limit as the check" {
  // In 100 steps, the Bass starts with the Pad on 0, 35 and 70, and inside it on 21, 56 and 91.
  loops = [loop_of("Pad", 5, [(0, 2, 1)]), loop_of("Bass", 7, [(0, 1, 2)]), loop_of("c", 101, [])]
  found = suggestions(song_of(1, loops), limit: 100)
  expect found.map(suggestion => (suggestion.after.cuts(), suggestion.after.lost_steps)) == [(3, 3)]
}

test "the fewest cuts come first, and each loop or note has one suggestion" (drawn: Drawn) {
  found = suggestions(drawn.song())
  expect found.map(suggestion => (suggestion.after.cuts(), suggestion.after.lost_steps)).is_sorted()
  expect Set.of(found.map(suggestion => suggestion.change.target())).size == found.size
}

test "in a span of a longer cycle, each suggestion does what it promised, and no harm" (
  drawn: Drawn,
  steps: u8,
) {
  song = with_loop_added(drawn.song(), loop_of("long", 101, [(5, 9, 3)]))
  limit = steps % 100 + 1
  (cuts_before, lost_before) = model_cuts(song, 0, limit)
  for suggestion in suggestions(song, work: 500, limit: limit) {
    (cuts, lost) = model_cuts(suggestion.change.applied_to(song), 0, limit)
    expect cuts.size == suggestion.after.cuts() and lost == suggestion.after.lost_steps
    expect lost <= lost_before and (cuts.size < cuts_before.size or lost < lost_before)
    for at, priority in cuts { expect priority <= cuts_before[at] }
  }
}

// Says whether `later` asks for the same voices as `song` does from this step on. A pitch makes no
// difference to what's cut.
fn is_song_from(song: Song, step: Int, later: Song) -> Bool {
  for column, pattern in song.loops {
    for row, note in later.loops[column].rows {
      original = pattern.rows[(step + row) % pattern.rows.size]
      if note?.length != original?.length or note?.priority != original?.priority { return false }
    }
  }

  true
}

test "no suggested shift just moves the whole piece to another time" (drawn: Drawn, steps: u8) {
  // These loops are empty, or repeat before their ends, with or without the same pitches.
  var pulse = loop_of("pulse", 12, [(0, 2, 2), (3, 2, 2), (6, 2, 2), (9, 2, 2)])
  pulse.rows[6] = Note { pitch: each(60, 61), length: 2, priority: 2 }
  song = with_loop_added(drawn.song(), each(pulse, loop_of("empty", 60, [])))
  for suggestion in suggestions(song, limit: steps % 11 + 1) {
    if suggestion.change is not :shift(..) { continue }
    shifted = suggestion.change.applied_to(song)
    for step in 0..model.common_cycle { expect not is_song_from(song, step, shifted) }
  }
}

test "a shift that would harm the first cycle isn't suggested" {
  song = song_of(1, [loop_of("A", 8, [(7, 7, 3)]), loop_of("B", 8, [(1, 7, 1)])])
  expect changes(song).is_empty()
}

test "a shift that spares the first cycle, but is worse over the first two, isn't suggested" {
  song = song_of(2, [loop_of("A", 4, [(3, 7, 3)]), loop_of("B", 4, [(1, 7, 2)])])
  expect changes(song).is_empty()
}

// Returns each suggestion's words, with the notes that it cuts and the steps that it loses.
fn listed(song: Song) -> List<(Text, Int, Int)> {
  suggestions(song).map(found => {
    (advice_view.change_text(found.change, song), found.after.cuts(), found.after.lost_steps)
  })
}

test "another shift takes the place of one that would harm the opening" {
  song = song_of(1, [loop_of("A", 4, [(0, 1, 3)]), loop_of("B", 8, [(7, 6, 2)])])
  expect listed(song) == [
    ("Shorten B row 8 C4, 6 → 1", 0, 0),
    ("Shift A 2 steps later", 1, 3),
    ("Shift B 1 step earlier", 1, 4),
  ]
}

test "the sample has six suggestions" {
  expect listed(sample.loops()) == [
    ("Shift Bass 3 steps later", 0, 0),
    ("Shift Pad 3 steps later", 0, 0),
    ("Shorten Pad row 21 A3, 5 → 4", 0, 0),
    ("Shorten Lead row 7 E4, 4 → 2", 8, 8),
    ("Shorten Lead row 16 G4, 3 → 1", 8, 8),
    ("Shorten Arp row 6 E5, 2 → 1", 12, 12),
  ]
}

// Returns what the model has lost by the end of each cycle, until well after any drawn song
// repeats. That's the steps lost, and then the notes cut at or above each priority.
fn running_totals(song: Song) -> List<[Int; 10]> {
  cycle = song.cycle() else panic("drawn loops have a cycle")
  steps = model.settled + 2 * model.common_cycle
  var totals = List.filled(steps / cycle, [0; 10])
  for note in model.hear(song, steps) {
    step = note.cut_at else continue
    for edit total in totals[step / cycle..] {
      total[0] += note.start + note.length - step
      for priority in 1..=note.priority { total[priority] += 1 }
    }
  }

  totals
}

fn is_ever_behind(after: [[Int; 10]], before: [[Int; 10]]) -> Bool {
  for cycles, total in after {
    for at, amount in total {
      if amount > before[cycles][at] { return true }
    }
  }

  false
}

test "however many cycles the model plays from the start, no suggestion is worse" (drawn: Drawn) {
  song = drawn.song()
  before = running_totals(song)
  for change in changes(song) {
    expect not is_ever_behind(running_totals(change.applied_to(song)), before)
  }
}

test "a change that helps and is never behind is suggested, or one that's as good" (drawn: Drawn) {
  song = drawn.song()
  (before, totals) = (surveyed(song).damage, running_totals(song))
  found = suggestions(song)
  for change in ideas_for(song) {
    after = surveyed(change.applied_to(song)).damage
    if not helps(change, after, before) { continue }
    if is_ever_behind(running_totals(change.applied_to(song)), totals) { continue }
    best = found.first_where(suggestion => suggestion.change.target() == change.target())
    kept = best else panic("{change} helps, but nothing is suggested there")

    // A gentler length is preferred to losing more than half.
    if change is :shorten(column, row, length) and length * 2 < note_at(song, column, row).length {
      continue
    }

    expect (kept.after.cuts(), kept.after.lost_steps) <= (after.cuts(), after.lost_steps)
  }
}

test "in a set of 45 minutes, the sample has ten suggestions" {
  expect listed(with_set(sample.loops(), 1350)) == [
    ("Shift Bass 3 steps later", 0, 0),
    ("Shift Pad 3 steps later", 0, 0),
    ("Shorten Pad row 21 A3, 5 → 4", 0, 0),
    ("Shorten Lead row 7 E4, 4 → 2", 3, 3),
    ("Shorten Lead row 16 G4, 3 → 1", 3, 3),
    ("Shift Arp 1 step earlier", 4, 4),
    ("Shift Lead 2 steps earlier", 4, 4),
    ("Shift Bell 1 step later", 4, 4),
    ("Shift Stab 6 steps earlier", 4, 4),
    ("Shorten Arp row 6 E5, 2 → 1", 4, 4),
  ]
}

fn figures(song: Song) -> (Int, Int) {
  damage = surveyed(song).damage
  (damage.cuts(), damage.lost_steps)
}

test "a shift helps if it moves a clash past the end of the set" {
  song = song_of(1, [loop_of("A", 17, [(0, 1, 2)]), loop_of("B", 19, [(0, 1, 1)])])
  expect listed(song).is_empty() and figures(with_set(song, 4)) == (1, 1)
  expect listed(with_set(song, 4))
    == [("Shift A 1 step later", 0, 0), ("Shift B 1 step later", 0, 0)]
  expect figures(with_set(song, 20)) == (1, 1) and listed(with_set(song, 20)).is_empty()
}

test "with a set, a change is judged on the set alone, and not on its first cycles" {
  song = song_of(1, [loop_of("A", 8, [(7, 7, 3)]), loop_of("B", 8, [(1, 7, 1)])])
  expect listed(song).is_empty() and figures(with_set(song, 10)) == (20, 134)
  expect listed(with_set(song, 10)) == [
    ("Shorten B row 2 C4, 7 → 4", 19, 76),
    ("Shift B 1 step earlier", 19, 133),
    ("Shift A 3 steps later", 20, 120),
  ]
}

test "in a set, a loop is shifted by as much as half its rows, and later wins a tie" {
  // Only the row that's opposite B's note is free.
  song = song_of(1, [loop_of("A", 8, [(5, 7, 2)]), loop_of("B", 8, [(0, 1, 1)])])
  expect changes(with_set(song, 4)).has(:shift(1, 4))
}

// Returns the priority of each note that the model ever cuts, and the steps that they lose.
fn set_cuts(song: Song) -> (List<Int>, Int) { model_cuts(song, 0, model.after_any_set) }

fn is_worse(after: (List<Int>, Int), before: (List<Int>, Int)) -> Bool {
  after.1 > before.1 or List.filled_by(9, at => at + 1).any(lowest => {
    after.0.count(priority => priority >= lowest) > before.0.count(priority => priority >= lowest)
  })
}

test "in the model, each suggestion for a set does what it promised, and no harm" (
  drawn: DrawnSet,
) {
  song = drawn.song()
  before = set_cuts(song)
  for suggestion in suggestions(song, work: 500, limit: each(1, survey.default_limit)) {
    after = set_cuts(suggestion.change.applied_to(song))
    expect (after.0.size, after.1) == (suggestion.after.cuts(), suggestion.after.lost_steps)
    expect not is_worse(after, before) and (after.0.size < before.0.size or after.1 < before.1)
  }
}

test "in a set, each loop gets the model's best shift: the smallest, and later before earlier" (
  drawn: DrawnSet,
) {
  song = drawn.song()
  before = set_cuts(song)
  found = changes(song)
  for column, pattern in song.loops {
    var helpful = List<(Int, Int, Int)>()
    for steps in -pattern.rows.size / 2..=pattern.rows.size / 2 {
      after = set_cuts(song.with_loop(column, pattern.shifted(steps)))
      if is_worse(after, before) or (after.0.size, after.1) == (before.0.size, before.1) {
        continue
      }

      helpful.push((after.0.size, after.1, steps))
    }

    best = helpful.min_by(((cuts, lost, steps)) => (cuts, lost, steps.abs(), steps < 0))
    expect found.first_where(change => change.target() == Target { column, row: none })
      == best.map(shift => Change.shift(column, shift.2))
  }
}

test "a short set is soon searched, whether its cycle is short or long" {
  // These line up every 103 or 1,113,121 steps.
  sizes = each([103, 103, 103], [101, 103, 107])
  song = with_set(song_of(1, sizes.map(size => loop_of("a", size, [(0, 1, 1)]))), 4)
  var search = Search.new(surveyed(song))
  search.advance(5_000_000)
  expect search.is_finished() and not search.found.is_empty()
}

test "a short set of a very long loop is searched in slices, so that keys don't wait" {
  loops = [loop_of("a", 30_000, [(0, 1, 1)]), loop_of("b", 4, [(0, 1, 2)])]
  var search = Search.new(surveyed(with_set(song_of(1, loops), 1)))
  search.advance(1_000_000)
  expect 0 < search.tried < 10
}

test "a shortened note moves with its loop, whichever change comes first" {
  song = song_of(1, [loop_of("A", 6, [(0, 7, 2), (1, 5, 1)])])
  (shift, shorten) = (Change.shift(0, -1), Change.shorten(0, 0, 4))
  expect all_applied(each([shift, shorten], [shorten, shift]), song)
    == song_of(1, [loop_of("A", 6, [(5, 4, 2), (0, 5, 1)])])
}

// Returns two to five of the song's suggestions, if it has so many, in any order.
fn some_changes(song: Song, seed: u32, limit: Limit = survey.default_limit) -> List<Change> {
  var rng = random.new(seed), picked = suggestions(song, limit: limit).map(found => found.change)
  rng.shuffle(edit picked)
  picked.truncate(rng.between(2, 5))
  picked
}

// Puts each row where the changes say that it goes, with the length that they give it.
fn model_applied(picked: [Change], song: Song) -> Song {
  var after = copy song
  for column, pattern in song.loops {
    for row, note in pattern.rows {
      var to: Int = row, moved = note
      for change in picked {
        if change is :shift(at, steps) and at == column { to += steps }
        if change is :shorten(at, its_row, length) and (at, its_row) == (column, row) {
          moved = note.map(whole => Note { ..whole, length })
        }
      }

      after.loops[column].rows[to.floor_mod(pattern.rows.size)] = moved
    }
  }

  after
}

test "several changes do to each row what the model does" (drawn: Drawn, seed: u32) {
  song = Song { ..drawn.song(), set_bars: each(none, 3) }
  picked = some_changes(song, seed)
  expect all_applied(picked, song) == model_applied(picked, song)
}

fn objection_to(picked: [Change], song: Song, limit: Limit = survey.default_limit) -> Objection? {
  var search = Search.new(surveyed(song, limit))
  search.advance(Int.max_value())
  after = search.combined(picked) catch objection { return objection }
  expect after == model_applied(picked, song)
  none
}

// Returns what the rules say of these changes, if `cuts` is how the model judges a song.
fn model_objection(picked: [Change], song: Song, cuts: fn(Song) -> (List<Int>, Int)) -> Objection? {
  together = cuts(model_applied(picked, song))
  if is_worse(together, cuts(song)) { return :worse }
  for change in picked {
    alone = cuts(model_applied([change], song))
    if together.0.size > alone.0.size { return :less_good }
    if together.0.size == alone.0.size and together.1 > alone.1 { return :less_good }
  }

  none
}

test "two suggestions that together lose more steps are refused" {
  song = song_of(1, [loop_of("A", 8, [(1, 6, 3)]), loop_of("B", 8, [(0, 2, 2)])])
  picked: List<Change> = [:shift(0, 1), :shift(1, -1)]
  expect picked.all(change => changes(song).has(change))
  expect figures(song) == (1, 1) and figures(all_applied(picked, song)) == (1, 2)
  expect objection_to(picked, song) == :worse
}

test "two suggestions that together only harm the opening are refused" {
  // B's note is dropped in every cycle but the first. After both shifts, it is in the first too.
  song = song_of(1, [loop_of("A", 8, [(7, 3, 3)]), loop_of("B", 8, [(0, 1, 2)])])
  picked: List<Change> = [:shift(0, 2), :shift(1, 2)]
  expect picked.all(change => changes(song).has(change))
  expect figures(all_applied(picked, song)) == figures(song)
  expect objection_to(picked, song) == :worse
}

test "two suggestions that together are no better and no worse do less good than either" {
  song = song_of(1, [loop_of("A", 17, [(0, 1, 2)]), loop_of("B", 19, [(0, 1, 1)])])
  set = with_set(song, 4)
  expect figures(all_applied(changes(set), set)) == figures(set)
  expect changes(set).size == 2 and objection_to(changes(set), set) == :less_good
}

test "in a set, suggestions are refused together just as the model says" (
  drawn: DrawnSet,
  seed: u32,
) {
  song = drawn.song()
  picked = some_changes(song, seed)
  expect objection_to(picked, song) == model_objection(picked, song, set_cuts)
}

test "with no set, they're worse if the model is ever behind, or else judged once it repeats" (
  drawn: Drawn,
  seed: u32,
) {
  song = drawn.song()
  picked = some_changes(song, seed)
  is_behind = is_ever_behind(running_totals(model_applied(picked, song)), running_totals(song))
  expect objection_to(picked, song)
    == if is_behind { :worse } else { model_objection(picked, song, distant_cuts) }
}

test "if the cycle is too long, they're refused just as the model says of the span" (
  drawn: Drawn,
  seed: u32,
  steps: u8,
) {
  song = with_loop_added(drawn.song(), loop_of("long", 101, [(5, 9, 3)]))
  limit = spread(steps, 100) + 1
  picked = some_changes(song, seed, limit)
  expect objection_to(picked, song, limit)
    == model_objection(picked, song, heard => model_cuts(heard, 0, limit))
}
