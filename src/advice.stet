// Looks for one shift or one shorter note that reduces the damage. Each idea gets a survey of its
// own, so the numbers that it promises are the ones that the player will see.
import ./damage { Damage, Performance, is_no_worse }
import ./ideal
import ./song { Length, Loop, Note, Song, common_period, same_cycle }
import ./survey { Limit, Survey, checked_cycle, figures_are_true, is_damage_of }

const work_to_copy_row = 6  // In the units of `Survey.advance`.

pub type Change = shift(column: Size, steps: Int) | shorten(column: Size, row: Size, length: Length)

// A loop has at most one suggested shift, and a note at most one suggested length.
pub data Target { column: Size, row: Size? }

pub data Suggestion { change: Change, after: Damage }

// Why several suggestions can't be taken together.
pub table Objection | message: Str {
  worse             | "Together they'd make things worse, so none was taken. Untick some with x."
  less_good         | "Together they do less good than one alone. None was taken. Untick some with x."
}

pub fn Change.target(self) -> Target {
  match self {
    :shift(column, _) => Target { column, row: none }
    :shorten(column, row, _) => Target { column, row }
  }
}

pub fn note_at(song: Song, column: Size, row: Size) -> Note {
  song.loops[column].rows[row] else panic("only a note is shortened")
}

pub fn Change.applied_to(self, song: Song) -> Song {
  claim result.cycle() == song.cycle() by { same_cycle(result, song) }
  claim result.set_bars == song.set_bars

  match self {
    :shift(column, steps) => song.with_loop(column, song.loops[column].shifted(steps))
    :shorten(column, row, length) => {
      shorter = Note { ..note_at(song, column, row), length }
      song.with_loop(column, song.loops[column].with_row(row, shorter))
    }
  }
}

// Each change names a row of the song as it is now, so notes are shortened before any loop moves.
pub fn all_applied(changes: [Change], song: Song) -> Song {
  claim result.cycle() == song.cycle()
  claim differs_only_by(changes, result, song)

  var after = copy song
  for change in changes {
    if change is :shorten(..) { after = change.applied_to(after) }
  }

  for change in changes {
    invariant after.cycle() == song.cycle() and differs_only_by(changes, after, song)

    if change is :shift(..) { after = change.applied_to(after) }
  }

  after
}

spec fn is_aimed_at(changes: [Change], column: Int, row: Int?) -> Bool {
  any change in changes {
    match change {
      :shift(shifted, _) => shifted == column and row is none
      :shorten(its_column, its_row, _) => its_column == column and row == its_row
    }
  }
}

// The songs are the same, except in the rows of loops that these changes shift, and in the notes
// that they shorten.
spec fn differs_only_by(changes: [Change], after: Song, song: Song) -> Bool {
  (after.tempo, after.voices, after.set_bars) == (song.tempo, song.voices, song.set_bars)
    and after.loops.size == song.loops.size
    and every column, pattern in song.loops {
      after.loops[column].name == pattern.name
        and after.loops[column].rows.size == pattern.rows.size
        and (is_aimed_at(changes, column, none) or every row, note in pattern.rows {
          is_aimed_at(changes, column, row) or after.loops[column].rows[row] == note
        })
    }
}

// Returns after how many steps the loop asks for the same voices again. That's less than its size
// if it's empty or repeats itself, whatever the pitches are.
fn rhythm_period(pattern: Loop) -> Int {
  rhythm = pattern.rows.map(row => row.map(note => (note.length, note.priority)))
  for steps in 1..rhythm.size {
    if rhythm.size % steps == 0 and rhythm[steps..] == rhythm[..rhythm.size - steps] {
      return steps
    }
  }

  rhythm.size
}

// Shifting a loop by a multiple of this only moves the same clashes to another time, because the
// loops would have reached that arrangement anyway. It's 1 if its period shares no factor with the
// others.
fn idle_shift(periods: [Int], column: Size) -> Int {
  var steps = 1
  for other, period in periods {
    if other == column { continue }
    steps = common_period(steps, periods[column].gcd(period)) else panic("it divides the period")
  }

  steps
}

// Returns the lengths to try, longest first.
fn shorter_lengths(length: Length) -> List<Length> {
  var lengths: List<Int> = [length - 1, length - 2, length * 3 / 4], half: Int = length
  while half > 1 {
    half = half.ceil_div(2)
    lengths.push(half)
  }

  Set.of(lengths.filter_map(shorter => Length.of(shorter))).keys().sorted().reversed()
}

// The smallest changes to each target come first, and win ties.
fn ideas_for(song: Song) -> List<Change> {
  var ideas = List<Change>()
  periods = song.loops.map(pattern => rhythm_period(pattern))
  for column in 0..song.loops.size {
    // In a set only a whole turn is idle, since any other shift may move a clash past the end.
    idle = if song.set_bars is none {
      idle_shift(periods, column)
    } else {
      song.loops[column].rows.size
    }

    for steps in 1..=idle / 2 {
      ideas.push(:shift(column, steps))
      if steps * 2 < idle { ideas.push(:shift(column, -steps)) }
    }
  }

  for column, pattern in song.loops {
    for row, note in pattern.rows {
      for length in shorter_lengths(note?.length else continue) {
        ideas.push(:shorten(column, row, length))
      }
    }
  }

  ideas
}

// A shorter note has less to lose even if it's cut just as often, which is no gain.
fn helps(change: Change, after: Damage, before: Damage) -> Bool {
  after.is_within(before)
    and (after.cuts() < before.cuts()
      or (change is :shift(..) and after.lost_steps < before.lost_steps))
}

// The best has the lowest rank. A shift keeps every note whole, so it wins a tie.
fn Suggestion.rank(self) -> ((Int, Int), Bool) { (@after.rank(), @change is :shorten(..)) }

pub type Search {
  song: Song,
  limit: Limit,
  pub readonly before: Damage,
  performance: Performance,
  pub readonly ideas: List<Change>,
  pub readonly tried: Size = 0,
  trial: Survey? = none,                      // The survey of the next idea, once it has begun.
  pub readonly found: List<Suggestion> = [],  // The best comes first.
}
  // A suggestion is nowhere worse, and it cuts fewer notes or loses fewer steps.
  claim every suggestion in @found {
    is_no_worse(suggestion.after, @before)
      and (suggestion.after.by_priority.sum() < @before.by_priority.sum()
        or suggestion.after.lost_steps < @before.lost_steps)
  }

  // These are the true figures of the song as it is.
  claim is_damage_of(@before, @song, @limit)
  claim if checked_cycle(@song, @limit) is some(cycle) { @performance.describes(@song, cycle) }
  claim @performance.later == @before

  // Each suggestion keeps its promise and does no harm, and a trial is that of the next idea.
  claim every suggestion in @found { is_sound(suggestion, @song, @limit) }
  claim if @trial is some(trial) {
    @tried < @ideas.size
      and is_trial_of(trial, @song, @limit)
      and changed(@ideas[@tried], @song) == trial.song
  }

// Only claims call this. `applied_to` panics on a change that doesn't fit the song, and to a proof
// an optional result is none if the call doesn't return. So with this, Search's claims needn't
// assume that it does, and nor need every claim that relies on them (`stet doc PROVE-MORE.grows`).
fn changed(change: Change, song: Song) -> Song? { change.applied_to(song) }

// The song with this change made has the figures that were promised, and has come to no harm.
spec fn is_sound(suggestion: Suggestion, song: Song, limit: Int) -> Bool {
  changed(suggestion.change, song) is some(after)
    and is_damage_of(suggestion.after, after, limit)
    and does_no_harm(after, song, limit)
}

// It checks the same span or cycle as the song's own survey, so that the two can be compared.
spec fn is_trial_of(trial: Survey, song: Song, limit: Int) -> Bool {
  trial.limit == limit and trial.cycle == song.cycle() and trial.song.set_bars == song.set_bars
}

// This is the rule of "no worse", for one suggestion and for several. `after` is no worse over the
// set, or with none, over any number of whole cycles from the start, or over the checked span if
// the cycle is too long.
spec fn does_no_harm(after: Song, song: Song, limit: Int) -> Bool {
  if song.set_bars is some(bars) {
    after.set_bars == bars and ideal.is_no_worse_up_to(after, song, bars * 16)
  } else if checked_cycle(song, limit) is some(cycle) {
    ideal.is_never_behind(after, song, cycle)
  } else {
    ideal.is_no_worse_up_to(after, song, limit)
  }
}

// It cuts fewer notes than was promised, or as many and loses no more steps.
spec fn lives_up_to(figures: Damage, promised: Damage) -> Bool {
  figures.by_priority.sum() < promised.by_priority.sum()
    or (figures.by_priority.sum() == promised.by_priority.sum()
      and figures.lost_steps <= promised.lost_steps)
}

pub fn Search.new(survey: Survey) -> Search {
  require survey.is_finished()

  proof figures_are_true(survey)
  ideas = if survey.damage.cuts() == 0 { [] } else { ideas_for(survey.song) }
  Search {
    song: survey.song,
    limit: survey.limit,
    before: survey.damage,
    performance: survey.performance(),
    ideas,
  }
}

pub fn Search.is_finished(self) -> Bool { @tried >= @ideas.size }

pub fn Search.find(self, target: Target) -> Size? {
  @found.find_where(suggestion => suggestion.change.target() == target)
}

// Judges the finished survey of a changed song, whether it has one change or several. We always
// start from silence, so a change that only harms the first cycles isn't harmless either.
fn Search.is_harmless(self, trial: Survey) -> Bool {
  require trial.is_finished()
  proved require is_trial_of(trial, @song, @limit)
  claim if result { does_no_harm(trial.song, @song, @limit) }

  performance = trial.performance()
  if not performance.is_within(@performance) { return false }

  proof figures_are_true(trial)
  prove does_no_harm(trial.song, @song, @limit) by {
    if @song.set_bars is some(bars) {
      damage.figures_show_harm(trial.damage, trial.song, @before, @song, bars * 16)
    } else if checked_cycle(@song, @limit) is some(cycle) {
      damage.never_falls_behind(performance, trial.song, @performance, @song, cycle)
    } else {
      damage.figures_show_harm(trial.damage, trial.song, @before, @song, @limit)
    }
  }

  true
}

// Returns the song with all of these changes. Changes that each help can do harm together, or
// cancel out, so this takes a whole survey.
pub fn Search.combined(self, changes: [Change]) -> Song {
  claim if succeeds { result == all_applied(changes, @song) }
  claim if succeeds { does_no_harm(result, @song, @limit) }

  // Its true figures are at least as good as those on the line of each change.
  claim if succeeds {
    any figures: Damage {
      is_damage_of(figures, result, @limit) and every line in @found {
        if changes.has(line.change) { lives_up_to(figures, line.after) }
      }
    }
  }

  var trial = Survey.new(all_applied(changes, @song), @limit)
  while not trial.is_finished() { _ = trial.advance(Int.max_value()) }
  if not @is_harmless(trial) { fail Objection.worse }
  if @found.any(line => changes.has(line.change) and line.after.rank() < trial.damage.rank()) {
    fail Objection.less_good
  }

  proof figures_are_true(trial)
  trial.song
}

// The shortest note nearly always cuts least, but it's seldom the music that was meant. So a note
// only loses more than half if nothing gentler has helped.
fn Search.is_too_harsh(self, change: Change) -> Bool {
  change is :shorten(column, row, length)
    and length * 2 < note_at(@song, column, row).length
    and @find(change.target()) is not none
}

fn Search.consider(edit self, suggestion: Suggestion) {
  proved require is_sound(suggestion, @song, @limit)

  if not helps(suggestion.change, suggestion.after, @before) { return }
  if @find(suggestion.change.target()) is some(at) {
    if @found[at].rank() <= suggestion.rank() { return }
    _ = @found.remove(at)
  }

  @found.push(suggestion)
  @found.sort_by(each => each.rank())
}

// A trial begins by copying the table. That's nothing beside playing a cycle, but it may take far
// longer than playing a short set.
fn copying_work(song: Song) -> Int {
  if song.set_bars is none {
    0
  } else {
    song.loops.sum(pattern => pattern.rows.size) * work_to_copy_row
  }
}

// Goes on until it's finished or has done about this much work, as `Survey.advance` does.
pub fn Search.advance(edit self, work: Int) {
  var left = work
  while left > 0 and not @is_finished() {
    change = @ideas[@tried]
    if @trial is not none or not @is_too_harsh(change) {
      var trial = @trial.take() else Survey.new(change.applied_to(@song), @limit)
      left = trial.advance(left)
      if not trial.is_finished() {
        @trial = trial
        return
      }

      left -= copying_work(@song)
      proof figures_are_true(trial)
      if @is_harmless(trial) { @consider(Suggestion { change, after: trial.damage }) }
    }

    @tried += 1
  }
}
