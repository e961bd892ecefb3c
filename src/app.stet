// The state of the interface, and what the player can do to it. It knows nothing of the screen or
// the disk.
import unicode
import ./advice { Change, Search, Target }
import ./editor { Editor, Refusal }
import ./note_list { Extent }
import ./replay
import ./song { Song }
import ./survey { Survey }
import ./synth { Cut }
import ./timing

// How much checking is done between two looks at the keyboard, in the units of `Survey.advance`.
const slice = 10_000_000

pub type Notice =
  | news(Text)
  | problem(Text)
  | still_looking  // A tick came too early. This also goes once the list is complete.

pub fn Notice.words(self) -> Str {
  match self {
    :news(text) | :problem(text) => text
    :still_looking => "Still looking. Please wait until the list is complete, and then tick."
  }
}

// What's shown below the table.
pub type Pane = voices | cuts | line_ups | hidden

pub table Question | title: Str {
  loop_name        | "New name for this loop"
  bar              | "Jump to bar"
  set_length       | "Length of the set: bars, M:SS or H:MM:SS"
}

pub data App {
  editor: Editor,
  survey: Survey,
  // This stays put when an edit starts the survey again, so it may be beyond the checked span.
  wanted_step: Size = 0,
  is_playing: Bool = false,
  pane: Pane = :voices,
  is_advising: Bool = false,
  search: Search? = none,  // This begins once the survey is finished and advice has been asked for.
  // The list is sorted again as it grows, so this isn't a position. None means the best.
  chosen: Target? = none,
  ticked: Set<Target> = Set(),  // These last until the table changes or the list is closed.
  // The note lists that have been asked for. They're saved once the survey is finished.
  wanted_lists: List<Extent> = [],
  is_showing_keys: Bool = false,
  question: Question? = none,
  answer: Text = "",
  notice: Notice? = none,      // This lasts until the next key.
  save_problem: Text? = none,  // This lasts until a save works.
  latest_kept: Text? = none,   // The file that has the last change made outside the program.
  // Why a note list wasn't saved, by its file's name. This lasts until that file is.
  list_problems: Map<Text, Text> = Map(),
}

pub fn App.new(song: Song) -> App {
  var state = App { editor: Editor.new(song), survey: Survey.new(song) }
  state.work()
  state
}

fn App.is_list_complete(self) -> Bool { @search is some(search) and search.is_finished() }

pub fn App.has_work(self) -> Bool {
  not @survey.is_finished() or (@is_advising and not @is_list_complete())
}

pub fn App.work(edit self) {
  left = @survey.advance(slice)
  if not @is_advising or not @survey.is_finished() { return }
  if @search is none { @search = Search.new(@survey) }
  if edit @search is some(search) { search.advance(left) }
  if @notice is some(:still_looking) and @is_list_complete() { @notice = none }
}

// Every change to the table comes through here, so the results on the screen are never stale. Code
// that only moves the cursor or ends a length may use the editor directly.
pub fn App.change(edit self, action: fn(edit Editor) fails Refusal) {
  claim @survey.song == @editor.song

  action(edit @editor) catch refusal { @notice = :problem(refusal.message) }
  if @editor.song != @survey.song {
    @survey = Survey.new(@editor.song)
    (@search, @chosen) = (none, none)
    @ticked.clear()
    @work()
  }
}

pub fn App.next_pane(edit self) { @pane = Pane.all[(Int(@pane) + 1) % Pane.all.size] }

// Returns the step that's being looked at, which is always in the checked span.
pub fn App.playhead(self) -> Size { min(@wanted_step, @survey.span() - 1) }

// Says whether it's too soon to tell what's on this step, or whether the span will have it at all.
fn App.is_ahead_of_check(self, step: Int) -> Bool {
  not @survey.is_finished() and step >= @survey.span()
}

fn App.ask_to_wait(edit self) {
  @notice = :problem("Still checking. Try that again once the check has got there.")
}

pub fn App.move_playhead(edit self, steps: Int) {
  if @is_ahead_of_check(@wanted_step + max(steps, 0)) { return @ask_to_wait() }
  @wanted_step = (@playhead() + steps).clamp(0, @survey.span() - 1)
}

// At the end of the span, the music goes on from the same point in the cycle, if that was checked.
pub fn App.play_step(edit self) {
  next = @playhead() + 1
  if next < @survey.span() {
    @wanted_step = next
  } else if @survey.coverage is :whole_cycle and @survey.cycle is some(cycle) {
    @wanted_step = next - cycle
  } else if @survey.is_finished() {
    @is_playing = false
  }
}

// Puts the playhead on a cut, and the cursor on the note that gives way.
fn App.go_to_cut(edit self, found: Cut?) {
  cut = found else {
    @notice = :news("There's no cut in the checked span.")
    return
  }

  @wanted_step = cut.step
  @is_playing = false
  @editor.select(cut.strike.column, cut.strike.row)
}

fn App.first_cut_from(self, step: Size) -> Cut? { replay.cuts_from(@survey, step, 1).first() }

// These two go round the ends of the checked span, once it's known where that ends.
pub fn App.next_cut(edit self) {
  later = @first_cut_from(@playhead() + 1)
  if later is none and not @survey.is_finished() { return @ask_to_wait() }
  @go_to_cut(later else @first_cut_from(0))
}

pub fn App.previous_cut(edit self) {
  if @is_ahead_of_check(@wanted_step) { return @ask_to_wait() }
  earlier = replay.last_cut_before(@survey, @playhead())
  if earlier is none and not @survey.is_finished() { return @ask_to_wait() }
  @go_to_cut(earlier else replay.last_cut_before(@survey, @survey.span()))
}

pub fn App.open_advice(edit self) {
  @is_advising = true
  @work()
}

pub fn App.close_advice(edit self) {
  @is_advising = false
  @ticked.clear()
}

// Returns the position of the selected suggestion, or none if there aren't any.
pub fn App.suggestion_index(self) -> Size? {
  search = try @search
  if search.found.is_empty() { return none }
  if @chosen is some(target) { search.find(target) } else { 0 }
}

pub fn App.move_suggestion(edit self, lines: Int) {
  (some(search), some(at)) = (@search, @suggestion_index()) else return
  target = search.found[(at + lines).clamp(0, search.found.size - 1)].change.target()
  @chosen = target
  @editor.select(target.column, target.row else @editor.cursor.row)
}

// Until the list is complete, a better change may still take the place of the one on a line.
pub fn App.toggle_tick(edit self) {
  if not @is_list_complete() {
    @notice = :still_looking
    return
  }

  (some(search), some(at)) = (@search, @suggestion_index()) else return
  target = search.found[at].change.target()
  if @ticked.has(target) { _ = @ticked.swap_remove(target) } else { @ticked.add(target) }
}

// Takes the ticked suggestions, or the selected one if none is ticked.
pub fn App.take_suggestions(edit self) {
  // However many are taken, one undo brings back the table.
  claim @editor.song == old @editor.song or @editor.previous_song() == old @editor.song

  (some(search), some(at)) = (@search, @suggestion_index()) else return
  if @ticked.is_empty() { return @take_one(search.found[at].change) }
  changes = search.found.map(found => found.change).filter(change => @ticked.has(change.target()))
  if changes is [change] { return @take_one(change) }
  after = search.combined(changes) catch objection {
    @notice = :problem(objection.message)
    return
  }

  @change((edit editing) => editing.replace_song(after))
  @notice = :news("Took {changes.size} suggestions. Press u to undo them.")
}

fn App.take_one(edit self, change: Change) {
  @change((edit editing) => {
    editing.select(change.target().column, change.target().row else editing.cursor.row)
    editing.replace_song(change.applied_to(editing.song))
  })

  @notice = :news("Done. Press u to undo it.")
}

pub fn App.ask(edit self, question: Question) { (@question, @answer) = (question, "") }

// A blank answer changes nothing.
pub fn App.submit_answer(edit self) {
  question = @question.take() else return
  answer: Text = unicode.trim(@answer)
  if answer.is_empty() { return }
  match question {
    :loop_name => @change((edit editing) => editing.rename(answer))
    :bar => @jump_to_bar(answer.replace(",", "").to_int())
    :set_length => @change((edit editing) => editing.type_set_length(answer))
  }
}

fn App.jump_to_bar(edit self, number: Int?) {
  bars = @survey.span().ceil_div(timing.steps_per_bar)
  if number is some(bar) and 1 <= bar <= bars {
    @wanted_step = (bar - 1) * timing.steps_per_bar
  } else if not @survey.is_finished() {
    @ask_to_wait()
  } else {
    @notice = :problem("The checked span has bars 1 to {bars.with_commas()}.")
  }
}

pub fn App.ask_for_list(edit self, extent: Extent) {
  @wanted_lists.push_unique(extent)
  @notice = :news("Saving the note list…")
}
