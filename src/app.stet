// The state of the interface, and what the player can do to it. It knows nothing of the screen or
// the disk.
import ./editor { Editor, Refusal }
import ./song { Song }
import ./survey { Survey }

// How much checking is done between two looks at the keyboard, in the units of `Survey.advance`.
const slice = 10_000_000

pub type Notice = news(Text) | problem(Text)

pub data App {
  editor: Editor,
  survey: Survey,
  notice: Notice? = none,      // This lasts until the next key.
  save_problem: Text? = none,  // This lasts until a save works.
}

pub fn App.new(song: Song) -> App {
  var state = App { editor: Editor.new(song), survey: Survey.new(song) }
  state.work()
  state
}

pub fn App.has_work(self) -> Bool { not @survey.is_finished() }

pub fn App.work(edit self) { _ = @survey.advance(slice) }

// Every use of the editor comes through here, so the results on the screen are never stale.
pub fn App.change(edit self, action: fn(edit Editor) fails Refusal) {
  action(edit @editor) catch refusal { @notice = :problem(refusal.message) }
  if @editor.song != @survey.song {
    @survey = Survey.new(@editor.song)
    @work()
  }
}
