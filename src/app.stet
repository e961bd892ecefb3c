// The state of the interface, and what the player can do to it. It knows nothing of the screen or
// the disk.
import ./editor { Editor, Refusal }
import ./song { Song }

pub type Notice = news(Text) | problem(Text)

pub data App {
  editor: Editor,
  notice: Notice? = none,      // This lasts until the next key.
  save_problem: Text? = none,  // This lasts until a save works.
}

pub fn App.new(song: Song) -> App { App { editor: Editor.new(song) } }

// Every use of the editor comes through here.
pub fn App.change(edit self, action: fn(edit Editor) fails Refusal) {
  action(edit @editor) catch refusal { @notice = :problem(refusal.message) }
}
