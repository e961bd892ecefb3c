// Runs the view with no terminal, and reads what a whole program has drawn.
import extra/term_ui as ui
import extra/tui { Frame }
import ./app { App }
import ./song { Song }
import ./view

pub const up = "\x1b[A"
pub const down = "\x1b[B"
pub const right = "\x1b[C"
pub const left = "\x1b[D"
pub const page_up = "\x1b[5~"
pub const page_down = "\x1b[6~"
pub const home_key = "\x1b[H"
pub const end_key = "\x1b[F"
pub const delete = "\x1b[3~"
pub const backspace = "\x7f"
pub const escape = "\x1b"

pub data Screen { state: App, session: ui.Session }

pub fn Screen.new(song: Song, size: (Int, Int) = (80, 24)) -> Screen {
  Screen { state: App.new(song), session: ui.Session.new(size) }
}

pub fn Screen.frame(edit self) -> Frame {
  @session.render((edit provider) => with ui.View = edit provider { view.show(edit @state) })
}

// Types the keys, and returns the text that's then on the screen.
pub fn Screen.press(edit self, keys: Str) -> Text {
  @session.send_keys(keys, uses_alt: view.options().uses_alt)
  @frame().text()
}

// Lets the checking finish, and returns the text that's then on the screen.
pub fn Screen.settle(edit self) -> Text {
  _ = @frame()
  while @state.has_work() {
    @session.advance(1ms)
    _ = @frame()
  }

  @frame().text()
}

// Returns the text on a terminal of 80 by 24, once a program has written this to it.
pub fn text_drawn_by(output: [u8]) -> Text {
  var pane = tui.Pane.new(80, 24, 0)
  _ = pane.push(output)
  pane.frame(0).text()
}
