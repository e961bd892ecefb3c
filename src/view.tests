import ./helpers { loop_of, song_of, surveyed }
import ./model { Drawn }
import ./sample
import ./screens { Screen, down, right, up }

fn screen_after(typed: Str) -> Text {
  var screen = Screen(sample.loops())
  screen.press(typed)
}

test "the table has a column for each loop, which ends at its own length" {
  text = screen_after("")
  expect text.contains("Bass 16     Pad 24      Arp 7")
  expect text.contains("   1▸A1    3 9  ▸E3   10 2  ▸A4    1 4")
  expect text.lines().any(line => line.starts_with("   8") and line.contains("╰"))
}

test "a note is typed as a pitch, a length and a priority" {
  var screen = Screen(sample.loops())
  expect screen.press("{down}f+3{right}12{right}4").contains("   2 F#3  12 4")
  expect ui.highlighted_text(screen.frame()).lines()[0].trim() == "4"
  expect not screen.press(".").contains("F#3")
  expect screen.press("u").contains("F#3")
}

test "a refusal is shown until the next key" {
  expect screen_after("{down}5").contains("That row is a rest")
  expect not screen_after("{down}5{up}").contains("That row is a rest")
}

test "keys change a loop's length and position, the voices and the tempo" {
  text = screen_after("]]][>vTT")
  expect text.contains("Bass 18     Pad 24") and text.contains("   2 A1    3 9")
  expect text.contains("Sharing 5 Voices") and text.contains("122 bpm")
}

test "the table scrolls to keep the cursor in view" {
  var screen = Screen(song_of(6, List.filled_by(9, i => loop_of("L{i}", 100, [(99, 77, 3)]))))
  expect screen.press("").contains("›") and not screen.press("").contains("L8")
  text = screen.press("\x1b[Z{up}")
  expect text.contains("L8") and text.contains("‹") and text.contains(" 100 C4   77 3")
}

test "every time on the screen follows the tempo" {
  loops = [loop_of("a", 8, [(0, 4, 1)]), loop_of("b", 12, [(2, 1, 2)])]
  var screen = Screen(Song { ..song_of(1, loops), tempo: 60 })
  text = screen.press("n")
  expect text.contains("line up every 24 steps (6 s).") and text.contains("first is at 0:00.500.")
  expect text.contains("Voices at bar 1.1.3, 0:00.500")
  expect screen.press("i").contains("1.1.3      0:00.500  a")
  expect screen.press("i").contains("b          every 24 steps (6 s)")

  screen.state.survey = surveyed(screen.state.editor.song, 20)
  expect screen.press(" ").contains("Checked only the first 20 steps (5 s).")
  for tick in 1..=4 {
    screen.session.advance(125ms)
    _ = screen.frame()
    expect screen.state.playhead() == 2 + tick / 2
  }
}

type Width = Int where 1 <= it <= 100
type Height = Int where 1 <= it <= 30

const special_keys = ["\x1b[A", "\x1b[B", "\x1b[C", "\x1b[D", "\x1b[H", "\x1b[F", "\x1b[5~", "\x1b"]
const letters = "\t\r abg0159+-.[]<>NXvVtTuUnphlHLjmrisx?wW"

test "no keys crash it on a screen of any size" (
  drawn: Drawn,
  size: (Width, Height),
  choices: [u8; 30],
) {
  var screen = Screen(Song { ..drawn.song(), set_bars: each(none, 2) }, size)
  for choice in choices {
    at = choice % (special_keys.size + letters.size)
    _ = screen.press(
      if at < special_keys.size {
        special_keys[at]
      } else {
        "{Char(letters[at - special_keys.size])}"
      }
    )
    screen.session.advance(125ms)
    expect screen.state.survey.song == screen.state.editor.song
    if screen.state.search is some(search) {
      expect screen.state.survey.is_finished() and search.before == screen.state.survey.damage
    }
  }
}
