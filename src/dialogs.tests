import ./sample
import ./screens { Screen, escape }

test "the keys are listed, and do nothing until the list is closed" {
  var screen = Screen(sample.loops())
  expect screen.press("?X").contains("shift this loop earlier or later")
  expect not screen.press(escape).contains("shift this loop")
  expect screen.state.editor.song == sample.loops()
}

test "letters that are typed into a name aren't commands" {
  var screen = Screen(sample.loops())
  expect screen.press("r Größe Xq \r").contains("Größe Xq 16") and not screen.session.has_quit()
  expect screen.press("rother{escape}").contains("Größe Xq 16")
  expect screen.press("r \r").contains("Größe Xq 16") and screen.press("u").contains("Bass 16")
}

test "a jump stays in the checked span" {
  var screen = Screen(sample.loops())
  _ = screen.settle()
  expect screen.press("j4,096\r").contains("Voices at bar 4096.1.1, 2:16:30.000")
  text = screen.press("j{each("4097", "0", "soon", "99999999999999999999")}\r")
  expect text.contains("The checked span has bars 1 to 4,096.") and text.contains("bar 4096.1.1")
}
