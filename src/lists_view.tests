import ./helpers { loop_of, song_of, with_set }
import ./sample
import ./screens { Screen }

test "the cuts are listed from the playhead, with how much of each note was heard" {
  loops = [loop_of("Pad", 8, [(0, 4, 1), (5, 1, 1)]), loop_of("Bass", 8, [(2, 4, 2)])]
  var screen = Screen(song_of(1, loops))
  text = screen.press("i")
  expect text.contains("Cuts from bar 1.1.1, of 2 in the checked span")
  expect text.contains("1.1.3      0:00.250  Pad        row 1   C4   priority 1  heard 2 of 4")
  expect text.contains("1.2.2      0:00.625  Pad        row 6   C4   priority 1  never heard")
  expect not screen.press("lll").contains("heard 2 of 4")
  expect screen.press("lll").contains("None from here on.")
}

test "a row from 1,000 on doesn't run into the pitch" {
  loops = [loop_of("Pad", 1200, [(1100, 1, 1)]), loop_of("Bass", 1200, [(1100, 1, 2)])]
  var screen = Screen(song_of(1, loops))
  expect screen.press("i").contains("row 1101 C4")
}

test "the cells of a cut stay apart, however wide they are" {
  row = each(0, 9, 99, 999, 9999)
  (name, shown) = each(("a", "a"), ("Tambourine", "Tambourine"), ("Glockenspiel", "Glockensp…"))
  (pitch, pitch_name) = each((60, "C4"), (1, "C#-1"))
  note = song.Note { pitch, length: 999, priority: 1 }
  loops = [loop_of(name, 11_000, []).with_row(row, note), loop_of("b", 11_000, [(row + 998, 1, 2)])]
  var screen = Screen(song_of(1, loops))
  line =
    screen.press("i").lines().first_where(line => line.contains("heard")) else panic("it's cut")
  expect line.words().list()[2..].join(" ")
    == "{shown} row {row + 1} {pitch_name} priority 1 heard 998 of 999"
}

test "the line-ups are those of the loop under the cursor" {
  var screen = Screen(sample.loops())
  text = screen.press("ii\tLLL")
  expect text.contains("When Pad lines up with the others")
  expect text.contains("Bass       every 48 steps (6 s)                 next at bar 7.1.1")
  expect text.contains("Arp        every 168 steps (21 s)               next at bar 11.3.1")
}

test "a line-up that's past the set's last step is not again in the set" {
  loops = [loop_of("A", 17, [(0, 1, 2)]), loop_of("B", 19, [(0, 1, 1)])]
  (bars, next) = each((4, "not again in the set"), (21, "next at bar 21.1.4"))
  var screen = Screen(with_set(song_of(1, loops), bars))
  expect screen.press("ii").contains("B          every 323 steps (40.375 s)           {next}\n")
}

test "a line-up on the set's last step is in it, and one on the step after isn't" {
  loops = [loop_of("A", 1, []), loop_of("B", 15, []), loop_of("C", 16, [])]
  var screen = Screen(with_set(song_of(1, loops), 1))
  text = screen.press("ii")
  expect text.contains("every 15 steps (1.875 s)             next at bar 1.4.4")
  expect text.contains("every 16 steps (2 s)                 not again in the set")
  expect screen.press("L").count("not again in the set") == 2
}

test "hiding the pane gives its room to the table" {
  var screen = Screen(sample.loops())
  expect not screen.press("").contains("G1    2 8") and screen.press("iii").contains("G1    2 8")
  expect screen.press("i").contains("Voices at")
}
