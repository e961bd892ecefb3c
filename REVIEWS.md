# Reviews

## 2027-01-09, at 26b43cc
One minor bug, which loses no data. No wrong figure, wrong note list or panic was found.

### What was tried
All of it was in the built program, on a terminal.
- 300 generated tables, half with a set, against a model that was written for this review: the
  figures, `w` and `W` (190,000 lines), 994 suggestions, and 191 groups of ticks, each then undone.
  All agreed. None of those groups was worse together, so a refusal was only tried in the sample.
- 30 runs of random keys, on screens from 3 by 2 to 200 by 60, each undone back to its first table.
- The edges of a set's length, Enter in a dialog over ticks, and empty, wide and control-laden names.
- table.json empty, cut short, deleted, with an unknown or repeated field, and changed while open.
  Links in place of the folder, the table, a kept file and a note list. A second copy of the program.
- Signals, Ctrl-Z and a closed terminal just after an edit, and a signal during a note list.
- 100 loops with 64 voices, a loop of 30,000 rows, a list of 3.4 million notes, and playing during a
  search. A full disk and a power cut weren't tried.

### Bugs
1. **Minor: two copies can have one piece open, once its folder has been replaced.**
   - Input: run `tmp/main demo`, and leave it open. Run `mv demo demo-old; cp -r demo-old demo`, as a
     restore from a backup would. Run `tmp/main demo` in a second terminal. Press `T` there, and a
     second later `t` in the first. Quit both.
   - Right answer: only one of them saves to `demo`, since NOTES.md says that a piece can be open in
     only one copy of the program.
   - What it did: both ran, saved to demo/table.json and exited with 0. The table ended at 119 bpm.
     The second copy's 121 was in table-kept-1.json, which only the first copy mentioned.

### For the owner to decide
These follow the notes or look deliberate, but could hurt. The likeliest come first.
1. **Ticked suggestions can cancel out, and are still taken.** In the sample with no set, tick the
   top two, "Shift Bass 3 steps later" and "Shift Pad 3 steps later". Each promises no cuts. Enter
   says "Took 2 suggestions", but 16 notes are still cut, and the first at 7:58.500 in place of
   12:42.000. So a clean first ten minutes now has a cut. Should Enter warn when the group does no
   good, or less than one of its lines?
2. **Enter refuses ticks that are worse together,** though the ticket says that it takes them. This
   is the open question in NOTES.md, and its example behaves as is written there.
3. **Suggestions can take far longer than README.md's "about ten seconds" for eight loops,** and `x`
   is refused until they're done. Take six voices, no set, and loops of 64, 48, 56, 60, 52, 44, 68 and
   32 rows with priorities 1 to 8, each with a note of length 3 on rows 1, 4, 7 and so on. That took
   69 seconds. With more notes it took 109, or under 4 in a set of 45 minutes.
4. **Quitting doesn't put back a table.json that was deleted or cut short.** Press `T`, wait a second,
   delete the file and press `q`. The folder is empty, nothing is printed and the exit code is 0, so
   the table on the screen was the last copy. The rule is that with nothing to save, the file isn't
   touched. Should a missing one be written again, or a changed one be mentioned?
5. **A shift can mend a set by moving a note out of it.** Take one voice and a set of 1 bar. A has 32
   rows, with length 4 and priority 1 on row 1. B has 16, with length 1 and priority 2 on row 2. The
   best suggestion is "Shift A 1 step earlier", with no cuts, and A then never plays.
6. **An edit just before Ctrl-Z isn't saved while the program is suspended,** though NOTES.md says
   half a second. It was saved after `fg`, `kill` and closing the terminal, so only SIGKILL or a power
   cut would lose it. A player may well press Ctrl-Z straight after an edit, meaning to undo it.
7. **Two gaps that the owner has accepted are real.** A hand edit that was aimed at the instant of a
   save, up to 3 ms here, was lost in three tries of five. And with too long a cycle, a shift that
   promises no cuts can just move the clash past the span. The screen then says "Later ones may be."

## 2027-01-09, at 41d2f9a
A second look, where the review above didn't go. One bug, in which a key deletes or changes a note
unasked. No wrong figure or panic was found. The code is the same, so the findings above still stand.

### What was tried
All of it was in the built program, on a terminal.
- 200 generated tables, half with notes of up to 999 steps, against a new model: the figures, the `×`
  marks, the voices' lanes, the list of cuts, the line-ups, and `n p h l H L j`. All agreed.
- 237 generated groups of ticks. Enter refused the 75 that were worse together, and took the rest.
- Alt and function keys, pastes, typing ahead, bytes that aren't UTF-8, and 3,000 edits, all undone.
- A limit on file size in place of a full disk, for the table and a list, and then lifting it.
  SIGKILL during a list, and a terminal that stops reading. A real power cut wasn't tried.
- A piece inside another, a deleted folder, a list that's a link to the table, a byte-order mark,
  `--blank` on a saved piece, and piping the program into itself.
- Screens from 0 by 0 to 1,000 by 500, and resizing. Playing kept time at 20, 120, 133 and 300 bpm.

### Bugs
1. **Alt-Backspace while typing an answer deletes a note from the table.**
   - Input: in the sample, press `r`, type `Kick drum`, and press Alt-Backspace (the bytes 1b 7f), as
     one does in a shell to rub out a word. Press `q`.
   - Right answer: the word goes, as it does with Ctrl-W, or nothing happens. No note changes, since
     the key was pressed in a name, and README.md gives no key with Alt.
   - What it did: the question closed, the name was thrown away, and Bass row 1 (A1) became a rest.
     There was no message, and the 16 cuts became "No note is ever cut." That table was saved. `u`
     brings the note back, but only until quitting.
   - Likewise Alt-B (back a word) in `m`'s question changed that A1 to B1. With no question open,
     Alt-B, Alt-F and Alt-Backspace also overwrite or delete the note under the cursor.

### For the owner to decide
These follow the notes or look deliberate, but could hurt. The likeliest come first.
1. **A second length is joined to the first, however much later it's typed.** In the sample, press
   Right and `4`. Open and close the suggestions, play for 20 seconds, stop, and press `2`. The length
   is 42. And `1024` isn't refused, but gives 4. Should a pause or any other key end the number?
2. **Loops whose names begin alike can't be told apart in words.** "Percussion 1" and "Percussion 2"
   are both "Percussio…" in the cuts and the suggestions, and "Percuss…" in the table. One list had
   "Shift Percussio… 4 steps earlier" twice. Only the color, or the cursor, says which is which.
3. **Enter takes whatever is on top while the list still grows,** though `x` has to wait. With the
   table of point 3 above and a set of 1,350 bars, the top line changed eight times in two seconds.
   Enter just after "Shift L7 2 steps earlier" gave way shortened a note of another loop, and said
   only "Done." Should it wait too, or say what it took?
4. **An old note list looks like a current one.** Press `w`, take a suggestion and quit. notes.csv
   still has the old music and its cuts, and nothing on the screen or in the file says so.
5. **A shorter note can lose more than the cut did.** Take one voice and two loops of 16 rows. A has
   length 16 and priority 1 on row 1, and B has length 1 and priority 2 on row 12. A is heard for 11
   steps. The best suggestion is "16 → 8", with 0 steps lost, since 11 isn't a length that's tried.
6. **The note list has no byte-order mark.** It's valid UTF-8, but `stet doc csv.Writer.for_people`
   says that Excel then garbles a name such as "Bässe". There was no Excel here to try.
7. **Playing loses the time that a note list takes.** With the table of point 3 above and no set, `w`
   left the playhead two seconds, a whole bar, behind the clock.
8. **Small things.** `j` reads `4,5` as bar 45, though `m` refuses it. SIGUSR1, SIGALRM and SIGXCPU
   end the program without saving the last half second's edit. If table.json is a named pipe, the
   program waits at the start with no message.
