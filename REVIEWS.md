# Reviews

## 2027-01-09, at 26b43cc
One minor bug, which loses no data. No wrong figure, wrong note list or panic was found.

### What was tried
All of it was in the built program, on a terminal.
- 300 generated tables, half with a set, against a model that was written for this review: the
  figures, `w` and `W` (190,000 lines), 994 suggestions, and 191 groups of ticks, each then undone.
  All agreed. None of those groups was worse together, so a refusal was only tried in the sample.
- 30 runs of random keys, on screens from 3 by 2 to 200 by 60, each undone back to its first table.
- The edges of a set's length, Enter in a dialog over ticks, and empty, wide and control-laden names.
- table.json empty, cut short, deleted, with an unknown or repeated field, and changed while open.
  Links in place of the folder, the table, a kept file and a note list. A second copy of the program.
- Signals, Ctrl-Z and a closed terminal just after an edit, and a signal during a note list.
- 100 loops with 64 voices, a loop of 30,000 rows, a list of 3.4 million notes, and playing during a
  search. A full disk and a power cut weren't tried.

### Bugs
1. **Minor: two copies can have one piece open, once its folder has been replaced.**
   - Input: run `tmp/main demo`, and leave it open. Run `mv demo demo-old; cp -r demo-old demo`, as a
     restore from a backup would. Run `tmp/main demo` in a second terminal. Press `T` there, and a
     second later `t` in the first. Quit both.
   - Right answer: only one of them saves to `demo`, since NOTES.md says that a piece can be open in
     only one copy of the program.
   - What it did: both ran, saved to demo/table.json and exited with 0. The table ended at 119 bpm.
     The second copy's 121 was in table-kept-1.json, which only the first copy mentioned.

### For the owner to decide
These follow the notes or look deliberate, but could hurt. The likeliest come first.
1. **Ticked suggestions can cancel out, and are still taken.** In the sample with no set, tick the
   top two, "Shift Bass 3 steps later" and "Shift Pad 3 steps later". Each promises no cuts. Enter
   says "Took 2 suggestions", but 16 notes are still cut, and the first at 7:58.500 in place of
   12:42.000. So a clean first ten minutes now has a cut. Should Enter warn when the group does no
   good, or less than one of its lines?
2. **Enter refuses ticks that are worse together,** though the ticket says that it takes them. This
   is the open question in NOTES.md, and its example behaves as is written there.
3. **Suggestions can take far longer than README.md's "about ten seconds" for eight loops,** and `x`
   is refused until they're done. Take six voices, no set, and loops of 64, 48, 56, 60, 52, 44, 68 and
   32 rows with priorities 1 to 8, each with a note of length 3 on rows 1, 4, 7 and so on. That took
   69 seconds. With more notes it took 109, or under 4 in a set of 45 minutes.
4. **Quitting doesn't put back a table.json that was deleted or cut short.** Press `T`, wait a second,
   delete the file and press `q`. The folder is empty, nothing is printed and the exit code is 0, so
   the table on the screen was the last copy. The rule is that with nothing to save, the file isn't
   touched. Should a missing one be written again, or a changed one be mentioned?
5. **A shift can mend a set by moving a note out of it.** Take one voice and a set of 1 bar. A has 32
   rows, with length 4 and priority 1 on row 1. B has 16, with length 1 and priority 2 on row 2. The
   best suggestion is "Shift A 1 step earlier", with no cuts, and A then never plays.
6. **An edit just before Ctrl-Z isn't saved while the program is suspended,** though NOTES.md says
   half a second. It was saved after `fg`, `kill` and closing the terminal, so only SIGKILL or a power
   cut would lose it. A player may well press Ctrl-Z straight after an edit, meaning to undo it.
7. **Two gaps that the owner has accepted are real.** A hand edit that was aimed at the instant of a
   save, up to 3 ms here, was lost in three tries of five. And with too long a cycle, a shift that
   promises no cuts can just move the clash past the span. The screen then says "Later ones may be."
