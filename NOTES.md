# Notes

## Rules that must always hold
1. No more notes sound at once than the synthesizer has voices.
2. A note is only cut when every voice is taken. The lowest priority gives way, and of equals, the
   oldest.
3. A note that's held across the end of its loop, or of the whole cycle, keeps its voice.
4. I'm never told that more was checked than really was. With a set, or if the cycle is too long,
   I'm told the span.
5. With a set, every figure, mark and note list is about just what we'd hear in it. Nothing that
   would start after its end is counted, is listed or cuts a note.
6. Taking suggestions never makes the music worse, as README.md defines that. With a set, that's
   the set. With none, it's the repeating cycle and any number of whole cycles from the start, or
   the checked span if the cycle is too long. One suggestion gives the numbers that it promised, and
   several do at least as much good as any one of them promised.
7. If any suggestions are ticked, Enter makes no change that I didn't tick. Whatever it takes, one
   `u` brings back exactly the table that I had before.
8. The note list for rehearsal says what the synthesizer would really play, and when. If it can't be
   saved, I'm told.
9. My table isn't lost: not by quitting or a signal that the program catches, not by a failed save,
   and not to another copy of the program. After I quit, the table on the screen is saved or
   printed, unless a valid hand edit took its place after my last save.
10. A change that I made to table.json before a save is never lost to that save, and a kept file is
    never replaced.
11. No key with Alt changes my table.

## Other rules that a player would notice
- A new note whose priority is below that of every sounding note is itself dropped if the voices are
  full. It's never heard, and it counts as cut.
- Of notes with the same priority that start on the same step, the one on the left gives way.
- All loops start on step 1 of bar 1, in four-four time. A loop of only rests counts in the cycle.
- A note that ends frees its voice for that same step. A repeated pitch takes a second voice.
- A new note takes the lowest free voice. A note that was cut doesn't come back.
- Pitches go from C-1 to G9, lengths from 1 to 999 steps, priorities from 1 to 9 (9 is the highest),
  voices from 1 to 64 and the tempo from 20 to 300. Loops have no limit on their number or length.
- While a length is typed, a refused fourth digit starts the two seconds again, and a refused first
  `0` starts no length. Keys that had to wait, as for a note list, count as pressed when they're
  read.
- A set's length is typed as digits, with commas only between thousands, or as a time. So `4,5` and
  `+5` are refused. The first part of a time is any number of digits, as in `90:00`.
- Until a set's check is done, the list of cuts counts them "in the checked span".
- A cut counts on the step where it happens, with all of the steps that its note loses, even those
  past the end of the set or the cycle.
- In the line-ups, a time that's past the set's last step is "not again in the set".
- The damage "in each cycle" is that of a cycle once the music repeats. The checked span starts in
  silence and can be longer, so its list of cuts can have a different count.
- After a whole cycle's checked span the same notes are cut, but they may be in other voices.
- The playhead keeps its place through an edit. Until the new check has got far enough, a key that
  moves it is refused, and `W` waits.
- A suggestion is one change. A loop gets at most one shift, and a note one new length.
- A change that's worse is treated as one that doesn't help, so another shift or length may take its
  place.
- Ticked suggestions that are both worse than the table as it is, and less good than one of them
  alone, are refused as worse.
- An `x` that comes too early ticks nothing, and its "Still looking" goes once the list is complete.
  Any other answer to a key, even "Still checking", stays until the next key.
- Taking one suggestion puts the cursor on its loop or note. Taking several leaves it where it is.
- A key or an answer that leaves the table as it was, such as a refused edit, leaves the ticks too.
- With a set, a loop's shifts are tried up to half its rows each way. Of a loop's equally good
  shifts, the smallest wins, and "later" beats "earlier".
- With no set and too long a cycle, a shift may look better just by moving a clash beyond the
  checked span.
- With no set, shifts that would only move the whole piece to another time aren't suggested. So a
  loop whose rhythm's length shares no factor with the others' isn't shifted. An empty loop has no
  rhythm.
- The lengths that are tried are one and two steps less, three quarters, and then repeated halves. A
  note loses more than half only if nothing gentler helps, and a shorter note has to save a cut.
- A note list follows its last notes to their ends as the loops go on, up to the end of any set. So
  it may show a cut just after its own span, but never after the set. A list from `W` begins with
  the notes that are held into its bars.
- Saving a note list replaces the earlier one of that name without asking.
- The table is saved before a note list is written. After `q` or Ctrl-C, the lists that were asked
  for are finished, even if the table had to be printed. A signal gives them up, and any earlier
  files stay.
- If a note list can't be saved, the screen says so until that file is. If it still isn't at the
  end, it's named, and the exit code is 1.
- While the program runs, an edit is saved within half a second. One just before Ctrl-Z waits until
  the program resumes or is ended. It catches SIGINT, SIGTERM, SIGHUP and SIGQUIT, and another
  signal that ends it, such as SIGUSR1, loses the last half second's edits.
- At the end, even after a signal, table.json is looked at once more. If it's missing, or isn't a
  table that could be opened, the table is saved, edited or not. If that last save fails, the exit
  code is 1. If the terminal can't be used, the table is only saved if there was an edit, even an
  undone one.
- Undo doesn't outlast the program.
- At the start, a table.json that can't be read is left alone, and the program doesn't start. The
  same goes for a link that leads out of the folder.
- A hand edit of table.json leaves the table on the screen as it is. The next save keeps its bytes,
  valid or not, with the lowest free N from 1. The screen names the latest kept file, and at the end
  each one is named on standard error. With nothing to save, a valid hand edit is left alone.
- A hand edit that can't be read or kept is left alone, and the save fails. One that's made in the
  very instant of a save may be missed, and is then lost.
- A failed save that's tried again keeps the same outside version only once, unless its kept file
  has meanwhile been changed or removed. What a failed save left in table.json isn't kept.
- A save fails if the folder was deleted, or if table.json is a link to a kept file.
- If the folder is replaced, as by a restore, the new one belongs to the copy of the program that
  first opens it or saves to it, until that copy ends. In another that's already running, saving the
  table or a note list fails, and says that the piece is open somewhere else. A folder that's
  replaced in the very instant of a save may still get that save.
- A folder that's moved away still belongs to the copy that had it. A note list that was being
  written goes with it.
- A save that's refused because another copy has the folder is tried again. So once that copy ends,
  its table is kept and mine takes its place. With nothing to save at the end, that copy's table is
  left alone like a valid hand edit.
