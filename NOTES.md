# Notes

## Open questions about the spec
- Is it all right that Alt-Esc acts as Esc? The ticket says that no key with Alt does, but a
  terminal sends it as Esc twice, and the library that reads keys gives two presses of Esc. It can
  close a question or a list, and changes nothing in the table.

## Rules that must always hold
1. No more notes sound at once than the synthesizer has voices.
2. A note is only cut when every voice is taken. The lowest priority gives way, and of equals, the
   oldest.
3. A note that's held across the end of its loop, or of the whole cycle, keeps its voice.
4. I'm never told that more was checked than really was. With a set, or if the cycle is too long,
   I'm told the span.
5. With a set, taking a suggestion never makes the set worse. With none, it never makes any number
   of whole cycles from the start worse, and doesn't harm the repeating cycle, or the checked span
   if the cycle is too long. The same goes for several that are taken together. Taking one alone
   gives the numbers that it promised.
6. The note list for rehearsal says what the synthesizer would really play, and when. If it
   can't be saved, I'm told.
7. My table isn't lost: not by quitting or a signal, not by a failed save, and not to another copy
   of the program.
8. A change that I made to table.json before a save is never lost to that save, and a kept file is
   never replaced.
9. With a set, every figure, mark and note list is about just what we'd hear in it. Nothing that
   would start after its end is counted, is listed or cuts a note.
10. If any suggestions are ticked, Enter makes no change that I didn't tick.
11. One `u` brings back exactly the table that I had before Enter.
12. No key with Alt changes my table.
13. After I quit, the table on the screen is saved or printed, unless a valid hand edit took its
    place after my last save.
14. What Enter takes does at least as much good as any one of the ticked lines promised.

## Other rules that a player would notice
- A column is one loop, whose rows each hold a pitch, a length and a priority together.
- A new note whose priority is below that of every sounding note is itself dropped if the voices are
  full. It's never heard, and it counts as cut.
- Of notes with the same priority that start on the same step, the one on the left gives way.
- All loops start on step 1 of bar 1, in four-four time. A loop of only rests counts in the cycle.
- A note that ends frees its voice for that same step. A repeated pitch takes a second voice.
- A new note takes the lowest free voice. A note that was cut doesn't come back.
- Pitches go from C-1 to G9, lengths from 1 to 999 steps, priorities from 1 to 9 (9 is the highest),
  voices from 1 to 64 and the tempo from 20 to 300. Loops have no limit on their number or length.
- A key with Ctrl or Alt ends a length that's being typed, like any other. A refused fourth digit
  starts the two seconds again, and a refused first `0` starts no number. Keys that had to wait, as
  for a note list, count as pressed when they're read.
- A set's length is typed as digits, with commas only between thousands, or as a time. So `4,5` and
  `+5` are refused. The first part of a time is any number of digits, as in `90:00`.
- A set's time is shown like any other span's, so one bar at 120 bpm is "2 s". Until its check is
  done, the list of cuts counts them "in the checked span".
- A note that's cut in the set loses all of its remaining steps, even those past the set's end.
- In the line-ups, a time that's past the set's last step is "not again in the set".
- The damage "in each cycle" is that of a cycle once the music repeats. The checked span starts in
  silence and can be longer, so its list of cuts can have a different count.
- After a whole cycle's checked span the same notes are cut, but they may be in other voices.
- The playhead keeps its place through an edit. Until the new check has got far enough, a key that
  moves it is refused, and `W` waits.
- A suggestion is one change. A loop gets at most one shift, and a note one new length.
- Worse means more steps lost, or more notes cut at or above any priority, in total from step 1 to
  the end of the set, or with no set, of a cycle. A cut, with all its lost steps, counts on the step
  where it happens. A change that's worse is treated as one that doesn't help, so another shift or
  length may take its place.
- Ticked suggestions that are both worse than the table as it is, and less good than one of them
  alone, are refused as worse.
- "Still looking" goes once the list is complete, and the early `x` ticks nothing. "Still checking"
  stays until the next key, since a check may end before it could be read.
- Taking one suggestion puts the cursor on its loop or note. Taking several leaves it where it is.
- A key or an answer that leaves the table as it was, such as a refused edit, leaves the ticks too.
- With a set, a loop's shifts are tried up to half its rows each way. Of a loop's equally good
  shifts, the smallest wins, and "later" beats "earlier".
- With no set and a cycle that's too long, shifts are still suggested, and are judged on the checked
  span. One may look better just by moving a clash beyond it.
- With no set, shifts that would only move the whole piece to another time aren't suggested. So a
  loop whose rhythm's length shares no factor with the others' isn't shifted. An empty loop has no
  rhythm.
- The lengths that are tried are one and two steps less, three quarters, and then repeated halves. A
  note loses more than half only if nothing gentler helps, and a shorter note has to save a cut.
- A note list follows its last notes to their ends as the loops go on, up to the end of any set. So
  it may show a cut just after its own span, but never after the set. A list of 16 bars begins with
  the notes that are held into them, and has fewer bars near either end of the checked span.
- Saving a note list replaces the earlier one of that name without asking.
- Keys wait while a note list is written, so the table is saved first. After `q` or Ctrl-C, the
  lists that were asked for are finished, even if the table had to be printed. A signal gives them
  up, and any earlier files stay.
- If a note list can't be saved, the screen says so until that file is. If it still isn't at the
  end, it's named, and the exit code is 1.
- The table is saved within half a second of an edit, and at the end. If that last save fails, the
  table is printed and the exit code is 1. Undo doesn't outlast the program.
- A save doesn't make a deleted folder again, so it fails.
- A failed save that's tried again keeps the same outside version only once, unless its kept file
  has meanwhile been changed or removed. What a failed save left in table.json isn't kept.
- A save fails if table.json is a link to a kept file, since it would replace that file.
- If the terminal can't be used, the table is only saved if there was an edit, even an undone one.
- A folder that's moved away still belongs to the copy that had it. A note list that was being
  written goes with it.
- A save that's refused because another copy has the folder is tried again like any other. So once
  that copy ends, its table is kept and mine takes its place. With nothing to save at the end, that
  copy's table is left alone like a valid hand edit.
- At the start, a table.json that can't be read is left alone, and the program doesn't start. The
  same goes for a link that leads out of the folder.
