# Notes

## Open questions about the spec
- "Columns that each loop at their own length" is read as one column for each loop, whose rows hold
  a pitch, a length and a priority together. It could also mean that the pitches, the lengths and
  the priorities of one pattern each go round separately. That isn't built.
- The spec doesn't say whether a new note can be the one that gives way. Here it can: if its
  priority is below that of every sounding note, it's never heard, and it counts as cut.
- Notes that start on the same step are equally old. Here they're sent from left to right, so of two
  with the same priority, the one on the left gives way.

## Rules that must always hold
1. No more notes sound at once than the synthesizer has voices.
2. A note is only cut when every voice is taken. The lowest priority gives way, and of equals, the
   oldest.
3. A note that's held across the end of its loop, or of the whole cycle, keeps its voice.
4. I'm never told that more was checked than really was. If the cycle is too long, I'm told the span.
5. A suggestion never makes things worse, and taking it gives the numbers that it promised.
6. The note list for rehearsal says what the synthesizer would really play, and when.
7. My table isn't lost: not by quitting, not by a failed save, and not to another copy of the program.
