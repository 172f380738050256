# Notes

## Open questions
None.

## Rules that must always hold
1. Opposing traffic is never given the same single lane at once.
2. No all-red or green is shorter than I asked for. An ordinary `green`, and a plain signal's `red`, are exactly as long as I asked for.
3. A car at the stated speed, anywhere inside a reported band, meets only green.
4. With the plan's cycle and greens, no other safe offsets give a wider two-way band, with the offsets and the bands' edges in whole tenths of a second.
5. I'm told that there's no two-way band when no cycle tried has one in whole tenths, and only then.
6. The offsets, the chart and the pinching signals that I'm shown all describe the same plan.
7. Every printed plan warns me of each lane and direction whose green lets in more cars than the road beyond can hold, of each all-red in the table that leaves less than 3 s for amber, of each band that's under 2 s, and of no other. With `--csv`, the warnings go to standard error.
8. Fitting heeds only queues. Beyond that, a warning never changes a green, an offset, a band, the choice of cycle or the chart. It changes the exit code only if it can't be written.
9. Fitting never causes a queue warning, and never lengthens a green whose queue is already warned of.
10. No cycle tried has a larger share than the chosen one, compared exactly, and no shorter one has as large a share.
11. The plan is just what I'd get by typing in the chosen cycle and its fitted greens.
12. With `--csv`, every figure in the rows is the one that the full plan gives for the same file.
13. With `--csv`, the output reads back as the header and two rows for each site, each with eight fields and the name as I typed it.
14. A number is read just as I wrote it, as digits and then perhaps a point and exactly one digit, or the file is refused.
15. With or without `--csv`, exit code 0 means that every warning that's due was written, and no other.
16. No chart shows a signal as never green, or never red, without saying so.

## Other rules
The owner has settled these:
- Sites that are too close for a queue get a warning, by the rule in README.md, and aren't refused.
- Amber is part of the all-red, and is taken as 3 s.
- Whole tenths of a second are fine enough, and rules 4 and 5 stand as worded.
- "Widest" is the largest total of the two widths, shared as evenly as the greens allow.
- An all-red that's too short to drive through its lane is refused.
- A plain signal's two greens start together.
- Names may hold commas, and all else that the rule on names below allows.
- A range that holds only one cycle, such as `80 to 84 s`, gets a list of one line.
- With `--csv`, warnings go to standard error, and a name such as `=1+1` is written as typed.
- Fitting keeps no margin on the road beyond, and ignores the next signal's green.

And the rest:
- A number may have leading zeros, so `030` is 30.
- The clock starts when the first outbound signal turns green.
- A band or a green includes the instant that it starts, and not the instant that it ends.
- Time that a single lane's greens and all-reds leave over in the cycle, after any `green at least` has grown, lengthens its all-reds, in whichever split suits the bands.
- A site is refused if its stated greens and all-reds don't fit in the longest cycle tried, or if its stated green or red lasts the whole of that cycle. The message is the one for that single cycle.
- A range has its unit once, after the second number. Its 1,000 cycles include those that are too short.
- `at least` covers both greens of a pair.
- A road with more than 1,000,000,000 sites is refused, so that its driving time fits in 64 bits.
- If the total width is an odd number of tenths, the outbound band gets the extra one where its greens allow.
- Where a band has room in a green, it's placed away from the edges. Where several plans are equally wide, one is printed, and the pinches are that plan's.
- With no two-way band, no offsets are printed, not even for a one-way band.
- Sites need different names, with no colon, `#` or control character. Case counts, but the way that an accent was typed doesn't. `#` starts a comment. A `road` may have a name, which is ignored.
- Lines end with LF or CR LF. A line with any other line break in the middle, such as a bare CR, is refused, even in a comment.
- The chart shows two cycles, and each column is one instant. On the open road, a band narrower than a column is drawn one column wide. Distance is only roughly to scale, since every stretch gets a row.
- A `Too short to draw` line is part of the chart and not a warning, so `--csv` doesn't give it. At a lane, a row's red is all of the cycle but its own green.
- The time axis has a label every quarter of a cycle, rounded down to a tenth, or every half if the cycle is over 100,000 s.
- With `--csv`, the warnings follow the rows, and aren't given if the rows can't be written. A warning that can't be written gives exit code 3 and no message, even if standard error is a closed pipe. The rows are then complete.
