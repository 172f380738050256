# Notes

## Open questions
None.

## Rules that must always hold
1. Opposing traffic is never given the same single lane at once.
2. No all-red or green is shorter than I asked for. An ordinary `green`, and a plain signal's `red`, are exactly as long as I asked for.
3. A car at the stated speed, anywhere inside a reported band, meets only green.
4. With the plan's cycle and greens, no other safe offsets give a wider two-way band, with the offsets and the bands' edges in whole tenths of a second.
5. I'm told that there's no two-way band when no cycle tried has one in whole tenths, and only then.
6. No cycle tried has a larger share than the chosen one, compared exactly, and no shorter one has as large a share.
7. All that I'm shown describes the same plan: the offsets, the chart, the pinching signals and the rows of `--csv`. It's just the plan that I'd get by typing in the chosen cycle and its fitted greens.
8. Every plan warns me of each lane and direction whose green lets in more cars than the road beyond can hold, of each all-red in the table that leaves less than 3 s for amber, of each band that's under 2 s, and of no other. With `--csv`, the warnings go to standard error. Either way, exit code 0 means that they were all written.
9. Fitting heeds only queues: it never causes a queue warning, and never lengthens a green whose queue is already warned of. Beyond that, a warning never changes a green, an offset, a band, the choice of cycle or the chart, and it changes the exit code only if it can't be written.
10. With `--csv`, the output reads back as the header and two rows for each site, each with eight fields and the name as I typed it.
11. A number is read just as I wrote it, as digits and then perhaps a point and exactly one digit, or the file is refused.
12. No chart shows a signal as never green, or never red, without saying so.

## Other rules
The road's file:
- A number may have leading zeros, so `030` is 30.
- Sites need different names, with no colon, `#` or control character. Case counts, but the way that an accent was typed doesn't. A `road` may have a name, which is ignored.
- `#` starts a comment.
- Lines end with LF or CR LF. A line with any other line break in the middle, such as a bare CR, is refused, even in a comment.
- A range has its unit once, after the second number. Its 1,000 cycles include those that are too short.
- A site that doesn't fit in a range's longest cycle gets the message that it would get for that single cycle.
- A road with more than 1,000,000,000 sites is refused, so that its driving time fits in 64 bits.

The plan:
- The clock starts when the first outbound signal turns green.
- A band or a green includes the instant that it starts, and not the instant that it ends.
- Fitting ignores the next signal's green.
- If the total width is an odd number of tenths, the outbound band gets the extra one where its greens allow.
- Where a band has room in a green, it's placed away from the edges. Where several plans are equally wide, one is printed, and the pinches are that plan's.

What's printed:
- A range that holds only one cycle, such as `80 to 84 s`, gets a list of one line.
- With no two-way band, no offsets are printed, not even for a one-way band.
- The chart shows two cycles. On the open road, a band narrower than a column is drawn one column wide. Distance is only roughly to scale, since every stretch gets a row.
- The time axis has a label every quarter of a cycle, rounded down to a tenth, or every half if the cycle is over 100,000 s.
- A `Too short to draw` line is part of the chart and not a warning, so `--csv` doesn't give it. At a lane, a row's red is all of the cycle but its own green.
- With `--csv`, the warnings follow the rows, and aren't given if the rows can't be written. A warning that can't be written gives no message, and its exit code is 3 even if standard error is a closed pipe. The rows are then complete.
