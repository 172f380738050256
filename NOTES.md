# Notes

## Open questions
- **Can a queue reach back into a single lane?** SPEC.md gives no traffic volumes or car lengths, so we assume that cars leave a lane at its stated speed, and that the road between two sites holds any queue. **That's unsafe where sites are close.** Two lanes 1 m apart are accepted, and a car that enters the first on green, outside the band, can be held there by the second's red while opposing traffic gets its green. Given a shortest safe gap, we could refuse such a road.
- **Is there an amber?** SPEC.md names none, so a signal is either green or not. Where the signals show amber, the planner has to add it to the all-red.
- **Do the controllers take tenths of a second?** We assume so. Offsets that are rounded to whole seconds no longer give the printed bands. Finer ones could add a few tenths of a second to the two bands' total, and so find a band of 0.1 or 0.2 s where we report none.
- **What is "widest" when the two directions compete?** We take the largest total of the two widths, shared as evenly as the greens allow. Neither direction can be given priority.
- **What if an all-red is too short to drive through its lane?** We refuse the road and say how long it has to be, and don't lengthen it unasked.
- **Should a signal's shorter green be free to start later?** At a `signal` with a pair of greens, both start together. Letting the shorter one start later could widen the bands: with a 60 s cycle, and greens of 20 s and 40/20 s that are 25 s apart, from 15 s each to 20 s.

## Rules that must always hold
1. Opposing traffic is never given the same single lane at once.
2. No all-red is shorter than I asked for, and every green is as long as I asked for.
3. A car at the stated speed, anywhere inside a reported band, meets only green.
4. No other safe offsets give a wider two-way band, with the offsets and the bands' edges in whole tenths of a second.
5. I'm told that there's no two-way band when there is none in whole tenths, and only then.
6. The offsets, the chart and the pinching signals that I'm shown all describe the same plan.

## Other rules
- The clock starts when the first outbound signal turns green.
- A band or a green includes the instant that it starts, and not the instant that it ends.
- Time that a single lane's greens and all-reds leave over in the cycle lengthens its all-reds, in whichever split suits the bands. It never lengthens a green.
- A site is refused if its greens and all-reds don't fit in the cycle, or if its green lasts the whole cycle.
- A road with more than 1,000,000,000 sites is refused, so that its driving time fits in 64 bits.
- If the total width is an odd number of tenths, the outbound band gets the extra one where its greens allow.
- Where a band has room in a green, it's placed away from the edges. Where several plans are equally wide, one is printed, and the pinches are that plan's.
- With no two-way band, no offsets are printed, not even for a one-way band.
- Sites need different names, with no colon, `#` or control character. Case counts, but the way that an accent was typed doesn't. `#` starts a comment. A `road` may have a name, which is ignored.
- Lines end with LF or CR LF. A line with any other line break in the middle, such as a bare CR, is refused, even in a comment.
- The chart shows two cycles, and each column is one instant. On the open road, a band narrower than a column is drawn one column wide. Distance is only roughly to scale, since every stretch gets a row.
- The time axis has a label every quarter of a cycle, rounded down to a tenth, or every half if the cycle is over 100,000 s.
