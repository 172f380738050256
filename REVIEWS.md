# Reviews

## 2027-01-07, at d925b32

One bug was found, in reading numbers. None was found in the solver, the fitting or `--csv`.

### Bug: a length of `1.200 m` is accepted, and planned as 1.2 m

    cycle: 80 s
    single-lane Pass: length 1.200 m, speed 50 km/h, green 24 s, all-red 15 s

**The right answer** is to refuse line 2 and exit with 2. README.md says that numbers have "at most
one decimal place", and `1.250 m` and `1,200 m` are both refused. It matters because `1.200 m` is how
much of Europe writes 1,200 m. Typed as `1200 m`, this lane is refused too, since it needs an all-red
of 86.4 s.

**The program** exits with 0, gives no warning, and plans a lane of 1.2 m. With `--csv`:

    Signal,Traffic,At (m),Cycle,Offset,Green,Green ends,Then all-red
    Pass,outbound,0,80,0.0,24.0,24.0,16.0
    Pass,inbound,1.2,80,40.0,24.0,64.0,16.0

On the road that was meant, those all-reds of 16 s let opposing cars into the lane together. The only
sign is the `1.2` under `At (m)`.

A `road` is misread in the same way. Take two signals with `green 30 s` on a cycle of 80 s, joined by
`road: length 1.400 m, speed 50 km/h`. The second gets an offset of 0.0, and the bands are reported
as 29.8 s wide. With `1400 m`, the offset is 40.0 and the bands are 10.8 s.

`30.00`, `30.50`, `+30`, `.5`, `5.` and `3e1` are accepted too, but each is read as it's meant.

### Known gaps, for the owner to decide

README.md or NOTES.md names each of these. They were tried, and could hurt a user.

- **A saved CSV file carries no queue warning.** A lane with `green 24 s`, 20 m before a signal, gives
  ordinary rows and exit code 0, so the crew sees nothing. If standard error is closed or full, the
  planner sees nothing either. Should a warning change the exit code with `--csv`?
- **A queue that grows from cycle to cycle gets no warning, and fitting can make it grow faster.** On
  a cycle of 120 s, a lane with `green at least 10 s` stands 72 m before a signal with `green 12 s`.
  The lane's outbound green grows to 24 s. At a car every 2 s, that lets in 12 cars a cycle, and the
  signal lets out 6. The road holds 12. Should fitting stop at the next signal's green, or warn?
- **An all-red needs no margin, even for its amber.** A lane of 100 m at 36 km/h takes 10 s to drive,
  and `all-red 10 s` is accepted. Amber is part of those 10 s, so a car that enters on amber, or a
  slower one, is still in the lane when the opposing green starts. Should so tight an all-red get a
  warning?
- **A name such as `=1+1` goes into the CSV as typed,** where a spreadsheet may run it as a formula.
  This is already an open question in NOTES.md.

### What was tried

- 2,500 random roads and ranges, with and without `--csv`, against a separate model in exact
  fractions. It checked the fitted greens, the list of cycles and the choice, the widths, the
  all-reds, that each band meets only green and is kept off the edges where it can be, the warnings,
  and the CSV against the table. All agreed. The chart's code was read, but not modeled again.
- About 120 odd files and command lines: spellings of numbers, ranges at their limits, names with
  commas, quotes, accents and invisible characters, line endings, other encodings, and the same file
  twice. Also closed input and output, and the program piped into itself.
- Large roads. 10,000 sites took under 2 s, and 1,000 cycles on 1,000 sites took 5 to 9 s.

## 2027-01-07, at f4701c5

A second look at the same code, in the places that the review above left. **No new bug was found.**
The `1.200 m` bug is still there.

### More known gaps, for the owner to decide

These follow the rules in README.md and NOTES.md, but could mislead or hurt a user.

- **A band of 0.1 s counts as a plan, and `--csv` doesn't show how wide the bands are.** On a cycle of
  60 s, two signals with `green 15 s` stand 150 m apart, at 36 km/h. That gives "No two-way band".
  With `green 15.1 s`, it gives bands of 0.1 s, which no driver could keep to. The full plan states
  that width, but `--csv` gives ordinary rows and exit code 0, with nothing on standard error. Should
  a band that's narrower than one car's 2 s get a warning?
- **The chart can show a working signal as always red.** A column is one instant, so a green that's
  shorter than 1/32 of the cycle can fall between two. Here the whole row for `Pass (in)` is `#`,
  though the table rightly gives it a green from 192.0 to 202.0, which the inbound band fills:

      cycle: 360 s
      single-lane Pass: length 1200 m, speed 30 km/h, green 34/10 s, all-red 150 s

  Should such a green always get a column, or the chart a note?
- **A fitted green can leave no room for a single long vehicle.** On a cycle of 120 s, a lane with
  `green at least 10 s` and `all-red 15 s` stands 72 m before a signal. Its outbound green grows to
  24 s, whose 12 cars take all 72 m, and there's no warning. If that signal stops them and one is a
  lorry, the last is left in the lane. The 10 s that were asked for needed 30 m. Should fitting keep
  a margin?

### What was tried

- The chart and the pinches, on 4,000 random roads with cycles from 0.8 s to nearly 1,000,000 s,
  against a separate model in exact fractions. Every cell of about 130,000 rows agreed, as did every
  list of pinches. Each road gave the same two widths when it was typed from its other end.
- Both example files, cut short at every byte. A cut at the end of a site's line gives the plan for
  the shorter road, since nothing marks a road's end. Every other cut is refused.
- Files reached through good, broken and circular links, a named pipe, a terminal and odd file names.
  Input that arrives slowly, a reader that stalls for 35 s, non-blocking pipes, 500 KB of warnings, a
  limit on the output file's size, and an interrupt while reading. Nothing was lost without an error.
- 28 names, among them Japanese, Korean, Hindi, Thai, Hebrew and Persian ones, and ones that look like
  keywords or settings. Columns line up, and the CSV reads back. A name with an invisible direction
  mark is refused, as holding a control character. `Gate #2` and `Gate 1:2` are rightly refused, but
  the message is about the fields and not the name.
- The all-reds and cycles that refusals ask for, on 300 lanes. Each is the least that's accepted.
- README.md's sample answers, which match the program's, and its times. 1,000 cycles on 1,000 lanes,
  with a different speed in mph for each stretch and direction, took 9.5 s and 18 MB.
