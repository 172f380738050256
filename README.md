# greenwave

Chooses the offsets for temporary traffic signals that share a cycle, so that the widest band of
cars can drive the road in both directions without stopping. It prints the offsets, a chart of time
against distance, and the signals that pinch each band. It [warns](#warnings) if a queue could back
into a single lane, an all-red leaves too little for amber, or a band is too narrow to keep to. It
can also choose the cycle from a range, and fit the greens to it. With `--csv`, it prints [just the
settings, for a spreadsheet](#settings-for-a-spreadsheet).

    stet build -o tmp/greenwave
    tmp/greenwave examples/valley.road

With no file, it reads standard input. It exits with 0 for a plan, 1 if there's no two-way band, 2
for bad input, and 3 if the answer or a warning can't be written. A closed pipe on standard output,
as with `| head`, ends it with 141.

## Describing a road

```
# Resurfacing along the valley road, from west to east.
cycle: 80 s

signal Mill Lane: green 36 s
road: length 520 m, speed 50 km/h
single-lane Bridge: length 110 m, speed 30 km/h, green 22/20 s, all-red 17 s
road: length 460 m, speed 50/45 km/h
signal Quarry Gate: green 44 s
road: length 510 m, speed 30 mph
single-lane Culvert: length 60 m, speed 30 km/h, green 28 s, all-red 11 s
```

Give the cycle, and then the sites from one end to the other, with a `road` between each two.

- A `signal` stops both directions at one place, and turns green for both at once.
- A `single-lane` has a signal at each end, and they take turns. Its `all-red` is the least time from
  the end of a direction's green to the start of the opposing green. **Include any amber in it.** An
  all-red that's too short to drive through the lane is refused, and a plan that leaves
  [too little for amber](#amber) gets a warning.
- A `speed`, `green`, `red` or `all-red` can be a pair, such as `22/20`. The first is *outbound*, in
  the order of the file, and the second is *inbound*.
- A number is digits, then perhaps a point and exactly one digit, and runs from 0.1 to 1000000. Any
  other form, such as `1.200`, `1,200`, `.5` or `+30`, is refused. Speeds are in `km/h` or `mph`.

An ordinary `green` is exactly as long as stated. To have the greens or the cycle worked out for you,
see [Fitted greens](#fitted-greens) and [A range of cycles](#a-range-of-cycles).

## Reading the plan

```
Cycle: 80 s. Times are in seconds on the clock that the signals share.

Signal       Traffic   At (m)  Offset  Green  Green ends  Then all-red
Mill Lane    outbound       0     0.0   36.0        36.0
Mill Lane    inbound        0     0.0   36.0        36.0
Bridge       outbound     520    59.9   22.0         1.9          21.0
Bridge       inbound      630    22.9   20.0        42.9          17.0
Quarry Gate  outbound    1090    74.2   44.0        38.2
Quarry Gate  inbound     1090    74.2   44.0        38.2
Culvert      outbound    1600    58.0   28.0         6.0          13.0
Culvert      inbound     1660    19.0   28.0        47.0          11.0

                  m   0       20      40      60      0       20      40      60      s
Mill Lane         0  |./////...\\\\\.#################./////...\\\\\.#################|
                     |////       \\\\\                ////       \\\\\                |
                     |///          \\\\\            /////          \\\\\            //|
                     |/             \\\\\         /////             \\\\\         ////|
                     |                \\\\\      ////                 \\\\\      //// |
                     |                  \\\\\  /////                    \\\\\  /////  |
                     |                   \\\\X////                       \\\\X////    |
                     |                     \XXXX                           \XXXX      |
                     |                    ///XX\\\                        ///XX\\\    |
Bridge (out)    520  |.#######################\\\\\....#######################\\\\\...|
                     :                ////       \\\\\                ////       \\\\\:
Bridge (in)     630  |##########.../////########################.../////##############|
                     |\\\\       /////               \\\\\       /////               \|
                     | \\\\\   /////                   \\\\\   /////                  |
                     |   \\\\/////                       \\\\/////                    |
                     |    \\XXX/                          \\XXX/                      |
                     |    //XX\\\                         //XX\\\                     |
                     |  ///// \\\\                      ///// \\\\                    |
                     |/////    \\\\\                  /////    \\\\\                  |
Quarry Gate    1090  |///........\\\\\##############/////........\\\\\##############//|
                     |/            \\\\            ////            \\\\            ///|
                     |              \\\\\        /////              \\\\\        /////|
                     |                \\\\\    /////                  \\\\\    /////  |
                     |                  \\\\\/////                      \\\\\/////    |
                     |                   \\\XX//                         \\\XX//      |
                     |                    /XXXX\                          /XXXX\      |
                     |                  /////\\\\\                      /////\\\\\    |
                     |                 ////    \\\\                    ////    \\\\   |
Culvert (out)  1600  |...#####################..\\\\\....#####################..\\\\\.|
                     :              ////          \\\\              ////          \\\\:
Culvert (in)   1660  |########..../////..#####################..../////..#############|

\ outbound band   / inbound band   X both   . green   # red   : single lane

The outbound band is 11.9 s wide, and passes Mill Lane from 22.5 until 34.4.
  Pinched at the front by: Bridge
  Pinched at the back by:  Quarry Gate

The inbound band is 11.8 s wide, and passes Culvert from 29.0 until 40.8.
  Pinched at the front by: Quarry Gate
  Pinched at the back by:  Bridge
```

A signal's *offset* is when it turns green. Set it to the tenth of a second. A signal *pinches* a
band if it turns green less than 0.1 s before the first car, or stops being green less than 0.1 s
after the last. The pinches show what limits the bands in this plan, but **lengthening one of those
greens alone often widens nothing,** since another signal or the other direction may limit them just
as much. Above, 2 s more of either green at Bridge leaves both bands as they are. You may have to
lengthen several greens or move a site, so run the plan again after each change.

Each column of the chart is one instant, so a short green or red can fall between two, and its row
then looks always red, or never red. Each such row gets a line directly under the legend:

```
Too short to draw: the green at Pass (in), from 192.0 until 202.0.
```

The two bands have the largest possible total, shared as evenly as the greens allow. Driving times
are exact fractions. Offsets and the edges of bands are whole tenths of a second, rounded so that a
band is never overstated. The bands take no account of queues or acceleration.

## Warnings

A plan ends with any warnings, in one block. Queues come first, then amber, then bands. Each kind
follows the order of the file, outbound before inbound. They change nothing else in the plan, and the
exit code is still 0.

### Queues

Cars that leave a single lane may meet red at the next signal. If the road between can't hold them
all, the last are still in the lane when the opposing signal turns green. Where that could happen,
the plan has warnings, such as these for two lanes that are 20 m apart:

```
Warning: the outbound queue at Culvert could back into Bridge: it needs 72 m, and has 20 m.
Warning: the inbound queue at Bridge could back into Culvert: it needs 84 m, and has 20 m.
```

The file gives no traffic volumes, so the rule is simple. A lane's green lets in a car every 2 s,
rounded up to whole cars, and each waiting car takes 6 m. So a green of 24 s needs 72 m, and one of
24.1 s needs 78 m. Each lane gets a warning for each direction in which the road that its cars leave
on is shorter than that direction's green needs. An exact fit gets none. The next site may be a plain
signal or another lane, and the offsets play no part. Cars that leave a plain signal, or the last
site in their direction, get no warning.

**Long vehicles, or a queue that grows over several cycles, can need more room than the rule says,**
so a plan with no warning can still block a lane.

If you get a warning, you can:

- Shorten that green, which is the one at the lane that the queue backs into, in that direction.
- Move the sites apart.
- Run two close lanes as one, with a single `single-lane` that covers both and the road between.

### Amber

Amber is the first part of an all-red, and is taken to last 3 s. A car that enters a lane at the end
of it still has to drive through. So each direction needs its driving time through the lane, rounded
up to a tenth, plus 3 s. There's a warning wherever the table's `Then all-red` is shorter, as for a
lane of 100 m at 36 km/h:

```
Warning: the outbound all-red at Bridge leaves too little for amber: it needs 13 s, and has 10 s.
```

**An amber that's longer than 3 s needs that much more all-red, and gets no warning.** Nor does a car
that's slower than the stated speed.

To end the warning, state an `all-red` of at least what it needs. A longer cycle may not do it, since
spare time goes to fitted greens, or to whichever all-red suits the bands. Neither fitting nor the
choice of cycle heeds amber.

### Narrow bands

No driver could keep to a band that's under 2 s wide, so each such band of the printed plan gets a
warning:

```
Warning: the outbound band is only 0.1 s wide.
```

Try another cycle, longer greens or other speeds. In a range, the largest share is chosen even if one
of its bands is that narrow, so look down the list for a cycle that suits both directions.

## Fitted greens

```
signal Mill Lane: red 44 s
single-lane Bridge: length 110 m, speed 30 km/h, green at least 20/16 s, all-red 17 s
```

Both forms take a number or a pair, and work with a single cycle or a range.

A `signal` may give `red` in place of `green`, but not both. Its green is the cycle less that red.

A `single-lane` may give `green at least`. The time that its stated greens and all-reds leave over in
the cycle is rounded down to whole seconds, and shared in proportion to the two stated greens.
Outbound's part is rounded up to a whole second, and inbound gets the rest. On a cycle of 120 s,
Bridge has 50 s left over, and gets greens of 48/38 s.

But a green grows only by as many whole seconds as the road beyond can hold, by the rule for queue
warnings. One whose queue is already warned of doesn't grow, and one whose cars meet no further
signal has no such limit. Seconds that one green can't take go to the other, within its own limit.
Whatever remains lengthens the all-reds. **A fitted green can fill the road beyond,** which leaves
no margin for long vehicles. Where you need one, give an ordinary `green`.

`at least` is refused at a `signal`, and `red` at a `single-lane`.

## A range of cycles

This is examples/valley-range.road:

```
# The valley road again, with the cycle and the greens left to the command.
cycle: 60 to 120 s

signal Mill Lane: red 44 s
road: length 520 m, speed 50 km/h
single-lane Bridge: length 110 m, speed 30 km/h, green at least 20/16 s, all-red 17 s
road: length 460 m, speed 50/45 km/h
signal Quarry Gate: red 36 s
road: length 510 m, speed 30 mph
single-lane Culvert: length 60 m, speed 30 km/h, green at least 12 s, all-red 11 s
```

It tries 60, 65, 70 and so on, never passing 120. `cycle: 60 to 120 s, step 2 s` sets another step.
The two ends may be equal. A range that runs backward or has more than 1,000 cycles is refused, and
so is a step with no range.

Each cycle is solved with its own fitted greens, and listed, with the outbound band's width first:

```
Cycle 60 s: too short for Bridge.
Cycle 65 s: too short for Bridge.
Cycle 70 s: bands 4.8 and 4.8 s, share 6.8%.
Cycle 75 s: bands 8.0 and 8.0 s, share 10.6%.
Cycle 80 s: bands 11.9 and 11.8 s, share 14.8%.
Cycle 85 s: bands 13.5 and 13.4 s, share 15.8%.
Cycle 90 s: bands 15.0 and 14.9 s, share 16.6%.
Cycle 95 s: bands 16.9 and 16.8 s, share 17.7%.
Cycle 100 s: bands 18.1 and 18.0 s, share 18.0%.
Cycle 105 s: bands 16.6 and 16.6 s, share 15.8%.
Cycle 110 s: bands 14.1 and 14.1 s, share 12.8%.
Cycle 115 s: bands 17.8 and 17.7 s, share 15.4%.
Cycle 120 s: bands 22.8 and 22.7 s, share 18.9%. Chosen.
```

A cycle's *share* is the total of the two widths, divided by twice the cycle. The largest share is
chosen, and on a tie the shorter cycle. Shares are compared exactly, and printed rounded down to a
tenth of a percent, so two that look the same may differ. A cycle with no band is listed as in
`Cycle 70 s: no two-way band.`

A cycle is *too short* for a lane whose stated greens and all-reds don't fit in it, and for a signal
whose stated green or red isn't shorter than it. It's skipped, and the list names the first such site
in the file. If even the longest cycle tried is too short, the file is refused at that site's line. A
refused file gets no list.

After one empty line comes the chosen cycle's whole plan, with any warnings. It's just what you'd get
by typing in that cycle and its fitted greens. If no cycle has a band, the "No two-way band" message
comes there instead, and the exit code is 1. A single cycle, such as `cycle: 80 s`, gets no list.

## Settings for a spreadsheet

    tmp/greenwave --csv examples/valley.road > valley.csv

With `--csv`, before or after the file, standard output holds the plan's table as comma-separated
values, and nothing else:

```
Signal,Traffic,At (m),Cycle,Offset,Green,Green ends,Then all-red
Mill Lane,outbound,0,80,0.0,36.0,36.0,
Mill Lane,inbound,0,80,0.0,36.0,36.0,
Bridge,outbound,520,80,59.9,22.0,1.9,21.0
Bridge,inbound,630,80,22.9,20.0,42.9,17.0
Quarry Gate,outbound,1090,80,74.2,44.0,38.2,
Quarry Gate,inbound,1090,80,74.2,44.0,38.2,
Culvert,outbound,1600,80,58.0,28.0,6.0,13.0
Culvert,inbound,1660,80,19.0,28.0,47.0,11.0
```

The rows and their figures are the table's, with the cycle added. For a range, they're the chosen
cycle's. A plain signal's last field is empty. The text is UTF-8, and every line ends with LF.

A name that holds a comma or a double quote goes inside double quotes, with each of its own double
quotes doubled. Nothing else is quoted or changed. A spreadsheet may take a name such as `=A1` or
`3-4` for a formula or a date, so import that column as text.

**Any [warnings](#warnings) go to standard error, so they aren't in the saved file.** The exit code
is still 0, or 3 if a warning can't be written. If there's no two-way band, standard output is empty,
the "No two-way band" message goes to standard error, and the exit code is 1. Bad input, and output
that can't be written, are reported as they are without the option.

## What's proved, and what's tested

**The proofs are about the road as the command read it. Reading your file is mostly only tested,** so
check the table's distances against the road.

Below, a plan is *safe* if each lane's greens take turns, with at least the stated all-reds between
them, and each plain signal's two greens start together.

Proved of the road:

- A number is accepted just when it's digits, then perhaps a point and exactly one digit, and is from
  0.1 to 1000000. It then has the value that's written. Picking the numbers out of a line is only
  tested.
- A stretch's driving time is exactly the time in which a car at its stated speed covers its length,
  in km/h or mph. The times to each signal add up without rounding.
- A range is accepted just when it doesn't run backward and has at most 1,000 cycles. The cycles
  tried are just those that its ends and its step give, shortest first.
- A site's timings are accepted just when they fit in the longest cycle tried, and each all-red is
  long enough to drive through the lane. A road can have up to 1,000,000,000 sites.

Proved of the fitted greens, on every cycle that isn't too short:

- An ordinary green is as stated, a signal that gives its red is green for the rest of the cycle, and
  a `green at least` grows by just the seconds that the rule above gives it.
- No stated green or all-red is shortened. A green that gets a queue warning is exactly as it was
  stated, so fitting never causes one.
- Stating the fitted greens as ordinary ones gives the same road on that cycle, and so the same plan.

Proved of the choice of cycle:

- No safe plan in whole tenths of a second, on any cycle tried and with that cycle's fitted greens,
  has a larger share than the chosen plan. None on a shorter cycle has as large a share. If any of
  them has a two-way band, a cycle is chosen. Other greens, or cycles between the steps, may do
  better.

Proved of the plan, for every road that's accepted:

- A lane's two greens never overlap, and at least the stated all-red follows each.
- Of two opposing cars that enter a lane on green, one reaches the far end before the other goes in.
  Where there's no amber warning, that's also so of a car that enters up to 3 s after its green.
  Both assume that it keeps to the stated speed. **They don't cover a longer amber, or a car that's
  slower or is held up by a queue,** so allow for those in the all-red.
- A car at the stated speeds, at any instant inside a band, finds every signal green.
- Among safe plans in whole tenths of a second, none has a larger total of the two widths, or a
  wider narrower band. If any of them has a two-way band, the solver finds one.

Proved of what's printed:

- Once the command line has been accepted, the command returns 2 unless it has read a road. For a
  road, it returns 3 just when writing the answer to standard output fails, or with `--csv`, writing
  a warning to standard error.
- Otherwise, without `--csv`, it returns 0, and has printed any list of cycles, the report of the
  chosen plan and nothing else. Or it returns 1, and has printed any list and that there's no two-way
  band, and no cycle tried has one in whole tenths of a second.
- A range's list has a line for each cycle, in order. Each names the first site that doesn't fit, or
  rightly says that there's no band, or gives that cycle's widths and share, digit for digit. Only
  the chosen cycle is marked. A single cycle gets no list.
- The table has a row for each signal and direction. Every cell has the right text, digit for digit,
  under the right heading: the name, the direction, the distance, the offset, the green, when it
  ends, and the all-red that follows. **The proof stops at the cells.** A library pads them into
  columns, and that's only tested.
- The cycle, and each band's width, first signal and times, are printed as the plan has them.
- The signals that are listed as pinching a band are just those that do, and each edge has at least
  one.
- A plan ends with a warning for each lane and direction whose green lets in more cars than the road
  beyond can hold, at a car every 2 s and 6 m a car, and for no other. It isn't proved that real
  traffic keeps to those figures.
- Next comes a warning for each `Then all-red` that's shorter than its driving time, rounded up, plus
  3 s, and for no other. An all-red that's stated as at least that long never gets one.
- Last comes a warning for each band that's under 2 s wide, and for no other.
- The warnings have the right names, figures and order. With none, nothing is added.

Proved of `--csv`, unless it returns 2 or 3 as above:

- If a cycle tried has a two-way band, it prints just the header and the chosen plan's rows, writes
  just that plan's warnings to standard error, and returns 0. If none has, it prints nothing, sends
  the "No two-way band" message to standard error, and returns 1, even if that message is lost.
- Each row has the cells of the same row of the full plan's table, digit for digit, and the cycle as
  the heading writes it. A field is quoted just when it holds a comma or a double quote.
- The text reads back as the header and two rows for each site, each with eight fields and the
  site's name, by a plain CSV reader that's written out in the proof. That assumes that no name holds
  a line break.

It's also proved that no input makes the command crash or loop forever, in its own code or in the
libraries that it calls. That doesn't cover running out of memory or waiting for input that never
ends, and it doesn't say how long a road takes to solve. That grows with the square of the number of
sites: 1,000 take well under a second, but allow about ten seconds for 10,000 lanes. A range solves
each of its cycles, so 1,000 cycles on 1,000 sites take about ten seconds too.

Only tested:

- Reading the file: that each name and number ends up in the right place, that a good file is
  accepted, and that a bad one is refused with the right message. Generated roads are written out and
  read back.
- That a file with the chosen cycle and greens typed in prints the same plan, since that depends on
  reading it. A script fits the greens of drawn roads a second at a time, types in every cycle, and
  compares the whole answer.
- What the chart draws, and its lines for a green or a red that's too short to draw. A script works
  out every row, axis label and such line afresh, in exact fractions, on roads of up to 2,000 sites,
  and allows for no error.
- The layout of the table. The same script reads every column back from the built program's output.
- That other CSV readers agree. Stet's csv library reads back generated names. Python's reads back
  the rows for every road and range that the scripts draw, and they're compared with the full plan's.
- Which band gets an odd tenth, and that a band is placed away from the edges of a green where it
  has room. On tiny roads, every other setting of each site is tried, and none pinches less.
- The exit codes for `--help`, a wrong option and a closed pipe, which come from libraries.
