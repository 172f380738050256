# greenwave

greenwave plans temporary traffic signals that stand along one road and repeat on the same cycle.
You describe the road in a short text file. It works out when each signal should turn green, so that
the widest *band* of cars can drive the whole road in both directions without stopping. Where the
road narrows to a single lane, it never gives both directions a green at once, and never shortens
the *all-red* that lets the lane clear. It can also choose the cycle and the greens for you.

## Safety cautions

Read these before you set any signal from a plan.

- **Include amber in each all-red.** The command takes amber to last 3 s. A longer amber needs that
  much more all-red, and gets no warning.
- **Allow for slow cars in each all-red.** The plan assumes that every car keeps to the stated
  speed, and takes no account of acceleration or of a car that's held up by a queue.
- **A plan with no warning can still block a lane.** Long vehicles, or a queue that grows over
  several cycles, can need more room than the command allows for.
- **A fitted green can fill the road beyond its lane,** which leaves no margin for long vehicles.
  Where you need one, give an ordinary `green`.
- **Read the [warnings](#warnings), even when the exit code is 0.** With `--csv` they go to standard
  error, so they aren't in the saved file.
- **Check the table's distances against the road.** The proofs are about the road as the command
  read it, and reading your file is mostly only tested.

## Planning a road

Describe the road from one end to the other. This one is examples/valley.road:

```
# Resurfacing along the valley road, from west to east.
cycle: 80 s

signal Mill Lane: green 36 s
road: length 520 m, speed 50 km/h
single-lane Bridge: length 110 m, speed 30 km/h, green 22/20 s, all-red 17 s
road: length 460 m, speed 50/45 km/h
signal Quarry Gate: green 44 s
road: length 510 m, speed 30 mph
single-lane Culvert: length 60 m, speed 30 km/h, green 28 s, all-red 11 s
```

Then build the command, and give it the file. With no file, it reads standard input.

    stet build -o tmp/greenwave
    tmp/greenwave examples/valley.road

```
Cycle: 80 s. Times are in seconds on the clock that the signals share.

Signal       Traffic   At (m)  Offset  Green  Green ends  Then all-red
Mill Lane    outbound       0     0.0   36.0        36.0
Mill Lane    inbound        0     0.0   36.0        36.0
Bridge       outbound     520    59.9   22.0         1.9          21.0
Bridge       inbound      630    22.9   20.0        42.9          17.0
Quarry Gate  outbound    1090    74.2   44.0        38.2
Quarry Gate  inbound     1090    74.2   44.0        38.2
Culvert      outbound    1600    58.0   28.0         6.0          13.0
Culvert      inbound     1660    19.0   28.0        47.0          11.0

                  m   0       20      40      60      0       20      40      60      s
Mill Lane         0  |./////...\\\\\.#################./////...\\\\\.#################|
                     |////       \\\\\                ////       \\\\\                |
                     |///          \\\\\            /////          \\\\\            //|
                     |/             \\\\\         /////             \\\\\         ////|
                     |                \\\\\      ////                 \\\\\      //// |
                     |                  \\\\\  /////                    \\\\\  /////  |
                     |                   \\\\X////                       \\\\X////    |
                     |                     \XXXX                           \XXXX      |
                     |                    ///XX\\\                        ///XX\\\    |
Bridge (out)    520  |.#######################\\\\\....#######################\\\\\...|
                     :                ////       \\\\\                ////       \\\\\:
Bridge (in)     630  |##########.../////########################.../////##############|
                     |\\\\       /////               \\\\\       /////               \|
                     | \\\\\   /////                   \\\\\   /////                  |
                     |   \\\\/////                       \\\\/////                    |
                     |    \\XXX/                          \\XXX/                      |
                     |    //XX\\\                         //XX\\\                     |
                     |  ///// \\\\                      ///// \\\\                    |
                     |/////    \\\\\                  /////    \\\\\                  |
Quarry Gate    1090  |///........\\\\\##############/////........\\\\\##############//|
                     |/            \\\\            ////            \\\\            ///|
                     |              \\\\\        /////              \\\\\        /////|
                     |                \\\\\    /////                  \\\\\    /////  |
                     |                  \\\\\/////                      \\\\\/////    |
                     |                   \\\XX//                         \\\XX//      |
                     |                    /XXXX\                          /XXXX\      |
                     |                  /////\\\\\                      /////\\\\\    |
                     |                 ////    \\\\                    ////    \\\\   |
Culvert (out)  1600  |...#####################..\\\\\....#####################..\\\\\.|
                     :              ////          \\\\              ////          \\\\:
Culvert (in)   1660  |########..../////..#####################..../////..#############|

\ outbound band   / inbound band   X both   . green   # red   : single lane

The outbound band is 11.9 s wide, and passes Mill Lane from 22.5 until 34.4.
  Pinched at the front by: Bridge
  Pinched at the back by:  Quarry Gate

The inbound band is 11.8 s wide, and passes Culvert from 29.0 until 40.8.
  Pinched at the front by: Quarry Gate
  Pinched at the back by:  Bridge
```

The table has the settings. *Outbound* traffic meets the sites in the order of the file, and
*inbound* traffic comes the other way. A signal's *offset* is when it turns green, and you should
set it to the tenth of a second. Any time that a lane has to spare lengthens its all-reds, in
whichever split suits the bands.

In the chart, time runs across and distance runs down. Each column is one instant, so a short green
or red can fall between two. A row that then looks always red, or never red, gets a line directly
under the legend, such as `Too short to draw: the green at Pass (in), from 192.0 until 202.0.`

The two bands have the largest possible total width, shared as evenly as the greens allow. Offsets
and the edges of bands are whole tenths of a second, rounded so that a band is never overstated.

A signal *pinches* a band if it turns green less than 0.1 s before the first car, or stops being
green less than 0.1 s after the last. Lengthening one such green alone often widens nothing, since
another signal or the other direction may limit the bands just as much. You may have to lengthen
several greens or move a site, so run the plan again after each change.

The command exits with 0 for a plan, 1 if there's no two-way band, 2 for bad input, and 3 if the
answer or a warning can't be written. A closed pipe on standard output, as with `| head`, gives 141.

## Writing the file

Give the cycle first, and then the sites in order, with a `road` between each two.

- A `signal` stops both directions at one place, and turns green for both at once.
- A `single-lane` has a signal at each end, and they take turns. Its `all-red` is the least time
  from the end of a direction's green to the start of the opposing green. An all-red that's too
  short to drive through the lane is refused.
- An ordinary `green` is exactly as long as you state it.
- A `speed`, `green`, `red` or `all-red` can be a pair, such as `22/20`, which gives outbound and
  then inbound. Speeds are in `km/h` or `mph`.
- A number is digits, then perhaps a point and exactly one digit, and runs from 0.1 to 1000000. Any
  other form, such as `1.200`, `1,200`, `.5` or `+30`, is refused.

## Warnings

A plan ends with any warnings, which change nothing else in it. Queues come first, then amber, and
then bands. Each kind follows the order of the file, with outbound before inbound. They look like
these:

```
Warning: the outbound queue at Culvert could back into Bridge: it needs 72 m, and has 20 m.
Warning: the inbound all-red at Bridge leaves too little for amber: it needs 16.2 s, and has 15 s.
Warning: the outbound band is only 0.1 s wide.
```

**A queue could back into a lane** if the cars that leave it meet red at the next site, and the road
between can't hold them all. The command assumes that a lane's green lets in a car every 2 s,
rounded up to whole cars, and that each waiting car takes 6 m. So a green of 24 s needs 72 m, and
one of 24.1 s needs 78 m. Each lane gets a warning for each direction whose road is shorter than
that, whatever the offsets are. Cars that leave a plain signal, or the last site in their direction,
get none. To end the warning, shorten that green at the lane, move the sites apart, or cover two
close lanes and the road between with one `single-lane`.

**An all-red leaves too little for amber** if the table's `Then all-red` is shorter than the time to
drive through the lane, rounded up to a tenth, plus 3 s. Amber is the first part of an all-red, and
a car that enters at the end of it still has to get out. To end the warning, state an `all-red` of
at least what it needs. A longer cycle may not do it, since neither the fitted greens, the offsets
nor the choice of cycle heed amber.

**A band is too narrow** to keep to if it's under 2 s wide. Try another cycle, longer greens or
other speeds. A range may choose a cycle with such a band, so look down its list for one that suits
both directions.

## Letting the command choose the cycle and the greens

This is examples/valley-range.road:

```
# The valley road again, with the cycle and the greens left to the command.
cycle: 60 to 120 s

signal Mill Lane: red 44 s
road: length 520 m, speed 50 km/h
single-lane Bridge: length 110 m, speed 30 km/h, green at least 20/16 s, all-red 17 s
road: length 460 m, speed 50/45 km/h
signal Quarry Gate: red 36 s
road: length 510 m, speed 30 mph
single-lane Culvert: length 60 m, speed 30 km/h, green at least 12 s, all-red 11 s
```

The command tries 60, 65, 70 and so on, never passing 120. It lists each cycle with its outbound and
inbound bands, and then prints the plan that you'd get by typing in the chosen cycle and its greens.

```
Cycle 60 s: too short for Bridge.
Cycle 65 s: too short for Bridge.
Cycle 70 s: bands 4.8 and 4.8 s, share 6.8%.
Cycle 75 s: bands 8.0 and 8.0 s, share 10.6%.
Cycle 80 s: bands 11.9 and 11.8 s, share 14.8%.
Cycle 85 s: bands 13.5 and 13.4 s, share 15.8%.
Cycle 90 s: bands 15.0 and 14.9 s, share 16.6%.
Cycle 95 s: bands 16.9 and 16.8 s, share 17.7%.
Cycle 100 s: bands 18.1 and 18.0 s, share 18.0%.
Cycle 105 s: bands 16.6 and 16.6 s, share 15.8%.
Cycle 110 s: bands 14.1 and 14.1 s, share 12.8%.
Cycle 115 s: bands 17.8 and 17.7 s, share 15.4%.
Cycle 120 s: bands 22.8 and 22.7 s, share 18.9%. Chosen.
```

A cycle's *share* is the total of the two widths, divided by twice the cycle. The largest share is
chosen, and on a tie the shorter cycle. Shares are compared exactly but printed rounded down, so two
that look the same may differ. A cycle with no two-way band is listed as such, and if none has one,
the "No two-way band" message takes the place of the plan.

A cycle is *too short* for a lane whose stated greens and all-reds don't fit in it, and for a signal
whose stated green or red isn't shorter than it. The list names the first such site. If even the
longest cycle tried is too short, the file is refused at that site's line, and gets no list.

`cycle: 60 to 120 s, step 2 s` sets another step, and the two ends may be equal. A range that runs
backward or has more than 1,000 cycles is refused, and so is a step with no range.

There are two ways to have greens *fitted* to the cycle. Both also work with a single cycle, which
gets no list.

- Only a `signal` may give `red`, in place of `green`. Its green is the rest of the cycle.
- Only a `single-lane` may give `green at least`, which covers both of its greens. The time that its
  stated greens and all-reds leave over is rounded down to whole seconds, and shared in proportion
  to the stated greens, with outbound's part rounded up. On a cycle of 120 s, Bridge has 50 s left
  over, and gets greens of 48/38 s.

A lane's green grows only by as many whole seconds as the road beyond can hold, by the rule for
queues. One whose queue is already warned of doesn't grow, and one whose cars meet no further signal
has no such limit. Seconds that one green can't take go to the other, within its own limit, and
whatever remains lengthens the all-reds.

## Saving the settings for a spreadsheet

With `--csv`, before or after the file, standard output holds only the plan's table, with its cycle.
For a range, that's the chosen cycle's table, with no list.

    tmp/greenwave --csv examples/valley.road > valley.csv

```
Signal,Traffic,At (m),Cycle,Offset,Green,Green ends,Then all-red
Mill Lane,outbound,0,80,0.0,36.0,36.0,
Mill Lane,inbound,0,80,0.0,36.0,36.0,
Bridge,outbound,520,80,59.9,22.0,1.9,21.0
Bridge,inbound,630,80,22.9,20.0,42.9,17.0
Quarry Gate,outbound,1090,80,74.2,44.0,38.2,
Quarry Gate,inbound,1090,80,74.2,44.0,38.2,
Culvert,outbound,1600,80,58.0,28.0,6.0,13.0
Culvert,inbound,1660,80,19.0,28.0,47.0,11.0
```

The text is UTF-8, and every line ends with LF. A name that holds a comma or a double quote goes
inside double quotes, with each of its own doubled, and nothing else is quoted or changed. A
spreadsheet may take a name such as `=A1` or `3-4` for a formula or a date, so import that column as
text. Warnings and the "No two-way band" message go to standard error. A warning that can't be
written makes the exit code 3, but a road with no band gives 1 even if its message is lost.

## What's proved, and what's only tested

The compiler proves the following, for every road. A *safe* plan is one in which each lane's greens
take turns, with at least the stated all-reds between them, and each plain signal's two greens start
together.

- **Every plan is safe.** Of two opposing cars that enter a lane on green, one is out before the
  other goes in. Where there's no amber warning, that's also so of a car that enters up to 3 s after
  its green. Both assume that it keeps to the stated speed.
- **A car inside a band meets only green,** at the stated speeds. Driving times are added exactly.
- **No safe plan in whole tenths of a second does better.** With the same cycle and greens, none has
  a larger total width, or a wider narrower band. On the cycles tried, with their fitted greens,
  none has a larger share, or as large a share on a shorter cycle. You're told that there's no
  two-way band only if none of them has one. Other greens, or cycles between the steps, may do
  better.
- **Greens are fitted by the rules above.** No stated green or all-red is shortened, and fitting
  never causes a queue warning.
- **The warnings are just those that are due,** with the right names, figures and order. It isn't
  proved that real traffic keeps to a car every 2 s and 6 m a car.
- **What's printed is the chosen plan, digit for digit.** That covers the list of cycles, the cells
  of the table, the bands, the signals that pinch them and the rows of `--csv`. Those rows read back
  with each name and figure in its column, so long as no name holds a line break.
- **The exit codes 0, 1 and 3 mean what's said above.** Once its command line has been accepted, the
  command exits with 2 unless it has read a road.
- **A number, a range or a site's timings are accepted just when they keep the rules above.** A
  number then has the value that's written, and a range tries just the cycles that it gives. Picking
  them out of a line is only tested.
- **No input makes the command crash or loop forever.** That doesn't cover running out of memory, or
  waiting for input that never ends.

These things are only tested:

- Tests check that each name and number in the file ends up in the right place, that a good file is
  accepted, and that a bad one gets the right message. They also check that typing in the chosen
  cycle and its greens prints the same plan.
- A script works out the chart and its `Too short to draw` lines afresh, in exact fractions, on
  roads of up to 2,000 sites. It also reads back the table, whose columns a library lines up.
- Stet's and Python's CSV readers read back the rows of `--csv`.
- Tests check which band gets an odd tenth, and that a band is kept away from the edges of a green
  where it has room.
- Tests check the exit codes for `--help`, a wrong option and a closed pipe, which come from
  libraries.

The time that a plan takes isn't proved. It grows with the square of the number of sites: 1,000 take
well under a second, but allow about ten seconds for 10,000 lanes, or for 1,000 cycles on 1,000
sites.

`stet prove --thorough` checks the proofs, and `stet test --thorough --scripts` runs the tests.
NOTES.md has the rules that must always hold, and the finer ones that this page leaves out.
