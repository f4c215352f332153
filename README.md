# eye

`eye` shows digital designers and instructors how slow wander and random jitter eat a link's timing
margin. It sends random bits, draws an SVG eye diagram, and reports how many data edges came too
close to the clock edge that samples them.

One bit lasts a *unit interval*, with the clock edge in its middle. The data has to stay still for a
setup time before that clock edge and a hold time after it, and that window is the *mask*. To *fold*
a data edge is to find its position within its unit interval, so that all the edges can be drawn
over each other. One that's in the yellow mask or exactly on its boundary is a *violation*, and is
red. The others are blue.

## Running it
Build it with `stet release -o out/eye`. This example is a 10 Gb/s link. Times are in femtoseconds.

    $ out/eye --ui 100000 --setup 25000 --hold 20000 --bits 2000 \
        --jitter 4000 --wander 24000 --wander-period 200 --seed 1 --out eye.svg
    Violations: 11 of 1004 edges
    Worst margin: -4501 fs, inside the mask (bit 1056, folded to 29501 fs)

Open eye.svg in a browser to see the eye. An edge's *margin* is its distance from the mask, which is
negative inside it. The worst edge is the one with the least margin.

| Option | Meaning | Default |
|-|-|-|
| `-o`, `--out` | The SVG file to save | required |
| `--ui` | The unit interval | required |
| `--setup`, `--hold` | The mask's width before and after the clock edge | required |
| `--bits` | How many bits to send, up to 100000000. About half of them begin with an edge | 1000 |
| `--jitter` | The standard deviation of the random jitter, which is Gaussian | 0 |
| `--wander` | The furthest that the edges wander, early or late | 0 |
| `--wander-period` | About how many bits pass between the wander's peaks | 200 |
| `--seed` | Chooses the bits, the jitter and the wander | 0 |
| `--track` | Lets the clock follow the wander, with a time constant of this many edges | a fixed clock |
| `--thin` | The number of edges to aim for in the eye, for a smaller picture | every edge |

The exit code is 0 whether or not there are violations or slips. It's 1 if the picture can't be
saved, 101 if the report can't be written, and 2 for a bad option. Every run also checks that no
edge moves by more than 2^63 fs, and exits with 2 if one does.

## Slips
An edge that moves by more than half a unit interval can land clear on the far side of the mask, and
be blue, though a receiver would read the wrong bit. So an edge that passes the clock edge of its
own bit, or of the bit before, is counted apart as a *slip*. If there are any, the report says so:

    Slips: 47 of 93 edges, 9 early and 38 late (first at bit 23)

## A clock that tracks the wander
A real receiver recovers its clock from the data, so it follows slow wander and fails on fast
wander. The link above passes with such a clock:

    $ out/eye --ui 100000 --setup 25000 --hold 20000 --bits 2000 \
        --jitter 4000 --wander 24000 --wander-period 200 --seed 1 --track 8 --out eye.svg
    Violations: 0 of 1004 edges
    Worst margin: 2752 fs, clear of the mask (bit 593, folded to 22248 fs)
    Tracking: offset -23389 to 20283 fs, leaving shifts of -16723 to 22248 fs

The clock's *offset* is how late it is, and an edge's *shift* is its time less its ideal time. Each
edge is judged and drawn at its time less the offset. The last line gives the range of the offset,
and that of each shift less its offset. A second plot, of under 60 kB, shows the shifts and the
offset bit by bit.

With `--track N`, the loop's bandwidth is about the bit rate / (4πN), so the common bit rate / 1667
is `--track 133`. A clock that's outrun may lock onto a neighboring bit, and its edges can then look
clear, but count as slips. The clock's start is only an estimate of where a running receiver would
be, so if the worst edge is among the first few N edges, try another seed.

## Long runs
With or without tracking, a million bits take about half a second and 35 MB of memory, and make a
34 MB picture. All three grow in proportion to the bits, so 100000000 need about 2.4 GB of memory. A
browser may take ten seconds to show 100,000 bits, and minutes to show a million. For the report
alone, use `--out /dev/null`. For a picture that opens at once, use `--thin`. This one takes 164 kB:

    $ out/eye --ui 100000 --setup 25000 --hold 20000 --bits 1000000 \
        --jitter 2000 --wander 10000 --seed 1 --thin 2000 --out eye.svg
    Violations: 0 of 500822 edges
    Worst margin: 7459 fs, clear of the mask (bit 505551, folded to 17541 fs)

`--thin N` draws an evenly spread *sample* of N edges, the worst edge and every red edge. It takes
about 25 more bytes of memory for each blue edge that it keeps. Since no red edge is left out, a run
with very many violations stays large, and looks redder than it is. The picture says what it shows:

    Showing 131551 of 500306 edges (thin 2000): 130094 of 130094 red, 1457 of 370212 blue

## A stopped run can leave a hidden file
A run that's stopped while it saves, even by Ctrl-C, leaves a hidden file beside the picture, with a
name like `.eye.svg.dec2fb50fdd0efc2.saving~`. It may be as large as the picture, and any older
picture is unharmed. The next save under the same name removes it. Or, when no run is saving in that
folder, do this there:

    $ rm .*.saving~

## What's proved
The proofs go from the settings to the report and the choice of what to draw, in runs that finish.

- Folding, violations, margins and the count of slips follow the rules above, and the printed margin
  is the least of any edge. If the report shows no violation and no slip, every edge comes after the
  previous bit's hold time and before its own setup time.
- The red edges are exactly the violations, and the printed count is their number. No edge is drawn
  twice, and the mask covers exactly the positions where an edge would be a violation.
- The report is printed only once its picture is saved, and one build always draws the same picture
  for the same options.
- Wander never moves an edge further than you asked, because the code caps it. Neither it nor the
  jitter changes which bits have an edge.
- Tracking judges the same signal. The clock starts at the mean wander of the first N edges, and
  moves by the rule in NOTES.md. The Tracking line's ranges are exact, and the second plot's marks
  cover every edge.
- Thinning never changes the report. It keeps the sample, the worst edge and every red one, and no
  others. The sample's edges rise and fall in turn, and the Showing line's counts are true.

## What's only tested
- Each option reaches the right setting, valid runs are accepted and have enough memory, and bad
  ones are refused. Only `PROGRAM=out/eye sh slow/most_bits.sh` runs the most bits.
- The SVG shows each thing in the right place and color, and no text overlaps or is cut off. The
  worst edge's bit and position are printed correctly, and the second plot's marks aren't too wide.
- The jitter has the spread that you asked for. The wander is smooth, has the strength and period
  that you asked for, and isn't flattened by its cap.
- A run that fails or is stopped never leaves part of a picture under the name that you gave.
- A saved seed keeps its picture from one build to the next. A new toolchain may change the last
  digits of its random numbers, and the tests can't try every seed.
