# eye

Shows how slow wander and random jitter eat a link's timing margin. It sends random bits, folds
their edges into one unit interval, and draws them as an SVG eye diagram. The setup-hold mask is
yellow, and the edges that violate it are red.

Build it with `stet release -o out/eye`. This is a 10 Gb/s link, with times in femtoseconds:

    $ out/eye --ui 100000 --setup 25000 --hold 20000 --bits 2000 \
        --jitter 4000 --wander 24000 --wander-period 200 --seed 1 --out eye.svg
    Violations: 11 of 1004 edges
    Worst margin: -4501 fs, inside the mask (bit 1056, folded to 29501 fs)

| Option | Meaning | Default |
|-|-|-|
| `-o`, `--out` | The SVG file to save | required |
| `--ui` | The unit interval. The sampling clock edge is in its middle | required |
| `--setup`, `--hold` | The windows before and after the clock edge | required |
| `--bits` | How many bits to send, up to 100000000. About half of them begin with an edge | 1000 |
| `--jitter` | The standard deviation of the random jitter, which is Gaussian | 0 |
| `--wander` | The furthest that the edges wander, early or late | 0 |
| `--wander-period` | About how many bits pass between the wander's peaks | 200 |
| `--seed` | Chooses the bits, the jitter and the wander | 0 |
| `--track` | Lets the clock follow the wander. It's the loop's time constant, in edges | a fixed clock |
| `--thin` | The number of edges to aim for in the eye, for a smaller picture | every edge |

An edge's margin is its distance from the mask. It's negative inside the mask, and zero on the
boundary, which counts as a violation. The exit code is 0 whether or not there are violations or
slips, 1 if the picture can't be saved, 2 for a bad option, and 101 if the report can't be written.

An edge's color and margin follow from its folded position alone. So one that moves by more than
half a unit interval can land clear on the far side of the mask, though a receiver would read the
wrong bit. Such edges are counted apart, as *slips*. The edge that begins bit n has slipped early if
it's before the clock edge that samples bit n − 1, and late if it's after the one that samples bit
n. If any has, the report has a third line, which the picture shows on a violet band:

    Slips: 47 of 93 edges, 9 early and 38 late (first at bit 23)

A million bits take about half a second and 35 MB of memory, and make a 34 MB picture. All three
grow in proportion to the bits, so the most that are accepted, 100000000, need about 2.4 GB of
memory. A browser is much slower: it may take ten seconds to show 100,000 bits, and minutes to show
a million. For the report alone, use `--out /dev/null`. For a picture that opens at once, use
`--thin`. This one takes 164 kB:

    $ out/eye --ui 100000 --setup 25000 --hold 20000 --bits 1000000 \
        --jitter 2000 --wander 10000 --seed 1 --thin 2000 --out eye.svg
    Violations: 0 of 500822 edges
    Worst margin: 7459 fs, clear of the mask (bit 505551, folded to 17541 fs)

If a run has more than N edges, `--thin N` draws a *sample* of N, the worst edge and every red
edge. The sample is spread evenly over the run, and its edges rise and fall in turn. The report and
the second plot of `--track` still cover every edge. If any was left out, the picture says so under
the settings:

    Showing 2001 of 500822 edges (thin 2000)

Red edges are never left out, so that the printed count is still the number that you see. A run with
very many violations therefore stays large, and looks redder than it is. So if there's a violation,
the line also gives each color's number in the picture and in the run:

    Showing 131551 of 500306 edges (thin 2000): 130094 of 130094 red, 1457 of 370212 blue

Thinning takes about 25 more bytes of memory for each blue edge it keeps.

## A stopped run can leave a hidden file
The picture is written to a hidden file in its folder, which is renamed once it's whole. A run
that's stopped while it saves, even by Ctrl-C, leaves that file behind, and it may be as large as
the picture. Any older picture is unharmed. The file's name is a dot, the picture's name, 16 hex
digits and `.saving~`, as in `.eye.svg.dec2fb50fdd0efc2.saving~`, and `ls -lA` shows it.

The next save under the same name removes it. Or, when no run is saving there, do this in that
folder:

    $ rm .*.saving~

## A clock that tracks the wander
A real receiver recovers its clock from the data, so it follows slow wander and fails on fast
wander. The link above fails with a fixed clock, and passes with `--track`:

    $ out/eye --ui 100000 --setup 25000 --hold 20000 --bits 2000 \
        --jitter 4000 --wander 24000 --wander-period 200 --seed 1 --track 8 --out eye.svg
    Violations: 0 of 1004 edges
    Worst margin: 2752 fs, clear of the mask (bit 593, folded to 22248 fs)
    Tracking: offset -23389 to 20283 fs, leaving shifts of -16723 to 22248 fs

With `--track N`, the loop's bandwidth is about the bit rate / (4πN), so the common bit rate / 1667
is `--track 133`.

An edge's *shift* is its time less its ideal time, and the clock's *offset* is how late the clock
is. Each edge is judged at its *tracked time*, which is its time less the offset, and then moves the
clock by 1/N of its *error*, which is how late it looks once it's folded. So a clock that's outrun
may lock onto a neighboring bit. Its edges can then look clear, but count as slips.

The clock starts at the mean of the shifts that the first N edges would have with no jitter, or that
all would have if there are fewer. That start is only an estimate of where a receiver that was
already running would be. So if the worst edge is among the first few N edges, try another seed.

The report's last line gives the range of the offset, and that of each edge's shift less its offset,
not folded. The eye is drawn on the tracking clock. Under it, a second plot shows the shifts and the
offset bit by bit, where you can watch the clock follow, lag or let go. Edges that share a pixel
show as their whole range. The plot adds under 60 kB, and tracking takes no more memory.

## What's proved
Three limits apply to every rule below:

- The proofs work out what to draw, and stop there. That the saved SVG shows it, in the right place
  and color, is only tested.
- They start from the settings. That each option reaches the right setting is only tested.
- They cover the runs that finish. None says that a valid run is accepted, or has enough memory.

**The report.** With `--track`, these rules hold of the edges' tracked times.

- A folded position is from zero up to, but not including, the unit interval, and differs from the
  edge's time by a whole number of unit intervals.
- An edge is a violation exactly when it's in some clock edge's window, boundaries included.
- An edge's margin is its distance from the nearest window. Inside a window it's minus the edge's
  depth, and where windows overlap, the greatest depth counts.
- The printed margin is the least of any edge. If edges tie, the worst is the one with the lowest
  bit. The rest of that line (inside or clear, the bit and the position) is only tested.
- There's a Slips line exactly when an edge has slipped. It counts the early and the late slips, and
  gives the lowest bit among them.
- If the report shows no violation and no slip, every edge comes after the previous bit's hold
  window ends, and before its own bit's setup window begins.
- The report describes the eye that was drawn, and is printed only once the picture is saved.

**The eye**

- The red edges are exactly the violations, with or without `--thin`, and the printed count is their
  number. No edge is drawn twice.
- Every other edge is drawn in blue, unless the run has more edges than `--thin` asks for. Then the
  sample and the worst edge are drawn, and no other blue edge is.
- The sample is N different edges, which rise and fall in turn.
- `--thin` changes neither the report nor whether the signal is refused.
- There's a Showing line exactly when an edge was left out. It gives the number of edges drawn, the
  number in the run, and N. Just when there's a violation, it gives both numbers for each color too.
- The mask covers exactly the positions where an edge would be a violation.
- The picture depends on the options alone, so one build always draws the same one for them.

**The signal**

- Wander never moves an edge further than you asked, at any strength, period and jitter. That holds
  because the code caps it. That the cap doesn't flatten its peaks is only tested.
- A bit has at most one edge, and bit 0 has none. Which bits have one depends only on the seed and
  the number of bits.
- From bit to bit the edges rise and fall in turn, though heavy jitter or wander can swap their
  order in time.

**Tracking**

- Tracking judges the same signal, and only subtracts the clock's offset from each edge's time.
- Whatever the jitter, the clock starts at the mean of the shifts that the first N edges would have
  with none, rounded toward zero. If there are fewer edges, it uses them all.
- An edge's offset is that start, plus 1/N of the sum of the earlier edges' errors, rounded toward
  zero. So an edge moves the clock only after it has been judged.
- An edge moves the clock only the way that its error points, by at most 1/N of that error, rounded
  up.
- Each range in the Tracking line runs from the least value of any edge to the greatest. With no
  edges, all four numbers are 0.
- The second plot leaves out no edge: each pixel's ranges cover the shifts and offsets of its edges,
  and the scale fits those ranges and zero. That they're no wider than they need be is only tested.

## What's only tested
- The text of the report and of the SVG. Tests read both back and compare them with a slow model:
  each edge's color, position, direction and wrapped copy, the mask, the clock line, the ring and
  the slips. An XML parser counts the red edges of a million bits, and checks that the slips' band
  is clear of the text above and below it.
- No text overlaps or is cut off. A script estimates its width in a wide font, with and without each
  optional line, for the shortest unit intervals and the longest numbers.
- With tracking, the slow model also checks the second plot's marks, ticks and zero line. A script
  checks its size. Runs whose offset passes 2^63 fs still finish.
- On 100 seeds of fast wander that's clear of the mask, a slow clock's start causes no violation.
- With `--thin`, the slow model checks which edges are drawn, their faintness and the Showing line.
  The script counts them, and checks that the line is under the settings. The second plot is the
  same as without it, and so is the whole picture if no edge is left out.
- Each option reaches its setting, valid ones are accepted, and bad ones are refused.
  `PROGRAM=out/eye sh slow/most_bits.sh` runs the most bits, which the other tests don't.
- A saved seed keeps its picture from one build to the next. Tests hold some known edges and
  pictures, and the examples above. A new toolchain may change its random numbers' last digits, and
  these tests are there to notice, though they can't try every seed.
- About half of the bits have an edge, and more bits continue the same signal.
- The wander is smooth, and has the strength and period that were asked for. The jitter has the
  spread that was asked for, and the two add up to the nearest femtosecond.
- The file holds what was drawn. A run that fails or is killed never leaves part of a picture under
  the name that you gave. A script stops a real run, and finds and removes the hidden file as above.

## What's checked on every run
- An option is in its range, and no edge moves by more than 2^63 fs. Otherwise the run is refused.
