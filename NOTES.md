# Notes

## Rules that must always hold
1. A folded edge is at a position from zero up to, but not including, the unit interval, and that
   position differs from the edge's time by a whole number of unit intervals.
2. An edge is a violation if it's in the setup-hold window of any clock edge, or exactly on the
   window's boundary. No other edge is.
3. The printed count equals the number of red edges in the drawing, and nothing else in it is red.
4. No edge has less margin than the one that's reported as the worst.
5. The same inputs and seed give the same picture, and a later version changes it only on purpose.
6. Wander is smooth, and never moves an edge further than was asked for.
7. The slips that are reported are exactly the edges that moved past one of their own two clock
   edges. The edge that begins bit n is early if its time, not folded, is before the clock edge that
   samples bit n − 1, and late if it's after the one that samples bit n. One exactly on either
   hasn't slipped.
8. If the report shows no violation and no slip, every edge is between its own two clock edges, and
   outside both of their windows.
9. Whatever the jitter, a clock with `--track N` starts at the mean of the shifts that the first N
   edges would have with none, rounded toward zero. If there are fewer edges, it uses them all.
10. From there, an edge moves the clock only the way that its error points, by at most that error's
    size over N, rounded up, and only after that edge has been judged.
11. With tracking, the rules for folds, violations, red edges, the worst margin and slips all hold
    of the tracked times, which are the edges' times less their offsets.
12. The Tracking line's ranges hold every edge's values, and each end is some edge's. With no edges,
    all four numbers are 0.
13. `--thin` never changes what's printed, or the second plot.
14. The eye holds every edge, unless the run has more than `--thin N`. Then it holds the sample, the
    worst edge and every red edge, and no others, not even slips. No edge is drawn twice. The sample
    is N different edges, which rise and fall in turn: with the run's E edges numbered from 0 in the
    order of their bits, it has one for each i from 0 to N − 1, whose number is i × E / N, rounded
    down, plus 1 if just one of that number and i is odd.
15. Every count in the Showing line is true of the picture and the run.

## Other rules
**The signal**

- Bits count from 0, and bit n ideally begins at n unit intervals. Bit 0 has no edge, and nor does
  a bit that repeats the one before. From bit to bit the edges rise and fall in turn, though heavy
  jitter or wander can swap their order in time.
- An edge's jitter and wander are added, and the sum is rounded to the nearest femtosecond.
- With one seed, changing the jitter or the wander leaves the other as it was, and more bits
  continue the same signal.
- Wander needn't start from zero, so a run that's much shorter than its period sees a nearly fixed
  shift. A period under about ten bits is too short for the edges to follow, and looks like jitter.

**Options**

- Every setting is a whole number that fits in 64 bits. Setup, hold, jitter and wander can't be
  negative. The unit interval, the bits, the wander's period and each N are at least 1. The period
  may be longer than the most bits.
- A run is refused if an edge moves by more than 2^63 fs, by its jitter alone or with its wander.
  Tracking refuses no run, even if the clock's offset passes that.
- The picture replaces any file of that name, and can't go to a pipe.

**The report**

- The clock edge's position is rounded down to a whole femtosecond, and it has no jitter of its own.
- A window may reach past the end of the unit interval, and then wraps around. If windows overlap,
  an edge's margin is measured in the one that it's deepest in.
- If edges tie for the worst margin, the one with the lowest bit is reported. With no edges, the
  report says that there's no worst margin.
- An edge may be a slip, a violation, both or neither. Its color and margin follow from its folded
  position alone. The Slips line is the third, and gives the lowest bit that slipped.
- Each edge's offset is the clock's start plus S / N, rounded toward zero, where S is the sum of the
  earlier errors. An edge's error is the folded position of its tracked time if that's before the
  clock edge, that position less the unit interval if it's after, and 0 if it's exactly on it.

**The picture**

- Whatever the options, no text overlaps or is cut off.
- The report is above the eye, with any Slips line on a violet band, and the settings are under it.
  With tracking, the picture also gives N, and says that positions are on the tracking clock.
- An edge's slope is only for looks. A blue edge's tail may enter the mask, since it's timed where
  it crosses 50%. Each color's faintness goes by how many of its edges are drawn.
- The second plot is under the eye, and shows each edge's shift, not folded, with the clock's offset
  over them. It has a key, a zero line and round numbers on both axes, and its scale fits zero and
  every value. Edges that share a pixel's width show as their whole range.
- Only if an edge was left out, there's a Showing line under the settings. It gives the counts for
  each color only if the run has a violation. If no edge was left out, the picture is exactly the
  one without `--thin`.
