# Notes

## Open questions
None.

## Rules that must always hold
1. A folded edge is at a position from zero up to, but not including, the unit interval, and that
   position differs from the edge's time by a whole number of unit intervals.
2. An edge is a violation if it's in the setup-hold window of any clock edge, or exactly on the
   window's boundary. No other edge is.
3. The printed count equals the number of red edges in the drawing.
4. No edge has less margin than the one that's reported as the worst.
5. The same inputs and seed give the same picture, and a later version changes it only on purpose.
6. Wander is smooth, and never moves an edge further than I asked for.
7. The slips that are reported are exactly the edges that moved past one of their own two clock
   edges. For the edge that begins bit n, those are the ones that sample bits n − 1 and n.
8. If the report shows no violation and no slip, every edge is between its own two clock edges, and
   outside both of their windows.
9. With `--track N`, an edge moves the clock only the way that its error points, by at most that
   error's size over N, rounded up, and only after that edge has been judged.
10. The Tracking line's ranges hold every edge's values, and each end is some edge's.
11. With tracking, the rules for folds, violations, red edges, the worst margin and slips all hold
    of the tracked times.
12. `--thin` never changes what's printed.
13. Every edge of the sample is drawn, as are the worst edge and every red one, and no edge is drawn
    twice.
14. Every count in the Showing line is true of the picture and the run.
15. Whatever the jitter, the tracking clock starts at the mean of the shifts that the first N edges
    would have with none, rounded toward zero. If there are fewer edges, it uses them all. The start
    isn't a move of the clock, so rule 9 doesn't apply to it.
16. The sample is N different edges, which rise and fall in turn.

## Other rules
- Bits count from 0, and bit n ideally begins at n unit intervals. Bit 0 has no edge, and nor does
  a bit that repeats the one before. With no edges, the report says that there's no worst margin.
- More than 100000000 bits are refused at once, as a bad option. The wander's period has no limit.
- The clock edge is in the middle of the unit interval, rounded down to a whole femtosecond, and it
  has no jitter of its own.
- A negative setup or hold is refused.
- Each edge's time is rounded to the nearest femtosecond before it's folded.
- A window may reach past the end of the unit interval, and then wraps around. If windows overlap,
  an edge's margin is measured in the one that it's deepest in.
- If edges tie for the worst margin, the one with the lowest bit is reported.
- An edge has slipped early if its time, before folding, is before the first of its own clock edges,
  and late if it's after the second, by any distance. One exactly on either hasn't slipped. Setup
  and hold play no part.
- Slips are counted apart from violations. An edge may be either, both or neither, and its color and
  margin follow from its folded position alone.
- Only if an edge has slipped, the report has a Slips line, which counts the early and the late ones
  and gives the lowest bit among them. The picture shows it under the first two, where it stands
  out and overlaps nothing. It isn't red.
- Tracking changes how edges are judged, and never the signal. It refuses no run, even if the
  clock's offset passes 2^63 fs. Like any other setting, N itself has to fit in 64 bits.
- Each edge's offset is the clock's start plus S / N, rounded toward zero, where S is the sum of the
  earlier errors.
- An edge's error is the folded position of its tracked time if that's before the clock edge, that
  position less the unit interval if it's after, and 0 if it's exactly on the clock edge.
- With tracking, the report's last line is the Tracking line, whose four numbers are 0 if there are
  no edges. The picture shows it too, gives N, and says that positions are on the tracking clock.
- With tracking, a second plot under the eye shows each edge's shift, not folded, and the clock's
  offset over them. It has a key, a zero line and round numbers on both axes, and its scale fits
  zero and every value. Edges that share a pixel's width show as their whole range. It adds under
  200 kB, and has nothing red.
- Whatever the options, no text in the picture overlaps or is cut off.
- With one seed, changing the jitter or the wander leaves the other and the bits as they were, and
  more bits continue the same signal.
- Wander needn't start from zero, so a run that's much shorter than its period sees a nearly fixed
  offset. A period under about ten bits is too short for the edges to follow, and looks like jitter.
- Every edge is drawn, however many there are, unless the run has more than `--thin N`. Then its E
  edges are numbered from 0 in the order of their bits, red and blue alike, and the sample has one
  for each i from 0 to N − 1. Its number is i × E / N, rounded down, plus 1 if just one of that
  number and i is odd. The eye holds the sample, the worst edge and every red edge, and no others.
  A slip isn't kept for being one.
- Like any other setting, `--thin`'s N has to fit in 64 bits.
- A drawn edge keeps its position, direction and color. Each color's faintness goes by how many of
  its edges are drawn. The report and the second plot cover every edge, drawn or not.
- Only if an edge was left out, the picture has a Showing line under the settings, where it overlaps
  nothing and isn't cut off. Otherwise the picture is exactly the one without `--thin`.
- Only if the run has a violation, the Showing line goes on to give the number drawn and the run's
  number, for red and then for blue.
- An edge's slope is only for looks. A blue edge's tail may enter the mask, since it's timed where
  it crosses 50%.
- A run in which an edge moves by more than 2^63 fs, by its jitter alone or with its wander, is
  refused as a bad option.
- The picture replaces any file of that name, and can't go to a pipe. The report is printed only
  once the picture is saved.
