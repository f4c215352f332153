# Notes

## Open questions
- **Where is the sampling clock edge?** The spec doesn't say. It's in the middle of the unit
  interval, rounded down to a whole femtosecond, and it has no jitter of its own.
- **Is an edge that drifts right past the mask a violation?** A real receiver would slip a bit.
  Here only the folded position counts, so an edge that lands clear on the far side isn't one, and
  there's no warning. With `--ui 100000 --setup 10000 --hold 10000 --wander 150000 --wander-period
  100000 --seed 4`, the edges are about 0.9 unit intervals late, and the report says that there are
  no violations and 30194 fs to spare. It could count such slips on a line of their own.
- **Can a setup or hold time be negative,** as on some real flip-flops? The spec calls them windows
  around the clock edge, so a negative one is refused.
- **Should `--bits` have a limit?** The spec gives none, so there's none. A run takes about 24 bytes
  of memory for each bit, so 10^12 bits use up the machine's memory instead of being refused.
- **Does every clear edge have to be drawn?** The spec only counts the red ones. All are drawn, so a
  browser takes minutes to show a million bits. Thinning the blue ones would change saved pictures.

## Rules that must always hold
1. A folded edge is at a position from zero up to, but not including, the unit interval, and that
   position differs from the edge's time by a whole number of unit intervals.
2. An edge is a violation if it's in the setup-hold window of any clock edge, or exactly on the
   window's boundary. No other edge is.
3. The printed count equals the number of red edges in the drawing.
4. No edge has less margin than the one that's reported as the worst.
5. The same inputs and seed give the same picture, and a later version changes it only on purpose.
6. Wander is smooth, and never moves an edge further than I asked for.

## Other rules
- Bits count from 0, and bit n ideally begins at n unit intervals. Bit 0 has no edge, and nor does
  a bit that repeats the one before. With no edges, the report says that there's no worst margin.
- Each edge's time is rounded to the nearest femtosecond before it's folded.
- A window may reach past the end of the unit interval, and then wraps around. If windows overlap,
  an edge's margin is measured in the one that it's deepest in.
- If edges tie for the worst margin, the one with the lowest bit is reported.
- With one seed, changing the jitter or the wander leaves the other and the bits as they were, and
  more bits continue the same signal.
- Wander needn't start from zero, so a run that's much shorter than its period sees a nearly fixed
  offset. A period under about ten bits is too short for the edges to follow, and looks like jitter.
- An edge's slope is only for looks. A blue edge's tail may enter the mask, since it's timed where
  it crosses 50%.
- A run in which an edge moves by more than 2^63 fs, by its jitter alone or with its wander, is
  refused as a bad option.
- The picture replaces any file of that name, and can't go to a pipe. The report is printed only
  once the picture is saved.
- A run that's stopped while it saves, even by Ctrl-C, leaves a hidden part of the picture beside
  that file. The next save under the same name removes it.
