# Notes

## Open questions
- **Where is the sampling clock edge?** The spec doesn't say. It's in the middle of the unit
  interval, rounded down to a whole femtosecond, and it has no jitter of its own.
- **Is an edge that drifts right past the mask a violation?** A real receiver would slip a bit.
  Here only the folded position counts, so an edge that lands clear on the far side isn't one.
- **Can a setup or hold time be negative,** as on some real flip-flops? The spec calls them windows
  around the clock edge, so a negative one is refused.

## Rules that must always hold
1. A folded edge is at a position from zero up to, but not including, the unit interval, and that
   position differs from the edge's time by a whole number of unit intervals.
2. An edge is a violation if it's in the setup-hold window of any clock edge, or exactly on the
   window's boundary. No other edge is.
3. The printed count equals the number of red edges in the drawing.
4. No edge has less margin than the one that's reported as the worst.
5. The same inputs and seed give the same picture.
6. Wander is smooth, and never moves an edge further than I asked for.
