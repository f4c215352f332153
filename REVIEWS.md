# Reviews

## 2027-01-07, of cf4ef4f
No bug found.

### Tried
- The 22 given cases, and 3,000 small runs against a separate model of NOTES.md's rules, which took
  the signal's shifts from the program. They covered boundaries, ties, wrapped and overlapping
  windows, slips, `--track` and `--thin`. The report, the ring, the Showing line and each edge's
  color, position and direction all matched.
- 2,500 runs with settings up to 2^63 − 1. None panicked, and the red edges always matched the count.
  The only refusal was the documented one, for an edge that moves by more than 2^63 fs.
- The jitter's spread and tails, and the wander's range, steps and period.
- Malformed options, odd file names, links, devices, a failed write, a kill during the save and four
  runs that save to one name at once. No picture was lost or left in part under its name.
- 100000000 bits, with and without `--track` and `--thin`: 11 to 37 s, and the memory that README.md
  gives.
- Seven pictures in Chromium. No text overlapped or was cut off.

### For the owner to decide
Each follows the rules as they're written. The first two use
`-o eye.svg --ui 100000 --setup 25000 --hold 20000`, and the options shown.

1. **`--thin` leaves a failing link's picture large, and makes it look worse.**
   `--bits 1000000 --jitter 4000 --wander 40000 --thin 2000` makes 6.1 MB, with 130094 red edges and
   1474 blue. So 99% of the drawn edges are red, though 26% of the run's are. This is NOTES.md's open
   question.
2. **The sample can be all rising or all falling edges, which draws half an eye.** With
   `--jitter 4000 --thin 128`, all 128 drawn edges rise. With `--thin 257`, 256 of 258 fall. README.md
   warns of this when the run's edges are an even multiple of N, but this run has 513, so being one
   off does it too. Avoiding it would mean changing the ticket's rule for the sample.
3. **A run that's killed while it saves leaves a large hidden file.** With `--bits 30000000`, it left
   216 MB beside the old picture, until the next save under that name. NOTES.md says so, but
   README.md doesn't.

## 2027-01-07, of ebe0f9a
No bug found. This review looked where the one above didn't, whose three points still stand.

### Tried
- README.md's release build against the plain build, in 700 runs with another locale and time zone.
  The reports and pictures were the same, byte for byte.
- Every piece of text in those 700 pictures, as Chromium measures it in a narrow and a wide font.
  None overlapped, and only point 2 below was cut off. I also looked at four pictures.
- The second plot in 1,500 runs, read against its own axis labels. Its offsets matched the Tracking
  line, every mark was on the scale, `--thin` left it alone, and it took 44 kB at most.
- 413 seeds, with neighbors and powers of two. None shared a stretch of wander, and neighbors' jitter
  was unrelated. The wander didn't repeat in 4,000,000 bits, or jump in 100000000.
- The loop's bandwidth. `--track 133` leaves 93%, 54% and 6% of a wander whose period is 200, 1667
  and 20000 bits, which fits README.md's formula.
- Closed or full standard output, `-o /dev/stdout` onto a log, file modes, hard links, 255-byte
  names, and numbers with signs, units or separators. During a save, I moved its folder, removed its
  hidden file, and ran a second save while it was paused. No picture was left in part.
- 100000000 bits with none, half and all of the edges red: 27 to 37 s and 2.5 GB, or 3.7 GB with
  `--thin 49000000`.

### For the owner to decide
1. **With fast wander, a tracking clock's start can fail a link that passes once it has settled.**
   `-o eye.svg --ui 100000 --setup 25000 --hold 20000 --bits 100000 --wander 20000 --wander-period 20
   --seed 18` has no violation. With `--track 133` it has 20, and a worst margin of -9279 fs at bit
   27. All 20 are in the first 1000 bits. Of seeds 0 to 99, 31 fail this way, and none fails after
   bit 1000. The clock starts at the first edge's wander, as NOTES.md says, but a loop this slow
   would really be near the wander's mean. So the worst margin measures the start, however long the
   run, and neither the report nor README.md warns of it. Avoiding it would mean changing the rule
   for the start, or not judging the first edges.
2. **With `--ui 1` and a fixed clock, a wide font cuts off the mask's label.** In DejaVu Sans,
   "setup" loses 7 pixels. A comment in the code says that it's left so that saved pictures don't
   change. No real link has that unit interval.
