# Reviews

## 2027-01-07, of cf4ef4f
No bug found.

### Tried
- The 22 given cases, and 3,000 small runs against a separate model of NOTES.md's rules, which took
  the signal's shifts from the program. They covered boundaries, ties, wrapped and overlapping
  windows, slips, `--track` and `--thin`. The report, the ring, the Showing line and each edge's
  color, position and direction all matched.
- 2,500 runs with settings up to 2^63 − 1. None panicked, and the red edges always matched the count.
  The only refusal was the documented one, for an edge that moves by more than 2^63 fs.
- The jitter's spread and tails, and the wander's range, steps and period.
- Malformed options, odd file names, links, devices, a failed write, a kill during the save and four
  runs that save to one name at once. No picture was lost or left in part under its name.
- 100000000 bits, with and without `--track` and `--thin`: 11 to 37 s, and the memory that README.md
  gives.
- Seven pictures in Chromium. No text overlapped or was cut off.

### For the owner to decide
Each follows the rules as they're written. The first two use
`-o eye.svg --ui 100000 --setup 25000 --hold 20000`, and the options shown.

1. **`--thin` leaves a failing link's picture large, and makes it look worse.**
   `--bits 1000000 --jitter 4000 --wander 40000 --thin 2000` makes 6.1 MB, with 130094 red edges and
   1474 blue. So 99% of the drawn edges are red, though 26% of the run's are. This is NOTES.md's open
   question.
2. **The sample can be all rising or all falling edges, which draws half an eye.** With
   `--jitter 4000 --thin 128`, all 128 drawn edges rise. With `--thin 257`, 256 of 258 fall. README.md
   warns of this when the run's edges are an even multiple of N, but this run has 513, so being one
   off does it too. Avoiding it would mean changing the ticket's rule for the sample.
3. **A run that's killed while it saves leaves a large hidden file.** With `--bits 30000000`, it left
   216 MB beside the old picture, until the next save under that name. NOTES.md says so, but
   README.md doesn't.
