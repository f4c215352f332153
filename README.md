# eye

Shows how slow wander and random jitter eat a link's timing margin. It sends random bits, folds
their edges into one unit interval, and draws them as an SVG eye diagram. The setup-hold mask is
yellow, and the edges that violate it are red.

Build it with `stet release -o out/eye`. This is a 10 Gb/s link, with times in femtoseconds:

    $ out/eye --ui 100000 --setup 25000 --hold 20000 --bits 2000 \
        --jitter 4000 --wander 24000 --wander-period 200 --seed 1 --out eye.svg
    Violations: 11 of 1004 edges
    Worst margin: -4501 fs, inside the mask (bit 1056, folded to 29501 fs)

| Option | Meaning | Default |
|-|-|-|
| `-o`, `--out` | The SVG file to save | required |
| `--ui` | The unit interval. The sampling clock edge is in its middle | required |
| `--setup`, `--hold` | The windows before and after the clock edge | required |
| `--bits` | How many bits to send. About half of them begin with an edge | 1000 |
| `--jitter` | The standard deviation of the random jitter, which is Gaussian | 0 |
| `--wander` | The furthest that the edges wander, early or late | 0 |
| `--wander-period` | About how many bits pass between the wander's peaks | 200 |
| `--seed` | Chooses the bits, the jitter and the wander | 0 |

An edge's margin is its distance from the mask. It's negative inside the mask, and zero on the
boundary, which counts as a violation. The exit code is 0 whether or not there are violations, 1 if
the picture can't be saved, and 2 for a bad option.

A million bits take about half a second and 35 MB of memory, and make a 34 MB picture. All three
grow in proportion to the bits.

## What's proved
- A folded position is from zero up to, but not including, the unit interval, and differs from the
  edge's time by a whole number of unit intervals.
- An edge is a violation exactly when it's in some clock edge's window, boundaries included.
- Every edge is sorted as violating or clear, and none is lost or counted twice. Only violating
  edges are sent to be drawn in red, and only clear ones in blue.
- An edge's margin is its signed distance from the mask, and no edge has less than the worst one.
- The stretches of the unit interval that are chosen for the mask hold exactly the positions that
  violate it.

## What's only tested
- The text of the report and of the SVG. Tests read both back, and check that the printed count
  equals the number of red edges, and that each edge is drawn at its folded position.
- The same inputs and seed give the same picture.
- The wander is smooth and stays in its range, and the jitter has the spread that was asked for.
- A run that fails or is killed never leaves part of a picture under the name that you gave.
