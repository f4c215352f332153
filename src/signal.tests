const ideal = Link {
  unit_interval: 100_000,
  bits: 2000,
  jitter: 0,
  wander: 0,
  wander_period: 200,
  seed: 1,
}

// How far each edge is from where an ideal link would put it.
fn shifts(link: Link) -> List<Int> {
  link.edges().map(edge => Int(edge.time - i128(edge.bit) * link.unit_interval))
}

test "an ideal link's edges alternate, and fall exactly between bits" (seed: u64) {
  edges = Link { ..ideal, seed }.edges()
  expect 850 < edges.size < 1150
  expect edges.all(edge => 1 <= edge.bit < 2000 and edge.time == i128(edge.bit) * 100_000)
  for at in 1..edges.size {
    expect edges[at - 1].bit < edges[at].bit
    expect edges[at - 1].is_rising != edges[at].is_rising
  }
}

test "a single bit has no edges" (seed: u64) {
  expect Link { ..ideal, bits: 1, seed }.edges().is_empty()
}

test "wander uses most of its range, and never leaves it" (seed: u64) {
  moved = shifts(Link { ..ideal, wander: 30_000, wander_period: 20, seed })
  expect moved.all(shift => shift.abs() <= 30_000)
  expect moved.any(shift => shift > 20_000) and moved.any(shift => shift < -20_000)
}

test "wander stays in its range, at any strength and period" (seed: u64) {
  for wander in [1, 2, 3, 7, 30_000, (1 << 53) + 3, (1 << 62) - 1, Int.max_value()] {
    for wander_period in [1, 2, 3, 200, Int.max_value()] {
      moved = shifts(Link { ..ideal, bits: 200, wander, wander_period, seed })
      expect moved.all(shift => -wander <= shift <= wander)
    }
  }
}

test "wander stays in its range beside a huge jitter" {
  link = Link { ..ideal, jitter: 1 << 55, wander_period: 20 }
  jittered = shifts(link)
  for at, shift in shifts(Link { ..link, wander: 5 }) { expect (shift - jittered[at]).abs() <= 5 }
}

test "a wander of a few femtoseconds reaches both its limits, even at the shortest periods" {
  link = Link { ..ideal, wander: each(1, 2, 3), wander_period: each(1, 2), seed: each(1, 2, 3) }
  moved = shifts(link)
  expect moved.min() == -link.wander and moved.max() == link.wander
}

// A test of the range alone would pass if the wander were too strong, and cut off at its limit.
test "wander keeps its shape at any strength, and isn't cut off" (seed: u64) {
  link = Link { ..ideal, bits: 300, wander_period: each(1, 2, 200), seed }
  small = shifts(Link { ..link, wander: 1 << 20 })
  for at, shift in shifts(Link { ..link, wander: 1 << 62 }) {
    expect shift.abs() < 1 << 62
    expect (shift - small[at] * (1 << 42)).abs() <= 1 << 41
  }
}

test "wander is smooth, and slower with a longer period" (seed: u64) {
  link = Link { ..ideal, wander: 30_000, wander_period: each(100, 1000), seed }
  edges = link.edges()
  moved = shifts(link)

  // A sine wave of this size and period would move by up to 2 pi times the wander in each period.
  most_per_bit = 8 * link.wander / link.wander_period
  for at in 1..edges.size {
    expect (moved[at] - moved[at - 1]).abs() <= most_per_bit * (edges[at].bit - edges[at - 1].bit)
  }
}

test "the wander peaks about once in each period" {
  moved = shifts(Link { ..ideal, bits: 40_000, wander: 1_000_000_000, seed: each(1, 2, 3) })
  var peaks = 0
  for at in 2..moved.size {
    if moved[at - 2] < moved[at - 1] and moved[at - 1] >= moved[at] { peaks += 1 }
  }

  expect 160 <= peaks <= 240
}

test "jitter is normal, with the standard deviation that was asked for" {
  moved = shifts(Link { ..ideal, bits: 40_000, jitter: 1000, seed: each(1, 2, 3) })
  expect (moved.sum() / moved.size).abs() <= 30
  expect 980 <= (moved.sum(shift => shift * shift) / moved.size).isqrt() <= 1020
  expect 670 <= 1000 * moved.count(shift => shift.abs() <= 1000) / moved.size <= 695
}

test "jitter and wander add up, and neither changes the other" (seed: u64) {
  jittered = shifts(Link { ..ideal, jitter: 1000, seed })
  wandering = shifts(Link { ..ideal, wander: 30_000, seed })
  both = shifts(Link { ..ideal, jitter: 1000, wander: 30_000, seed })
  expect both.size == jittered.size and both.size == wandering.size

  // Each of the three was rounded to a femtosecond.
  for at, shift in both { expect (shift - jittered[at] - wandering[at]).abs() <= 1 }
}

test "a shift without jitter is the one that the edge has when the jitter is 0" (seed: u64) {
  link = Link { ..ideal, bits: 50, jitter: 1000, wander: each(0, 3, 30_000, 1 << 62), seed }
  expect link.edges().map(edge => link.shift_without_jitter(edge.bit))
    == shifts(Link { ..link, jitter: 0 })
}

test "a huge jitter doesn't swallow a small wander, nor the other way round" {
  (jitter, wander) = each((1 << 60, 30), (30, 1 << 60))
  jittered = shifts(Link { ..ideal, jitter })
  wandering = shifts(Link { ..ideal, wander })
  for at, shift in shifts(Link { ..ideal, jitter, wander }) {
    expect (shift - jittered[at] - wandering[at]).abs() <= 1
  }
}

test "an edge is at the nearest femtosecond to its jitter and wander together" {
  link = Link { ..ideal, jitter: 2, wander: 3, wander_period: 20 }
  scale = 1_000_000
  fine = shifts(Link { ..link, jitter: link.jitter * scale, wander: link.wander * scale })
  for at, shift in shifts(link) { expect (shift * scale - fine[at]).abs() <= scale / 2 }
}

test "more bits continue the same signal, and another seed gives another" {
  link = Link { ..ideal, jitter: 1000, wander: 30_000 }
  edges = link.edges()
  expect Link { ..link, bits: 3000 }.edges().first_items(edges.size) == edges
  expect Link { ..link, seed: 2 }.edges() != edges
}

// Users save seeds. This fails if a change here, or in the toolchain's noise or random numbers,
// moves their edges by even a femtosecond.
test "a saved seed gives the edges that it always has" {
  link = Link {
    unit_interval: 1_000_000_000,
    bits: 12,
    jitter: 10_000_000,
    wander: 300_000_000,
    wander_period: 5,
    seed: 0,
  }

  expect link.edges() == [
    Edge { bit: 2, time: 2_275_657_710, is_rising: true },
    Edge { bit: 4, time: 4_155_816_835, is_rising: false },
    Edge { bit: 6, time: 5_935_391_458, is_rising: true },
    Edge { bit: 7, time: 7_050_910_134, is_rising: false },
    Edge { bit: 10, time: 9_798_425_945, is_rising: true },
  ]
  expect Link { ..link, seed: u64.max_value() }.edges() == [
    Edge { bit: 6, time: 6_134_089_057, is_rising: true },
    Edge { bit: 7, time: 7_234_558_935, is_rising: false },
    Edge { bit: 10, time: 9_723_695_485, is_rising: true },
  ]
}

test "times stay exact with the longest unit interval" {
  link = Link { ..ideal, jitter: 3, wander: 10 }
  expect shifts(Link { ..link, unit_interval: Int.max_value() }) == shifts(link)
}

test "a shift that's too large to count is refused" {
  expect Link { ..ideal, jitter: Int.max_value() }.edges() fails MovedTooFar {}

  // Each of these fits by itself.
  expect Link { ..ideal, jitter: 1 << 60 }.edges() succeeds
  expect Link { ..ideal, wander: Int.max_value() }.edges() succeeds
  expect Link { ..ideal, jitter: 1 << 60, wander: Int.max_value() }.edges() fails MovedTooFar {}
}
