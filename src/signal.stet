// Generates the data edges of a link that sends random bits.
import random
import extra/perlin
import ./timing { Length, UnitInterval }

pub type Positive = Int where it >= 1, "has to be at least 1"

// In bits.
pub type Period = Positive

// Every edge is held in memory, so the number of bits has a limit. The two ends are in separate
// types, since the help would repeat a range that was written as one.
pub type BitCount = Positive where it <= 100_000_000, "can't be more than 100000000"

// Times are in femtoseconds.
pub data Link {
  unit_interval: UnitInterval,
  bits: BitCount,
  jitter: Length,         // the standard deviation of the random jitter
  wander: Length,         // the furthest that wander can move an edge, early or late
  wander_period: Period,  // about how many bits pass from one peak of the wander to the next
  seed: u64,
}

// The change of level that begins a bit. Bits count from 0, which begins at time 0.
pub data Edge { bit: Int, time: i128, is_rising: Bool }

// An edge's shift, in the words of the rule: its time less its ideal time.
pub spec fn Edge.shift(self, link: Link) -> Int { @time - @bit * link.unit_interval }

pub fn Edge.measure_shift(self, link: Link) -> i128 {
  claim result == @shift(link)

  @time - i128(@bit) * link.unit_interval
}

// Jitter or wander moved an edge by more femtoseconds than an Int holds, which is over two hours.
pub data MovedTooFar {}

// A change of level, before it's given a time. `deviation` is its jitter, in standard deviations.
data Change { bit: Int, is_rising: Bool, deviation: F64 }

// Returns a change for each bit that differs from the one before. No other setting gets here, so a
// user who changes the jitter or the wander sees the effect of that setting alone.
fn changes(seed: u64, bits: BitCount) -> List<Change> {
  claim every change in result { 1 <= change.bit < bits }
  claim every at in 1..result.size {
    result[at - 1].bit < result[at].bit and result[at - 1].is_rising != result[at].is_rising
  }

  var levels = random.stream(seed, 0), jitters = random.stream(seed, 1)
  var found = List<Change>(), was_high = levels.chance(0.5)
  for bit in 1..bits {
    invariant if found.last() is some(last) { last.bit < bit and last.is_rising == was_high }

    is_high = levels.chance(0.5)
    if is_high == was_high { continue }
    was_high = is_high
    found.push(Change { bit, is_rising: is_high, deviation: jitters.normal() })
  }

  found
}

// Returns an edge for each bit that differs from the one before.
pub fn Link.edges(self) -> List<Edge> {
  // The edges are in the order of their bits, with at most one each, and rise and fall in turn.
  claim if succeeds {
    every edge in result { 1 <= edge.bit < @bits }
  }

  claim if succeeds {
    every at in 1..result.size {
      result[at - 1].bit < result[at].bit and result[at - 1].is_rising != result[at].is_rising
    }
  }

  // With no jitter, no edge is further from its ideal time than the wander that was asked for.
  claim if succeeds and @jitter == 0 {
    every edge in result { edge.shift(self).abs() <= @wander }
  }

  changes(@seed, @bits).map(change => Edge {
    bit: change.bit,
    time: i128(change.bit) * @unit_interval + @shift_at(change.bit, change.deviation),
    is_rising: change.is_rising,
  })
}

// Returns the sum of a bit's jitter and wander, to the nearest femtosecond. `deviation` is the
// jitter, in standard deviations.
//
// It rounds in two steps. A float has only about 16 digits, so if the two were added as floats, a
// huge jitter would swallow a small wander, or the other way round. So the jitter is rounded first,
// and its whole femtoseconds are added as an Int. The fraction that's left is rounded with the
// wander, since two that were rounded apart could add up to a femtosecond more or less than the
// nearest.
fn Link.shift_at(self, bit: Int, deviation: F64) -> Int {
  claim if @jitter == 0 and succeeds { result.abs() <= @wander }
  claim if @jitter == 0 and succeeds { result == @shift_without_jitter(bit) }

  jitter = F64(@jitter) * deviation
  whole_jitter = jitter.round().to_int() else fail MovedTooFar {}
  fraction = jitter - jitter.round()

  prove if @jitter == 0 { whole_jitter == 0 }
  prove if @jitter == 0 { fraction == 0.0 }
  proof either_zero_will_do(@unrounded_wander(bit), fraction, @wander)

  whole_jitter.checked_add(@round_wander_plus(bit, fraction)) else fail MovedTooFar {}
}

// Returns how far a bit's edge would be from its ideal time if the link had no jitter.
pub fn Link.shift_without_jitter(self, bit: Int) -> Int { @round_wander_plus(bit, 0.0) }

// Adds what's left of the jitter, at most half a femtosecond, to a bit's wander, and rounds the
// sum. That's capped at the wander that was asked for, since a float may round up one over 2^53 fs.
fn Link.round_wander_plus(self, bit: Int, jitter_fraction: F64) -> Int {
  (@unrounded_wander(bit) + jitter_fraction).round().to_int_clamped(-@wander, @wander)
}

// The line through the noise that the wander follows. It misses the origin, where the noise is zero
// for every seed.
const noise_row = 0.37

fn Link.unrounded_wander(self, bit: Int) -> F64 {
  noise = perlin.Noise { grid_spacing: 1.0, seed: @seed }
  F64(@wander) * noise.sample(F64(bit) / F64(@wander_period), noise_row)
}

// The rest of this file is proofs, which never run.

// Whatever the jitter, no edge is further than asked from where it would be with no wander.
pub proof fn wander_stays_in_range(link: Link) {
  claim if link.edges() returns moved and Link { ..link, wander: 0 }.edges() returns still {
    moved.size == still.size
      and every at in 0..moved.size { (moved[at].time - still[at].time).abs() <= link.wander }
  }
}

// Links that share a seed and a number of bits send the same bits.
pub proof fn noise_leaves_the_bits_alone(a: Link, b: Link) {
  require a.seed == b.seed, a.bits == b.bits

  claim if a.edges() returns first and b.edges() returns second {
    first.size == second.size and every at in 0..first.size {
      first[at].bit == second[at].bit and first[at].is_rising == second[at].is_rising
    }
  }
}

// `shift_without_jitter` gives the shift that each edge really has when the jitter is 0.
pub proof fn shift_without_jitter_is_real(link: Link) {
  claim if link.edges() returns edges and Link { ..link, jitter: 0 }.edges() returns calm {
    edges.size == calm.size
      and every at, edge in calm { edge.shift(link) == link.shift_without_jitter(edges[at].bit) }
  }
}

// A float has two zeros, and adding either gives the same whole number.
proof fn either_zero_will_do(value: F64, zero: F64, limit: Length) {
  claim if zero == 0.0 {
    (value + zero).round().to_int_clamped(-limit, limit)
      == (value + 0.0).round().to_int_clamped(-limit, limit)
  }

  if zero == 0.0 and value.is_nan() {
    prove (value + zero).round().is_nan() and (value + 0.0).round().is_nan()
  } else if zero == 0.0 {
    prove value + zero == value + 0.0
    prove (value + zero).round() == (value + 0.0).round()
  }
}
