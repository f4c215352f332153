// Generates the data edges of a link that sends random bits.
import random
import extra/perlin
import ./timing { Length, UnitInterval }

pub type BitCount = Int where it >= 1, "has to be at least 1"

// Times are in femtoseconds.
pub data Link {
  unit_interval: UnitInterval,
  bits: BitCount,
  jitter: Length,           // the standard deviation of the random jitter
  wander: Length,           // the furthest that wander can move an edge, early or late
  wander_period: BitCount,  // about how many bits pass from one peak of the wander to the next
  seed: u64,
}

// The change of level that begins a bit. Bits count from 0, which begins at time 0.
pub data Edge { bit: Int, time: i128, is_rising: Bool }

// Jitter or wander moved an edge by more femtoseconds than an Int holds, which is over two hours.
pub data MovedTooFar {}

// Returns an edge for each bit that differs from the one before, in the order of the bits.
pub fn Link.edges(self) -> List<Edge> {
  // Nothing but the seed decides what's drawn from these. So a user who changes one setting sees
  // the effect of that setting alone.
  var levels = random.stream(@seed, 0), jitters = random.stream(@seed, 1)

  var edges = List<Edge>(), was_high = levels.chance(0.5)
  for bit in 1..@bits {
    is_high = levels.chance(0.5)
    if is_high == was_high { continue }
    was_high = is_high

    shift = @shift_at(bit, jitters.normal())
    edges.push(Edge { bit, time: i128(bit) * @unit_interval + shift, is_rising: is_high })
  }

  edges
}

// Returns the sum of a bit's jitter and wander, to the nearest femtosecond. `deviation` is the
// jitter, in standard deviations.
fn Link.shift_at(self, bit: Int, deviation: F64) -> Int {
  jitter = F64(@jitter) * deviation
  whole_jitter = jitter.round().to_int() else fail MovedTooFar {}

  // Only the jitter's fraction is added as a float, or a huge shift would round a small one. The
  // limit is for a wander over 2^53 fs, which a float may round up.
  fraction = jitter - jitter.round()
  whole_wander = (@wander_at(bit) + fraction).round().to_int_clamped(-@wander, @wander)
  whole_jitter.checked_add(whole_wander) else fail MovedTooFar {}
}

// The line through the noise that the wander follows. It misses the origin, where the noise is zero
// for every seed.
const noise_row = 0.37

fn Link.wander_at(self, bit: Int) -> F64 {
  noise = perlin.Noise { grid_spacing: 1.0, seed: @seed }
  F64(@wander) * noise.sample(F64(bit) / F64(@wander_period), noise_row)
}
