// Recovers a clock from the data, as a receiver does, so that it follows slow wander. The clock's
// offset is how late it is, in femtoseconds. One that's outrun can drift further than an Int holds.
import ./signal { Edge, Link }
import ./timing { Mask }

// In edges.
pub type TimeConstant = Int where it >= 1, "has to be at least 1"

// Returns how late an edge looks to a receiver, which can't tell which bit it belongs to.
fn phase_error(tracked_time: i128, mask: Mask) -> Int {
  position = timing.fold(tracked_time, mask.unit_interval)
  if position == mask.clock() { return 0 }
  if position < mask.clock() { position } else { position - mask.unit_interval }
}

// The clock starts locked to the wander.
fn starting_offset(link: Link, edges: [Edge]) -> Int {
  first = edges.first() else return 0
  link.shift_without_jitter(first.bit)
}

// Returns the offset that each edge is judged by.
fn clock_offsets(edges: [Edge], mask: Mask, start: Int, time_constant: TimeConstant) -> List<i128> {
  var offsets = List<i128>(), error_sum = i128(0)
  for edge in edges {
    offset = start + error_sum / time_constant
    offsets.push(offset)
    error_sum += phase_error(edge.time - offset, mask)
  }

  offsets
}
