// Recovers a clock from the data, as a receiver does, so that it follows slow wander. The clock's
// offset is how late it is, in femtoseconds. One that's outrun can drift further than an Int holds.
import ./signal { Edge, Link }
import ./timing { Mask }

// In edges.
pub type TimeConstant = Int where it >= 1, "has to be at least 1"

// The values from one to another, including both.
pub data Range { least: i128, greatest: i128 }

// What the clock did over a run.
pub data Tracking {
  time_constant: TimeConstant,
  offsets: Range,
  shifts_left: Range,  // each edge's shift less its offset
}

// Returns the edges at their tracked times, and what the clock did.
pub fn track(
  edges: [Edge],
  link: Link,
  mask: Mask,
  time_constant: TimeConstant,
) -> (List<Edge>, Tracking) {
  offsets = clock_offsets(edges, mask, starting_offset(link, edges), time_constant)
  tracked =
    List.filled_by(edges.size, at => Edge { ..edges[at], time: edges[at].time - offsets[at] })
  tracking = Tracking {
    time_constant,
    offsets: range_of(offsets, offset => offset),
    shifts_left: range_of(tracked, edge => shift_of(edge, mask)),
  }

  (tracked, tracking)
}

fn shift_of(edge: Edge, mask: Mask) -> i128 { edge.time - i128(edge.bit) * mask.unit_interval }

// Both ends are 0 if there are no items.
fn range_of<T>(items: [T], value_of: fn(T) -> i128) -> Range {
  first = items.first() else return Range { least: 0, greatest: 0 }
  var range = Range.only(value_of(first))
  for item in items { range = range.including(value_of(item)) }
  range
}

fn Range.only(value: i128) -> Range { Range { least: value, greatest: value } }

fn Range.including(self, value: i128) -> Range {
  Range { least: min(@least, value), greatest: max(@greatest, value) }
}

// Returns how late an edge looks to a receiver, which can't tell which bit it belongs to.
fn phase_error(tracked_time: i128, mask: Mask) -> Int {
  position = timing.fold(tracked_time, mask.unit_interval)
  if position == mask.clock() { return 0 }
  if position < mask.clock() { position } else { position - mask.unit_interval }
}

// The clock starts locked to the wander.
fn starting_offset(link: Link, edges: [Edge]) -> Int {
  first = edges.first() else return 0
  link.shift_without_jitter(first.bit)
}

// Returns the offset that each edge is judged by.
fn clock_offsets(edges: [Edge], mask: Mask, start: Int, time_constant: TimeConstant) -> List<i128> {
  var offsets = List<i128>(), error_sum = i128(0)
  for edge in edges {
    offset = start + error_sum / time_constant
    offsets.push(offset)
    error_sum += phase_error(edge.time - offset, mask)
  }

  offsets
}
