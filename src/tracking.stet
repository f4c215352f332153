// Recovers a clock from the data, as a receiver does, so that it follows slow wander. The clock's
// offset is how late it is, in femtoseconds. One that's outrun can drift further than an Int holds.
import ./columns { Column, column_count, columns_of }
import ./range { Range, range_of }
import ./signal { Edge, Link }
import ./timing { Mask }

// In edges.
pub type TimeConstant = Int where it >= 1, "has to be at least 1"

// What the clock did over a run.
pub data Tracking {
  time_constant: TimeConstant,
  offsets: Range,
  shifts_left: Range,     // each edge's shift less its offset
  columns: List<Column>,  // those that have an edge, in order
}

// Returns the edges at their tracked times, and what the clock did. The edges are moved in place,
// so that the longest run needs no more memory than it does with a fixed clock.
pub fn track(
  take edges: List<Edge>,
  link: Link,
  mask: Mask,
  time_constant: TimeConstant,
) -> (List<Edge>, Tracking) {
  spec given = old edges
  spec start = starting_offset(link, given, time_constant)

  // The wander's noise isn't proved never to panic, so other proofs have to be told this.
  claim starting_offset(link, given, time_constant) returns _

  // Only an edge's time changes, and by the offset that the edges before it left.
  claim result.0.size == given.size
  claim every at, edge in result.0 {
    edge.bit == given[at].bit
      and edge.is_rising == given[at].is_rising
      and edge.time == given[at].time - offset_after(given[..at], mask, start, time_constant)
  }

  // The ranges hold every edge's values, and each end is some edge's.
  claim every at, edge in result.0 {
    result.1.offsets.holds(given[at].time - edge.time)
      and result.1.shifts_left.holds(edge.shift(link))
  }

  claim if given.is_empty() {
    result.1.offsets == Range { least: 0, greatest: 0 } and result.1.shifts_left == result.1.offsets
  } else {
    every end in [result.1.offsets.least, result.1.offsets.greatest] {
      any at, edge in result.0 { end == given[at].time - edge.time }
    }
      and every end in [result.1.shifts_left.least, result.1.shifts_left.greatest] {
        any edge in result.0 { end == edge.shift(link) }
      }
  }

  // Each edge is in its column's ranges, with the shift that it had before it was tracked.
  claim every at, edge in given {
    any column in result.1.columns {
      column.number == edge.bit * column_count / link.bits
        and column.shifts.holds(edge.shift(link))
        and column.offsets.holds(edge.time - result.0[at].time)
    }
  }

  claim result.1.time_constant == time_constant

  offsets = clock_offsets(edges, mask, starting_offset(link, edges, time_constant), time_constant)
  columns = columns_of(edges, offsets, link)
  for at, offset in offsets { edges[at].time -= offset }
  tracking = Tracking {
    time_constant,
    offsets: range_of(offsets, offset => offset),
    shifts_left: range_of(edges, edge => edge.measure_shift(link)),
    columns,
  }

  // These only make the proof quicker.
  prove every offset in offsets { tracking.offsets.holds(offset) }
  prove every edge in edges { tracking.shifts_left.holds(edge.shift(link)) }

  (edges, tracking)
}

// Returns the offset that each edge is judged by.
fn clock_offsets(edges: [Edge], mask: Mask, start: Int, time_constant: TimeConstant) -> List<i128> {
  claim result.size == edges.size

  // An edge's offset follows from the edges before it, so it has no say in how it's judged.
  claim every at, offset in result {
    offset == offset_after(edges[..at], mask, start, time_constant)
  }

  var offsets = List<i128>(), error_sum = i128(0)
  for at, edge in edges {
    invariant error_sum == sum_of_errors(edges[..at], mask, start, time_constant)

    offset = start + error_sum / time_constant
    offsets.push(offset)
    error_sum += phase_error(edge.time - offset, mask)
  }

  offsets
}

// Returns how late an edge looks to a receiver, which can't tell which bit it belongs to.
fn phase_error(tracked_time: i128, mask: Mask) -> Int {
  claim result == error_at(tracked_time, mask)

  position = timing.fold(tracked_time, mask.unit_interval)
  if position == mask.clock() { return 0 }
  if position < mask.clock() { position } else { position - mask.unit_interval }
}

// Estimates where a clock that was already running would be. It follows only the wander that's
// slower than its time constant, so that's the mean of the wander over so many edges.
fn starting_offset(link: Link, edges: [Edge], time_constant: TimeConstant) -> Int {
  first = edges.first_items(time_constant)
  if first.is_empty() { return 0 }
  Int(first.sum(edge => i128(link.shift_without_jitter(edge.bit))) / first.size)
}

// The rest of this file never runs. It gives the clock's rules, and proves what follows from them.

// An edge's error, in the words of the rule.
pub spec fn error_at(tracked_time: Int, mask: Mask) -> Int {
  position = tracked_time.floor_mod(mask.unit_interval)
  clock = mask.unit_interval / 2
  if position < clock {
    position
  } else if position > clock {
    position - mask.unit_interval
  } else {
    0
  }
}

// The sum of these edges' errors, each at the offset that the ones before it left.
pub spec fn sum_of_errors(
  edges: [Edge],
  mask: Mask,
  start: Int,
  time_constant: TimeConstant,
) -> Int {
  last = edges.last() else return 0
  earlier = sum_of_errors(edges[..edges.size - 1], mask, start, time_constant)
  earlier + error_at(last.time - (start + earlier / time_constant), mask)
}

pub spec fn offset_after(
  edges: [Edge],
  mask: Mask,
  start: Int,
  time_constant: TimeConstant,
) -> Int {
  start + sum_of_errors(edges, mask, start, time_constant) / time_constant
}

// An edge moves the clock only the way that its error points, and by at most that error's size over
// the time constant, rounded up. The last of these edges is the one that moves it.
pub proof fn an_edge_moves_the_clock_gently(
  edges: [Edge],
  mask: Mask,
  start: Int,
  time_constant: TimeConstant,
) {
  require edges.size > 0

  spec judged_by = offset_after(edges[..edges.size - 1], mask, start, time_constant)
  spec error = error_at(edges[edges.size - 1].time - judged_by, mask)
  spec step = offset_after(edges, mask, start, time_constant) - judged_by
  claim if error > 0 { step >= 0 } else if error < 0 { step <= 0 } else { step == 0 }
  claim step.abs() <= error.abs().ceil_div(time_constant)
}

spec fn mean_shift(edges: [Edge], link: Link) -> Int {
  if edges.size == 0 { return 0 }
  edges.sum(edge => edge.shift(link)) / edges.size
}

// The first edge is judged by the clock's start. Whatever the jitter, that's the mean of the shifts
// that the first N edges would have with none, rounded toward zero.
pub proof fn the_clock_starts_at_the_mean(link: Link, mask: Mask, time_constant: TimeConstant) {
  claim if link.edges() returns edges
      and edges.size > 0
      and Link { ..link, jitter: 0 }.edges() returns calm
      and track(edges, link, mask, time_constant) returns (tracked, _) {
    edges[0].time - tracked[0].time == mean_shift(calm[..min(time_constant, calm.size)], link)
  }

  signal.shift_without_jitter_is_real(link)
  if link.edges() returns edges and Link { ..link, jitter: 0 }.edges() returns calm {
    spec count = min(time_constant, calm.size)
    shifts_add_up(edges[..count], calm[..count], link)
  }
}

// `calm` is the same edges with no jitter.
proof fn shifts_add_up(edges: [Edge], calm: [Edge], link: Link) {
  require edges.size == calm.size
  require every at, edge in calm {
    link.shift_without_jitter(edges[at].bit) returns _
      and link.shift_without_jitter(edges[at].bit) == edge.shift(link)
  }

  claim edges.sum(edge => link.shift_without_jitter(edge.bit)) == calm.sum(edge => edge.shift(link))

  if edges.size > 0 {
    shifts_add_up(edges[..edges.size - 1], calm[..calm.size - 1], link)
  }
}
