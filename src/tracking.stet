// Recovers a clock from the data, as a receiver does, so that it follows slow wander. The clock's
// offset is how late it is, in femtoseconds. One that's outrun can drift further than an Int holds.
import ./signal { Edge, Link }
import ./timing { Mask }

// In edges.
pub type TimeConstant = Int where it >= 1, "has to be at least 1"

// The values from one to another, including both.
pub data Range { least: i128, greatest: i128 }

// A run's bits are shared out evenly among this many columns, however many there are.
pub const column_count = 800

// The edges of one column. Their shifts are from their ideal times, and not from the clock.
pub data Column { number: Int, shifts: Range, offsets: Range }

// What the clock did over a run.
pub data Tracking {
  time_constant: TimeConstant,
  offsets: Range,
  shifts_left: Range,     // each edge's shift less its offset
  columns: List<Column>,  // those that have an edge, in order
}

// Returns the edges at their tracked times, and what the clock did. The edges are moved in place,
// so that the longest run needs no more memory than it does with a fixed clock.
pub fn track(
  take edges: List<Edge>,
  link: Link,
  mask: Mask,
  time_constant: TimeConstant,
) -> (List<Edge>, Tracking) {
  offsets = clock_offsets(edges, mask, starting_offset(link, edges), time_constant)
  columns = columns_of(edges, offsets, link)
  for at, offset in offsets { edges[at].time -= offset }
  tracking = Tracking {
    time_constant,
    offsets: range_of(offsets, offset => offset),
    shifts_left: range_of(edges, edge => shift_of(edge, link)),
    columns,
  }

  (edges, tracking)
}

fn columns_of(edges: [Edge], offsets: [i128], link: Link) -> List<Column> {
  var columns = List<Column>()
  for at, edge in edges {
    number = edge.bit * column_count / link.bits
    shift = shift_of(edge, link)
    if edit columns.last() is some(last) and last.number == number {
      last.shifts = last.shifts.including(shift)
      last.offsets = last.offsets.including(offsets[at])
    } else {
      columns.push(Column { number, shifts: Range.only(shift), offsets: Range.only(offsets[at]) })
    }
  }

  columns
}

fn shift_of(edge: Edge, link: Link) -> i128 { edge.time - i128(edge.bit) * link.unit_interval }

// Both ends are 0 if there are no items.
fn range_of<T>(items: [T], value_of: fn(T) -> i128) -> Range {
  first = items.first() else return Range { least: 0, greatest: 0 }
  var range = Range.only(value_of(first))
  for item in items { range = range.including(value_of(item)) }
  range
}

fn Range.only(value: i128) -> Range { Range { least: value, greatest: value } }

fn Range.including(self, value: i128) -> Range {
  Range { least: min(@least, value), greatest: max(@greatest, value) }
}

// Returns how late an edge looks to a receiver, which can't tell which bit it belongs to.
fn phase_error(tracked_time: i128, mask: Mask) -> Int {
  position = timing.fold(tracked_time, mask.unit_interval)
  if position == mask.clock() { return 0 }
  if position < mask.clock() { position } else { position - mask.unit_interval }
}

// The clock starts locked to the wander.
fn starting_offset(link: Link, edges: [Edge]) -> Int {
  first = edges.first() else return 0
  link.shift_without_jitter(first.bit)
}

// Returns the offset that each edge is judged by.
fn clock_offsets(edges: [Edge], mask: Mask, start: Int, time_constant: TimeConstant) -> List<i128> {
  var offsets = List<i128>(), error_sum = i128(0)
  for edge in edges {
    offset = start + error_sum / time_constant
    offsets.push(offset)
    error_sum += phase_error(edge.time - offset, mask)
  }

  offsets
}
