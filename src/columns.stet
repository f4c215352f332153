// Sums up a tracked run for the second plot, so that the plot's size doesn't grow with the bits.
import ./range { Range }
import ./signal { Edge, Link }

// A run's bits are shared out evenly among this many columns, however many there are.
pub const column_count = 800

// The edges of one column. Their shifts are from their ideal times, and not from the clock.
pub data Column { number: Int, shifts: Range, offsets: Range }

// Returns the columns that have an edge, in order. The edges are at their times before tracking.
pub fn columns_of(edges: [Edge], offsets: [i128], link: Link) -> List<Column> {
  // No outlier is lost.
  claim every at, edge in edges {
    any column in result {
      column.number == edge.bit * column_count / link.bits
        and column.shifts.holds(edge.shift(link))
        and column.offsets.holds(offsets[at])
    }
  }

  var columns = List<Column>()
  for at, edge in edges {
    number = edge.bit * column_count / link.bits
    shift = edge.measure_shift(link)
    if edit columns.last() is some(last) and last.number == number {
      last.shifts = last.shifts.including(shift)
      last.offsets = last.offsets.including(offsets[at])
    } else {
      columns.push(Column { number, shifts: Range.only(shift), offsets: Range.only(offsets[at]) })
    }
  }

  columns
}
