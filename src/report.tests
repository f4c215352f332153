import ./eye { eye_of }

// The edges are moved by these amounts, and the window runs from 30 to 60 in a unit interval
// of 100.
fn report_of(shifts: [Int]) -> List<Text> { lines(eye_of(shifts)) }

test "with no violations, the worst edge is the nearest on either side" {
  expect report_of([5, 20, -35]) == [
    "Violations: 0 of 3 edges",
    "Worst margin: 5 fs, clear of the mask (bit 3, folded to 65 fs)",
  ]
}

test "edges on the boundaries are counted, and the first wins a tie" {
  expect report_of([29, -40, 30, -39]) == [
    "Violations: 2 of 4 edges",
    "Worst margin: 0 fs, exactly on the mask (bit 2, folded to 60 fs)",
  ]
}

test "the worst violation is the deepest" {
  expect report_of([31, 0, 244, -42]) == [
    "Violations: 3 of 4 edges",
    "Worst margin: -14 fs, inside the mask (bit 3, folded to 44 fs)",
    "Slips: 1 of 4 edges, 0 early and 1 late (first at bit 3)",
  ]
}

test "a signal may have one edge, or none" {
  expect report_of([0])[0] == "Violations: 0 of 1 edge"
  expect report_of([])
    == ["Violations: 0 of 0 edges", "Worst margin: none, since the data never changes"]
}

test "an edge may be a slip, a violation, both or neither" {
  expect report_of([0, 50, 51, -100, -50, 1000]) == [
    "Violations: 3 of 6 edges",
    "Worst margin: -10 fs, inside the mask (bit 2, folded to 50 fs)",
    "Slips: 3 of 6 edges, 1 early and 2 late (first at bit 3)",
  ]
}
