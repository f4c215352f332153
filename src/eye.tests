// The window runs from 30 to 60.
const typical = Mask { unit_interval: 100, setup: 20, hold: 10 }

// Makes an eye in which bits 1, 2, 3 and so on have edges that are moved by these amounts.
pub fn eye_of(shifts: [Int], thin: Target? = none) -> Eye {
  edges = List.filled_by(shifts.size, at => {
    Edge { bit: at + 1, time: i128(100 * (at + 1) + shifts[at]), is_rising: at % 2 == 0 }
  })

  Eye(typical, edges, thin: thin)
}

test "the lowest bit wins a tie, even if its edge is later in time and in the list" {
  position = each(10, 30, 40)
  edges = [
    Edge { bit: 2, time: i128(100 + position), is_rising: false },
    Edge { bit: 1, time: i128(200 + position), is_rising: true },
    Edge { bit: 3, time: i128(300 + position), is_rising: true },
  ]
  expect Eye(typical, edges).worst()?.bit == 1
}

test "the first slip has the lowest bit, even if its edge is later in time and in the list" {
  edges = [
    Edge { bit: 3, time: 100, is_rising: true },
    Edge { bit: 2, time: i128(each(900, 940)), is_rising: false },
    Edge { bit: 4, time: 500, is_rising: false },
    Edge { bit: 1, time: 100, is_rising: true },
  ]
  expect Eye(typical, edges).slips == Slips { early: 1, late: 2, first_bit: 2 }
}

// Returns the bits of the clear edges that are drawn, if any were left out.
fn bits_kept(shifts: [Int], target: Target) -> List<Int>? {
  thinned = try eye_of(shifts, target).thinned
  thinned.drawn_clear.map(edge => edge.bit)
}

test "thinning keeps the sample and the worst edge, once each and in order" {
  expect bits_kept([0, 0, 0, 0, 9, 0, 0, 0, 0, 0], 4) == [1, 4, 5, 7, 8]
  expect bits_kept([0, 0, 0, 9, 0, 0, 0, 0, 0, 0], 4) == [1, 4, 7, 8]
}

test "of the edges that tie for the worst, thinning keeps just the one that's reported" {
  expect bits_kept([0, 9, 9, -19], 1) == [1, 2]
}

test "violating edges are numbered with the rest, and a slip isn't kept for being one" {
  expect bits_kept([40, 40, 0, 0, 100, 0, 40, 0, 0, 0], 4) == [4, 8]
  expect bits_kept([40, 0], 1) == []
}

test "an eye isn't thinned if no edge can be left out" {
  expect bits_kept([0, 0, 0], each(3, 4, Int.max_value())) is none
  expect bits_kept([], 1) is none
  expect bits_kept([0, 0, 9], 2) is none
  expect bits_kept([0, 40, 40, 40], 1) is none
}

// The edges tie, so the worst is the first, which is in the sample anyway.
test "however it's thinned, a clear eye has N edges, which rise and fall in turn" {
  edge_count = each(2..=60)
  for target in 1..edge_count {
    thinned = eye_of(List.filled(edge_count, 0), target)
    expect thinned.drawn_clear().map(edge => edge.is_rising)
      == List.filled_by(target, i => i % 2 == 0)
  }
}
