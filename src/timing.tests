// The clock edge is at 50, so the window runs from 30 to 60.
const typical = Mask { unit_interval: 100, setup: 20, hold: 10 }

test "a time folds into one unit interval, even if it's negative or huge" {
  expect [0, 99, 100, 250, -1, -100].map(time => fold(time, 100)) == [0, 99, 0, 50, 99, 0]
  expect fold(i128(Int.max_value()) * 1000 + 7, Int.max_value()) == 7
}

test "an edge exactly on a boundary is a violation, and one a femtosecond outside isn't" {
  start = i128(100 * each(-3, 0, 7))
  expect not typical.is_violated_at(start + 29)
  expect typical.is_violated_at(start + 30)
  expect typical.is_violated_at(start + 60)
  expect not typical.is_violated_at(start + 61)
}

test "the margin is the distance to the nearest boundary, and negative inside the window" {
  expect [0, 29, 30, 33, 45, 58, 60, 70, 99].map(time => typical.margin(time))
    == [30, 1, 0, -3, -15, -2, 0, 10, 31]
}

test "a window that ends with the unit interval covers the start of the next" {
  mask = Mask { unit_interval: 100, setup: 0, hold: 50 }
  expect mask.is_violated_at(0)
  expect not mask.is_violated_at(1)
}

test "an empty window still covers the clock edge" {
  mask = Mask { unit_interval: 7, setup: 0, hold: 0 }
  expect [2, 3, 4].map(time => mask.is_violated_at(time)) == [false, true, false]
}

test "the largest windows don't overflow" {
  most = Int.max_value()
  expect Mask { unit_interval: 1, setup: most, hold: most }.margin(0) == -most
  expect Mask { unit_interval: most, setup: 0, hold: 0 }.margin(0) == most / 2
}

test "the mask wraps around the unit interval, or fills it" {
  expect typical.spans() == [Span { from: 30, to: 60 }]
  expect Mask { ..typical, setup: 60 }.spans()
    == [Span { from: 0, to: 60 }, Span { from: 90, to: 100 }]
  expect Mask { ..typical, hold: 50 }.spans()
    == [Span { from: 0, to: 0 }, Span { from: 30, to: 100 }]
  expect Mask { ..typical, setup: 90 }.spans() == [Span { from: 0, to: 100 }]
}

test "an edge slips once it's past one of its own clock edges, whatever the windows" {
  mask = Mask { ..typical, setup: each(0, 20, 500), hold: each(0, 10, 500) }
  expect [250, 300, 350].all(time => mask.slip(3, time) is none)
  expect [249, 200, 0, -700].all(time => mask.slip(3, time) == :early)
  expect [351, 400, 1300].all(time => mask.slip(3, time) == :late)
}

test "in an odd unit interval, both of an edge's clock edges are rounded down" {
  odd = Mask { unit_interval: 9, setup: 1, hold: 1 }
  expect odd.slip(1, 3) == :early and odd.slip(1, 4) is none
  expect odd.slip(1, 13) is none and odd.slip(1, 14) == :late

  shortest = Mask { unit_interval: 1, setup: 0, hold: 0 }
  expect shortest.slip(5, 3) == :early and shortest.slip(5, 4) is none
  expect shortest.slip(5, 5) is none and shortest.slip(5, 6) == :late
}

test "a slip of one femtosecond is found at the last bit of the longest unit interval" {
  most = Int.max_value()
  mask = Mask { unit_interval: most, setup: 0, hold: 0 }
  sampled_at = i128(most) * 99_999_999 + most / 2
  expect mask.slip(99_999_999, sampled_at) is none
  expect mask.slip(99_999_999, sampled_at + 1) == :late
  expect mask.slip(99_999_999, sampled_at - most) is none
  expect mask.slip(99_999_999, sampled_at - most - 1) == :early
}
