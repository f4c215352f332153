// The clock edge is at 50, so the window runs from 30 to 60.
const typical = Mask { unit_interval: 100, setup: 20, hold: 10 }

test "a time folds into one unit interval, even if it's negative or huge" {
  expect [0, 99, 100, 250, -1, -100].map(time => fold(time, 100)) == [0, 99, 0, 50, 99, 0]
  expect fold(i128(Int.max_value()) * 1000 + 7, Int.max_value()) == 7
}

test "an edge exactly on a boundary is a violation, and one a femtosecond outside isn't" {
  start = i128(100 * each(-3, 0, 7))
  expect not typical.is_violated_at(start + 29)
  expect typical.is_violated_at(start + 30)
  expect typical.is_violated_at(start + 60)
  expect not typical.is_violated_at(start + 61)
}

test "the margin is the distance to the nearest boundary, and negative inside the window" {
  expect [0, 29, 30, 33, 45, 58, 60, 70, 99].map(time => typical.margin(time))
    == [30, 1, 0, -3, -15, -2, 0, 10, 31]
}

test "a window that ends with the unit interval covers the start of the next" {
  mask = Mask { unit_interval: 100, setup: 0, hold: 50 }
  expect mask.is_violated_at(0)
  expect not mask.is_violated_at(1)
}

test "an empty window still covers the clock edge" {
  mask = Mask { unit_interval: 7, setup: 0, hold: 0 }
  expect [2, 3, 4].map(time => mask.is_violated_at(time)) == [false, true, false]
}

test "the largest windows don't overflow" {
  most = Int.max_value()
  expect Mask { unit_interval: 1, setup: most, hold: most }.margin(0) == -most
  expect Mask { unit_interval: most, setup: 0, hold: 0 }.margin(0) == most / 2
}

test "the mask wraps around the unit interval, or fills it" {
  expect typical.spans() == [Span { from: 30, to: 60 }]
  expect Mask { ..typical, setup: 60 }.spans()
    == [Span { from: 0, to: 60 }, Span { from: 90, to: 100 }]
  expect Mask { ..typical, hold: 50 }.spans()
    == [Span { from: 0, to: 0 }, Span { from: 30, to: 100 }]
  expect Mask { ..typical, setup: 90 }.spans() == [Span { from: 0, to: 100 }]
}
