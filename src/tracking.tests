// The clock edge is at 50.
const typical = Mask { unit_interval: 100, setup: 20, hold: 10 }

// Makes edges for bits 1, 2, 3 and so on, which are moved by these amounts.
fn edges_of(shifts: [Int], unit_interval: Int = 100) -> List<Edge> {
  List.filled_by(shifts.size, at => {
    Edge { bit: at + 1, time: i128(unit_interval) * (at + 1) + shifts[at], is_rising: at % 2 == 0 }
  })
}

test "an error points to the nearest boundary between bits, and is 0 on the clock edge" {
  start = i128(100 * each(-3, 0, 7))
  expect [0, 1, 49, 50, 51, 99].map(position => phase_error(start + position, typical))
    == [0, 1, 49, 0, -49, -1]
}

test "in an odd unit interval, the error turns at the clock edge, which is rounded down" {
  expect [3, 4, 5].map(time => phase_error(time, Mask { ..typical, unit_interval: 9 }))
    == [3, 0, -4]
  expect phase_error(5, Mask { ..typical, unit_interval: 1 }) == 0
}

test "the clock starts at the first N edges' mean wander, whatever their jitter" (seed: u64) {
  wander = each(900, 1 << 62)
  link = Link { unit_interval: 100, bits: 200, jitter: 0, wander, wander_period: 500, seed }
  jittered = Link { ..link, jitter: 500 }
  expect jittered.edges() != link.edges()

  time_constant = each(1, 2, 20, Int.max_value())
  shifts = link.edges().first_items(time_constant).map(edge => edge.time - 100 * edge.bit)
  expect starting_offset(jittered, jittered.edges(), time_constant) == shifts.sum() / shifts.size
}

// The wander is far too fast to follow, and leaves 5000 fs of margin. So a receiver that was
// already running would be near its middle, and would pass.
test "no seed's start fails a link whose fast wander is clear of the mask" {
  mask = Mask { unit_interval: 100_000, setup: 25_000, hold: 20_000 }
  link = Link {
    unit_interval: 100_000,
    bits: 2000,
    jitter: 0,
    wander: 20_000,
    wander_period: each(5, 20),
    seed: u64(each(0..100)),
  }

  (tracked, _) = track(link.edges(), link, mask, each(400, 5000))
  expect tracked.count(edge => mask.is_violated_at(edge.time)) == 0
}

test "the clock closes on a step, and an edge only moves it for later ones" {
  expect clock_offsets(edges_of([40, 40, 40, 40, 40]), typical, 8, 2) == [8, 24, 32, 36, 38]
  expect clock_offsets(edges_of([7, -20, 3, 0]), typical, 0, 1) == [0, 7, -20, 3]
  expect clock_offsets([], typical, 8, 2).is_empty()
}

test "small errors add up, and only their quotient is rounded toward zero" {
  expect clock_offsets(edges_of([11, 11, 11, 11]), typical, 10, 3) == [10, 10, 10, 11]
  expect clock_offsets(edges_of([9, 9, 9, 9]), typical, 10, 3) == [10, 10, 10, 9]
}

test "a clock that's outrun locks onto the neighboring bit" {
  expect clock_offsets(edges_of([60, 60, 60]), typical, 0, 1) == [0, -40, -40]
}

test "the clock can drift further than an Int holds" {
  most = Int.max_value()
  step = most / 3
  mask = Mask { ..typical, unit_interval: 3 * step }
  edges = edges_of([step, -step, 0, step, -step, 0], 3 * step)
  expect clock_offsets(edges, mask, 0, 1) == List.filled_by(6, at => i128(step) * at)
}

fn range(least: Int, greatest: Int) -> Range { Range { least, greatest } }

test "a column holds the whole range of its edges, and one with no edge is left out" {
  // There are four bits to a column.
  link = Link { unit_interval: 100, bits: 3200, jitter: 0, wander: 0, wander_period: 1, seed: 0 }
  last = Edge { bit: 3199, time: 319_905, is_rising: true }
  (_, tracking) = track(edges_of([10, -220, 25, 2]) + [last], link, typical, 1)
  expect tracking.columns == [
    Column { number: 0, shifts: range(-220, 25), offsets: range(-20, 10) },
    Column { number: 1, shifts: range(2, 2), offsets: range(25, 25) },
    Column { number: 799, shifts: range(5, 5), offsets: range(2, 2) },
  ]
}
