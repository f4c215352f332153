// Works out what a run should print and draw, slowly, from the words of the rules. It takes the
// signal's edges from the program, and has to share nothing else with the code that it checks.
import ./read_back { Curve }
import ./signal { Edge, Link }

// With so few femtoseconds, edges often land on a boundary, and windows often wrap or overlap.
pub type Few = Int where 0 <= it <= 12

// A run's options.
pub data Run { link: Link, setup: Int, hold: Int, track: Int? = none, thin: Int? = none }

// The report's lines, and what read_back should find in the picture.
pub data Expected {
  report: List<Text>,
  red: List<List<Curve>>,
  blue: List<List<Curve>>,
  ring: Int,
  slip_lines: List<Text>,
  showing_lines: List<Text>,
}

// The run has to have at least two edges.
pub fn predict(run: Run) -> Expected {
  Run { link, setup, hold, track, thin } = run
  unit_interval = link.unit_interval
  offsets = if track is some(time_constant) { slow_offsets(link, time_constant) } else { [] }
  var edges = link.edges()
  for at, offset in offsets { edges[at].time -= offset }

  var red = List<List<Curve>>(), clear = Map<Int, List<Curve>>()
  var least = Int.max_value(), worst = "", worst_bit = 0, ring = 0
  for edge in edges {
    margin = slow_margin(Int(edge.time), unit_interval, setup, hold)
    position = slow_fold(Int(edge.time), unit_interval)
    curves = slow_curves(position, edge.is_rising, unit_interval)
    if margin <= 0 { red.push(curves) } else { clear[edge.bit] = curves }
    if margin < least {
      least = margin
      worst_bit = edge.bit
      ring = position
      side = if margin < 0 { "inside" } else if margin == 0 { "exactly on" } else { "clear of" }
      worst = "{margin} fs, {side} the mask (bit {edge.bit}, folded to {position} fs)"
    }
  }

  slip_lines: List<Text> = if slow_slip_line(link, edges) is some(line) { [line] } else { [] }
  var report: List<Text> = ["Violations: {red.size} of {edges.size} edges", "Worst margin: {worst}"]
  report.extend(slip_lines)
  if track is not none {
    report.push(slow_tracking_line(offsets, edges, unit_interval))
  }

  wanted = slow_sample(edges, thin) + [worst_bit]
  blue = clear.keys().filter(bit => wanted.has(bit)).map(bit => copy clear[bit])
  shown = red.size + blue.size
  var showing_lines = List<Text>()
  if thin is some(target) and shown < edges.size {
    violations = edges.size - clear.size
    colors = ": {red.size} of {violations} red, {blue.size} of {clear.size} blue"
    totals = "Showing {shown} of {edges.size} edges (thin {target})"
    showing_lines.push(if violations > 0 { totals + colors } else { totals })
  }

  Expected { report, red, blue, ring, slip_lines, showing_lines }
}

// Works out a margin from the spec's words, by trying every clock edge that's anywhere near.
fn slow_margin(time: Int, unit_interval: Int, setup: Int, hold: Int) -> Int {
  var least = Int.max_value()
  for cycle in time / unit_interval - 20..=time / unit_interval + 20 {
    clock = cycle * unit_interval + unit_interval / 2
    to_boundary = min((time - (clock - setup)).abs(), (time - (clock + hold)).abs())
    is_inside = clock - setup <= time <= clock + hold
    least = min(least, if is_inside { -to_boundary } else { to_boundary })
  }

  least
}

fn slow_fold(time: Int, unit_interval: Int) -> Int {
  var position = time
  while position < 0 { position += unit_interval }
  while position >= unit_interval { position -= unit_interval }
  position
}

// Works out the Slips line from the rule's words, by ticking the clock once for each bit.
fn slow_slip_line(link: Link, edges: [Edge]) -> Text? {
  var clocks: List<Int> = [link.unit_interval / 2]
  while clocks.size < link.bits { clocks.push(clocks[clocks.size - 1] + link.unit_interval) }

  early = edges.filter(edge => edge.time < clocks[edge.bit - 1])
  late = edges.filter(edge => edge.time > clocks[edge.bit])
  first = try (early + late).map(edge => edge.bit).min()
  count = "{early.size + late.size} of {edges.size} edges"
  "Slips: {count}, {early.size} early and {late.size} late (first at bit {first})"
}

// Works out each edge's offset from the rule's words, by adding up all the earlier errors afresh.
pub fn slow_offsets(link: Link, time_constant: Int) -> List<Int> {
  unit_interval = link.unit_interval
  var total = 0, count = 0
  for edge in Link { ..link, jitter: 0 }.edges() {
    if count == time_constant { break }
    total += Int(edge.time) - edge.bit * unit_interval
    count += 1
  }

  if count == 0 { return [] }
  start = total.sign() * total.abs().floor_div(count)
  var offsets = List<Int>(), errors = List<Int>()
  for edge in link.edges() {
    offset = start + errors.sum().sign() * errors.sum().abs().floor_div(time_constant)
    offsets.push(offset)
    position = slow_fold(Int(edge.time) - offset, unit_interval)
    if position < unit_interval / 2 { errors.push(position) }
    if position > unit_interval / 2 { errors.push(position - unit_interval) }
  }

  offsets
}

fn slow_tracking_line(offsets: [Int], tracked: [Edge], unit_interval: Int) -> Text {
  shifts_left = tracked.map(edge => Int(edge.time) - edge.bit * unit_interval)
  "Tracking: offset {slow_range(offsets)}, leaving shifts of {slow_range(shifts_left)}"
}

fn slow_range(values: [Int]) -> Text { "{values.min() else 0} to {values.max() else 0} fs" }

// An edge repeats in every unit interval, and the plot shows each copy that reaches into it. A
// curve reaches 110/800 of a unit interval to each side.
fn slow_curves(position: Int, is_rising: Bool, unit_interval: Int) -> List<Curve> {
  [position - unit_interval, position, position + unit_interval]
    .filter(crossing => -110 * unit_interval < 800 * crossing < (800 + 110) * unit_interval)
    .map(crossing => Curve { crossing, is_rising })
}

// Returns the bits of the sample's edges, or of all the edges if there aren't too many.
fn slow_sample(edges: [Edge], thin: Int?) -> List<Int> {
  bits = edges.map(edge => edge.bit).sorted()
  target = thin else return bits
  if bits.size <= target { return bits }
  List.filled_by(target, i => {
    number = (i * bits.size).floor_div(target)
    odd_ones = [number, i].count(each_one => each_one % 2 == 1)
    bits[if odd_ones == 1 { number + 1 } else { number }]
  })
}

// Tries each half femtosecond, so that a mask can't be too wide or too narrow between whole ones.
pub fn expect_mask(drawn: read_back.Picture, unit_interval: Int, setup: Int, hold: Int) {
  clock = unit_interval / 2
  expect drawn.clock_lines == [clock]
  expect drawn.mask.all(((from, to)) => 0 <= from <= to <= unit_interval)
  for half in 0..2 * unit_interval {
    var is_in_window = false
    for cycle in -20..=20 {
      tick = cycle * unit_interval + clock
      if 2 * (tick - setup) <= half <= 2 * (tick + hold) { is_in_window = true }
    }

    layers = drawn.mask.count(((from, to)) => 2 * from <= half <= 2 * to)
    expect layers == if is_in_window { 1 } else { 0 }
  }
}

// Up to 16 edges are solid, and four times as many are half as strong.
pub fn expect_faintness(opacity: F64, edge_count: Int) {
  expected = if edge_count <= 16 { 1.0 } else { (16.0 / F64(edge_count)).sqrt() }
  expect (opacity - expected).abs() < 0.0051
}
