import ./read_back
import ./slow_model { Few, expect_mask, slow_offsets }

// One femtosecond is 8 pixels, and the window runs from 30 to 60.
const typical = Mask { unit_interval: 100, setup: 20, hold: 10 }

fn svg_of(measured: Eye, link: Link) -> Text {
  pieces(measured, link).join("").into_text() else panic("it's text")
}

test "an edge is centered on its folded position" {
  expect edge_path(Edge { bit: 3, time: 330, is_rising: true }, typical)
    == "M130.00 360c110 0 110 -320 220 -320"
  expect edge_path(Edge { bit: 3, time: 260, is_rising: false }, typical)
    == "M370.00 40c110 0 110 320 220 320"
}

test "an edge near one side comes back in at the other" {
  expect edge_path(Edge { bit: 1, time: 100, is_rising: false }, typical)
    == "M-110.00 40c110 0 110 320 220 320M690.00 40c110 0 110 320 220 320"
  expect edge_path(Edge { bit: 1, time: 99, is_rising: false }, typical)
    == "M682.00 40c110 0 110 320 220 320M-118.00 40c110 0 110 320 220 320"
}

test "the mask and the clock edge are drawn to the same scale" {
  overlay = mask_overlay(typical)
  expect overlay.text().contains(`points="240.00,-1 480.00,-1 480.00,401 240.00,401"`)
  expect overlay.text().contains(`x1="400.00" x2="400.00"`)
}

test "a mask that wraps is drawn at both sides" {
  overlay = mask_overlay(Mask { ..typical, setup: 60 })
  expect overlay.text().count("<polygon") == 2
  expect overlay.text().contains(`points="0.00,-1 480.00,-1 480.00,401 0.00,401"`)
  expect overlay.text().contains(`points="720.00,-1 800.00,-1 800.00,401 720.00,401"`)
}

test "every small mask is drawn over its windows, whether it wraps, fills the plot or has no width" {
  unit_interval = each(1..=8)
  for setup in 0..=9 {
    for hold in 0..=9 {
      link = Link { unit_interval, bits: 1, jitter: 0, wander: 0, wander_period: 1, seed: 0 }
      svg = svg_of(Eye(Mask { unit_interval, setup, hold }, []), link)
      drawn = read_back.picture(svg, unit_interval)
      expect_mask(drawn, unit_interval, setup, hold)
      expect drawn.rings.is_empty()
    }
  }
}

test "the ring is around the worst edge, if there is one" {
  edges = [
    Edge { bit: 1, time: 110, is_rising: true },
    Edge { bit: 2, time: 225, is_rising: false },
  ]
  expect worst_ring(Eye(typical, edges)).text().contains(`cx="200.00" cy="200"`)
  expect worst_ring(Eye(typical, [])).text() == ""
}

test "each optional line moves what's under it, unless room was left for it" {
  // Each case has the Tracking line's baseline, the eye's top and the picture's height.
  (jitter, time_constant, thin, places): (Int, Int?, Int?, (Int?, Int, Int)) = each(
    (0, none, none, (none, 120, 660)),
    (30, none, none, (none, 120, 660)),
    (0, none, 1, (none, 120, 678)),
    (30, none, 1, (none, 120, 678)),
    (0, 8, none, (91, 144, 1070)),
    (0, 8, 1, (91, 144, 1070)),
    (30, 8, none, (113, 144, 1070)),
    (30, 8, 1, (113, 144, 1070)),
  )

  link = Link { unit_interval: 100, bits: 200, jitter, wander: 0, wander_period: 1, seed: 0 }
  layout = Layout(Eye.of_link(link, typical, time_constant, thin), link)
  expect layout.slips?.baseline == if jitter == 0 { none } else { 91 }
  expect (layout.tracking?.baseline, layout.plot_top, layout.height) == places
}

// Expects a stroke in each pixel that has an edge, over the whole range of those edges' values.
fn expect_strokes(drawn: [read_back.Stroke], link: Link, values: [Int], tolerance: F64) {
  var by_pixel = Map<Int, List<Int>>()
  for at, edge in link.edges() {
    by_pixel.get_or_insert(800 * edge.bit / link.bits, []).push(values[at])
  }

  expect drawn.map(stroke => stroke.x) == by_pixel.keys().map(pixel => F64(pixel) + 0.5)
  for at, shared in by_pixel.values() {
    sorted = shared.sorted()
    expect (drawn[at].least - F64(sorted[0])).abs() <= tolerance
    expect (drawn[at].greatest - F64(sorted[sorted.size - 1])).abs() <= tolerance
  }
}

// Heights have two decimals, and the scale is 240 pixels high.
fn expect_shift_plot(link: Link, time_constant: Int) {
  mask = Mask { unit_interval: link.unit_interval, setup: 1, hold: 1 }
  drawn = read_back.shift_plot(svg_of(Eye.of_link(link, mask, time_constant), link))
  [(least, bottom), ..] = drawn.time_ticks else panic("it has ticks")
  span = drawn.time_ticks[drawn.time_ticks.size - 1].0 - least
  tolerance = span * 0.0051 / 240.0

  expect drawn.zero_line.abs() <= tolerance
  expect drawn.time_ticks.all(
    ((time, y)) => (bottom - 240.0 * (time - least) / span - y).abs() <= 0.0051
  )
  expect drawn.bit_ticks.size >= 2
  expect drawn.bit_ticks.all(((bit, x)) => (800.0 * bit / F64(link.bits) - x).abs() <= 0.0051)

  shifts = link.edges().map(edge => Int(edge.time) - edge.bit * link.unit_interval)
  expect_strokes(drawn.shifts, link, shifts, tolerance)
  expect_strokes(drawn.offsets, link, slow_offsets(link, time_constant), tolerance)
}

test "the second plot matches a slow model" (
  bits: u8,
  jitter: Few,
  wander: u8,
  slowness: Few,
  seed: u64,
) {
  link = Link { unit_interval: 25, bits: Int(bits) + 1, jitter, wander, wander_period: 15, seed }
  expect_shift_plot(link, slowness + 1)
}

test "the second plot keeps every outlier where many edges share a pixel" {
  link = Link {
    unit_interval: 100_000,
    bits: each(799, 800, 801, 5000),
    jitter: 3000,
    wander: 40_000,
    wander_period: 50,
    seed: 1,
  }

  expect_shift_plot(link, each(1, 8))
}

test "the second plot has a scale with no edges, one edge or no noise" {
  (bits, wander) = each((1, 30), (2, 0), (2, 30), (2, 1 << 40), (50, 0))
  link = Link { unit_interval: 100, bits, jitter: 0, wander, wander_period: 9, seed: 25 }
  if bits <= 2 { expect link.edges().size == bits - 1 }
  expect_shift_plot(link, 4)
}
