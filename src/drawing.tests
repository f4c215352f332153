// One femtosecond is 8 pixels, and the window runs from 30 to 60.
const typical = Mask { unit_interval: 100, setup: 20, hold: 10 }

test "an edge is centered on its folded position" {
  expect edge_path(Edge { bit: 3, time: 330, is_rising: true }, typical)
    == "M130.00 360c110 0 110 -320 220 -320"
  expect edge_path(Edge { bit: 3, time: 260, is_rising: false }, typical)
    == "M370.00 40c110 0 110 320 220 320"
}

test "an edge near one side comes back in at the other" {
  expect edge_path(Edge { bit: 1, time: 100, is_rising: false }, typical)
    == "M-110.00 40c110 0 110 320 220 320M690.00 40c110 0 110 320 220 320"
  expect edge_path(Edge { bit: 1, time: 99, is_rising: false }, typical)
    == "M682.00 40c110 0 110 320 220 320M-118.00 40c110 0 110 320 220 320"
}

test "the mask and the clock edge are drawn to the same scale" {
  overlay = mask_overlay(typical)
  expect overlay.text().contains(`points="240.00,-1 480.00,-1 480.00,401 240.00,401"`)
  expect overlay.text().contains(`x1="400.00" x2="400.00"`)
}

test "a mask that wraps is drawn at both sides" {
  overlay = mask_overlay(Mask { ..typical, setup: 60 })
  expect overlay.text().count("<polygon") == 2
  expect overlay.text().contains(`points="0.00,-1 480.00,-1 480.00,401 0.00,401"`)
  expect overlay.text().contains(`points="720.00,-1 800.00,-1 800.00,401 720.00,401"`)
}

test "the ring is around the worst edge, if there is one" {
  edges = [
    Edge { bit: 1, time: 110, is_rising: true },
    Edge { bit: 2, time: 225, is_rising: false },
  ]
  expect worst_ring(Eye(typical, edges)).text().contains(`cx="200.00" cy="200"`)
  expect worst_ring(Eye(typical, [])).text() == ""
}

test "each optional line moves what's under it, unless room was left for it" {
  // Each case has the Tracking line's baseline, the eye's top and the picture's height.
  (jitter, time_constant, thin, places): (Int, Int?, Int?, (Int?, Int, Int)) = each(
    (0, none, none, (none, 120, 660)),
    (30, none, none, (none, 120, 660)),
    (0, none, 1, (none, 120, 678)),
    (30, none, 1, (none, 120, 678)),
    (0, 8, none, (91, 144, 1070)),
    (0, 8, 1, (91, 144, 1070)),
    (30, 8, none, (113, 144, 1070)),
    (30, 8, 1, (113, 144, 1070)),
  )

  link = Link { unit_interval: 100, bits: 200, jitter, wander: 0, wander_period: 1, seed: 0 }
  layout = Layout(Eye.of_link(link, typical, time_constant, thin), link)
  expect layout.slips?.baseline == if jitter == 0 { none } else { 91 }
  expect (layout.tracking?.baseline, layout.plot_top, layout.height) == places
}
