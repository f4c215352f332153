// Runs the real main with generated options, and compares its report and picture with the slow
// model's.
import server/scenarios { CommandResult, run_command }
import ./main { saved_picture, with_tool }
import ./read_back
import ./signal { Link }
import ./slow_model { Few, Run, expect_faintness, expect_mask }

// There are about 40 edges, so this is sometimes more than enough for all of them.
type FewEdges = Int where 1 <= it <= 50

fn options_of(run: Run) -> Text {
  Link { unit_interval, bits, jitter, wander, wander_period, seed } = run.link
  var options = "--bits {bits} --ui {unit_interval} --setup {run.setup} --hold {run.hold}"
  options += " --jitter {jitter} --wander {wander} --wander-period {wander_period} --seed {seed}"
  if run.track is some(time_constant) { options += " --track {time_constant}" }
  if run.thin is some(target) { options += " --thin {target}" }
  options
}

fn expect_model(run: Run) {
  expected = slow_model.predict(run)
  with_tool(() => {
    expect run_command("-o eye.svg {options_of(run)}")
      == CommandResult { stdout: expected.report.join("\n") + "\n" }

    drawn = read_back.picture(saved_picture(), run.link.unit_interval)
    expect drawn.red == expected.red
    expect drawn.blue == expected.blue
    expect drawn.showing_lines == expected.showing_lines
    expect_faintness(drawn.opacities[0], expected.blue.size)
    expect_faintness(drawn.opacities[1], expected.red.size)
    expect drawn.rings == [expected.ring]
    expect drawn.slip_lines == expected.slip_lines
    expect_mask(drawn, run.link.unit_interval, run.setup, run.hold)
  })
}

test "the report and the picture match a slow model" (
  half_interval: Few,
  is_odd: Bool,
  setup: Few,
  hold: Few,
  jitter: Few,
  wander: Few,
  seed: u64,
) with scenarios {
  unit_interval = 2 * half_interval + if is_odd { 1 } else { 2 }
  link = Link { unit_interval, bits: 80, jitter, wander, wander_period: 15, seed }
  expect_model(Run { link, setup, hold })
}

test "with tracking, the report and the picture match a slow model" (
  half_interval: Few,
  is_odd: Bool,
  setup: Few,
  hold: Few,
  jitter: Few,
  wander: Few,
  slowness: Few,
  seed: u64,
) with scenarios {
  unit_interval = 2 * half_interval + if is_odd { 1 } else { 2 }
  link = Link { unit_interval, bits: 80, jitter, wander, wander_period: 15, seed }
  expect_model(Run { link, setup, hold, track: slowness + 1 })
}

// The unit interval is long enough that there are usually clear edges to leave out.
test "with thinning, the report and the picture match a slow model" (
  setup: Few,
  hold: Few,
  jitter: Few,
  wander: Few,
  slowness: Few?,
  thin: FewEdges,
  seed: u64,
) with scenarios {
  link = Link { unit_interval: 31, bits: 80, jitter, wander, wander_period: 15, seed }
  expect_model(Run { link, setup, hold, track: slowness.map(n => n + 1), thin })
}
