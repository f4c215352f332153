// Users save seeds, so the pictures in these tests should only ever change on purpose. If one does,
// and the signal in signal.tests is still the same, then only the drawing has changed.
import codec
import sha256
import server/scenarios { CommandResult, run_command }
import ./main { picture, report, saved_picture, ten_gigabits, with_tool }

const known_picture: Str = embed "golden/noisy.svg"
const readme: Str = embed "../README.md"

// The options of README.md's examples.
const first_link =
  ten_gigabits + " --bits 2000 --jitter 4000 --wander 24000 --wander-period 200 --seed 1"

const fixed_example = first_link + " --out eye.svg"
const tracked_example = first_link + " --track 8 --out eye.svg"

const thinned_example =
  ten_gigabits + " --bits 1000000 --jitter 2000 --wander 10000 --seed 1 --thin 2000 --out eye.svg"

fn fingerprint(svg: Str) -> Text { codec.hex(sha256.sha256(svg)) }

// Returns the options of each example in README.md, with the output that's shown under them. A
// command goes on after a backslash, and an example ends at a blank line.
fn readme_examples() -> Map<Text, Text> {
  var examples = Map<Text, Text>()
  for paragraph in readme.split_text("\n\n") {
    example = paragraph.trim().strip_prefix("$ out/eye ") else continue
    (command, some(output)) = example.replace("\\\n", "").cut('\n') else panic("it has output")
    options = command.words().list().join(" ")
    expect not examples.has(options)
    examples[options] = output.lines().map(line => "{line.trim()}\n").join("")
  }

  examples
}

fn expect_readme_example(options: Str, known_fingerprint: Str) {
  examples = readme_examples()
  shown = examples.get(options) else panic("README.md has no example with {options}")
  with_tool(() => {
    expect run_command(options) == CommandResult { stdout: shown }
    expect fingerprint(saved_picture()) == known_fingerprint
  })
}

test "README.md's example gives its report, and the picture that it always has" with scenarios {
  expect_readme_example(
    fixed_example,
    "21fe37a4b7678de4e543dae1d1f79507b04c5473ede5c0d90769134b28505181",
  )
}

test "README.md's link passes with tracking, and gives the picture that it always has"
    with scenarios {
  expect_readme_example(
    tracked_example,
    "10d3c7bc332e4aaccaf937016a5ae680cccd367b23b8751a2e776d5917102bc3",
  )
}

test "README.md's long run is thinned, and gives the picture that it always has" with scenarios {
  set_time_limit(120s)
  expect_readme_example(
    thinned_example,
    "a2ddc61464093c6a63c15e10dfc326aa377eeeb477e67a8a8d226d3a0d19c983",
  )
}

test "README.md has no example but those three" { expect readme.count("$ out/eye ") == 3 }

test "a saved seed gives the picture that it always has" with scenarios {
  with_tool(() => {
    noise = "--jitter 60 --wander 400 --wander-period 20 --seed 7"
    expect picture("--ui 1000 --setup 120 --hold 200 --bits 60 {noise}") == known_picture
  })
}

test "the defaults are those in README.md, and give the picture that they always have"
    with scenarios {
  with_tool(() => {
    defaults = "--bits 1000 --jitter 0 --wander 0 --wander-period 200 --seed 0"
    svg = picture(ten_gigabits)
    expect svg == picture("{ten_gigabits} {defaults}")
    expect fingerprint(svg) == "9f36cf6d26bb2d2ece415b31a59ee267dfb0c1ef3f3e8cae6bed03e302c6c6d4"
  })
}

test "windows that wrap or overlap give the report and the picture that they always have"
    with scenarios {
  with_tool(() => {
    wrapping = "--ui 100 --setup 55 --hold 5 --bits 40 --jitter 6 --seed 2"
    expect report(wrapping) == [
      "Violations: 15 of 20 edges",
      "Worst margin: -16 fs, inside the mask (bit 38, folded to 11 fs)",
    ]
    expect fingerprint(picture(wrapping))
      == "6a2ed2264e38b249cbbf522bc2b5f29c39c23443867a3439effa2aec839707c4"

    overlapping = "--ui 100 --setup 90 --hold 60 --bits 40 --jitter 10 --seed 5"
    expect report(overlapping) == [
      "Violations: 19 of 19 edges",
      "Worst margin: -60 fs, inside the mask (bit 31, folded to 20 fs)",
    ]
    expect fingerprint(picture(overlapping))
      == "cdb72b3a5c3700816eec695aaa6e39345477922c5a23969750da3878e63cbad1"
  })
}

test "a thinned run with slips gives the report and the picture that it always has" with scenarios {
  with_tool(() => {
    arguments = "{ten_gigabits} --bits 400 --jitter 22000 --seed 6 --thin 20"
    expect report(arguments) == [
      "Violations: 42 of 204 edges",
      "Worst margin: -21540 fs, inside the mask (bit 204, folded to 48460 fs)",
      "Slips: 4 of 204 edges, 1 early and 3 late (first at bit 84)",
    ]

    svg = picture(arguments)
    expect svg.contains(">Showing 59 of 204 edges (thin 20): 42 of 42 red, 17 of 162 blue<")
    expect fingerprint(svg) == "5f6318950089d4897ab404aa73eeed017cc73c9ae8ad2ca094f1e7edc9784c79"
  })
}

test "a run with every optional line gives the report and the picture that it always has"
    with scenarios {
  with_tool(() => {
    noise = "--jitter 22000 --wander 15000 --seed 6"
    arguments = "{ten_gigabits} --bits 400 {noise} --track 8 --thin 20"
    expect report(arguments) == [
      "Violations: 48 of 204 edges",
      "Worst margin: -22475 fs, inside the mask (bit 84, folded to 47525 fs)",
      "Slips: 6 of 204 edges, 2 early and 4 late (first at bit 100)",
      "Tracking: offset -16018 to 19476 fs, leaving shifts of -56885 to 68994 fs",
    ]

    svg = picture(arguments)
    expect svg.contains(">Showing 60 of 204 edges (thin 20): 48 of 48 red, 12 of 156 blue<")
    expect fingerprint(svg) == "2f813ad0f1658cab8bafc557d97cda3749dc537ecd5abf8e270a01dd5b6ffa5d"
  })
}
