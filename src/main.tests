// These tests run the real main on a simulated machine.
import server/scenarios { CommandResult, check_all_or_nothing, read_file, run_command }
import ./read_back { Curve }
import ./signal { Edge }

pub const ten_gigabits = "--ui 100000 --setup 25000 --hold 20000"
const noisy = "--ui 1000 --setup 250 --hold 200 --bits 200 --jitter 40 --wander 250"

// Every edge is about 0.9 unit intervals late, and so folds to a position that's clear of the mask.
const all_late =
  "--ui 100000 --setup 10000 --hold 10000 --wander 150000 --wander-period 100000 --seed 4"

// Halfway through, the clock lets go and locks onto the neighboring bit.
const outrun = "--ui 100000 --setup 20000 --hold 20000 --bits 4000 --jitter 3000 --wander 40000 "
  + "--wander-period 50 --seed 1 --track 8"

pub fn with_tool(scene: fn()) { scenarios.run(main, autostart: false, scene) }

// Each of the next three runs the tool once, with eye.svg as its picture.
pub fn report(arguments: Str) -> List<Text> {
  outcome = run_command("-o eye.svg {arguments}")
  expect outcome.exit_code == 0 and outcome.stderr == ""
  outcome.stdout.lines().map(line => "{line}")
}

pub fn picture(arguments: Str) -> Text {
  expect run_command("-o eye.svg {arguments}").exit_code == 0
  saved_picture()
}

fn refusal(arguments: Str) -> Text {
  outcome = run_command("-o eye.svg {arguments}")
  expect outcome.exit_code == 2 and outcome.stdout == ""
  expect read_file("eye.svg") is none
  outcome.stderr.lines()[0]
}

pub fn saved_picture() -> Text { read_file("eye.svg") else panic("the picture wasn't saved") }

fn edges_in(svg: Str) -> Int { svg.count("<path d=") }

fn second_plot(svg: Str) -> Str {
  svg.cut_text(`<g id="shift-plot"`).1 else panic("there's no second plot")
}

test "ideal edges are all clear of the mask, or all exactly on it" with scenarios {
  with_tool(() => {
    expect run_command("-o eye.svg --ui 100 --setup 49 --hold 10 --bits 20") == CommandResult {
      stdout: """
        Violations: 0 of 11 edges
        Worst margin: 1 fs, clear of the mask (bit 2, folded to 0 fs)

        """,
    }

    expect run_command("-o eye.svg --ui 100 --setup 50 --hold 10 --bits 20") == CommandResult {
      stdout: """
        Violations: 11 of 11 edges
        Worst margin: 0 fs, exactly on the mask (bit 2, folded to 0 fs)

        """,
    }
  })
}

test "slips are reported, even if the eye is wide open" with scenarios {
  with_tool(() => {
    expect report(all_late) == [
      "Violations: 0 of 532 edges",
      "Worst margin: 30194 fs, clear of the mask (bit 1, folded to 90194 fs)",
      "Slips: 532 of 532 edges, 0 early and 532 late (first at bit 1)",
    ]

    noise = "--wander 9000 --wander-period 50 --seed 2"
    expect report("--ui 10000 --setup 100 --hold 100 --bits 200 {noise}") == [
      "Violations: 0 of 93 edges",
      "Worst margin: 6 fs, clear of the mask (bit 157, folded to 4894 fs)",
      "Slips: 47 of 93 edges, 9 early and 38 late (first at bit 23)",
    ]
    expect report("--ui 100 --setup 10 --hold 10 --bits 2 --jitter 200 --seed 25") == [
      "Violations: 0 of 1 edge",
      "Worst margin: 39 fs, clear of the mask (bit 1, folded to 1 fs)",
      "Slips: 1 of 1 edge, 1 early and 0 late (first at bit 1)",
    ]
  })
}

test "slips are counted apart from violations, and an edge on a clock edge isn't one"
    with scenarios {
  with_tool(() => {
    expect report("--ui 9 --setup 1 --hold 1 --bits 16 --jitter 4 --seed 72") == [
      "Violations: 4 of 10 edges",
      "Worst margin: -1 fs, inside the mask (bit 10, folded to 4 fs)",
      "Slips: 2 of 10 edges, 1 early and 1 late (first at bit 1)",
    ]
    expect report("--ui 10 --setup 0 --hold 0 --bits 16 --jitter 4 --seed 48") == [
      "Violations: 2 of 7 edges",
      "Worst margin: 0 fs, exactly on the mask (bit 9, folded to 5 fs)",
    ]
  })
}

test "a tracking clock follows slow wander from its start" with scenarios {
  with_tool(() => {
    noise = "--jitter 4000 --wander 24000 --wander-period 200 --seed 1"
    expect report("{ten_gigabits} --bits 2000 {noise} --track 8") == [
      "Violations: 0 of 1004 edges",
      "Worst margin: 2752 fs, clear of the mask (bit 593, folded to 22248 fs)",
      "Tracking: offset -23389 to 20283 fs, leaving shifts of -16723 to 22248 fs",
    ]

    slow = "--jitter 3000 --wander 40000 --wander-period 20000 --seed 1"
    expect report("--ui 100000 --setup 20000 --hold 20000 --bits 100000 {slow} --track 133") == [
      "Violations: 0 of 49937 edges",
      "Worst margin: 16555 fs, clear of the mask (bit 58107, folded to 13445 fs)",
      "Tracking: offset -37948 to 31782 fs, leaving shifts of -13385 to 13445 fs",
    ]
    expect report("{all_late} --track 133") == [
      "Violations: 0 of 532 edges",
      "Worst margin: 39996 fs, clear of the mask (bit 498, folded to 4 fs)",
      "Tracking: offset 90195 to 90205 fs, leaving shifts of -1 to 4 fs",
    ]
  })
}

test "a slow clock's start doesn't fail a good link with fast wander" with scenarios {
  with_tool(() => {
    noise = "--wander 20000 --wander-period 20 --seed 18"
    expect report("{ten_gigabits} --bits 100000 {noise} --track 133") == [
      "Violations: 0 of 50139 edges",
      "Worst margin: 2862 fs, clear of the mask (bit 34262, folded to 22138 fs)",
      "Tracking: offset -5211 to 4942 fs, leaving shifts of -22361 to 22138 fs",
    ]
  })
}

test "a tracking clock starts from the first N edges, or from all if there are fewer"
    with scenarios {
  with_tool(() => {
    link = "--ui 100 --setup 10 --hold 10 --bits 20 --jitter 5 --wander 30 --wander-period 10"
    expect report("{link} --seed 3 --track 3") == [
      "Violations: 0 of 8 edges",
      "Worst margin: 23 fs, clear of the mask (bit 18, folded to 17 fs)",
      "Tracking: offset -1 to 11 fs, leaving shifts of -16 to 17 fs",
    ]
    expect report("{link} --seed 1 --track {Int.max_value()}") == [
      "Violations: 0 of 5 edges",
      "Worst margin: 16 fs, clear of the mask (bit 8, folded to 76 fs)",
      "Tracking: offset -13 to -13 fs, leaving shifts of -24 to 12 fs",
    ]
  })
}

test "a tracking clock that's outrun has slips, which are reported before it" with scenarios {
  with_tool(() => {
    expect report(outrun) == [
      "Violations: 143 of 2004 edges",
      "Worst margin: -18887 fs, inside the mask (bit 1989, folded to 51113 fs)",
      "Slips: 1008 of 2004 edges, 0 early and 1008 late (first at bit 1988)",
      "Tracking: offset -131630 to 28170 fs, leaving shifts of -43488 to 142997 fs",
    ]

    noise = "--jitter 3 --wander 6 --wander-period 20 --seed 38"
    expect report("--ui 11 --setup 1 --hold 1 --bits 16 {noise} --track 3") == [
      "Violations: 2 of 8 edges",
      "Worst margin: -1 fs, inside the mask (bit 13, folded to 5 fs)",
      "Slips: 2 of 8 edges, 0 early and 2 late (first at bit 12)",
      "Tracking: offset -3 to -1 fs, leaving shifts of -5 to 8 fs",
    ]
  })
}

test "the fastest clock chases the jitter, and with no edges a clock stays at 0" with scenarios {
  with_tool(() => {
    expect report("--ui 100000 --setup 20000 --hold 20000 --jitter 8000 --seed 3 --track 1") == [
      "Violations: 2 of 484 edges",
      "Worst margin: -3128 fs, inside the mask (bit 198, folded to 66872 fs)",
      "Tracking: offset -24327 to 22197 fs, leaving shifts of -33128 to 32649 fs",
    ]
    expect report("--ui 100 --setup 10 --hold 10 --bits 1 --wander 30 --seed 3 --track 4") == [
      "Violations: 0 of 0 edges",
      "Worst margin: none, since the data never changes",
      "Tracking: offset 0 to 0 fs, leaving shifts of 0 to 0 fs",
    ]
  })
}

test "the time constant is a whole number, at least 1, and is in the help" with scenarios {
  with_tool(() => {
    mask = "--ui 100 --setup 10 --hold 10"
    for number in [0, -1] {
      expect refusal("{mask} --track {number}") == "eye: --track: has to be at least 1 (see --help)"
    }

    for word in ["1.5", "fast", "1e3", ""] {
      expect refusal("{mask} --track {word}").contains("--track")
    }

    expect report("{mask} --track {Int.max_value()}").size == 3
    expect run_command("--help").stdout.contains("--track N")
  })
}

test "a setting that's missing or makes no sense is refused" with scenarios {
  with_tool(() => {
    expect refusal("--ui 9 --setup 1") == "eye: --hold is needed (see --help)"
    expect refusal("--ui 0 --setup 1 --hold 1") == "eye: --ui: has to be at least 1 (see --help)"
    expect refusal("--ui 9 --setup -1 --hold 1") == "eye: --setup: can't be negative (see --help)"
    expect refusal("--ui 9 --setup 1 --hold -1") == "eye: --hold: can't be negative (see --help)"

    valid = "--ui 9 --setup 1 --hold 1"
    expect refusal("{valid} --bits 0") == "eye: --bits: has to be at least 1 (see --help)"
    expect refusal("{valid} --jitter -1") == "eye: --jitter: can't be negative (see --help)"
    expect refusal("{valid} --wander -1") == "eye: --wander: can't be negative (see --help)"
    expect refusal("{valid} --wander-period 0")
      == "eye: --wander-period: has to be at least 1 (see --help)"
    for mask in [valid[..], "--ui 100 --setup 10 --hold 10"] {
      expect refusal("{mask} --jitter {Int.max_value()}")
        == "eye: --jitter and --wander moved an edge by more than 2^63 fs"
    }
  })
}

test "more than 100000000 bits are refused, and the help says so" with scenarios {
  with_tool(() => {
    mask = "--ui 100 --setup 10 --hold 10"
    for bits in [100_000_001, 1_000_000_000_000, Int.max_value()] {
      expect refusal("{mask} --bits {bits}")
        == "eye: --bits: can't be more than 100000000 (see --help)"
    }

    expect refusal("{mask} --bits 100000000000000000000")
      == "eye: --bits: has to be from 1 to 100000000 (see --help)"
    expect run_command("--help").stdout.contains("bits to send, up to 100000000 ")
  })
}

// slow/most_bits.sh runs them.
test "exactly 100000000 bits are accepted" { expect BitCount.of(100_000_000) == 100_000_000 }

test "the wander's period may be longer than the most bits" with scenarios {
  with_tool(() => {
    noise = "--wander 20 --wander-period 1000000000000 --seed 1"
    expect run_command("-o eye.svg --ui 100 --setup 10 --hold 10 --bits 20 {noise}")
      == CommandResult {
        stdout: """
          Violations: 0 of 5 edges
          Worst margin: 33 fs, clear of the mask (bit 3, folded to 93 fs)

          """,
      }
  })
}

test "the same inputs and seed give the same picture" (seed: u64) with scenarios {
  with_tool(() => {
    first = picture("{noisy} --seed {seed}")
    expect picture("{noisy} --seed {seed +% 1}") != first
    expect picture("{noisy} --seed {seed}") == first
  })
}

test "the picture carries the report and the settings" with scenarios {
  with_tool(() => {
    svg = picture("{noisy} --seed 7")
    for line in run_command("-o eye.svg {noisy} --seed 7").stdout.lines() {
      expect svg.contains(">{line}<")
    }

    expect svg.contains("unit interval of 1000 fs")
    expect svg.contains("setup 250 fs · hold 200 fs · bits 200 · seed 7")
    expect svg.contains("jitter 40 fs RMS · wander up to 250 fs · wander period 200 bits")
  })
}

test "the picture shows the slips, and no edge is red for having slipped" with scenarios {
  with_tool(() => {
    svg = picture(all_late)
    expect svg.count(">Slips: 532 of 532 edges, 0 early and 532 late (first at bit 1)<") == 1
    expect svg.count("<path") == 532
    expect svg.contains(`stroke="#ff3b3b" stroke-opacity="1.00" stroke-width="1.2">` + "\n</g>")
  })
}

test "the picture shows the Tracking line, and has a band only for slips" with scenarios {
  with_tool(() => {
    for (arguments, bands) in [("{all_late} --track 133", 0), (outrun, 1)] {
      svg = picture(arguments)
      for line in report(arguments) { expect svg.count(">{line}<") == 1 }
      expect svg.count("#d9a6ff") == bands
    }
  })
}

test "with tracking, the picture gives N, and says which clock its positions are on"
    with scenarios {
  with_tool(() => {
    svg = picture("{noisy} --track 1667")
    expect svg.contains(">track 1667 ")
    expect svg.contains(">Position in the unit interval of 1000 fs, on the tracking clock<")
    expect not picture(noisy).lower_ascii().contains("track")
  })
}

test "thinning a million bits gives their whole report, and a small picture" with scenarios {
  set_time_limit(120s)
  with_tool(() => {
    noise = "--jitter 2000 --wander 10000 --seed 1"
    expect report("{ten_gigabits} --bits 1000000 {noise} --thin 2000") == [
      "Violations: 0 of 500822 edges",
      "Worst margin: 7459 fs, clear of the mask (bit 505551, folded to 17541 fs)",
    ]

    svg = saved_picture()
    expect edges_in(svg) == 2001
    expect svg.count(">Showing 2001 of 500822 edges (thin 2000)<") == 1
    expect svg.size < 200_000
  })
}

test "a failing link's thinned picture says how much of each color it shows" with scenarios {
  set_time_limit(120s)
  with_tool(() => {
    expect report("{ten_gigabits} --bits 1000000 --jitter 4000 --wander 40000 --thin 2000") == [
      "Violations: 130094 of 500306 edges",
      "Worst margin: -22497 fs, inside the mask (bit 632986, folded to 47503 fs)",
      "Slips: 15 of 500306 edges, 11 early and 4 late (first at bit 45884)",
    ]

    svg = saved_picture()
    expect edges_in(svg) == 131551

    colors = "130094 of 130094 red, 1457 of 370212 blue"
    expect svg.count(">Showing 131551 of 500306 edges (thin 2000): {colors}<") == 1
  })
}

test "with tracking, thinning leaves the report and the second plot whole" with scenarios {
  with_tool(() => {
    noise = "--jitter 3000 --wander 30000 --wander-period 5000 --seed 1"
    arguments = "{ten_gigabits} --bits 50000 {noise} --track 133"
    expect report("{arguments} --thin 1000") == [
      "Violations: 0 of 24943 edges",
      "Worst margin: 6253 fs, clear of the mask (bit 25212, folded to 18747 fs)",
      "Tracking: offset -27882 to 26760 fs, leaving shifts of -18339 to 18747 fs",
    ]

    svg = saved_picture()
    expect edges_in(svg) == 1001
    expect svg.count(">Showing 1001 of 24943 edges (thin 1000)<") == 1
    expect second_plot(svg) == second_plot(picture(arguments))
  })
}

test "the thinnest eye has the first edge and the worst, and they aren't faint" with scenarios {
  with_tool(() => {
    arguments = "{ten_gigabits} --bits 60 --jitter 2000 --wander 10000 --wander-period 40 --thin 1"
    expect report(arguments) == [
      "Violations: 0 of 27 edges",
      "Worst margin: 13877 fs, clear of the mask (bit 14, folded to 11123 fs)",
    ]

    svg = picture(arguments)
    expect edges_in(svg) == 2
    expect svg.count(">Showing 2 of 27 edges (thin 1)<") == 1
    expect svg.contains(`stroke="#4cc2ff" stroke-opacity="1.00"`)
  })
}

test "a thinned eye has as many rising edges as falling, when N nearly divides the run's edges"
    with scenarios {
  (target, drawn, rising) = each((128, 129, 65), (257, 257, 129))
  with_tool(() => {
    arguments = "{ten_gigabits} --jitter 4000 --thin {target}"
    expect report(arguments) == [
      "Violations: 0 of 513 edges",
      "Worst margin: 13130 fs, clear of the mask (bit 361, folded to 11870 fs)",
    ]

    blue = read_back.picture(picture(arguments), 100_000).blue
    expect (blue.size, blue.count(curves => curves[0].is_rising)) == (drawn, rising)
  })
}

test "a run of N edges or fewer gives the picture that it does without thinning" with scenarios {
  with_tool(() => {
    four = "{ten_gigabits} --bits 8 --jitter 2000"
    expect report("{four} --thin 4") == [
      "Violations: 0 of 4 edges",
      "Worst margin: 22080 fs, clear of the mask (bit 4, folded to 2920 fs)",
    ]
    expect edges_in(picture("{four} --thin 4")) == 4
    for target in [4, 5, Int.max_value()] {
      expect picture("{four} --thin {target}") == picture(four)
    }

    still = "{ten_gigabits} --bits 1"
    expect report("{still} --thin 5")
      == ["Violations: 0 of 0 edges", "Worst margin: none, since the data never changes"]
    expect edges_in(picture("{still} --thin 5")) == 0
    expect picture("{still} --thin 5") == picture(still)
  })
}

test "thinning leaves out no red edge, even if all of them are red" with scenarios {
  with_tool(() => {
    all_red = "--ui 100 --setup 50 --hold 10 --bits 20"
    expect picture("{all_red} --thin 1") == picture(all_red)
  })
}

test "the number to thin to is a whole number, at least 1, and is in the help" with scenarios {
  with_tool(() => {
    for number in [0, -1] {
      expect refusal("{ten_gigabits} --thin {number}")
        == "eye: --thin: has to be at least 1 (see --help)"
    }

    for word in ["2.5", "few", "1e3", ""] {
      expect refusal("{ten_gigabits} --thin {word}").contains("--thin")
    }

    expect run_command("--help").stdout.contains("--thin N")
  })
}

test "there's no report if the picture can't be saved" with scenarios {
  link = each(noisy, "--ui 100 --setup 10 --hold 10")
  with_tool(() => {
    expect run_command("-o missing/eye.svg {link}") == CommandResult {
      exit_code: 1,
      stderr: "eye: the picture wasn't saved: \"missing/eye.svg\": no such file or folder\n",
    }
  })
}

test "a picture replaces a longer one, but a refused run leaves it alone" with scenarios {
  with_tool(() => {
    small = picture("--ui 9 --setup 1 --hold 1 --bits 5")
    large = picture(noisy)
    expect large.size > small.size
    expect run_command("-o eye.svg --ui 9 --setup 1 --hold 1 --jitter {Int.max_value()}").exit_code
      == 2
    expect run_command("-o eye.svg --ui 9 --setup 1 --hold 1 --bits 100000001").exit_code == 2
    expect read_file("eye.svg") == large
    expect picture("--ui 9 --setup 1 --hold 1 --bits 5") == small
  })
}

test "whatever fails, the picture is saved whole or not at all" with scenarios {
  with_tool(() => check_all_or_nothing("-o eye.svg {noisy}"))
}

// With so few femtoseconds, edges often land on a boundary, and windows often wrap or overlap.
type Few = Int where 0 <= it <= 12

// Works out a margin from the spec's words, by trying every clock edge that's anywhere near.
fn slow_margin(time: Int, unit_interval: Int, setup: Int, hold: Int) -> Int {
  var least = Int.max_value()
  for cycle in time / unit_interval - 20..=time / unit_interval + 20 {
    clock = cycle * unit_interval + unit_interval / 2
    to_boundary = min((time - (clock - setup)).abs(), (time - (clock + hold)).abs())
    is_inside = clock - setup <= time <= clock + hold
    least = min(least, if is_inside { -to_boundary } else { to_boundary })
  }

  least
}

fn slow_fold(time: Int, unit_interval: Int) -> Int {
  var position = time
  while position < 0 { position += unit_interval }
  while position >= unit_interval { position -= unit_interval }
  position
}

// Works out the Slips line from the rule's words, by ticking the clock once for each bit.
fn slow_slip_line(link: Link, edges: [Edge]) -> Text {
  var clocks: List<Int> = [link.unit_interval / 2]
  while clocks.size < link.bits { clocks.push(clocks[clocks.size - 1] + link.unit_interval) }

  early = edges.filter(edge => edge.time < clocks[edge.bit - 1])
  late = edges.filter(edge => edge.time > clocks[edge.bit])
  first = (early + late).map(edge => edge.bit).min() else return ""
  count = "{early.size + late.size} of {edges.size} edges"
  "Slips: {count}, {early.size} early and {late.size} late (first at bit {first})\n"
}

// Works out each edge's offset from the rule's words, by adding up all the earlier errors afresh.
fn slow_offsets(link: Link, time_constant: Int) -> List<Int> {
  unit_interval = link.unit_interval
  var total = 0, count = 0
  for edge in Link { ..link, jitter: 0 }.edges() {
    if count == time_constant { break }
    total += Int(edge.time) - edge.bit * unit_interval
    count += 1
  }

  if count == 0 { return [] }
  start = total.sign() * total.abs().floor_div(count)
  var offsets = List<Int>(), errors = List<Int>()
  for edge in link.edges() {
    offset = start + errors.sum().sign() * errors.sum().abs().floor_div(time_constant)
    offsets.push(offset)
    position = slow_fold(Int(edge.time) - offset, unit_interval)
    if position < unit_interval / 2 { errors.push(position) }
    if position > unit_interval / 2 { errors.push(position - unit_interval) }
  }

  offsets
}

fn slow_range(values: [Int]) -> Text { "{values.min() else 0} to {values.max() else 0} fs" }

// An edge repeats in every unit interval, and the plot shows each copy that reaches into it. A
// curve reaches 110/800 of a unit interval to each side.
fn slow_curves(position: Int, is_rising: Bool, unit_interval: Int) -> List<Curve> {
  [position - unit_interval, position, position + unit_interval]
    .filter(crossing => -110 * unit_interval < 800 * crossing < (800 + 110) * unit_interval)
    .map(crossing => Curve { crossing, is_rising })
}

// Tries each half femtosecond, so that a mask can't be too wide or too narrow between whole ones.
fn expect_mask(drawn: read_back.Picture, unit_interval: Int, setup: Int, hold: Int) {
  clock = unit_interval / 2
  expect drawn.clock_lines == [clock]
  expect drawn.mask.all(((from, to)) => 0 <= from <= to <= unit_interval)
  for half in 0..2 * unit_interval {
    var is_in_window = false
    for cycle in -20..=20 {
      tick = cycle * unit_interval + clock
      if 2 * (tick - setup) <= half <= 2 * (tick + hold) { is_in_window = true }
    }

    layers = drawn.mask.count(((from, to)) => 2 * from <= half <= 2 * to)
    expect layers == if is_in_window { 1 } else { 0 }
  }
}

test "every small mask is drawn over its windows, whether it wraps, fills the plot or has no width" {
  unit_interval = each(1..=8)
  for setup in 0..=9 {
    for hold in 0..=9 {
      link = Link { unit_interval, bits: 1, jitter: 0, wander: 0, wander_period: 1, seed: 0 }
      svg = drawing.pieces(Eye(Mask { unit_interval, setup, hold }, []), link).join("")
      drawn = read_back.picture(svg.utf8() else panic("it's text"), unit_interval)
      expect_mask(drawn, unit_interval, setup, hold)
      expect drawn.rings.is_empty()
    }
  }
}

test "the report and the picture match a slow model" (
  half_interval: Few,
  is_odd: Bool,
  setup: Few,
  hold: Few,
  jitter: Few,
  wander: Few,
  seed: u64,
) with scenarios {
  unit_interval = 2 * half_interval + if is_odd { 1 } else { 2 }
  link = Link { unit_interval, bits: 80, jitter, wander, wander_period: 15, seed }
  expect_model(link, setup, hold, link.edges(), option: "", last_line: "")
}

test "with tracking, the report and the picture match a slow model" (
  half_interval: Few,
  is_odd: Bool,
  setup: Few,
  hold: Few,
  jitter: Few,
  wander: Few,
  slowness: Few,
  seed: u64,
) with scenarios {
  unit_interval = 2 * half_interval + if is_odd { 1 } else { 2 }
  link = Link { unit_interval, bits: 80, jitter, wander, wander_period: 15, seed }
  expect_tracked_model(link, setup, hold, slowness + 1)
}

// There are about 40 edges, so this is sometimes more than enough for all of them.
type FewEdges = Int where 1 <= it <= 50

// The unit interval is long enough that there are usually clear edges to leave out.
test "with thinning, the report and the picture match a slow model" (
  setup: Few,
  hold: Few,
  jitter: Few,
  wander: Few,
  slowness: Few?,
  thin: FewEdges,
  seed: u64,
) with scenarios {
  link = Link { unit_interval: 31, bits: 80, jitter, wander, wander_period: 15, seed }
  match slowness {
    none => expect_model(link, setup, hold, link.edges(), option: "", last_line: "", thin: thin)
    some(n) => expect_tracked_model(link, setup, hold, n + 1, thin)
  }
}

fn expect_tracked_model(link: Link, setup: Int, hold: Int, time_constant: Int, thin: Int? = none) {
  offsets = slow_offsets(link, time_constant)
  var tracked = link.edges()
  for at, offset in offsets { tracked[at].time -= offset }

  shifts_left = tracked.map(edge => Int(edge.time) - edge.bit * link.unit_interval)
  last_line =
    "Tracking: offset {slow_range(offsets)}, leaving shifts of {slow_range(shifts_left)}\n"
  expect_model(link, setup, hold, tracked, " --track {time_constant}", last_line, thin)
}

// Returns the bits of the sample's edges, or of all the edges if there aren't too many.
fn slow_sample(edges: [Edge], thin: Int?) -> List<Int> {
  bits = edges.map(edge => edge.bit).sorted()
  target = thin else return bits
  if bits.size <= target { return bits }
  List.filled_by(target, i => {
    number = (i * bits.size).floor_div(target)
    odd_ones = [number, i].count(each_one => each_one % 2 == 1)
    bits[if odd_ones == 1 { number + 1 } else { number }]
  })
}

// Up to 16 edges are solid, and four times as many are half as strong.
fn expect_faintness(opacity: F64, edge_count: Int) {
  expected = if edge_count <= 16 { 1.0 } else { (16.0 / F64(edge_count)).sqrt() }
  expect (opacity - expected).abs() < 0.0051
}

// Runs the tool on a link, and expects it to judge and draw the edges as if they had these times.
fn expect_model(
  link: Link,
  setup: Int,
  hold: Int,
  edges: [Edge],
  option: Str,
  last_line: Str,
  thin: Int? = none,
) {
  Link { unit_interval, bits, jitter, wander, wander_period, seed } = link
  var red = List<List<Curve>>(), clear = Map<Int, List<Curve>>()
  var least = Int.max_value(), worst = "", worst_bit = 0, ring = 0
  for edge in edges {
    margin = slow_margin(Int(edge.time), unit_interval, setup, hold)
    position = slow_fold(Int(edge.time), unit_interval)
    curves = slow_curves(position, edge.is_rising, unit_interval)
    if margin <= 0 { red.push(curves) } else { clear[edge.bit] = curves }
    if margin < least {
      least = margin
      worst_bit = edge.bit
      ring = position
      side = if margin < 0 { "inside" } else if margin == 0 { "exactly on" } else { "clear of" }
      worst = "{margin} fs, {side} the mask (bit {edge.bit}, folded to {position} fs)"
    }
  }

  wanted = slow_sample(edges, thin) + [worst_bit]
  blue = clear.keys().filter(bit => wanted.has(bit)).map(bit => copy clear[bit])
  var options = "{option}", showing = List<Text>()
  if thin is some(target) {
    options += " --thin {target}"
    shown = red.size + blue.size
    if shown < edges.size {
      violations = edges.size - clear.size
      colors = ": {red.size} of {violations} red, {blue.size} of {clear.size} blue"
      totals = "Showing {shown} of {edges.size} edges (thin {target})"
      showing.push(if violations > 0 { totals + colors } else { totals })
    }
  }

  slips = slow_slip_line(link, edges)
  with_tool(() => {
    mask = "--ui {unit_interval} --setup {setup} --hold {hold}"
    noise = "--jitter {jitter} --wander {wander} --wander-period {wander_period} --seed {seed}"
    expect run_command("-o eye.svg --bits {bits} {mask} {noise}{options}") == CommandResult {
      stdout: "Violations: {red.size} of {edges.size} edges\nWorst margin: {worst}\n"
        + slips
        + last_line,
    }

    svg = saved_picture()
    drawn = read_back.picture(svg, unit_interval)
    expect drawn.red == red
    expect drawn.blue == blue
    expect drawn.showing_lines == showing
    expect_faintness(drawn.opacities[0], blue.size)
    expect_faintness(drawn.opacities[1], red.size)
    expect drawn.rings == [ring]
    expect drawn.slip_lines == slips.lines().map(line => "{line}")
    expect_mask(drawn, unit_interval, setup, hold)
  })
}

// Expects a stroke in each pixel that has an edge, over the whole range of those edges' values.
fn expect_strokes(drawn: [read_back.Stroke], link: Link, values: [Int], tolerance: F64) {
  var by_pixel = Map<Int, List<Int>>()
  for at, edge in link.edges() {
    by_pixel.get_or_insert(800 * edge.bit / link.bits, []).push(values[at])
  }

  expect drawn.map(stroke => stroke.x) == by_pixel.keys().map(pixel => F64(pixel) + 0.5)
  for at, shared in by_pixel.values() {
    sorted = shared.sorted()
    expect (drawn[at].least - F64(sorted[0])).abs() <= tolerance
    expect (drawn[at].greatest - F64(sorted[sorted.size - 1])).abs() <= tolerance
  }
}

// Heights have two decimals, and the scale is 240 pixels high.
fn expect_shift_plot(link: Link, time_constant: Int) {
  svg = drawing.pieces(
    Eye.of_link(link, Mask { unit_interval: link.unit_interval, setup: 1, hold: 1 }, time_constant),
    link,
  ).join("")
  drawn = read_back.shift_plot(svg.utf8() else panic("it's text"))
  [(least, bottom), ..] = drawn.time_ticks else panic("it has ticks")
  span = drawn.time_ticks[drawn.time_ticks.size - 1].0 - least
  tolerance = span * 0.0051 / 240.0

  expect drawn.zero_line.abs() <= tolerance
  expect drawn.time_ticks.all(
    ((time, y)) => (bottom - 240.0 * (time - least) / span - y).abs() <= 0.0051
  )
  expect drawn.bit_ticks.size >= 2
  expect drawn.bit_ticks.all(((bit, x)) => (800.0 * bit / F64(link.bits) - x).abs() <= 0.0051)

  shifts = link.edges().map(edge => Int(edge.time) - edge.bit * link.unit_interval)
  expect_strokes(drawn.shifts, link, shifts, tolerance)
  expect_strokes(drawn.offsets, link, slow_offsets(link, time_constant), tolerance)
}

test "the second plot matches a slow model" (
  bits: u8,
  jitter: Few,
  wander: u8,
  slowness: Few,
  seed: u64,
) {
  link = Link { unit_interval: 25, bits: Int(bits) + 1, jitter, wander, wander_period: 15, seed }
  expect_shift_plot(link, slowness + 1)
}

test "the second plot keeps every outlier where many edges share a pixel" {
  link = Link {
    unit_interval: 100_000,
    bits: each(799, 800, 801, 5000),
    jitter: 3000,
    wander: 40_000,
    wander_period: 50,
    seed: 1,
  }

  expect_shift_plot(link, each(1, 8))
}

test "the second plot has a scale with no edges, one edge or no noise" {
  (bits, wander) = each((1, 30), (2, 0), (2, 30), (2, 1 << 40), (50, 0))
  link = Link { unit_interval: 100, bits, jitter: 0, wander, wander_period: 9, seed: 25 }
  if bits <= 2 { expect link.edges().size == bits - 1 }
  expect_shift_plot(link, 4)
}
