// The command's examples, which run the real main on a simulated machine. pinned_pictures.tests and
// generated_runs.tests run it too, with the helpers that are here.
import server/scenarios { CommandResult, check_all_or_nothing, read_file, run_command }
import ./read_back

pub const ten_gigabits = "--ui 100000 --setup 25000 --hold 20000"
const noisy = "--ui 1000 --setup 250 --hold 200 --bits 200 --jitter 40 --wander 250"

// Every edge is about 0.9 unit intervals late, and so folds to a position that's clear of the mask.
const all_late =
  "--ui 100000 --setup 10000 --hold 10000 --wander 150000 --wander-period 100000 --seed 4"

// Halfway through, the clock lets go and locks onto the neighboring bit.
const outrun = "--ui 100000 --setup 20000 --hold 20000 --bits 4000 --jitter 3000 --wander 40000 "
  + "--wander-period 50 --seed 1 --track 8"

pub fn with_tool(scene: fn()) { scenarios.run(main, autostart: false, scene) }

// Each of the next three runs the tool once, with eye.svg as its picture.
pub fn report(arguments: Str) -> List<Text> {
  outcome = run_command("-o eye.svg {arguments}")
  expect outcome.exit_code == 0 and outcome.stderr == ""
  outcome.stdout.lines().map(line => "{line}")
}

pub fn picture(arguments: Str) -> Text {
  expect run_command("-o eye.svg {arguments}").exit_code == 0
  saved_picture()
}

fn refusal(arguments: Str) -> Text {
  outcome = run_command("-o eye.svg {arguments}")
  expect outcome.exit_code == 2 and outcome.stdout == ""
  expect read_file("eye.svg") is none
  outcome.stderr.lines()[0]
}

pub fn saved_picture() -> Text { read_file("eye.svg") else panic("the picture wasn't saved") }

fn edges_in(svg: Str) -> Int { svg.count("<path d=") }

fn second_plot(svg: Str) -> Str {
  svg.cut_text(`<g id="shift-plot"`).1 else panic("there's no second plot")
}

test "ideal edges are all clear of the mask, or all exactly on it" with scenarios {
  with_tool(() => {
    expect run_command("-o eye.svg --ui 100 --setup 49 --hold 10 --bits 20") == CommandResult {
      stdout: """
        Violations: 0 of 11 edges
        Worst margin: 1 fs, clear of the mask (bit 2, folded to 0 fs)

        """,
    }

    expect run_command("-o eye.svg --ui 100 --setup 50 --hold 10 --bits 20") == CommandResult {
      stdout: """
        Violations: 11 of 11 edges
        Worst margin: 0 fs, exactly on the mask (bit 2, folded to 0 fs)

        """,
    }
  })
}

test "slips are reported, even if the eye is wide open" with scenarios {
  with_tool(() => {
    expect report(all_late) == [
      "Violations: 0 of 532 edges",
      "Worst margin: 30194 fs, clear of the mask (bit 1, folded to 90194 fs)",
      "Slips: 532 of 532 edges, 0 early and 532 late (first at bit 1)",
    ]

    noise = "--wander 9000 --wander-period 50 --seed 2"
    expect report("--ui 10000 --setup 100 --hold 100 --bits 200 {noise}") == [
      "Violations: 0 of 93 edges",
      "Worst margin: 6 fs, clear of the mask (bit 157, folded to 4894 fs)",
      "Slips: 47 of 93 edges, 9 early and 38 late (first at bit 23)",
    ]
    expect report("--ui 100 --setup 10 --hold 10 --bits 2 --jitter 200 --seed 25") == [
      "Violations: 0 of 1 edge",
      "Worst margin: 39 fs, clear of the mask (bit 1, folded to 1 fs)",
      "Slips: 1 of 1 edge, 1 early and 0 late (first at bit 1)",
    ]
  })
}

test "slips are counted apart from violations, and an edge on a clock edge isn't one"
    with scenarios {
  with_tool(() => {
    expect report("--ui 9 --setup 1 --hold 1 --bits 16 --jitter 4 --seed 72") == [
      "Violations: 4 of 10 edges",
      "Worst margin: -1 fs, inside the mask (bit 10, folded to 4 fs)",
      "Slips: 2 of 10 edges, 1 early and 1 late (first at bit 1)",
    ]
    expect report("--ui 10 --setup 0 --hold 0 --bits 16 --jitter 4 --seed 48") == [
      "Violations: 2 of 7 edges",
      "Worst margin: 0 fs, exactly on the mask (bit 9, folded to 5 fs)",
    ]
  })
}

test "a tracking clock follows slow wander from its start" with scenarios {
  with_tool(() => {
    noise = "--jitter 4000 --wander 24000 --wander-period 200 --seed 1"
    expect report("{ten_gigabits} --bits 2000 {noise} --track 8") == [
      "Violations: 0 of 1004 edges",
      "Worst margin: 2752 fs, clear of the mask (bit 593, folded to 22248 fs)",
      "Tracking: offset -23389 to 20283 fs, leaving shifts of -16723 to 22248 fs",
    ]

    slow = "--jitter 3000 --wander 40000 --wander-period 20000 --seed 1"
    expect report("--ui 100000 --setup 20000 --hold 20000 --bits 100000 {slow} --track 133") == [
      "Violations: 0 of 49937 edges",
      "Worst margin: 16555 fs, clear of the mask (bit 58107, folded to 13445 fs)",
      "Tracking: offset -37948 to 31782 fs, leaving shifts of -13385 to 13445 fs",
    ]
    expect report("{all_late} --track 133") == [
      "Violations: 0 of 532 edges",
      "Worst margin: 39996 fs, clear of the mask (bit 498, folded to 4 fs)",
      "Tracking: offset 90195 to 90205 fs, leaving shifts of -1 to 4 fs",
    ]
  })
}

test "a slow clock's start doesn't fail a good link with fast wander" with scenarios {
  with_tool(() => {
    noise = "--wander 20000 --wander-period 20 --seed 18"
    expect report("{ten_gigabits} --bits 100000 {noise} --track 133") == [
      "Violations: 0 of 50139 edges",
      "Worst margin: 2862 fs, clear of the mask (bit 34262, folded to 22138 fs)",
      "Tracking: offset -5211 to 4942 fs, leaving shifts of -22361 to 22138 fs",
    ]
  })
}

test "a tracking clock starts from the first N edges, or from all if there are fewer"
    with scenarios {
  with_tool(() => {
    link = "--ui 100 --setup 10 --hold 10 --bits 20 --jitter 5 --wander 30 --wander-period 10"
    expect report("{link} --seed 3 --track 3") == [
      "Violations: 0 of 8 edges",
      "Worst margin: 23 fs, clear of the mask (bit 18, folded to 17 fs)",
      "Tracking: offset -1 to 11 fs, leaving shifts of -16 to 17 fs",
    ]
    expect report("{link} --seed 1 --track {Int.max_value()}") == [
      "Violations: 0 of 5 edges",
      "Worst margin: 16 fs, clear of the mask (bit 8, folded to 76 fs)",
      "Tracking: offset -13 to -13 fs, leaving shifts of -24 to 12 fs",
    ]
  })
}

test "a tracking clock that's outrun has slips, which are reported before it" with scenarios {
  with_tool(() => {
    expect report(outrun) == [
      "Violations: 143 of 2004 edges",
      "Worst margin: -18887 fs, inside the mask (bit 1989, folded to 51113 fs)",
      "Slips: 1008 of 2004 edges, 0 early and 1008 late (first at bit 1988)",
      "Tracking: offset -131630 to 28170 fs, leaving shifts of -43488 to 142997 fs",
    ]

    noise = "--jitter 3 --wander 6 --wander-period 20 --seed 38"
    expect report("--ui 11 --setup 1 --hold 1 --bits 16 {noise} --track 3") == [
      "Violations: 2 of 8 edges",
      "Worst margin: -1 fs, inside the mask (bit 13, folded to 5 fs)",
      "Slips: 2 of 8 edges, 0 early and 2 late (first at bit 12)",
      "Tracking: offset -3 to -1 fs, leaving shifts of -5 to 8 fs",
    ]
  })
}

test "the fastest clock chases the jitter, and with no edges a clock stays at 0" with scenarios {
  with_tool(() => {
    expect report("--ui 100000 --setup 20000 --hold 20000 --jitter 8000 --seed 3 --track 1") == [
      "Violations: 2 of 484 edges",
      "Worst margin: -3128 fs, inside the mask (bit 198, folded to 66872 fs)",
      "Tracking: offset -24327 to 22197 fs, leaving shifts of -33128 to 32649 fs",
    ]
    expect report("--ui 100 --setup 10 --hold 10 --bits 1 --wander 30 --seed 3 --track 4") == [
      "Violations: 0 of 0 edges",
      "Worst margin: none, since the data never changes",
      "Tracking: offset 0 to 0 fs, leaving shifts of 0 to 0 fs",
    ]
  })
}

test "the time constant is a whole number, at least 1, and is in the help" with scenarios {
  with_tool(() => {
    mask = "--ui 100 --setup 10 --hold 10"
    for number in [0, -1] {
      expect refusal("{mask} --track {number}") == "eye: --track: has to be at least 1 (see --help)"
    }

    for word in ["1.5", "fast", "1e3", ""] {
      expect refusal("{mask} --track {word}").contains("--track")
    }

    expect report("{mask} --track {Int.max_value()}").size == 3
    expect run_command("--help").stdout.contains("--track N")
  })
}

test "the help gives each option, with its meaning and its default" with scenarios {
  with_tool(() => {
    expect run_command("--help") == CommandResult {
      stdout: """
        usage: eye [options]
        Shows how slow wander and random jitter eat a link's timing margin. FS is in femtoseconds.
          -o, --out FILE        where to save the SVG eye diagram (required)
          --ui FS               the length of one bit, with the clock edge in its middle (required)
          --setup FS            the window before the clock edge (required)
          --hold FS             the window after the clock edge (required)
          --bits N              how many random bits to send, up to 100000000 (1000 by default)
          --jitter FS           the standard deviation of the random jitter (0 by default)
          --wander FS           the furthest that the edges wander, early or late (0 by default)
          --wander-period BITS  about how far apart the wander's peaks are (200 by default)
          --seed N              chooses the bits, the jitter and the wander (0 by default)
          --track N             let the clock follow the wander, with a time constant of N edges
          --thin N              draw only a sample of N edges, the worst edge and every red one
          -h, --help

        """,
    }
  })
}

test "a setting that's missing or makes no sense is refused" with scenarios {
  with_tool(() => {
    expect refusal("--ui 9 --setup 1") == "eye: --hold is needed (see --help)"
    expect refusal("--ui 0 --setup 1 --hold 1") == "eye: --ui: has to be at least 1 (see --help)"
    expect refusal("--ui 9 --setup -1 --hold 1") == "eye: --setup: can't be negative (see --help)"
    expect refusal("--ui 9 --setup 1 --hold -1") == "eye: --hold: can't be negative (see --help)"

    valid = "--ui 9 --setup 1 --hold 1"
    expect refusal("{valid} --bits 0") == "eye: --bits: has to be at least 1 (see --help)"
    expect refusal("{valid} --jitter -1") == "eye: --jitter: can't be negative (see --help)"
    expect refusal("{valid} --wander -1") == "eye: --wander: can't be negative (see --help)"
    expect refusal("{valid} --wander-period 0")
      == "eye: --wander-period: has to be at least 1 (see --help)"
    for mask in [valid[..], "--ui 100 --setup 10 --hold 10"] {
      expect refusal("{mask} --jitter {Int.max_value()}")
        == "eye: --jitter and --wander moved an edge by more than 2^63 fs"
    }
  })
}

test "more than 100000000 bits are refused, and the help says so" with scenarios {
  with_tool(() => {
    mask = "--ui 100 --setup 10 --hold 10"
    for bits in [100_000_001, 1_000_000_000_000, Int.max_value()] {
      expect refusal("{mask} --bits {bits}")
        == "eye: --bits: can't be more than 100000000 (see --help)"
    }

    expect refusal("{mask} --bits 100000000000000000000")
      == "eye: --bits: has to be from 1 to 100000000 (see --help)"
    expect run_command("--help").stdout.contains("bits to send, up to 100000000 ")
  })
}

// slow/most_bits.sh runs them.
test "exactly 100000000 bits are accepted" { expect BitCount.of(100_000_000) == 100_000_000 }

test "the wander's period may be longer than the most bits" with scenarios {
  with_tool(() => {
    noise = "--wander 20 --wander-period 1000000000000 --seed 1"
    expect run_command("-o eye.svg --ui 100 --setup 10 --hold 10 --bits 20 {noise}")
      == CommandResult {
        stdout: """
          Violations: 0 of 5 edges
          Worst margin: 33 fs, clear of the mask (bit 3, folded to 93 fs)

          """,
      }
  })
}

test "the same inputs and seed give the same picture" (seed: u64) with scenarios {
  with_tool(() => {
    first = picture("{noisy} --seed {seed}")
    expect picture("{noisy} --seed {seed +% 1}") != first
    expect picture("{noisy} --seed {seed}") == first
  })
}

test "the picture carries the report and the settings" with scenarios {
  with_tool(() => {
    svg = picture("{noisy} --seed 7")
    for line in run_command("-o eye.svg {noisy} --seed 7").stdout.lines() {
      expect svg.contains(">{line}<")
    }

    expect svg.contains("unit interval of 1000 fs")
    expect svg.contains("setup 250 fs · hold 200 fs · bits 200 · seed 7")
    expect svg.contains("jitter 40 fs RMS · wander up to 250 fs · wander period 200 bits")
  })
}

test "the picture shows the slips, and no edge is red for having slipped" with scenarios {
  with_tool(() => {
    svg = picture(all_late)
    expect svg.count(">Slips: 532 of 532 edges, 0 early and 532 late (first at bit 1)<") == 1
    expect svg.count("<path") == 532
    expect svg.contains(`stroke="#ff3b3b" stroke-opacity="1.00" stroke-width="1.2">` + "\n</g>")
  })
}

test "the picture shows the Tracking line, and has a band only for slips" with scenarios {
  with_tool(() => {
    for (arguments, bands) in [("{all_late} --track 133", 0), (outrun, 1)] {
      svg = picture(arguments)
      for line in report(arguments) { expect svg.count(">{line}<") == 1 }
      expect svg.count("#d9a6ff") == bands
    }
  })
}

test "with tracking, the picture gives N, and says which clock its positions are on"
    with scenarios {
  with_tool(() => {
    svg = picture("{noisy} --track 1667")
    expect svg.contains(">track 1667 ")
    expect svg.contains(">Position in the unit interval of 1000 fs, on the tracking clock<")
    expect not picture(noisy).lower_ascii().contains("track")
  })
}

test "thinning a million bits gives their whole report, and a small picture" with scenarios {
  set_time_limit(120s)
  with_tool(() => {
    noise = "--jitter 2000 --wander 10000 --seed 1"
    expect report("{ten_gigabits} --bits 1000000 {noise} --thin 2000") == [
      "Violations: 0 of 500822 edges",
      "Worst margin: 7459 fs, clear of the mask (bit 505551, folded to 17541 fs)",
    ]

    svg = saved_picture()
    expect edges_in(svg) == 2001
    expect svg.count(">Showing 2001 of 500822 edges (thin 2000)<") == 1
    expect svg.size < 200_000
  })
}

test "a failing link's thinned picture says how much of each color it shows" with scenarios {
  set_time_limit(120s)
  with_tool(() => {
    expect report("{ten_gigabits} --bits 1000000 --jitter 4000 --wander 40000 --thin 2000") == [
      "Violations: 130094 of 500306 edges",
      "Worst margin: -22497 fs, inside the mask (bit 632986, folded to 47503 fs)",
      "Slips: 15 of 500306 edges, 11 early and 4 late (first at bit 45884)",
    ]

    svg = saved_picture()
    expect edges_in(svg) == 131551

    colors = "130094 of 130094 red, 1457 of 370212 blue"
    expect svg.count(">Showing 131551 of 500306 edges (thin 2000): {colors}<") == 1
  })
}

test "with tracking, thinning leaves the report and the second plot whole" with scenarios {
  with_tool(() => {
    noise = "--jitter 3000 --wander 30000 --wander-period 5000 --seed 1"
    arguments = "{ten_gigabits} --bits 50000 {noise} --track 133"
    expect report("{arguments} --thin 1000") == [
      "Violations: 0 of 24943 edges",
      "Worst margin: 6253 fs, clear of the mask (bit 25212, folded to 18747 fs)",
      "Tracking: offset -27882 to 26760 fs, leaving shifts of -18339 to 18747 fs",
    ]

    svg = saved_picture()
    expect edges_in(svg) == 1001
    expect svg.count(">Showing 1001 of 24943 edges (thin 1000)<") == 1
    expect second_plot(svg) == second_plot(picture(arguments))
  })
}

test "the thinnest eye has the first edge and the worst, and they aren't faint" with scenarios {
  with_tool(() => {
    arguments = "{ten_gigabits} --bits 60 --jitter 2000 --wander 10000 --wander-period 40 --thin 1"
    expect report(arguments) == [
      "Violations: 0 of 27 edges",
      "Worst margin: 13877 fs, clear of the mask (bit 14, folded to 11123 fs)",
    ]

    svg = picture(arguments)
    expect edges_in(svg) == 2
    expect svg.count(">Showing 2 of 27 edges (thin 1)<") == 1
    expect svg.contains(`stroke="#4cc2ff" stroke-opacity="1.00"`)
  })
}

test "a thinned eye has as many rising edges as falling, when N nearly divides the run's edges"
    with scenarios {
  (target, drawn, rising) = each((128, 129, 65), (257, 257, 129))
  with_tool(() => {
    arguments = "{ten_gigabits} --jitter 4000 --thin {target}"
    expect report(arguments) == [
      "Violations: 0 of 513 edges",
      "Worst margin: 13130 fs, clear of the mask (bit 361, folded to 11870 fs)",
    ]

    blue = read_back.picture(picture(arguments), 100_000).blue
    expect (blue.size, blue.count(curves => curves[0].is_rising)) == (drawn, rising)
  })
}

test "a run of N edges or fewer gives the picture that it does without thinning" with scenarios {
  with_tool(() => {
    four = "{ten_gigabits} --bits 8 --jitter 2000"
    expect report("{four} --thin 4") == [
      "Violations: 0 of 4 edges",
      "Worst margin: 22080 fs, clear of the mask (bit 4, folded to 2920 fs)",
    ]
    expect edges_in(picture("{four} --thin 4")) == 4
    for target in [4, 5, Int.max_value()] {
      expect picture("{four} --thin {target}") == picture(four)
    }

    still = "{ten_gigabits} --bits 1"
    expect report("{still} --thin 5")
      == ["Violations: 0 of 0 edges", "Worst margin: none, since the data never changes"]
    expect edges_in(picture("{still} --thin 5")) == 0
    expect picture("{still} --thin 5") == picture(still)
  })
}

test "thinning leaves out no red edge, even if all of them are red" with scenarios {
  with_tool(() => {
    all_red = "--ui 100 --setup 50 --hold 10 --bits 20"
    expect picture("{all_red} --thin 1") == picture(all_red)
  })
}

test "the number to thin to is a whole number, at least 1, and is in the help" with scenarios {
  with_tool(() => {
    for number in [0, -1] {
      expect refusal("{ten_gigabits} --thin {number}")
        == "eye: --thin: has to be at least 1 (see --help)"
    }

    for word in ["2.5", "few", "1e3", ""] {
      expect refusal("{ten_gigabits} --thin {word}").contains("--thin")
    }

    expect run_command("--help").stdout.contains("--thin N")
  })
}

test "there's no report if the picture can't be saved" with scenarios {
  link = each(noisy, "--ui 100 --setup 10 --hold 10")
  with_tool(() => {
    expect run_command("-o missing/eye.svg {link}") == CommandResult {
      exit_code: 1,
      stderr: "eye: the picture wasn't saved: \"missing/eye.svg\": no such file or folder\n",
    }
  })
}

test "a picture replaces a longer one, but a refused run leaves it alone" with scenarios {
  with_tool(() => {
    small = picture("--ui 9 --setup 1 --hold 1 --bits 5")
    large = picture(noisy)
    expect large.size > small.size
    expect run_command("-o eye.svg --ui 9 --setup 1 --hold 1 --jitter {Int.max_value()}").exit_code
      == 2
    expect run_command("-o eye.svg --ui 9 --setup 1 --hold 1 --bits 100000001").exit_code == 2
    expect read_file("eye.svg") == large
    expect picture("--ui 9 --setup 1 --hold 1 --bits 5") == small
  })
}

test "whatever fails, the picture is saved whole or not at all" with scenarios {
  with_tool(() => check_all_or_nothing("-o eye.svg {noisy}"))
}
