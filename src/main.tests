// These tests run the real main on a simulated machine.
import server/scenarios { CommandResult, run_command }

fn with_tool(scene: fn()) { scenarios.run(main, autostart: false, scene) }

fn refusal(arguments: Str) -> Text {
  outcome = run_command(arguments)
  expect outcome.exit_code == 2 and outcome.stdout == ""
  outcome.stderr.lines()[0]
}

test "ideal edges are all clear of the mask, or all exactly on it" with scenarios {
  with_tool(() => {
    expect run_command("--ui 100 --setup 49 --hold 10 --bits 20") == CommandResult {
      stdout: """
        Violations: 0 of 11 edges
        Worst margin: 1 fs, clear of the mask (bit 2, folded to 0 fs)

        """,
    }

    expect run_command("--ui 100 --setup 50 --hold 10 --bits 20") == CommandResult {
      stdout: """
        Violations: 11 of 11 edges
        Worst margin: 0 fs, exactly on the mask (bit 2, folded to 0 fs)

        """,
    }
  })
}

test "a setting that's missing or makes no sense is refused" with scenarios {
  with_tool(() => {
    expect refusal("--ui 9 --setup 1") == "eye: --hold is needed (see --help)"
    expect refusal("--ui 0 --setup 1 --hold 1") == "eye: --ui: has to be at least 1 (see --help)"
    expect refusal("--ui 9 --setup -1 --hold 1") == "eye: --setup: can't be negative (see --help)"
    expect refusal("--ui 9 --setup 1 --hold -1") == "eye: --hold: can't be negative (see --help)"

    valid = "--ui 9 --setup 1 --hold 1"
    expect refusal("{valid} --bits 0") == "eye: --bits: has to be at least 1 (see --help)"
    expect refusal("{valid} --jitter -1") == "eye: --jitter: can't be negative (see --help)"
    expect refusal("{valid} --wander -1") == "eye: --wander: can't be negative (see --help)"
    expect refusal("{valid} --wander-period 0")
      == "eye: --wander-period: has to be at least 1 (see --help)"
    expect refusal("{valid} --jitter {Int.max_value()}")
      == "eye: --jitter and --wander moved an edge by more than 2^63 fs"
  })
}
