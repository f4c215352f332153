// The command: reads the options, generates the edges, saves the picture and prints the report.
import cli
import io
import ./drawing
import ./eye { Eye }
import ./report
import ./signal { BitCount, Link, Period }
import ./thinning { Target }
import ./timing { Length, Mask, UnitInterval }
import ./tracking { TimeConstant }

// Shows how slow wander and random jitter eat a link's timing margin. FS is in femtoseconds.
data Options {
  out: cli.File,                // where to save the SVG eye diagram
  unit_interval: UnitInterval,  // the length of one bit, with the clock edge in its middle
  setup: Length,                // the window before the clock edge
  hold: Length,                 // the window after the clock edge
  bits: BitCount = 1000,        // how many random bits to send, up to 100000000
  jitter: Length = 0,           // the standard deviation of the random jitter
  wander: Length = 0,           // the furthest that the edges wander, early or late
  wander_period: Period = 200,  // about how far apart the wander's peaks are
  seed: u64 = 0,                // chooses the bits, the jitter and the wander
  track: TimeConstant?,         // let the clock follow the wander, with a time constant of N edges
  thin: Target?,                // draw only a sample of N edges, the worst edge and every red one
}

Options is cli.Cli {
  out as "-o --out FILE",
  unit_interval as "--ui FS",
  setup as "--setup FS",
  hold as "--hold FS",
  jitter as "--jitter FS",
  wander as "--wander FS",
  wander_period as "--wander-period BITS",
  track as "--track N",
  thin as "--thin N"
}

fn Options.link(self) -> Link {
  Link {
    unit_interval: @unit_interval,
    bits: @bits,
    jitter: @jitter,
    wander: @wander,
    wander_period: @wander_period,
    seed: @seed,
  }
}

fn Options.mask(self) -> Mask {
  Mask { unit_interval: @unit_interval, setup: @setup, hold: @hold }
}

// cli refuses a number that's too long for an Int before BitCount can give its limit.
fn with_bit_limit(refusal: cli.Error) -> cli.Error {
  if not "{refusal}".contains("--bits is out of range") { return refusal }
  cli.invalid("eye", "--bits: has to be from 1 to 100000000")
}

fn main() -> u8 {
  // What's drawn follows from the options alone: all of their link's edges, against their mask.
  claim before drawing.draw(drawn, drawn_link, _) {
    any cli.read<Options>(_, _, _, _, _) returned given {
      drawn_link == given.link()
        and drawn == Eye.of_link(given.link(), given.mask(), given.track, given.thin)
    }
  }

  claim drawing.draw.calls.size <= 1

  // The report is printed only once the picture is saved, and is of the eye that was drawn.
  claim before Console.print(line) {
    io.save_with returned _ and any drawing.draw(drawn, _, _) returned _ {
      report.lines(drawn).get(Console.print.calls.size) == line
    }
  }

  // Unless it only gave help, a run that exits with 0 has printed every line.
  claim if result == 0 {
    cli.read failed _ or any drawing.draw(drawn, _, _) returned _ {
      Console.print.calls.size == report.lines(drawn).size
    }
  }

  options = cli.read<Options>("eye") catch e { return cli.report(with_bit_limit(e)) }
  link = options.link()
  mask = options.mask()
  measured = Eye.of_link(link, mask, options.track, options.thin) catch signal.MovedTooFar {} {
    return io.report(2, "eye: --jitter and --wander moved an edge by more than 2^63 fs")
  }

  io.save_with(options.out.path(), add => drawing.draw(measured, link, add)) catch e {
    return io.report(1, "eye: the picture wasn't saved: {e}")
  }

  for line in report.lines(measured) { Console.print(line) }
  0
}
