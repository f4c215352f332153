// Chooses round numbers for a plot's axes.

// There's a tick at each multiple of the step, from one end to the other.
pub data Axis { from: i128, to: i128, step: i128 }

// Returns an axis that holds zero and both values, and has a tick at each end.
pub fn Axis.around(least: i128, greatest: i128) -> Axis {
  from = min(least, 0)
  to = max(greatest, 0)
  if from == to { return Axis { from: -1, to: 1, step: 1 } }
  step = round_step(to - from, 6)
  Axis { from: from - from.floor_mod(step), to: to + (-to).floor_mod(step), step }
}

// Returns an axis from zero to exactly `end`, which needn't have a tick.
pub fn Axis.up_to(end: Int) -> Axis { Axis { from: 0, to: end, step: round_step(end, 8) } }

// Returns the least of 1, 2, 5, 10, 20, 50 and so on that covers a length in so many steps.
fn round_step(length: i128, most_steps: Int) -> i128 {
  var power = i128(1)
  loop {
    for digit in [1, 2, 5] {
      if digit * power * most_steps >= length { return digit * power }
    }

    power *= 10
  }
}

pub fn Axis.ticks(self) -> List<i128> {
  List.filled_by(Int((@to - @from) / @step) + 1, at => @from + at * @step)
}

// Returns how far along the axis a value is, from 0 to 1.
pub fn Axis.fraction(self, value: i128) -> F64 { F64(value - @from) / F64(@to - @from) }

// Writes a tick in at most 8 characters. If any needs more, they all have exponents, as in -1.5e18.
pub fn Axis.short_label(self, tick: i128) -> Text {
  if tick == 0 or max(-@from, @to) < 10_000_000 { return "{tick}" }
  sign = if tick < 0 { "-" } else { "" }
  digits = "{tick.abs()}"

  // A tick is only a few steps from zero, so no digit after its second matters.
  decimal = if digits[1] == '0' { "" } else { ".{digits[1..2]}" }
  "{sign}{digits[..1]}{decimal}e{digits.size - 1}"
}
