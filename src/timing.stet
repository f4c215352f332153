// Folds times into one unit interval, and measures them against the setup-hold mask. Every time is
// a whole number of femtoseconds, so "exactly on the boundary" needs no tolerance.

pub type UnitInterval = Int where it >= 1, "has to be at least 1"
pub type Length = Int where it >= 0, "can't be negative"

// Returns where a time falls within its unit interval.
pub fn fold(time: i128, unit_interval: UnitInterval) -> Int {
  claim never panics
  claim 0 <= result < unit_interval
  claim (time - result) % unit_interval == 0

  Int(time.floor_mod(unit_interval))
}

// The window around each sampling clock edge in which the data has to stay still. It may be of any
// width, so it can reach into the unit intervals beside its own, and overlap their windows.
pub data Mask { unit_interval: UnitInterval, setup: Length, hold: Length }

// Returns the position of the sampling clock edge.
pub fn Mask.clock(self) -> Int { @unit_interval / 2 }

// One cycle of the clock, which ticks forever in both directions. Cycle n samples bit n.
pub spec data Cycle { number: Int }

pub spec fn Mask.clock_time(self, cycle: Cycle) -> Int {
  cycle.number * @unit_interval + @unit_interval / 2
}

// How far a time is outside one cycle's window, which is negative if it's inside.
pub spec fn Mask.distance(self, time: Int, cycle: Cycle) -> Int {
  max(@clock_time(cycle) - @setup - time, time - (@clock_time(cycle) + @hold))
}

// Whether a time is in one cycle's window, boundaries included.
pub spec fn Mask.covers(self, time: Int, cycle: Cycle) -> Bool {
  @clock_time(cycle) - @setup <= time <= @clock_time(cycle) + @hold
}

// Whether the edge that begins a bit comes before the bit before it is sampled.
pub spec fn Mask.is_early(self, bit: Int, time: Int) -> Bool {
  time < @clock_time(Cycle { number: bit - 1 })
}

// Whether the edge that begins a bit comes after that bit is sampled.
pub spec fn Mask.is_late(self, bit: Int, time: Int) -> Bool {
  time > @clock_time(Cycle { number: bit })
}

// Returns how far a time is from the nearest window: zero on a boundary, and negative inside.
pub fn Mask.margin(self, time: i128) -> Int {
  claim never panics
  claim every cycle: Cycle { result <= @distance(time, cycle) }
  claim any cycle: Cycle { result == @distance(time, cycle) }

  // The time is between the middles of two windows, and no other window can be nearer than those.
  width = i128(@setup) + @hold
  before_middle = (width + 1) / 2
  middle = i128(@clock()) - @setup + before_middle
  since_middle = (i128(fold(time, @unit_interval)) - middle).floor_mod(@unit_interval)
  after_hold = since_middle - (width - before_middle)
  before_setup = @unit_interval - since_middle - before_middle

  spec previous = Cycle { number: (time - middle - since_middle) / @unit_interval }
  prove after_hold == @distance(time, previous)
  prove before_setup == @distance(time, Cycle { number: previous.number + 1 })

  Int(min(after_hold, before_setup))
}

pub fn Mask.is_violated_at(self, time: i128) -> Bool {
  claim result == any cycle: Cycle { @covers(time, cycle) }

  @margin(time) <= 0
}

pub type Slip = early | late

// Says whether the edge that begins a bit has moved past one of its own two clock edges, which
// sample the bit before and that bit. Its time isn't folded, since that would hide a slip.
pub fn Mask.slip(self, bit: Int, time: i128) -> Slip? {
  claim never panics
  claim (result == :early) == @is_early(bit, time)
  claim (result == :late) == @is_late(bit, time)

  sampled_at = i128(bit) * @unit_interval + @clock()
  if time > sampled_at { :late } else if time < sampled_at - @unit_interval { :early } else { none }
}

// The positions from one to another, including both.
pub data Span { from: Int, to: Int }

// Returns the parts of the unit interval that the mask covers.
pub fn Mask.spans(self) -> List<Span> {
  claim never panics
  claim every span in result { 0 <= span.from <= span.to <= @unit_interval }
  claim every time: i128 {
    @is_violated_at(time) == result.any(span => span.from <= fold(time, @unit_interval) <= span.to)
  }

  if @setup >= @unit_interval - @hold { return [Span { from: 0, to: @unit_interval }] }

  // A window that runs off one end of the unit interval comes back in at the other.
  from = fold(@clock() - @setup, @unit_interval)
  to = fold(i128(@clock()) + @hold, @unit_interval)
  if from <= to { return [Span { from, to }] }
  [Span { from: 0, to }, Span { from, to: @unit_interval }]
}
