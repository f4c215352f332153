// Finds the least and the greatest of some times.

// The values from one to another, including both.
pub data Range { least: i128, greatest: i128 }

pub spec fn Range.holds(self, value: Int) -> Bool { @least <= value <= @greatest }

pub fn Range.only(value: i128) -> Range { Range { least: value, greatest: value } }

pub fn Range.including(self, value: i128) -> Range {
  Range { least: min(@least, value), greatest: max(@greatest, value) }
}

// Both ends are 0 if there are no items.
pub fn range_of<T>(items: [T], value_of: fn(T) -> i128) -> Range {
  first = items.first() else return Range { least: 0, greatest: 0 }
  var range = Range.only(value_of(first))
  for item in items { range = range.including(value_of(item)) }
  range
}
