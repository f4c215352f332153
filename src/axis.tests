fn labels(axis: Axis) -> Text { axis.ticks().map(tick => axis.short_label(tick)).join(" ") }

test "an axis around two values holds zero too, and ends at round numbers" {
  expect labels(Axis.around(-23389, 20283)) == "-30000 -20000 -10000 0 10000 20000 30000"
  expect labels(Axis.around(90194, 90205)) == "0 20000 40000 60000 80000 100000"
  expect labels(Axis.around(-3, -1)) == "-3 -2 -1 0"
  expect labels(Axis.around(0, 0)) == "-1 0 1"
}

test "long labels have exponents" {
  expect labels(Axis.around(-6_000_000, 0)).starts_with("-6000000 -5000000 ")
  expect labels(Axis.around(-15_000_000, 1)) == "-1.5e7 -1e7 -5e6 0 5e6"
  expect labels(Axis.around(0, i128(Int.max_value()) * 1000)) == "0 2e21 4e21 6e21 8e21 1e22"
}

test "an axis up to a number ends there, with or without a tick" {
  expect labels(Axis.up_to(1)) == "0 1"
  expect labels(Axis.up_to(2000)) == "0 500 1000 1500 2000"
  expect labels(Axis.up_to(59)) == "0 10 20 30 40 50"
  expect Axis.up_to(59).fraction(59) == 1.0
}

test "any values get a few ticks, whose labels are short and exact" (a: Int, b: Int, scale: u32) {
  least = i128(min(a, b)) * scale
  greatest = i128(max(a, b)) * scale
  axis = Axis.around(least, greatest)
  ticks = axis.ticks()
  expect 2 <= ticks.size <= 8 and ticks.has(0)
  expect ticks[0] <= least and greatest <= ticks[ticks.size - 1]
  expect axis.fraction(ticks[0]) == 0.0 and axis.fraction(ticks[ticks.size - 1]) == 1.0
  for tick in ticks {
    label = axis.short_label(tick)
    expect label.size <= 8 and label.to_float() == "{tick}".to_float()
  }
}
