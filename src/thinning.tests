fn sample(edge_count: Int, target: Target) -> List<Int> {
  List
    .filled_by(edge_count, number => number)
    .filter(number => is_in_sample_by_shortcut(number, edge_count, target))
}

expect sample(10, 4) == [0, 3, 6, 7]
expect sample(8, 4) == [0, 3, 4, 7]
expect sample(10, 1) == [0]
expect sample(5, 4) == [0, 1, 2, 3]

test "the sample is the edges numbered i × E / N, rounded down, plus 1 if just one of that and i is odd" {
  edge_count = each(2..=40)
  for target in 1..edge_count {
    expect sample(edge_count, target) == List.filled_by(target, i => {
      spaced = i * edge_count / target
      spaced + (spaced + i) % 2
    })
  }
}

test "the longest run can be sampled, however finely" {
  most = 99_999_999
  expect is_in_sample_by_shortcut(most - 2, most, most - 1)
  expect not is_in_sample_by_shortcut(most - 1, most, each(1, 2000, most - 1))
}
