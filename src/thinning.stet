// Chooses the edges to draw when there are too many for a small picture.

// The number of edges to aim for.
pub type Target = Int where it >= 1, "has to be at least 1"

// The number of the sample's edge i, in the words of the rule. Both count from 0.
pub spec fn sample_number(i: Int, edge_count: Int, target: Target) -> Int {
  i * edge_count / target
}

// Whether the edge with this number is in the sample, which is spread evenly over the run.
pub fn is_sampled(number: Int, edge_count: Int, target: Target) -> Bool {
  require 0 <= number < edge_count, target < edge_count

  claim result == any i in 0..target { number == sample_number(i, edge_count, target) }

  // This is the first place in the sample whose edge isn't before this one.
  place = (number * target).ceil_div(edge_count)
  prove if sample_number(place, edge_count, target) == number { 0 <= place < target }
  place * edge_count / target == number
}
