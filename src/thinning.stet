// Chooses the edges to draw when there are too many for a small picture.
import ./signal { Edge }
import ./timing { Mask }

// The number of edges to aim for.
pub type Target = Int where it >= 1, "has to be at least 1"

// The clear edges that are still drawn. Every violating edge is drawn too, since the printed count
// has to be the number of red edges.
pub data Thinned { target: Target, clear: List<Edge> }

// Returns the clear edges that are in the sample or are the worst, in order.
pub fn clear_edges_to_draw(edges: [Edge], mask: Mask, worst: Edge?, target: Target) -> List<Edge> {
  require target < edges.size

  var kept = List<Edge>()
  for number, edge in edges {
    is_wanted = is_sampled(number, edges.size, target) or edge == worst
    if is_wanted and not mask.is_violated_at(edge.time) { kept.push(edge) }
  }

  kept
}

// The number of the sample's edge i, in the words of the rule. Both count from 0.
pub spec fn sample_number(i: Int, edge_count: Int, target: Target) -> Int {
  i * edge_count / target
}

// Whether the edge with this number is in the sample, which is spread evenly over the run.
fn is_sampled(number: Int, edge_count: Int, target: Target) -> Bool {
  require 0 <= number < edge_count, target < edge_count

  claim result == any i in 0..target { number == sample_number(i, edge_count, target) }

  // This is the first place in the sample whose edge isn't before this one.
  place = (number * target).ceil_div(edge_count)
  prove if sample_number(place, edge_count, target) == number { 0 <= place < target }
  place * edge_count / target == number
}
