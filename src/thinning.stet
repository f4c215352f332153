// Chooses the edges to draw when there are too many for a small picture.
import ./signal { Edge, Link }
import ./timing { Mask }

// The number of edges to aim for.
pub type Target = Int where it >= 1, "has to be at least 1"

// The clear edges that are still drawn. Every violating edge is drawn too, since the printed count
// has to be the number of red edges.
pub data Thinned { target: Target, drawn_clear: List<Edge> }

// Returns the clear edges that are in the sample or are the worst, in order.
pub fn clear_edges_to_draw(edges: [Edge], mask: Mask, worst: Edge?, target: Target) -> List<Edge> {
  require target < edges.size

  claim every number, edge in edges {
    if is_in_sample_by_rule(number, edges.size, target) or edge == worst {
      mask.is_violated_at(edge.time) or result.has(edge)
    }
  }

  claim every edge in result { not mask.is_violated_at(edge.time) }
  claim every edge in result {
    edge == worst or any number in 0..edges.size {
      is_in_sample_by_rule(number, edges.size, target) and edges[number] == edge
    }
  }

  // No edge is repeated.
  spec clear = edges.filter(edge => not mask.is_violated_at(edge.time))
  claim every bit: Int {
    result.count(edge => edge.bit == bit) <= clear.count(edge => edge.bit == bit)
  }

  // A result that's as long as the clear edges is all of them.
  claim result.size < clear.size or result == clear

  var kept = List<Edge>()
  for number, edge in edges {
    spec clear_so_far = edges[..number].filter(each => not mask.is_violated_at(each.time))

    invariant every bit: Int {
      kept.count(each => each.bit == bit) <= clear_so_far.count(each => each.bit == bit)
    }

    is_wanted = is_in_sample_by_shortcut(number, edges.size, target) or edge == worst
    if is_wanted and not mask.is_violated_at(edge.time) { kept.push(edge) }
  }

  kept
}

// Gives the rule's answer without going through the whole sample.
fn is_in_sample_by_shortcut(number: Int, edge_count: Int, target: Target) -> Bool {
  require 0 <= number < edge_count, target < edge_count

  claim result == is_in_sample_by_rule(number, edge_count, target)

  // The sample's edge i is at most one past i × E / N, and its number is odd just when i is. So of
  // the first two places that could reach this number, only one can be its own.
  first = (max(number - 1, 0) * target).ceil_div(edge_count)
  place = if first % 2 == number % 2 { first } else { first + 1 }
  prove if place * edge_count / target <= number {
    0 <= place < target and sample_number(place, edge_count, target) == number
  }

  place * edge_count / target <= number
}

// The number of the sample's edge i, in the words of the rule. Both count from 0. Opaque, since
// other proofs are much quicker without its arithmetic.
pub spec fn sample_number(i: Int, edge_count: Int, target: Target) -> Int {
  opaque

  claim if 0 <= i < target < edge_count { 0 <= result < edge_count and result % 2 == i % 2 }

  spaced = i * edge_count / target
  if spaced % 2 == i % 2 { spaced } else { spaced + 1 }
}

// Whether the edge with this number is in the sample, which is spread evenly over the run.
pub spec fn is_in_sample_by_rule(number: Int, edge_count: Int, target: Target) -> Bool {
  any i in 0..target { number == sample_number(i, edge_count, target) }
}

// The sample is N different edges, which rise and fall in turn, so it's never half an eye. Tracking
// changes neither an edge's number nor its direction.
pub proof fn the_sample_rises_and_falls_in_turn(link: Link, target: Target) {
  claim if link.edges() returns edges and target < edges.size {
    (every i in 0..target { 0 <= sample_number(i, edges.size, target) < edges.size })
      and every i in 1..target {
        sample_number(i - 1, edges.size, target) < sample_number(i, edges.size, target)
          and edges[sample_number(i - 1, edges.size, target)].is_rising
            != edges[sample_number(i, edges.size, target)].is_rising
      }
  }

  if link.edges() returns edges { even_edges_go_one_way(edges) }
}

proof fn even_edges_go_one_way(edges: [Edge]) {
  require every at in 1..edges.size { edges[at - 1].is_rising != edges[at].is_rising }

  claim every at, edge in edges { (edge.is_rising == edges[0].is_rising) == (at % 2 == 0) }

  if edges.size > 0 { even_edges_go_one_way(edges[..edges.size - 1]) }
}
