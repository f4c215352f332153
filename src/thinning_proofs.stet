// Says what it means for an eye to draw an edge, and proves that none is drawn twice, however the
// eye is thinned.
part of eye

spec fn Eye.draws(self, edge: Edge) -> Bool { @drawn_clear().has(edge) or @violating.has(edge) }

spec fn Eye.times_drawn(self, bit: Int) -> Int {
  @drawn_clear().count(edge => edge.bit == bit) + @violating.count(edge => edge.bit == bit)
}

pub proof fn no_edge_is_drawn_twice(
  link: Link,
  mask: Mask,
  time_constant: TimeConstant?,
  thin: Target?,
) {
  claim if Eye.of_link(link, mask, time_constant, thin) returns measured {
    every bit: Int { measured.times_drawn(bit) <= 1 }
  }

  if link.edges() returns edges {
    each_bit_has_one_edge(edges)
    if time_constant is some(n) and tracking.track(edges, link, mask, n) returns (tracked, _) {
      each_bit_has_one_edge(tracked)
    }
  }
}

proof fn each_bit_has_one_edge(edges: [Edge]) {
  require every at in 1..edges.size { edges[at - 1].bit < edges[at].bit }

  claim every bit: Int { edges.count(edge => edge.bit == bit) <= 1 }
  claim every edge in edges { edge.bit <= edges[edges.size - 1].bit }

  if edges.size > 0 { each_bit_has_one_edge(edges[..edges.size - 1]) }
}
