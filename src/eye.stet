// Judges a signal's edges: which violate the mask, which are clear of it, which is the worst and
// how many have slipped. It also keeps what the clock did, and the edges that thinning chose to
// draw.
part thinning_proofs

import ./signal { Edge, Link }
import ./thinning { Target, Thinned, sample_number }
import ./timing { Mask }
import ./tracking { TimeConstant, Tracking }

// The report and the drawing both read one of these, so they can't disagree about an edge.
pub type Eye {
  pub readonly mask: Mask,
  pub readonly clear: List<Edge>,
  pub readonly violating: List<Edge>,
  pub readonly slips: Slips?,
  pub readonly tracking: Tracking?,  // If there is one, the edges are at their tracked times.
  pub readonly thinned: Thinned?,    // This is only for the drawing, and the report ignores it.
}
  claim every edge in @clear { not @mask.is_violated_at(edge.time) }
  claim every edge in @violating { @mask.is_violated_at(edge.time) }
  claim if @thinned is some(thinned) {
    thinned.drawn_clear.size < @clear.size
      and every edge in thinned.drawn_clear { not @mask.is_violated_at(edge.time) }
  }

pub fn Eye.new(
  mask: Mask,
  edges: [Edge],
  take tracked_by: Tracking? = none,
  thin: Target? = none,
) -> Eye {
  claim result.mask == mask and result.tracking == tracked_by
  claim result.clear == edges.filter(edge => not mask.is_violated_at(edge.time))
  claim result.violating == edges.filter(edge => mask.is_violated_at(edge.time))
  claim result.slips == count_slips(mask, edges)

  // No edge is lost or counted twice.
  claim result.edge_count() == edges.size

  // If there are too many edges, the sample is drawn, and the only other clear one is the worst.
  claim if thin is some(target) and target < edges.size {
    (every i in 0..target { result.draws(edges[sample_number(i, edges.size, target)]) })
      and every edge in result.drawn_clear() {
        edge == result.worst()
          or any i in 0..target { edge == edges[sample_number(i, edges.size, target)] }
      }
  } else {
    result.thinned is none and result.drawn_clear() == result.clear
  }

  claim if result.thinned is some(thinned) { thinned.target == thin }

  // The worst edge is drawn, and no edge is drawn more often than it was given.
  claim if result.worst() is some(worst) { result.draws(worst) }
  claim every bit: Int {
    result.times_drawn(bit) <= edges.count(edge => edge.bit == bit)
  }

  var measured = Eye {
    mask,
    clear: edges.filter(edge => not mask.is_violated_at(edge.time)),
    violating: edges.filter(edge => mask.is_violated_at(edge.time)),
    slips: count_slips(mask, edges),
    tracking: tracked_by,
    thinned: none,
  }

  if thin is some(target) and target < edges.size {
    drawn_clear = thinning.clear_edges_to_draw(edges, mask, measured.worst(), target)
    if drawn_clear.size < measured.clear.size { measured.thinned = Thinned { target, drawn_clear } }
  }

  measured
}

// Judges a link's edges by a clock that tracks them, or with no time constant, by a fixed one.
pub fn Eye.of_link(
  link: Link,
  mask: Mask,
  time_constant: TimeConstant?,
  thin: Target? = none,
) -> Eye {
  // Either way it's the same signal, and only the signal can be refused.
  claim fails == (link.edges() fails)
  claim if succeeds and link.edges() returns edges {
    match time_constant {
      none => result == Eye(mask, edges, thin: thin)
      some(n) => if tracking.track(edges, link, mask, n) returns (tracked, tracked_by) {
        result == Eye(mask, tracked, tracked_by, thin)
      }
    }
  }

  n = time_constant else return Eye(mask, link.edges(), thin: thin)
  (tracked, tracked_by) = tracking.track(link.edges(), link, mask, n)
  Eye(mask, tracked, tracked_by, thin)
}

pub fn Eye.edge_count(self) -> Int { @clear.size + @violating.size }

// Returns the clear edges that the picture shows, which is all of them unless it's thinned.
pub fn Eye.drawn_clear(self) -> [Edge] {
  if @thinned is some(thinned) { thinned.drawn_clear } else { @clear }
}

// Returns the edge with the least margin, or the one with the lowest bit if there's a tie.
pub fn Eye.worst(self) -> Edge? {
  claim (result is none) == (@clear.is_empty() and @violating.is_empty())
  claim if result is some(worst) {
    (@clear.has(worst) or @violating.has(worst))
      and (every edge in @clear { @mask.margin(worst.time) <= @mask.margin(edge.time) })
      and (every edge in @violating { @mask.margin(worst.time) <= @mask.margin(edge.time) })
  }

  // The lowest bit wins a tie, whatever order the edges are in.
  claim if result is some(worst) {
    every edge in @clear + @violating {
      if @mask.margin(edge.time) == @mask.margin(worst.time) { worst.bit <= edge.bit }
    }
  }

  // The worst edge is never said to be clear while another violates the mask.
  claim if result is some(worst) { (@mask.margin(worst.time) > 0) == @violating.is_empty() }

  candidates = if @violating.is_empty() { @clear[..] } else { @violating[..] }
  candidates.min_by(edge => (@mask.margin(edge.time), edge.bit))
}

// How many edges slipped each way, and the lowest bit among them.
pub data Slips { early: Int, late: Int, first_bit: Int }

// Returns none if no edge has slipped.
fn count_slips(mask: Mask, edges: [Edge]) -> Slips? {
  claim (result is none) == every edge in edges { not has_slipped(mask, edge) }
  claim if result is some(slips) {
    slips.early == edges.count(edge => mask.is_early(edge.bit, edge.time))
      and slips.late == edges.count(edge => mask.is_late(edge.bit, edge.time))
      and (any edge in edges { has_slipped(mask, edge) and edge.bit == slips.first_bit })
      and (every edge in edges {
        if has_slipped(mask, edge) { slips.first_bit <= edge.bit }
      })
  }

  var found = Slips { early: 0, late: 0, first_bit: Int.max_value() }
  for at, edge in edges {
    invariant if found.early + found.late == 0 {
      found.first_bit == Int.max_value()
    } else {
      any seen in edges[..at] { has_slipped(mask, seen) and seen.bit == found.first_bit }
    }

    slip = mask.slip(edge.bit, edge.time) else continue
    match slip {
      :early => found.early += 1
      :late => found.late += 1
    }

    found.first_bit = min(found.first_bit, edge.bit)
  }

  if found.early + found.late == 0 { none } else { found }
}

pub spec fn has_slipped(mask: Mask, edge: Edge) -> Bool {
  mask.is_early(edge.bit, edge.time) or mask.is_late(edge.bit, edge.time)
}
