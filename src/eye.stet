// Sorts a signal's edges into those that violate the mask and those that are clear of it.
import ./signal { Edge }
import ./timing { Mask }

// The report and the drawing both read one of these, so they can't disagree about an edge.
pub type Eye {
  pub readonly mask: Mask,
  pub readonly clear: List<Edge>,
  pub readonly violating: List<Edge>,
}
  claim every edge in @clear { not @mask.is_violated_at(edge.time) }
  claim every edge in @violating { @mask.is_violated_at(edge.time) }

pub fn Eye.new(mask: Mask, edges: [Edge]) -> Eye {
  claim result.mask == mask
  claim result.clear == edges.filter(edge => not mask.is_violated_at(edge.time))
  claim result.violating == edges.filter(edge => mask.is_violated_at(edge.time))

  // No edge is lost or counted twice.
  claim result.edge_count() == edges.size

  Eye {
    mask,
    clear: edges.filter(edge => not mask.is_violated_at(edge.time)),
    violating: edges.filter(edge => mask.is_violated_at(edge.time)),
  }
}

pub fn Eye.edge_count(self) -> Int { @clear.size + @violating.size }

// Returns the edge with the least margin, or the one with the lowest bit if there's a tie.
pub fn Eye.worst(self) -> Edge? {
  claim (result is none) == (@clear.is_empty() and @violating.is_empty())
  claim if result is some(worst) {
    (@clear.has(worst) or @violating.has(worst))
      and (every edge in @clear { @mask.margin(worst.time) <= @mask.margin(edge.time) })
      and (every edge in @violating { @mask.margin(worst.time) <= @mask.margin(edge.time) })
  }

  // The lowest bit wins a tie, whatever order the edges are in.
  claim if result is some(worst) {
    every edge in @clear + @violating {
      if @mask.margin(edge.time) == @mask.margin(worst.time) { worst.bit <= edge.bit }
    }
  }

  // The worst edge is never said to be clear while another violates the mask.
  claim if result is some(worst) { (@mask.margin(worst.time) > 0) == @violating.is_empty() }

  candidates = if @violating.is_empty() { @clear[..] } else { @violating[..] }
  candidates.min_by(edge => (@mask.margin(edge.time), edge.bit))
}

// Returns the two lines of the report.
pub fn Eye.summary(self) -> [Text; 2] {
  // The count is that of the list that's drawn in red.
  claim result[0].starts_with("Violations: {@violating.size} of {@clear.size + @violating.size} ")
  claim if @worst() is some(worst) {
    result[1].starts_with("Worst margin: {@mask.margin(worst.time)} fs, ")
  }

  noun = if @edge_count() == 1 { "edge" } else { "edges" }
  count = "Violations: {@violating.size} of {@edge_count()} {noun}"
  worst = @worst() else return [count, "Worst margin: none, since the data never changes"]
  margin = @mask.margin(worst.time)
  position = timing.fold(worst.time, @mask.unit_interval)
  [count, "Worst margin: {margin} fs, {place(margin)} (bit {worst.bit}, folded to {position} fs)"]
}

table place(margin: Int) -> Str {
  0    => "exactly on the mask"
  1..  => "clear of the mask"
  else => "inside the mask"
}
