// Words the report, which is printed and is also the picture's heading.
import ./eye { Eye, Slips }
import ./signal { Edge, Link }
import ./thinning { Target }
import ./timing { Cycle, Mask }
import ./tracking { TimeConstant, Tracking }

pub fn lines(measured: Eye) -> List<Text> {
  claim result.size
    == 2
      + (if measured.slips is none { 0 } else { 1 })
      + (if measured.tracking is none { 0 } else { 1 })

  // The count is that of the list that's drawn in red.
  claim result[0].starts_with(
    "Violations: {measured.violating.size} of {measured.clear.size + measured.violating.size} "
  )
  claim if measured.worst() is some(worst) {
    result[1].starts_with("Worst margin: {measured.mask.margin(worst.time)} fs, ")
  }

  claim if measured.slips is some(Slips { early, late, first_bit }) {
    result[2].starts_with(
      "Slips: {early + late} of {measured.clear.size + measured.violating.size} "
    ) and result[2].ends_with(", {early} early and {late} late (first at bit {first_bit})")
  }

  claim if measured.tracking is some(Tracking { offsets, shifts_left, .. }) {
    result[result.size - 1]
      == "Tracking: offset {offsets.least} to {offsets.greatest} fs, "
        + "leaving shifts of {shifts_left.least} to {shifts_left.greatest} fs"
  }

  var found: List<Text> = [violations_line(measured), margin_line(measured)]
  if slips_line(measured) is some(line) { found.push(line) }
  if tracking_line(measured) is some(line) { found.push(line) }
  found
}

pub fn violations_line(measured: Eye) -> Text {
  "Violations: {measured.violating.size} of {all_edges(measured)}"
}

pub fn margin_line(measured: Eye) -> Text {
  worst = measured.worst() else return "Worst margin: none, since the data never changes"
  margin = measured.mask.margin(worst.time)
  position = timing.fold(worst.time, measured.mask.unit_interval)
  "Worst margin: {margin} fs, {place(margin)} (bit {worst.bit}, folded to {position} fs)"
}

// Returns none if no edge has slipped.
pub fn slips_line(measured: Eye) -> Text? {
  Slips { early, late, first_bit } = try measured.slips
  total = all_edges(measured)
  "Slips: {early + late} of {total}, {early} early and {late} late (first at bit {first_bit})"
}

// Returns none if the clock is fixed.
pub fn tracking_line(measured: Eye) -> Text? {
  Tracking { offsets, shifts_left, .. } = try measured.tracking
  "Tracking: offset {offsets.least} to {offsets.greatest} fs, "
    + "leaving shifts of {shifts_left.least} to {shifts_left.greatest} fs"
}

fn all_edges(measured: Eye) -> Text {
  noun = if measured.edge_count() == 1 { "edge" } else { "edges" }
  "{measured.edge_count()} {noun}"
}

table place(margin: Int) -> Str {
  0    => "exactly on the mask"
  1..  => "clear of the mask"
  else => "inside the mask"
}

// A link that would read a wrong bit never looks clean. If the report counts no violation and has
// no Slips line, each edge comes after the previous bit's hold time and before its own setup time.
pub proof fn clean_report_is_safe(mask: Mask, edges: [Edge], tracked_by: Tracking?) {
  claim if lines(Eye(mask, edges, tracked_by)) returns report
      and report.size == (if tracked_by is none { 2 } else { 3 })
      and report[0].starts_with("Violations: 0 of ") {
    every edge in edges {
      mask.clock_time(Cycle { number: edge.bit - 1 }) + mask.hold < edge.time
        and edge.time < mask.clock_time(Cycle { number: edge.bit }) - mask.setup
    }
  }

  // These keep the search short: such a report means that no edge violates the mask or has slipped.
  if Eye(mask, edges, tracked_by) returns measured
      and lines(measured) returns report
      and report.size == (if tracked_by is none { 2 } else { 3 })
      and report[0].starts_with("Violations: 0 of ") {
    prove measured.violating.size == 0
    prove every edge in edges { not mask.is_violated_at(edge.time) }
    prove every edge in edges { not eye.has_slipped(mask, edge) }
  }
}

pub proof fn thinning_leaves_the_report_alone(
  link: Link,
  mask: Mask,
  time_constant: TimeConstant?,
  thin: Target,
) {
  claim (Eye.of_link(link, mask, time_constant, thin) fails)
    == (Eye.of_link(link, mask, time_constant) fails)
  claim if Eye.of_link(link, mask, time_constant, thin) returns thinned
      and Eye.of_link(link, mask, time_constant) returns whole {
    lines(thinned) == lines(whole)
  }
}
