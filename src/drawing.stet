// Draws an eye diagram as SVG. Red is kept for violating edges, with one element for each.
part layout, shift_plot

import markup
import ./axis { Axis }
import ./columns { Column, column_count }
import ./eye { Eye }
import ./range { Range }
import ./report
import ./signal { Edge, Link }
import ./thinning { Thinned }
import ./timing { Mask }
import ./tracking { Tracking }

// The plot is one unit interval wide. Inside it, coordinates start from its top left corner.
const plot_left = 80
const plot_width = 800
const plot_height = 400
const high = 40
const low = plot_height - high
const threshold = plot_height / 2

// How far an edge's curve reaches to each side of its crossing. It's only for looks.
const reach = 110

const mask_color = "#ffd24d"
const label_color = "#aab6c8"
const slip_color = "#d9a6ff"

table Ink | color: Str {
  blue    | "#4cc2ff"
  red     | "#ff3b3b"
}

// Passes the picture to `add` a piece at a time, so that a large one is never held in memory.
pub fn draw<E>(measured: Eye, link: Link, add: fn([u8]) fails E) {
  layout = Layout(measured, link)
  add(opening(layout).xml())
  draw_edges(measured.drawn_clear(), :blue, measured.mask, add)
  add(mask_overlay(measured.mask).xml())
  draw_edges(measured.violating, :red, measured.mask, add)
  add(closing(measured, link, layout).xml())
}

// Returns every piece that `draw` passes on. Only tests call this, but its claims are about `draw`,
// which can't describe what it gives to a callback.
pub fn pieces(measured: Eye, link: Link) -> List<List<u8>> {
  spec layout = Layout(measured, link)
  spec mask = measured.mask
  spec blue = measured.drawn_clear()
  spec first_blue = 2
  spec after_blue = first_blue + blue.size
  spec first_red = after_blue + 3
  spec after_red = first_red + measured.violating.size

  // The blue group holds each clear edge that's to be drawn once, and nothing else.
  claim result[first_blue - 1] == group_opening(:blue, blue.size).bytes
  claim every at, edge in blue { result[first_blue + at] == edge_element(edge, mask).bytes }

  claim result[after_blue] == group_closing.bytes

  // The red group holds each violating edge once, and nothing else.
  claim result[first_red - 1] == group_opening(:red, measured.violating.size).bytes
  claim every at, edge in measured.violating {
    result[first_red + at] == edge_element(edge, mask).bytes
  }

  claim result[after_red] == group_closing.bytes

  // These are the only other pieces.
  claim result[0] == opening(layout).xml().bytes
  claim result[after_blue + 1] == mask_overlay(mask).xml().bytes
  claim result[after_red + 1] == closing(measured, link, layout).xml().bytes
  claim result.size == after_red + 2

  var passed = List<List<u8>>()
  draw(measured, link, piece => {
    // These keep the search short: an edge that has been passed stays in its place.
    invariant every at, edge in blue {
      if first_blue + at < passed.size { passed[first_blue + at] == edge_element(edge, mask).bytes }
    }

    invariant every at, edge in measured.violating {
      if first_red + at < passed.size { passed[first_red + at] == edge_element(edge, mask).bytes }
    }

    passed.push(copy piece)
  })

  prove passed.size == after_red + 2
  passed
}

// Begins the picture, and then the plot inside it, which clips whatever is drawn past its sides.
fn opening(layout: Layout) -> Html {
  Layout { violations, margin, height, .. } = layout
  """
    <svg xmlns="http://www.w3.org/2000/svg" width="960" height="{height}" viewBox="0 0 960 {height}" font-family="sans-serif" font-size="14" fill="{label_color}">
    <title>Eye diagram</title>
    <rect width="960" height="{height}" fill="#161d29"/>
    <text x="{plot_left}" y="{violations.baseline}" font-size="24" fill="#ffffff">{violations.line}</text>
    <text x="{plot_left}" y="{margin.baseline}">{margin.line}</text>
    {slips_band(layout)}{tracking_text(layout)}<svg x="{plot_left}" y="{layout.plot_top}" width="{plot_width}" height="{plot_height}">
    <rect width="{plot_width}" height="{plot_height}" fill="#090d14"/>
    <line y1="{high}" x2="{plot_width}" y2="{high}" stroke="{Ink.blue.color}" stroke-width="2"/>
    <line y1="{low}" x2="{plot_width}" y2="{low}" stroke="{Ink.blue.color}" stroke-width="2"/>

    """
}

// Shows the report's Slips line on a band, if it has one. The band stays above the mask's label,
// which moves from side to side with the clock edge.
fn slips_band(layout: Layout) -> Html {
  Row { line, baseline } = layout.slips else return ""
  """
    <rect x="{plot_left}" y="{baseline - 14}" width="{plot_width}" height="19" fill="{slip_color}"/>
    <text x="{plot_left + 6}" y="{baseline}" font-weight="bold" fill="#090d14">{line}</text>

    """
}

// Shows the report's Tracking line, if it has one. Its numbers may have over 20 digits each, and
// then it's set smaller, to fit. No character of a wide font takes over 0.64 of the font's size.
fn tracking_text(layout: Layout) -> Html {
  Row { line, baseline } = layout.tracking else return ""
  size = min(14, plot_width * 100 / (64 * line.size))
  """
    <text x="{plot_left}" y="{baseline}" font-size="{size}">{line}</text>

    """
}

// Ends the plot, labels it and ends the picture.
fn closing(measured: Eye, link: Link, layout: Layout) -> Html {
  """
    </svg>
    <g transform="translate({plot_left} {layout.plot_top})">
    {axes(measured)}{worst_ring(measured)}{caption(layout)}{shift_plot(measured, link)}</g>
    </svg>

    """
}

fn x_of(position: Int, mask: Mask) -> F64 {
  F64(plot_width) * F64(position) / F64(mask.unit_interval)
}

fn crossing_x(edge: Edge, mask: Mask) -> F64 {
  x_of(timing.fold(edge.time, mask.unit_interval), mask)
}

fn mask_overlay(mask: Mask) -> Html {
  var overlay = List<Html>()
  for span in mask.spans() {
    from = x_of(span.from, mask).to_fixed(2)
    to = x_of(span.to, mask).to_fixed(2)

    // Unlike a rect, a polygon still shows its outline if it has no width.
    overlay.push("""
      <polygon points="{from},-1 {to},-1 {to},{plot_height + 1} {from},{plot_height + 1}" fill="{mask_color}" fill-opacity="0.13" stroke="{mask_color}"/>

      """)
  }

  clock = x_of(mask.clock(), mask).to_fixed(2)
  """
    {overlay}<line x1="{clock}" x2="{clock}" y2="{plot_height}" stroke="{mask_color}" stroke-dasharray="6 5"/>
    <line y1="{threshold}" x2="{plot_width}" y2="{threshold}" stroke="{label_color}" stroke-dasharray="2 4"/>

    """
}

fn draw_edges<E>(edges: [Edge], ink: Ink, mask: Mask, add: fn([u8]) fails E) {
  proved require every edge in edges { (ink == :red) == mask.is_violated_at(edge.time) }

  add(group_opening(ink, edges.size))
  for edge in edges { add(edge_element(edge, mask)) }
  add(group_closing)
}

fn group_opening(ink: Ink, edge_count: Int) -> Text {
  group: Html = """
    <g fill="none" stroke="{ink.color}" stroke-opacity="{opacity(edge_count).to_fixed(2)}" stroke-width="1.2">

    """
  group.xml()
}

const group_closing = "</g>\n"

fn edge_element(edge: Edge, mask: Mask) -> Text {
  path: Html = "<path d=\"{edge_path(edge, mask)}\"/>\n"
  path.xml()
}

// A crowd of edges is drawn fainter, so that it shows where they're densest, as an oscilloscope
// does. A lone outlier still has to be visible.
fn opacity(edge_count: Int) -> F64 { (4.0 / F64(edge_count).sqrt()).clamp(0.15, 1.0) }

// Returns the path of an edge, which crosses the threshold at its folded position. What runs off
// one side of the plot comes back in at the other.
fn edge_path(edge: Edge, mask: Mask) -> Text {
  x = crossing_x(edge, mask)
  var path = curve(x, edge.is_rising)
  if x < F64(reach) { path += curve(x + F64(plot_width), edge.is_rising) }
  if x > F64(plot_width - reach) { path += curve(x - F64(plot_width), edge.is_rising) }
  path
}

fn curve(crossing: F64, is_rising: Bool) -> Text {
  (start, rise) = if is_rising { (low, high - low) } else { (high, low - high) }
  "M{(crossing - F64(reach)).to_fixed(2)} {start}c{reach} 0 {reach} {rise} {2 * reach} {rise}"
}

fn axes(measured: Eye) -> Html {
  mask = measured.mask
  var ticks = List<Html>()
  for tenth in 0..=10 {
    x = plot_width * tenth / 10
    ticks.push("""
      <line x1="{x}" y1="{plot_height}" x2="{x}" y2="{plot_height + 6}" stroke="{label_color}"/>
      <text x="{x}" y="{plot_height + tick_label_drop}" text-anchor="middle">{F64(tenth) / 10.0}</text>

      """)
  }

  which_clock = if measured.tracking is none { "" } else { ", on the tracking clock" }
  """
    {ticks}<text x="{plot_width / 2}" y="{plot_height + axis_title_drop}" text-anchor="middle">Position in the unit interval of {mask.unit_interval} fs{which_clock}</text>
    <text x="{clock_label_x(mask).to_fixed(2)}" y="-10" text-anchor="middle" fill="{mask_color}">setup ‹ clock edge › hold</text>
    <text x="-8" y="{high + 5}" text-anchor="end">high</text>
    <text x="-8" y="{threshold + 5}" text-anchor="end">50%</text>
    <text x="-8" y="{low + 5}" text-anchor="end">low</text>

    """
}

// In a unit interval of 1 fs, the clock edge is at the plot's left side, where a wide font would
// cut its label off.
fn clock_label_x(mask: Mask) -> F64 { max(x_of(mask.clock(), mask), 30.0) }

fn worst_ring(measured: Eye) -> Html {
  worst = measured.worst() else return ""
  x = crossing_x(worst, measured.mask).to_fixed(2)
  """
    <circle cx="{x}" cy="{threshold}" r="7" fill="none" stroke="#ffffff" stroke-width="2"/>

    """
}

// Says how to read the picture, and gives its settings.
fn caption(layout: Layout) -> Html {
  var rows = List<Html>()
  for row, line in layout.settings {
    rows.push("""
      <text y="{settings_baseline(row)}" font-size="12">{line}</text>

      """)
  }

  """
    <text y="{legend_baseline}">An edge is red if it crosses 50% inside the yellow mask or on its boundary. The ring marks the worst edge.</text>
    {rows}
    """
}

// Returns the settings that would make the picture again, with a line for each row.
fn settings_lines(measured: Eye, link: Link) -> List<Html> {
  // The layout has room for no more above the second plot.
  claim result.size <= most_settings_rows

  mask = measured.mask
  var lines: List<Html> = [
    "setup {mask.setup} fs · hold {mask.hold} fs · bits {link.bits} · seed {link.seed}",
    "jitter {link.jitter} fs RMS · wander up to {link.wander} fs · wander period {link.wander_period} bits",
  ]

  if measured.tracking is some(Tracking { time_constant, .. }) {
    lines.push("track {time_constant} (the time constant of the clock's loop, in edges)")
  }

  if showing_line(measured) is some(line) { lines.push("{line}") }
  lines
}

// Returns none if no edge was left out.
fn showing_line(measured: Eye) -> Text? {
  // These are the sizes of the red and the blue group. The run has no other red edge.
  spec red = measured.violating.size
  spec blue = measured.drawn_clear().size
  spec all_blue = measured.clear.size
  claim (result is none) == (blue == all_blue)

  // If red has more than its share of the picture, the line gives both colors' shares.
  claim if measured.thinned is some(Thinned { target, .. }) {
    result is some(line)
      and if red == 0 {
        line == "Showing {blue} of {all_blue} edges (thin {target})"
      } else {
        line
          == "Showing {red + blue} of {red + all_blue} edges (thin {target}): "
            + "{red} of {red} red, {blue} of {all_blue} blue"
      }
  }

  Thinned { target, drawn_clear } = try measured.thinned
  violations = measured.violating.size
  totals =
    "Showing {drawn_clear.size + violations} of {measured.edge_count()} edges (thin {target})"
  if violations == 0 { return totals }
  "{totals}: {violations} of {violations} red, {drawn_clear.size} of {measured.clear.size} blue"
}
