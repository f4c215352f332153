// Draws an eye diagram as SVG. Red is kept for violating edges, with one element for each.
import markup
import ./eye { Eye }
import ./signal { Edge }
import ./timing { Mask }

// The plot is one unit interval wide. Inside it, coordinates start from its top left corner.
const plot_width = 800
const plot_height = 400
const high = 40
const low = plot_height - high
const threshold = plot_height / 2

// How far an edge's curve reaches to each side of its crossing. It's only for looks.
const reach = 110

table Ink | color: Str {
  blue    | "#4cc2ff"
  red     | "#ff3b3b"
}

// Passes the picture to `add` a piece at a time, so that a large one is never held in memory.
pub fn draw<E>(measured: Eye, add: fn([u8]) fails E) {
  add(opening().xml())
  draw_edges(measured.clear, :blue, measured.mask, add)
  add(mask_overlay(measured.mask).xml())
  draw_edges(measured.violating, :red, measured.mask, add)
  add(closing().xml())
}

fn opening() -> Html {
  """
    <svg xmlns="http://www.w3.org/2000/svg" width="960" height="640" viewBox="0 0 960 640" font-family="sans-serif" font-size="14">
    <rect width="960" height="640" fill="#161d29"/>
    <svg x="100" y="120" width="{plot_width}" height="{plot_height}">
    <rect width="{plot_width}" height="{plot_height}" fill="#090d14"/>
    <line y1="{high}" x2="{plot_width}" y2="{high}" stroke="{Ink.blue.color}" stroke-width="2"/>
    <line y1="{low}" x2="{plot_width}" y2="{low}" stroke="{Ink.blue.color}" stroke-width="2"/>

    """
}

fn closing() -> Html { "</svg>\n</svg>\n" }

fn x_of(position: Int, mask: Mask) -> F64 {
  F64(plot_width) * F64(position) / F64(mask.unit_interval)
}

fn crossing_x(edge: Edge, mask: Mask) -> F64 {
  x_of(timing.fold(edge.time, mask.unit_interval), mask)
}

fn mask_overlay(mask: Mask) -> Html {
  var overlay = List<Html>()
  for span in mask.spans() {
    from = x_of(span.from, mask).to_fixed(2)
    to = x_of(span.to, mask).to_fixed(2)

    // Unlike a rect, a polygon still shows its outline if it has no width.
    overlay.push("""
      <polygon points="{from},-1 {to},-1 {to},{plot_height + 1} {from},{plot_height + 1}" fill="#ffd24d" fill-opacity="0.13" stroke="#ffd24d"/>

      """)
  }

  clock = x_of(mask.clock(), mask).to_fixed(2)
  """
    {overlay}<line x1="{clock}" x2="{clock}" y2="{plot_height}" stroke="#ffd24d" stroke-dasharray="6 5"/>
    <line y1="{threshold}" x2="{plot_width}" y2="{threshold}" stroke="#c5cfdd" stroke-dasharray="2 4"/>

    """
}

fn draw_edges<E>(edges: [Edge], ink: Ink, mask: Mask, add: fn([u8]) fails E) {
  group: Html = """
    <g fill="none" stroke="{ink.color}" stroke-opacity="{opacity(edges.size).to_fixed(2)}" stroke-width="1.2">

    """
  add(group.xml())
  for edge in edges {
    path: Html = "<path d=\"{edge_path(edge, mask)}\"/>\n"
    add(path.xml())
  }

  add("</g>\n")
}

// A crowd of edges is drawn fainter, so that it shows where they're densest, as an oscilloscope
// does. A lone outlier still has to be visible.
fn opacity(edge_count: Int) -> F64 { (4.0 / F64(edge_count).sqrt()).clamp(0.15, 1.0) }

// Returns the path of an edge, which crosses the threshold at its folded position. What runs off
// one side of the plot comes back in at the other.
fn edge_path(edge: Edge, mask: Mask) -> Text {
  x = crossing_x(edge, mask)
  var path = curve(x, edge.is_rising)
  if x < F64(reach) { path += curve(x + F64(plot_width), edge.is_rising) }
  if x > F64(plot_width - reach) { path += curve(x - F64(plot_width), edge.is_rising) }
  path
}

fn curve(crossing: F64, is_rising: Bool) -> Text {
  (start, rise) = if is_rising { (low, high - low) } else { (high, low - high) }
  "M{(crossing - F64(reach)).to_fixed(2)} {start}c{reach} 0 {reach} {rise} {2 * reach} {rise}"
}
