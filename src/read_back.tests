// Reads a picture back into femtoseconds, for tests. It shares nothing with the code that draws.

// One stroke from level to level. A wrapped copy crosses 50% outside the unit interval.
pub data Curve { crossing: Int, is_rising: Bool }

// Each edge is a list of curves, from left to right.
pub data Picture {
  red: List<List<Curve>> = [],
  blue: List<List<Curve>> = [],
  mask: List<(Int, Int)> = [],
  clock_lines: List<Int> = [],
  rings: List<Int> = [],
  slip_lines: List<Text> = [],
  showing_lines: List<Text> = [],
  opacities: List<F64> = [],  // blue's, and then red's
}

pub fn picture(svg: Str, unit_interval: Int) -> Picture {
  var found = Picture {}, stroke: Str = ""
  for line in svg.cut_text(shift_plot_opening).0.lines() {
    match line.cut(' ').0 {
      "<g" if line.contains("stroke=") => {
        stroke = attribute(line, "stroke")
        found.opacities.push(number(attribute(line, "stroke-opacity")))
      }
      "<g" | "</g>" => stroke = ""
      "<path" => match stroke {
        "#ff3b3b" => found.red.push(curves(line, unit_interval))
        "#4cc2ff" => found.blue.push(curves(line, unit_interval))
        else => panic("an edge is neither red nor blue: {line}")
      }
      "<polygon" => found.mask.push(band(line, unit_interval))
      "<line" if line.contains("#ffd24d") => {
        expect attribute(line, "x1") == attribute(line, "x2") and attribute(line, "y2") == "400"
        found.clock_lines.push(position(number(attribute(line, "x1")), unit_interval))
      }
      "<circle" => {
        expect attribute(line, "cy") == "200"
        found.rings.push(position(number(attribute(line, "cx")), unit_interval))
      }
      "<text" if line.contains("Slips") => found.slip_lines.push(content(line))
      "<text" if line.contains("Showing") => found.showing_lines.push(content(line))
      else => {}
    }
  }

  found
}

const shift_plot_opening = `<g id="shift-plot"`

// An upright stroke, from its least value to its greatest.
pub data Stroke { x: F64, least: F64, greatest: F64 }

// Each tick is its label's number and its place. Heights are in femtoseconds, as someone would read
// them from the ticks.
pub data ShiftPlot {
  bit_ticks: List<(F64, F64)>,
  time_ticks: List<(F64, F64)>,
  zero_line: F64,
  shifts: List<Stroke>,
  offsets: List<Stroke>,
}

pub fn shift_plot(svg: Str) -> ShiftPlot {
  (_, some(plot)) = svg.cut_text(shift_plot_opening) else panic("there's no second plot")
  [shifts, offsets, zero] =
    plot.lines().filter(line => line.contains(" id=")) else panic("it has three marks")
  expect attribute(zero, "y1") == attribute(zero, "y2") and attribute(zero, "x2") == "800"

  time_ticks = ticks(plot, "end", "y")
  ShiftPlot {
    bit_ticks: ticks(plot, "middle", "x"),
    time_ticks,
    zero_line: time_at(number(attribute(zero, "y1")), time_ticks),
    shifts: strokes(attribute(shifts, "d").replace("M", " "), time_ticks),
    offsets: strokes(attribute(offsets, "points"), time_ticks),
  }
}

fn ticks(plot: Str, anchor: Str, coordinate: Str) -> List<(F64, F64)> {
  plot.lines()
    .filter(line => line.contains("text-anchor=\"{anchor}\""))
    .filter_map(line => (try content(line).to_float(), number(attribute(line, coordinate))))
}

// Later times have to be higher up, and all of them inside the plot, which is 260 high.
fn time_at(y: F64, time_ticks: [(F64, F64)]) -> F64 {
  (least, bottom) = time_ticks[0]
  (greatest, top) = time_ticks[time_ticks.size - 1]
  expect least < greatest and 0.0 <= top <= y <= bottom <= 260.0
  least + (greatest - least) * (bottom - y) / (bottom - top)
}

fn strokes(points: Str, time_ticks: [(F64, F64)]) -> List<Stroke> {
  numbers(points).chunks(4).map(ends => {
    [x, from, other_x, to] = ends else panic("a stroke has two ends")
    expect x == other_x
    Stroke { x, least: time_at(from, time_ticks), greatest: time_at(to, time_ticks) }
  })
}

fn attribute(line: Str, name: Str) -> Str {
  (_, some(rest)) = line.cut_text(" {name}=\"") else panic("there's no {name} in {line}")
  rest.cut('"').0
}

fn content(line: Str) -> Str {
  (_, some(rest)) = line.cut('>') else panic("{line} isn't an element")
  rest.cut('<').0
}

fn number(text: Str) -> F64 { text.to_float() else panic("{text} isn't a number") }

fn numbers(text: Str) -> List<F64> { text.replace(",", " ").words().map(word => number(word)) }

// The plot is 800 wide, and x has to be at a whole femtosecond, give or take its last decimal.
fn position(x: F64, unit_interval: Int) -> Int {
  nearest = (x / 800.0 * F64(unit_interval)).round()
  expect (x - 800.0 * nearest / F64(unit_interval)).abs() < 0.0051
  nearest.to_int() else panic("it's near the plot")
}

// Each curve has to go from one level to the other, which are at heights of 360 and 40.
fn curves(line: Str, unit_interval: Int) -> List<Curve> {
  var found = List<Curve>()
  for part in attribute(line, "d").trim_prefix("M").split('M') {
    [x, y, x1, y1, x2, y2, x3, y3] = numbers(part.replace("c", " ")) else panic("it's one cubic")
    expect (y, y + y3) == (360.0, 40.0) or (y, y + y3) == (40.0, 360.0)

    // This is the point halfway along it.
    expect y + (3.0 * y1 + 3.0 * y2 + y3) / 8.0 == 200.0
    crossing = position(x + (3.0 * x1 + 3.0 * x2 + x3) / 8.0, unit_interval)
    found.push(Curve { crossing, is_rising: y3 < 0.0 })
  }

  found.sorted_by(curve => curve.crossing)
}

// A part of the mask has to be an upright band, as tall as the plot.
fn band(line: Str, unit_interval: Int) -> (Int, Int) {
  corners = numbers(attribute(line, "points"))
  [from, _, to, ..] = corners else panic("it has corners")
  expect corners == [from, -1.0, to, -1.0, to, 401.0, from, 401.0]
  (position(from, unit_interval), position(to, unit_interval))
}
