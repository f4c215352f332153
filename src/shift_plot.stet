// Draws the plot under the eye, in which a tracking clock follows the edges' shifts, or doesn't.
// It's drawn from the columns, one to a pixel, so its size doesn't grow with the bits.
part of drawing

const shift_plot_height = 260

// The scale stops this far inside the top and the bottom, so that marks at its ends stay inside.
const shift_plot_inset = 10

// Blue and red would say that an edge is clear or a violation.
const shift_color = "#8793c4"
const offset_color = "#6dffa8"

fn shift_plot(measured: Eye, link: Link) -> Html {
  Tracking { columns, .. } = measured.tracking else return ""
  scale = shift_scale(columns)
  zero = shift_y(0, scale)

  // Shifts are wider than the offset, and show through it. If there are few, both are drawn larger.
  (dot_size, line_width) = if columns.size <= 50 { (8, 4) } else { (3, 2) }
  """
    <g id="shift-plot" transform="translate(0 {shift_plot_top})">
    <rect width="{plot_width}" height="{shift_plot_height}" fill="#090d14"/>
    <path id="shifts" d="{shifts_path(columns, scale)}" fill="none" stroke="{shift_color}" stroke-width="{dot_size}" stroke-linecap="round"/>
    <polyline id="offsets" points="{offset_points(columns, scale)}" fill="none" stroke="{offset_color}" stroke-opacity="0.7" stroke-width="{line_width}" stroke-linecap="round" stroke-linejoin="round"/>
    <line id="zero" y1="{zero}" x2="{plot_width}" y2="{zero}" stroke="#ffffff" stroke-dasharray="2 4"/>
    {shift_ticks(scale)}{bit_ticks(link.bits)}{shift_key()}</g>

    """
}

fn shift_scale(columns: [Column]) -> Axis {
  claim result.from <= 0 <= result.to and result.from < result.to
  claim every column in columns {
    result.from <= column.shifts.least
      and column.shifts.greatest <= result.to
      and result.from <= column.offsets.least
      and column.offsets.greatest <= result.to
  }

  var least = i128(0), greatest = i128(0)
  for column in columns {
    least = min(least, min(column.shifts.least, column.offsets.least))
    greatest = max(greatest, max(column.shifts.greatest, column.offsets.greatest))
  }

  Axis.around(least, greatest)
}

fn shift_y(value: i128, scale: Axis) -> Text {
  rise = F64(shift_plot_height - 2 * shift_plot_inset) * scale.fraction(value)
  (F64(shift_plot_height - shift_plot_inset) - rise).to_fixed(2)
}

// Returns the two ends of a column's range, as points in the middle of its pixel.
fn range_points(column: Column, range: Range, scale: Axis) -> Text {
  x = F64(plot_width) * (F64(column.number) + 0.5) / F64(column_count)
  "{x},{shift_y(range.least, scale)} {x},{shift_y(range.greatest, scale)}"
}

// Each column is a stroke over its whole range. Its round ends make a lone edge a dot.
fn shifts_path(columns: [Column], scale: Axis) -> Text {
  columns.map(column => "M{range_points(column, column.shifts, scale)}").join("")
}

fn offset_points(columns: [Column], scale: Axis) -> Text {
  columns.map(column => range_points(column, column.offsets, scale)).join(" ")
}

fn shift_ticks(scale: Axis) -> Html {
  var ticks = List<Html>()
  for tick in scale.ticks() {
    y = shift_y(tick, scale)
    ticks.push("""
      <line x1="-6" y1="{y}" x2="0" y2="{y}" stroke="{label_color}"/>
      <text x="-9" y="{y}" dy="4" font-size="12" text-anchor="end">{scale.short_label(tick)}</text>

      """)
  }

  """
    {ticks}<text y="-10">Time from ideal, in fs (late is up)</text>

    """
}

fn bit_ticks(bits: Int) -> Html {
  scale = Axis.up_to(bits)
  var ticks = List<Html>()
  for tick in scale.ticks() {
    x = (F64(plot_width) * scale.fraction(tick)).to_fixed(2)
    ticks.push("""
      <line x1="{x}" y1="{shift_plot_height}" x2="{x}" y2="{shift_plot_height + 6}" stroke="{label_color}"/>
      <text x="{x}" y="{shift_plot_height + tick_label_drop}" font-size="12" text-anchor="middle">{tick}</text>

      """)
  }

  """
    {ticks}<text x="{plot_width / 2}" y="{shift_plot_height + axis_title_drop}" text-anchor="middle">Bit number</text>

    """
}

fn shift_key() -> Html {
  """
    <line x1="430" y1="-15" x2="430" y2="-15" stroke="{shift_color}" stroke-width="7" stroke-linecap="round"/>
    <text x="442" y="-10">edges' shifts, not folded</text>
    <line x1="660" y1="-15" x2="684" y2="-15" stroke="{offset_color}" stroke-width="2"/>
    <text x="692" y="-10">clock's offset</text>

    """
}
