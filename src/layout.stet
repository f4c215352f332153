// Decides which rows a picture has, and how far down each part of it goes. From the top, it has the
// report, the eye, a legend, the settings and, with tracking, the second plot. Text is placed by
// its baseline, and each place is given by its distance from the one above.
part of drawing

// These are from the top of the picture.
const violations_baseline = 44
const margin_baseline = violations_baseline + 26
const first_optional_baseline = margin_baseline + 21
const optional_row_height = 22

// The eye leaves room for the Slips line even if there's none, and for the mask's label under that.
// Any other optional line of the report moves it down.
const usual_plot_top = first_optional_baseline + 29
const plot_drop_per_line = optional_row_height + 2

// These are from the bottom of either plot.
const tick_label_drop = 22
const axis_title_drop = tick_label_drop + 24

// These are from the top of the eye.
const legend_baseline = plot_height + axis_title_drop + 34
const first_settings_baseline = legend_baseline + 22
const settings_row_height = 18

// The second plot leaves room for every row that the settings can have, so thinning doesn't move
// it.
const most_settings_rows = 4
const shift_plot_top = settings_baseline(most_settings_rows - 1) + 44

// From the last baseline to the bottom of the picture.
const bottom_margin = 20

// A line of the report, and its place.
data Row { line: Text, baseline: Int }

// The picture's rows, and the places that depend on which ones it has.
data Layout {
  violations: Row,
  margin: Row,
  slips: Row?,
  tracking: Row?,
  plot_top: Int,
  settings: List<Html>,
  height: Int,
}

fn Layout.new(measured: Eye, link: Link) -> Layout {
  violations = Row { line: report.violations_line(measured), baseline: violations_baseline }
  margin = Row { line: report.margin_line(measured), baseline: margin_baseline }

  var slips: Row? = none, tracking: Row? = none
  var baseline = first_optional_baseline, plot_top = usual_plot_top
  if report.slips_line(measured) is some(line) {
    slips = Row { line, baseline }
    baseline += optional_row_height
  }

  if report.tracking_line(measured) is some(line) {
    tracking = Row { line, baseline }
    plot_top += plot_drop_per_line
  }

  settings = settings_lines(measured, link)
  last_baseline = if measured.tracking is none {
    settings_baseline(settings.size - 1)
  } else {
    shift_plot_top + shift_plot_height + axis_title_drop
  }

  height = plot_top + last_baseline + bottom_margin
  Layout { violations, margin, slips, tracking, plot_top, settings, height }
}

fn settings_baseline(row: Int) -> Int { first_settings_baseline + row * settings_row_height }
