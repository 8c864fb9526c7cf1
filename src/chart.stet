// Draws the findings as SVG.
import markup
import zone
import ./axes
import ./growth_lines { color }
import ./layout { Histogram, Layout, plot_left }
import ./market_dates
import ./report
import ./samples { Length }
import ./study { Study }
import ./svg { label, line }
import ./units { Unit }

const style: Html = embed "style.html"
const season_style: Html = embed "season_style.html"

// This fits the longest line of text, apart from a warning that names very many groups, and the
// longer wording that comes with a season.
const min_width = 940.0
const char_width = 7.0
const heading_size = 22.0  // as in style.html
const summary_left = plot_left + 26.0
const history_left = plot_left + 400.0
const row_height = 23.0
const line_height = 18.0

// A bar that's thinner than this has no room for its number, which is then only in its tip.
const number_height = 7.5

pub fn draw(findings: Study, bar_width: Length, pond_name: Text? = none) -> Text {
  plan = Layout.new(findings, bar_width)
  unit = findings.settings.unit
  followed = findings.tracking.tracks
  (key, key_right) = legend(plan, findings)
  title = "Fish size groups over time" + if pond_name is some(name) { ": {name}" } else { "" }
  var parts: List<Html> = [no_growth_shading(plan), heading(findings, title), key, grid(plan, unit)]
  for index, track in followed {
    parts.push(svg.group(color(index), growth_lines.band(plan, track)))
  }

  for histogram in plan.histograms {
    parts.push(caption(plan, histogram))
    parts.push(measured_bars(plan, histogram, unit))
    parts.push(escaped_bars(plan, histogram, unit))
  }

  parts.push(market_dates.draw(plan, findings))
  for index, track in followed {
    name = report.group_name(index)
    parts.push(svg.group(color(index), growth_lines.draw(plan, findings, track, name)))
  }

  // The numbers go on top, so that no line hides one.
  for histogram in plan.histograms { parts.push(bar_numbers(plan, histogram)) }

  var y = plan.lengths.bottom + 64.0, right = max(plan.dates.right + 70.0, min_width)
  right = max(right, plot_left + heading_width(title))
  if plan.season is not :steady { right = max(right, key_right) }
  warnings = report.warnings(findings)
  for index, track in followed {
    parts.push(summary_row(findings, index, y))
    if plan.season is not :steady {
      right =
        max(right, history_left + char_width * F64(report.history(track, findings.settings).size))
    }

    if warnings[index] is some(warning) {
      y += line_height
      parts.push(label("strong", summary_left, y, warning))
      right = max(right, summary_left + char_width * F64(warning.size))
    }

    y += row_height
  }

  y += 6.0
  for note in notes(plan, findings) {
    parts.push(label("quiet", plot_left, y, note))
    y += line_height
  }

  styles = if plan.season is :steady { style } else { Html.join([style, season_style]) }
  width = svg.pixels(right.ceil())
  height = svg.pixels(y + 12.0)

  // -o knows an earlier picture by these first two lines. If they change, so must
  // `saving.begins_as_picture`.
  picture: Html = """
    <svg xmlns="http://www.w3.org/2000/svg" width="{width}" height="{height}" viewBox="0 0 {width} {height}">
    <title>{title}</title>
    {styles}<pattern id="hatching" width="3" height="3" patternUnits="userSpaceOnUse" patternTransform="rotate(45)">
    <line class="hatch" y2="3"/></pattern>
    <rect class="paper" width="100%" height="100%"/>
    {parts}</svg>
    """
  picture.xml() + "\n"
}

fn heading(findings: Study, title: Str) -> Html {
  fish = findings.surveys.sum(survey => survey.sample.fish_count()).with_commas()
  first = report.long_date(findings.surveys[0].sample.date.day_number())
  summary = "{fish} fish measured in {findings.surveys.size.with_noun("sample", "samples")}, starting on {first}"
  Html.join([label("heading", plot_left, 34.0, title), label("", plot_left, 58.0, summary)])
}

// This errs on the wide side, since the viewer chooses the font.
fn heading_width(title: Str) -> F64 { heading_size * title.char_list().sum(char => ems(char)) }

table ems(char: Char) -> F64 {
  'm' or 'w' or 'M' or 'W' or '@' or '%' => 1.0
  'A'..='Z' or '&'                       => 0.8
  ' '..='~'                              => 0.65
  else                                   => 1.5
}

fn no_growth_shading(plan: Layout) -> Html {
  (top, bottom) = (plan.lengths.top, plan.lengths.bottom)
  Html.join(plan.dates.spans(day => plan.season.pace_on(day) == 0).map(((left, right)) => {
    svg.bar("no-growth", left, (top + bottom) / 2.0, right - left, bottom - top)
  }))
}

fn grid(plan: Layout, unit: Unit) -> Html {
  var parts: List<Html> = [
    label("strong end", plot_left - 8.0, plan.lengths.top - 18.0, unit.symbol),
  ]
  for length in plan.lengths.ticks() {
    y = plan.lengths.y(length)
    parts.push(line("grid", plot_left, y, plan.dates.right, y))
    if length >= 0.0 { parts.push(label("end", plot_left - 8.0, y, "{length}")) }
  }

  bottom = plan.lengths.bottom
  parts.push(line("axis", plot_left, bottom, plan.dates.right, bottom))
  var labeled_year = -1
  for month in plan.dates.month_starts(40.0) {
    x = plan.dates.x(month.day_number())
    parts.push(line("axis", x, bottom, x, bottom + 6.0))
    parts.push(label("middle", x, bottom + 16.0, zone.format("%-d %b", month.start_of_day())))
    if month.year != labeled_year {
      parts.push(label("strong middle", x, bottom + 31.0, "{month.year}"))
      labeled_year = month.year
    }
  }

  Html.join(parts)
}

fn summary_row(findings: Study, index: Size, y: F64) -> Html {
  track = findings.tracking.tracks[index]
  Html.join([
    svg.group(color(index), growth_lines.badge(plot_left + 9.0, y, report.group_name(index))),
    label("strong", summary_left, y, report.verdict(findings, track)),
    label("", history_left, y, report.history(track, findings.settings)),
  ])
}

// The line that a histogram stands on, and the words above it.
fn caption(plan: Layout, histogram: Histogram) -> Html {
  x = histogram.x
  top = plan.lengths.top
  survey = histogram.survey
  svg.with_tip(report.evidence(survey.choice), [
    line("axis", x, top - 52.0, x, plan.lengths.bottom),
    label("strong", x + 4.0, top - 45.0, report.long_date(survey.sample.date.day_number())),
    label("quiet", x + 4.0, top - 31.0, "{survey.sample.fish_count().with_commas()} fish"),
    label("quiet", x + 4.0, top - 18.0, survey.groups.size.with_noun("group", "groups")),
  ])
}

fn measured_bars(plan: Layout, histogram: Histogram, unit: Unit) -> Html {
  Html.join(histogram.measured.map((bar, count) => {
    length = F64(count) * plan.pixels_per_fish
    shape = svg.bar("measured", histogram.x, plan.bar_y(bar), length, 0.9 * plan.bar_thickness())
    svg.with_tip("{bar_range(bar, plan.bar_width, unit)}: {count} measured", [shape])
  }))
}

fn bar_numbers(plan: Layout, histogram: Histogram) -> Html {
  if plan.bar_thickness() < number_height { return "" }
  Html.join(histogram.measured.map((bar, count) => {
    label("count", histogram.x - 6.0, plan.bar_y(bar), "{count}")
  }))
}

// The correction starts where the measured bar ends, so the two never overlap.
fn escaped_bars(plan: Layout, histogram: Histogram, unit: Unit) -> Html {
  Html.join(histogram.escaped.map((bar, fish) => {
    x = histogram.x + histogram.measured_in(bar) * plan.pixels_per_fish
    length = fish * plan.pixels_per_fish
    shape = svg.bar("escaped", x, plan.bar_y(bar), length, 0.8 * plan.bar_thickness())
    svg.with_tip("{bar_range(bar, plan.bar_width, unit)}: about {fish.to_fixed(1)} escaped", [
      shape,
    ])
  }))
}

// Also returns the x at which the legend ends.
fn legend(plan: Layout, findings: Study) -> (Html, F64) {
  y = 80.0

  // The sample bar is also the scale.
  fish = axes.round_number_above(max(16.0 / plan.pixels_per_fish, 1.0))
  length = fish * plan.pixels_per_fish
  bar_size = "{F64(plan.bar_width)} {findings.settings.unit.symbol}"
  var parts: List<Html> = [
    svg.bar("measured", plot_left, y, length, 9.0),
    label(
      "quiet",
      plot_left + length + 6.0,
      y,
      "{fish.to_fixed(0)} fish measured, in {bar_size} bars",
    ),
  ]

  x = plot_left + length + 190.0
  parts.push(line("growth", x, y, x + 22.0, y))
  parts.push(svg.dot("mean", x + 11.0, y, 3.5))
  parts.push(label("quiet", x + 28.0, y, "group's mean, shaded ± 1 SD"))
  var end = x + 192.0
  if findings.settings.net is not :tight {
    parts.push(svg.bar("escaped", x + 192.0, y, 22.0, 8.0))
    parts.push(label("quiet", x + 220.0, y, "slipped through the mesh (estimate)"))
    parts.push(svg.dot("mean unsure", x + 420.0, y, 3.5))
    parts.push(label("quiet", x + 430.0, y, "most of the group slipped through"))
    end = x + 630.0
  }

  if plan.season.has_standstill() {
    parts.push(svg.bar("no-growth", end, y, 22.0, 12.0))
    parts.push(label("quiet", end + 28.0, y, "months with no growth"))
    end += 170.0
  }

  (Html.join(parts), end)
}

fn bar_range(bar: Int, width: Length, unit: Unit) -> Text {
  low = max((F64(bar) - 0.5) * F64(width), 0.0)
  high = (F64(bar) + 0.5) * F64(width)
  "{low.round_to(3)} to under {high.round_to(3)} {unit.symbol}"
}

fn notes(plan: Layout, findings: Study) -> List<Text> {
  var lines = report.assumptions(findings.settings)
  if not plan.dates.is_steady {
    lines.push(
      "The date axis is stretched between close samples, or squeezed between distant ones."
    )
  }

  lines
}
