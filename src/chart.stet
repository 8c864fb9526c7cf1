// Draws the findings as SVG.
import markup
import zone
import ./growth_lines { color }
import ./layout { Histogram, Layout, plot_left }
import ./legend { Legend }
import ./market_dates
import ./report
import ./samples { Length }
import ./study { Study }
import ./summary { Summary }
import ./svg { label, line }
import ./units { Unit }

// This fits the longest line of text, apart from a warning that names very many groups, and the
// longer wording that comes with a season.
const min_width = 940.0
const market_label_width = 70.0
const bottom_margin = 12.0
const heading_size = 22.0  // as in style.html

// A bar that's thinner than this has no room for its number, which is then only in its tip.
const number_height = 7.5

pub fn draw(findings: Study, bar_width: Length, pond_name: Text? = none) -> Text {
  plan = Layout.new(findings, bar_width)
  title = "Fish size groups over time" + if pond_name is some(name) { ": {name}" } else { "" }
  key = legend.draw(plan, findings.settings)
  below = summary.draw(plan, findings)

  // These run from the back of the picture to the front.
  var parts: List<Html> = [no_growth_shading(plan), heading(findings, title)]
  parts.extend(key.parts)
  parts.append(plot_layers(plan, findings))
  parts.extend(below.parts)
  document(plan, title, page_width(plan, title, key, below), below.bottom + bottom_margin, parts)
}

fn plot_layers(plan: Layout, findings: Study) -> List<Html> {
  unit = findings.settings.unit
  followed = findings.tracking.tracks
  var parts: List<Html> = [grid(plan, unit)]
  for index, track in followed {
    parts.push(svg.group(color(index), growth_lines.band(plan, track)))
  }

  for histogram in plan.histograms {
    parts.push(caption(plan, histogram))
    parts.push(measured_bars(plan, histogram, unit))
    parts.push(escaped_bars(plan, histogram, unit))
  }

  parts.push(market_dates.draw(plan, findings))
  for index, track in followed {
    name = report.group_name(index)
    parts.push(svg.group(color(index), growth_lines.draw(plan, findings, track, name)))
  }

  // The numbers go on top, so that no line hides one.
  for histogram in plan.histograms { parts.push(bar_numbers(plan, histogram)) }
  parts
}

fn page_width(plan: Layout, title: Str, key: Legend, below: Summary) -> F64 {
  var right = max(plan.dates.right + market_label_width, min_width)
  right = max(right, plot_left + heading_width(title))
  right = max(right, below.warnings_right)
  if plan.look.has_longer_wording { right = max(right, max(key.right, below.histories_right)) }
  right.ceil()
}

fn document(plan: Layout, title: Str, right: F64, bottom: F64, parts: [Html]) -> Text {
  (width, height) = (svg.pixels(right), svg.pixels(bottom))

  // -o knows an earlier picture by these first two lines. If they change, so must
  // `saving.begins_as_picture`.
  picture: Html = """
    <svg xmlns="http://www.w3.org/2000/svg" width="{width}" height="{height}" viewBox="0 0 {width} {height}">
    <title>{title}</title>
    {plan.look.styles()}<pattern id="hatching" width="3" height="3" patternUnits="userSpaceOnUse" patternTransform="rotate(45)">
    <line class="hatch" y2="3"/></pattern>
    <rect class="paper" width="100%" height="100%"/>
    {parts}</svg>
    """
  picture.xml() + "\n"
}

fn heading(findings: Study, title: Str) -> Html {
  fish = findings.surveys.sum(survey => survey.sample.fish_count()).with_commas()
  first = report.long_date(findings.surveys[0].sample.date.day_number())
  census = "{fish} fish measured in {findings.surveys.size.with_noun("sample", "samples")}, starting on {first}"
  Html.join([label("heading", plot_left, 34.0, title), label("", plot_left, 58.0, census)])
}

// This errs on the wide side, since the viewer chooses the font.
fn heading_width(title: Str) -> F64 { heading_size * title.char_list().sum(char => ems(char)) }

table ems(char: Char) -> F64 {
  'm' or 'w' or 'M' or 'W' or '@' or '%' => 1.0
  'A'..='Z' or '&'                       => 0.8
  ' '..='~'                              => 0.65
  else                                   => 1.5
}

fn no_growth_shading(plan: Layout) -> Html {
  (top, bottom) = (plan.lengths.top, plan.lengths.bottom)
  Html.join(plan.dates.spans(day => plan.season.pace_on(day) == 0).map(((left, right)) => {
    svg.bar("no-growth", left, (top + bottom) / 2.0, right - left, bottom - top)
  }))
}

fn grid(plan: Layout, unit: Unit) -> Html {
  var parts: List<Html> = [
    label("strong end", plot_left - 8.0, plan.lengths.top - 18.0, unit.symbol),
  ]
  for length in plan.lengths.ticks() {
    y = plan.lengths.y(length)
    parts.push(line("grid", plot_left, y, plan.dates.right, y))
    if length >= 0.0 { parts.push(label("end", plot_left - 8.0, y, "{length}")) }
  }

  bottom = plan.lengths.bottom
  parts.push(line("axis", plot_left, bottom, plan.dates.right, bottom))
  var labeled_year = -1
  for month in plan.dates.month_starts(40.0) {
    x = plan.dates.x(month.day_number())
    parts.push(line("axis", x, bottom, x, bottom + 6.0))
    parts.push(label("middle", x, bottom + 16.0, zone.format("%-d %b", month.start_of_day())))
    if month.year != labeled_year {
      parts.push(label("strong middle", x, bottom + 31.0, "{month.year}"))
      labeled_year = month.year
    }
  }

  Html.join(parts)
}

// The line that a histogram stands on, and the words above it.
fn caption(plan: Layout, histogram: Histogram) -> Html {
  x = histogram.x
  top = plan.lengths.top
  survey = histogram.survey
  svg.with_tip(report.evidence(survey.choice), [
    line("axis", x, top - 52.0, x, plan.lengths.bottom),
    label("strong", x + 4.0, top - 45.0, report.long_date(survey.sample.date.day_number())),
    label("quiet", x + 4.0, top - 31.0, "{survey.sample.fish_count().with_commas()} fish"),
    label("quiet", x + 4.0, top - 18.0, survey.groups.size.with_noun("group", "groups")),
  ])
}

fn measured_bars(plan: Layout, histogram: Histogram, unit: Unit) -> Html {
  Html.join(histogram.measured.map((bar, count) => {
    length = F64(count) * plan.pixels_per_fish
    shape = svg.bar("measured", histogram.x, plan.bar_y(bar), length, 0.9 * plan.bar_thickness())
    svg.with_tip("{bar_range(bar, plan.bar_width, unit)}: {count} measured", [shape])
  }))
}

fn bar_numbers(plan: Layout, histogram: Histogram) -> Html {
  if plan.bar_thickness() < number_height { return "" }
  Html.join(histogram.measured.map((bar, count) => {
    label("count", histogram.x - 6.0, plan.bar_y(bar), "{count}")
  }))
}

// The correction starts where the measured bar ends, so the two never overlap.
fn escaped_bars(plan: Layout, histogram: Histogram, unit: Unit) -> Html {
  Html.join(histogram.escaped.map((bar, fish) => {
    x = histogram.x + histogram.measured_in(bar) * plan.pixels_per_fish
    length = fish * plan.pixels_per_fish
    shape = svg.bar("escaped", x, plan.bar_y(bar), length, 0.8 * plan.bar_thickness())
    svg.with_tip("{bar_range(bar, plan.bar_width, unit)}: about {fish.to_fixed(1)} escaped", [
      shape,
    ])
  }))
}

fn bar_range(bar: Int, width: Length, unit: Unit) -> Text {
  low = max((F64(bar) - 0.5) * F64(width), 0.0)
  high = (F64(bar) + 0.5) * F64(width)
  "{low.round_to(3)} to under {high.round_to(3)} {unit.symbol}"
}
