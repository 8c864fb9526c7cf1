// Draws the market length, and where each group meets it.
import markup
import time { DayNumber }
import ./growth_lines { color }
import ./layout { Layout, plot_left }
import ./report
import ./samples { Length }
import ./study { Study }
import ./svg { label, line }
import ./tracks { Sighting }

// The room that one date's label takes.
const label_width = 112.0
const label_height = 16.0

pub fn draw(plan: Layout, findings: Study) -> Html {
  market = F64(findings.settings.market)
  y = plan.lengths.y(market)
  var parts: List<Html> = [
    line("market", plot_left, y, plan.dates.right, y),
    label("strong", plan.dates.right + 6.0, y - 7.0, "market"),
    label("strong", plan.dates.right + 6.0, y + 7.0, "{market} {findings.settings.unit.symbol}"),
  ]

  var taken = List<(F64, F64)>()
  for index, track in findings.tracking.tracks {
    mark: Html = match findings.outlook(track) {
      // A label here would hide bars, so this date is only given below the plot.
      :reached(day) => svg.diamond("reached", plan.dates.x(day), y)
      :due(day) => forecast(
        plan,
        track.latest(),
        day,
        findings.settings.market,
        report.group_name(index),
        edit taken,
      )
      :already_there | :too_early | :not_growing | :too_slow | :lost => continue
    }

    parts.push(svg.group(color(index), mark))
  }

  Html.join(parts)
}

// `taken` has the places of the labels so far.
fn forecast(
  plan: Layout,
  latest: Sighting,
  day: DayNumber,
  market: Length,
  name: Str,
  edit taken: List<(F64, F64)>,
) -> Html {
  is_cut = plan.dates.x(day) > plan.dates.right
  corners = cut_off(plan.path([(latest.day, latest.group.mean), (day, market)]), plan.dates.right)
  (start_x, start_y) = corners[0]
  (end_x, end_y) = corners[corners.size - 1]

  var parts: List<Html> = [
    if plan.look.has_bends {
      svg.polyline("forecast", corners)
    } else {
      line("forecast", start_x, start_y, end_x, end_y)
    },
  ]
  if not is_cut { parts.push(svg.diamond("due", end_x, end_y)) }

  text = "{name}: {report.long_date(day)}{if is_cut { " →" } else { "" }}"
  label_x = min(max(end_x, start_x + label_width / 2.0), plan.dates.right - label_width / 2.0 + 8.0)
  parts.push(
    label("strong middle halo", label_x, free_spot(edit taken, label_x, end_y - label_height), text)
  )
  Html.join(parts)
}

// A forecast that ends beyond the date axis is cut off at the edge. It always starts before that.
fn cut_off(corners: [(F64, F64)], edge: F64) -> List<(F64, F64)> {
  beyond = corners.find_where(((x, _)) => x > edge) else return corners
  ((from_x, from_y), (to_x, to_y)) = (corners[beyond - 1], corners[beyond])
  corners[..beyond] + [(edge, from_y + (to_y - from_y) * (edge - from_x) / (to_x - from_x))]
}

// Moves a label up until it's clear of those that were placed before it, and returns its y.
fn free_spot(edit taken: List<(F64, F64)>, x: F64, wanted_y: F64) -> F64 {
  var y = wanted_y
  while taken.any(((other_x, other_y)) => {
    (other_x - x).abs() < label_width and (other_y - y).abs() < label_height - 1.0
  }) {
    y -= label_height
  }

  taken.push((x, y))
  y
}
