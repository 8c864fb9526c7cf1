// Draws the market length, and where each group meets it.
import markup
import time { DayNumber }
import ./growth_lines { color }
import ./layout { Layout, plot_left }
import ./report
import ./study { Study }
import ./svg { label, line }
import ./tracks { Sighting }

// The room that one date's label takes.
const label_width = 112.0
const label_height = 16.0

pub fn draw(plan: Layout, findings: Study) -> Html {
  market = F64(findings.settings.market)
  y = plan.lengths.y(market)
  var parts: List<Html> = [
    line("market", plot_left, y, plan.dates.right, y),
    label("strong", plan.dates.right + 6.0, y - 7.0, "market"),
    label("strong", plan.dates.right + 6.0, y + 7.0, "{market} {findings.settings.unit.symbol}"),
  ]

  var taken = List<(F64, F64)>()
  for index, track in findings.pond.tracks {
    mark: Html = match findings.outlook(track) {
      // A label here would hide bars, so this date is only given below the plot.
      :reached(day) => svg.diamond("reached", plan.dates.x(day), y)
      :due(day) => forecast(plan, track.latest(), day, y, report.group_name(index), edit taken)
      :already_there | :too_early | :not_growing | :too_slow | :lost => continue
    }

    parts.push(svg.group(color(index), mark))
  }

  Html.join(parts)
}

// `taken` has the places of the labels so far.
fn forecast(
  plan: Layout,
  latest: Sighting,
  day: DayNumber,
  market_y: F64,
  name: Str,
  edit taken: List<(F64, F64)>,
) -> Html {
  (start_x, start_y) = plan.point(latest.day, latest.group.mean)
  due_x = plan.dates.x(day)

  // A forecast that ends beyond the date axis is cut off at the edge.
  is_cut = due_x > plan.dates.right
  end_x = min(due_x, plan.dates.right)
  end_y = start_y + (market_y - start_y) * (end_x - start_x) / (due_x - start_x)

  var parts: List<Html> = [line("forecast", start_x, start_y, end_x, end_y)]
  if not is_cut { parts.push(svg.diamond("due", end_x, end_y)) }

  text = "{name}: {report.long_date(day)}{if is_cut { " →" } else { "" }}"
  label_x = min(max(end_x, start_x + label_width / 2.0), plan.dates.right - label_width / 2.0 + 8.0)
  parts.push(
    label("strong middle halo", label_x, free_spot(edit taken, label_x, end_y - label_height), text)
  )
  Html.join(parts)
}

// Moves a label up until it's clear of those that were placed before it, and returns its y.
fn free_spot(edit taken: List<(F64, F64)>, x: F64, wanted_y: F64) -> F64 {
  var y = wanted_y
  while taken.any(((other_x, other_y)) => {
    (other_x - x).abs() < label_width and (other_y - y).abs() < label_height - 1.0
  }) {
    y -= label_height
  }

  taken.push((x, y))
  y
}
