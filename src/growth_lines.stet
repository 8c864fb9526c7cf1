// Draws each group: its bell curves, and the line that links them.
import markup
import ./estimates
import ./layout { Layout }
import ./report
import ./study { Study }
import ./svg { label }
import ./tracks { Sighting, Track }

// This many colors are in style.html.
const color_count = 8
const curve_points = 48

pub fn color(index: Size) -> Text { "color{index % color_count}" }

// The shading one standard deviation each side of the mean, which goes behind the bars.
pub fn band(plan: Layout, track: Track) -> Html {
  upper = plan.path(track.sightings.map(seen => (seen.day, seen.group.mean + seen.group.spread)))
  lower = plan.path(track.sightings.map(seen => (seen.day, seen.group.mean - seen.group.spread)))
  svg.polyline("band", upper + lower.reversed())
}

pub fn draw(plan: Layout, findings: Study, track: Track, name: Str) -> Html {
  var parts = track.sightings.map(seen => bell_curve(plan, seen))
  parts.push(
    svg.polyline("growth", plan.path(track.sightings.map(seen => (seen.day, seen.group.mean))))
  )
  for seen in track.sightings {
    (x, y) = plan.point(seen.day, seen.group.mean)
    tip = "{name} on {seen.date()}: {report.describe(seen.group, findings.settings.unit)}"
    class = if seen.group.escaped > seen.group.caught { "mean unsure" } else { "mean" }
    parts.push(svg.with_tip(tip, [svg.dot(class, x, y, 3.5)]))
  }

  (x, y) = plan.point(track.sightings[0].day, track.sightings[0].group.mean)
  parts.push(badge(x - 32.0, y, name))
  Html.join(parts)
}

pub fn badge(x: F64, y: F64, name: Str) -> Html {
  Html.join([svg.dot("badge", x, y, 9.0), label("badge-name", x, y, name)])
}

// At each length, the curve is as long as a bar of this group alone would be, with no fish
// escaping.
fn bell_curve(plan: Layout, seen: Sighting) -> Html {
  x = plan.dates.x(seen.day)
  half_bar = F64(plan.bar_width) / 2.0
  (shortest, longest) = estimates.extent(seen.group)
  low = max(shortest - half_bar, plan.lengths.low)
  high = min(longest + half_bar, plan.lengths.high)
  svg.polyline("bell", List.filled_by(curve_points + 1, i => {
    length = low + (high - low) * F64(i) / F64(curve_points)
    fish = estimates.fish_between(seen.group, length - half_bar, length + half_bar)
    (x + fish * plan.pixels_per_fish, plan.lengths.y(length))
  }))
}
