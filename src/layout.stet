// Decides where everything goes in the picture.
import time { DayNumber }
import ./axes { DateAxis, LengthAxis }
import ./bars
import ./estimates
import ./groups { Survey }
import ./looks { Look }
import ./samples { Distance, Length }
import ./seasons { Season }
import ./study { Study }

pub const plot_left = 56.0
const plot_top = 150.0
const plot_bottom = 730.0

// The room to the left of each histogram, for the numbers on its bars.
const number_room = 26.0

// The first histogram also needs room for its groups' names.
const name_room = 22.0

// `x` is where the histogram's bars start. The maps have the number of fish in each bar.
pub data Histogram { survey: Survey, x: F64, measured: Map<Int, Int>, escaped: Map<Int, F64> }

pub fn Histogram.measured_in(self, bar: Int) -> F64 { F64(@measured.get(bar) else 0) }

// Every histogram has the same `pixels_per_fish`, so that bars can be compared between samples.
pub data Layout {
  dates: DateAxis,
  lengths: LengthAxis,
  season: Season,
  look: Look,
  bar_width: Length,
  pixels_per_fish: F64,
  histograms: List<Histogram>,
}

pub fn Layout.new(findings: Study, bar_width: Length) -> Layout {
  // Each sample has a histogram, whose bars come from its measurements and nothing else.
  claim result.bar_width == bar_width and result.histograms.size == findings.surveys.size
  claim every i, survey in findings.surveys {
    identical(result.histograms[i].measured, bars.count(survey.sample.tallies, bar_width))
  }

  days = findings.surveys.map(survey => survey.sample.date.day_number())
  market_days = findings.tracking.tracks.filter_map(track => findings.outlook(track).day())
  until = market_days.max() else days[days.size - 1]
  dates = DateAxis.new(days, until, plot_left + number_room + name_room)
  histograms = findings.surveys.map(survey => Histogram {
    survey,
    x: dates.x(survey.sample.date.day_number()),
    measured: bars.count(survey.sample.tallies, bar_width),
    escaped: estimates.escaped_by_bar(survey.groups, findings.settings.net, F64(bar_width)),
  })

  Layout {
    dates,
    lengths: length_axis(histograms, F64(bar_width), F64(findings.settings.market)),
    season: findings.settings.season,
    look: looks.of(findings.settings.season),
    bar_width,
    pixels_per_fish: pixels_per_fish(histograms),
    histograms,
  }
}

// Makes room for every bar, the middle of every group, and the market length.
fn length_axis(histograms: [Histogram], bar_width: F64, market: F64) -> LengthAxis {
  var shortest = 0.95 * market, longest = 1.05 * market
  for histogram in histograms {
    for bar in histogram.measured.keys() + histogram.escaped.keys() {
      shortest = min(shortest, (F64(bar) - 0.5) * bar_width)
      longest = max(longest, (F64(bar) + 0.5) * bar_width)
    }

    for group in histogram.survey.groups {
      shortest = min(shortest, F64(group.mean - group.spread))
      longest = max(longest, F64(group.mean + group.spread))
    }
  }

  LengthAxis.new(shortest, longest, plot_top, plot_bottom)
}

// The largest scale at which no histogram runs into the next.
fn pixels_per_fish(histograms: [Histogram]) -> F64 {
  var scale = F64.infinity()
  for i, histogram in histograms {
    gap = if histograms.get(i + 1) is some(next) { next.x - histogram.x } else { axes.usual_gap }
    room = min(gap, axes.usual_gap) - number_room
    for _, count in histogram.measured { scale = min(scale, room / F64(count)) }
    for bar, fish in histogram.escaped {
      scale = min(scale, room / (histogram.measured_in(bar) + fish))
    }
  }

  scale
}

pub fn Layout.point(self, day: Int, length: Distance) -> (F64, F64) {
  (@dates.x(day), @lengths.y(F64(length)))
}

// The corners of a line that goes through these lengths, and keeps to the season's pace between
// them.
pub fn Layout.path(self, stops: [(DayNumber, Distance)]) -> List<(F64, F64)> {
  var corners = List<(F64, F64)>()
  for i, stop in stops {
    if i > 0 { corners.append(@bends(stops[i - 1], stop)) }
    corners.push(@point(stop.0, stop.1))
  }

  corners
}

// A line bends where the pace changes, and at a sample that it passes, where the axis's scale may.
// With no season, or no growing days, it's straight.
fn Layout.bends(
  self,
  start: (DayNumber, Distance),
  end: (DayNumber, Distance),
) -> List<(F64, F64)> {
  ((first_day, first_length), (last_day, last_length)) = (start, end)
  period = @season.growing_days(first_day, last_day)
  if not @look.has_bends or period == 0 { return [] }

  var bends = List<(F64, F64)>()
  for day in first_day + 1..last_day {
    if @season.pace_on(day) == @season.pace_on(day + 1) and not @dates.has_mark(day) { continue }
    part = F64(@season.growing_days(first_day, day)) / F64(period)
    length = F64(first_length) + part * F64(last_length - first_length)
    bends.push((@dates.x(day), @lengths.y(length)))
  }

  bends
}

// The y of a bar's middle.
pub fn Layout.bar_y(self, bar: Int) -> F64 { @lengths.y(F64(bar) * F64(@bar_width)) }

pub fn Layout.bar_thickness(self) -> F64 { @bar_y(0) - @bar_y(1) }
