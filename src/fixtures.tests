// Made-up fish, samples and findings that the tests share, for which the right answer is known.
import random
import time
import ./groups { Group, Survey }
import ./linking { Limits }
import ./mesh { Mesh }
import ./samples { Distance, Sample }
import ./seasons { GrowingDays, Season }
import ./sheets
import ./study { Settings, Study }
import ./tracks { Sighting, Track }

// `count` fish whose lengths follow a bell curve.
pub data Stock { count: Int, mean: F64, spread: F64 }

pub fn stock(count: Int, mean: F64, spread: F64) -> Stock { Stock { count, mean, spread } }

// The date that's `days` after the first day of 2026.
pub fn day(days: Int) -> time.Date { time.Date.from_day_number(20_454 + days) }

pub fn on(date: Str) -> time.DayNumber {
  (time.Date.parse(date) else panic("{date} isn't a date")).day_number()
}

pub const catfish_season = Season.monthly([0, 0, 20, 60, 100, 100, 100, 100, 90, 50, 15, 0])

// Counts growing days one at a time, as the farmer would.
pub fn growing_days_by_hand(season: Season, from: Int, to: Int) -> GrowingDays {
  :monthly(paces) = season else return GrowingDays(to - from)
  var percent = 0
  for day in from + 1..=to { percent += paces[time.Date.from_day_number(day).month - 1] }
  GrowingDays.units(percent)
}

// Returns a line of CSV for each fish, measured to the nearest `step`.
pub fn net_rows(date: time.Date, stocks: [Stock], seed: u64, step: F64 = 0.1) -> Text {
  var rng = random.new(seed), rows = ""
  for fish in stocks {
    for _ in 0..fish.count {
      length = fish.mean + fish.spread * rng.normal()
      rows.add("{date},{((length / step).round() * step).to_fixed(2)}\n")
    }
  }

  rows
}

pub fn sample_of_rows(rows: Str) -> Sample { sheets.read_samples("date,length\n{rows}")[0] }

pub fn sample_of_counts(rows: Str) -> Sample { sheets.read_samples("date,length,count\n{rows}")[0] }

pub fn netful(stocks: [Stock], seed: u64, step: F64 = 0.1) -> Sample {
  sample_of_rows(net_rows(day(0), stocks, seed, step))
}

// Nets the fish, and lets each one try to slip through the mesh.
pub fn leaky_netful(stocks: [Stock], seed: u64, half: F64, range: F64) -> Sample {
  var rng = random.new(seed + 1000), held = ""
  for row in net_rows(day(0), stocks, seed).lines() {
    length = (row.cut(',').1 else "").to_float() else panic("a row ends with a length")
    opening = half + rng.normal() * range / 1.349
    if length > opening or rng.chance(0.02) { held.add("{row}\n") }
  }

  sample_of_rows(held)
}

// A netful with no chance in it, whose counts follow the stocks' curves. It can be of any size.
pub fn ideal_netful(stocks: [Stock]) -> Sample {
  var rows = ""
  for halves in 1..200 {
    length = F64(halves) / 2.0
    count = stocks.sum(fish => {
      z = (length - fish.mean) / fish.spread
      0.5 * F64(fish.count) * (-z * z / 2.0).exp() / (fish.spread * 2.5066)
    })

    rows.add("{day(0)},{length},{count.to_fixed(0)}\n")
  }

  sample_of_counts(rows)
}

// Rows with counts, for a stock that's measured to the nearest `step` with no chance in it.
pub fn rounded_rows(fish: Stock, step: F64) -> Text {
  var rows = "", counted = 0, mark = 0
  while counted < fish.count {
    mark += 1
    z = ((F64(mark) + 0.5) * step - fish.mean) / fish.spread
    below = (F64(fish.count) * mesh.part_below(z)).round().to_int() else panic("it's a count")
    if below > counted { rows.add("{day(0)},{F64(mark) * step},{below - counted}\n") }
    counted = below
  }

  rows
}

// One to four stockings of any lengths, however they overlap. The seed also sets the size of the
// netful, which is up to 12,000 fish, and whether it has a mesh.
pub fn any_netful(seed: Int) -> (Sample, Mesh) {
  var rng = random.new(u64(seed)), stocks = List<Stock>()
  for _ in 0..1 + rng.below(4) {
    mean = 8.0 + 40.0 * rng.float()
    count = 5 + rng.below([30, 100, 300, 3000][seed % 4])
    stocks.push(stock(count, mean, mean * (0.04 + 0.14 * rng.float())))
  }

  if seed % 3 == 0 and stocks.any(fish => fish.mean > 20.0) {
    return (leaky_netful(stocks, u64(seed), 18.0, 3.0), mesh.leaky(18, 3))
  }

  (netful(stocks, u64(seed), [0.1, 0.5, 1.0][rng.below(3)]), :tight)
}

pub fn sighting(days: Int, mean: Distance, caught: F64 = 100.0) -> Sighting {
  Sighting { day: day(days).day_number(), group: Group { mean, spread: 2, caught, escaped: 0.0 } }
}

// A group that has these means 30 days apart, starting on day 0.
pub fn monthly_track(means: [Distance]) -> Track {
  var track = Track.new(sighting(0, means[0]), 5)
  for month in 1..means.size { track.add(sighting(30 * month, means[month])) }
  track
}

// A group that has these means on these dates.
pub fn dated_track(visits: [(Str, Distance)]) -> Track {
  seen = visits.map(((date, mean)) => Sighting { ..sighting(0, mean), day: on(date) })
  var track = Track.new(seen[0], 5)
  for later in seen[1..] { track.add(later) }
  track
}

// `link` only looks at a survey's date and groups, so the rest comes from a sample of one fish.
pub fn survey_of(days: Int, found: [Group]) -> Survey {
  sample = samples.Sample { date: day(days), tallies: [samples.Tally { length: 20, count: 1 }] }
  Survey { ..groups.survey(sample, :tight, none, :cm), groups: found }
}

// The default options, in centimeters.
pub const usual_limits = Limits { max_shrink: 5, max_growth: 6 }

pub const usual_settings = Settings {
  unit: :cm,
  net: :tight,
  penalty: none,
  limits: usual_limits,
  market: 40,
  season: :steady,
}

// The findings from these surveys, with the default options.
pub fn study_of(surveys: [Survey], season: Season = :steady) -> Study {
  settings = Settings { ..usual_settings, season }
  Study { settings, surveys, tracking: linking.link(surveys, usual_limits, season) }
}
