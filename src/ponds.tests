// Made-up ponds for the tests, in which the right answer is known.
import random
import time
import ./groups { Group }
import ./samples { Distance, Sample }
import ./tracks { Sighting, Track }

// `count` fish whose lengths follow a bell curve.
pub data Stock { count: Int, mean: F64, spread: F64 }

pub fn stock(count: Int, mean: F64, spread: F64) -> Stock { Stock { count, mean, spread } }

// The date that's `days` after the first day of 2026.
pub fn day(days: Int) -> time.Date { time.Date.from_day_number(20_454 + days) }

// Returns a line of CSV for each fish, measured to the nearest `step`.
pub fn net_rows(date: time.Date, stocks: [Stock], seed: u64, step: F64 = 0.1) -> Text {
  var rng = random.new(seed), rows = ""
  for fish in stocks {
    for _ in 0..fish.count {
      length = fish.mean + fish.spread * rng.normal()
      rows.add("{date},{((length / step).round() * step).to_fixed(2)}\n")
    }
  }

  rows
}

pub fn sample_of_rows(rows: Str) -> Sample { samples.read("date,length\n{rows}")[0] }

pub fn net(stocks: [Stock], seed: u64, step: F64 = 0.1) -> Sample {
  sample_of_rows(net_rows(day(0), stocks, seed, step))
}

// Nets the fish, and lets each one try to slip through the mesh.
pub fn leaky_net(stocks: [Stock], seed: u64, half: F64, range: F64) -> Sample {
  var rng = random.new(seed + 1000), held = ""
  for row in net_rows(day(0), stocks, seed).lines() {
    length = (row.cut(',').1 else "").to_float() else panic("a row ends with a length")
    opening = half + rng.normal() * range / 1.349
    if length > opening or rng.chance(0.02) { held.add("{row}\n") }
  }

  sample_of_rows(held)
}

pub fn sighting(days: Int, mean: Distance, caught: F64 = 100.0) -> Sighting {
  Sighting { day: day(days).day_number(), group: Group { mean, spread: 2, caught, escaped: 0.0 } }
}

// A group that has these means 30 days apart, starting on day 0.
pub fn monthly_track(means: [Distance]) -> Track {
  var track = Track.new(sighting(0, means[0]), 5)
  for month in 1..means.size { track.add(sighting(30 * month, means[month])) }
  track
}
