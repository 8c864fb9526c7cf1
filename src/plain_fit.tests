// A second search for the best mixture, to judge the program's fits by. It works from the rules in
// NOTES.md, and shares no code with the fitter or the mesh. Where the fitter alternates between
// fish and curves, this climbs the score itself, by the BFGS method, from many starting points.
import math { tau }
import random
import ./mesh { Mesh }
import ./mixture { Curve }
import ./samples { Sample }

data Fish { length: F64, count: F64, held: F64 }

pub type Search { net: Mesh, fish: List<Fish>, total: F64, ruler_step: F64 }

pub fn Search.new(sample: Sample, net: Mesh) -> Search {
  fish = sample.tallies.map(tally => {
    Fish {
      length: F64(tally.length),
      count: F64(tally.count),
      held: part_held(net, F64(tally.length), 0.0),
    }
  })

  // The samples that it judges were each measured with one ruler, so it doesn't look for heaps.
  gaps = List.filled_by(fish.size - 1, i => fish[i + 1].length - fish[i].length)
  ruler_step = if gaps.is_empty() {
    0.0
  } else {
    min(median(gaps), median(fish.map(one => one.length)) / 4.0)
  }

  Search { net, fish, total: fish.sum(one => one.count), ruler_step }
}

fn median(values: [F64]) -> F64 { values.sorted_by(value => value)[(values.size - 1) / 2] }

fn part_held(net: Mesh, mean: F64, spread: F64) -> F64 {
  :leaky(half, range) = net else return 1.0
  variance = spread * spread + (F64(range) / 1.34898).powi(2)
  0.51 + 0.49 * ((mean - F64(half)) / (2.0 * variance).sqrt()).erf()
}

// The best score that it finds for this many curves.
pub fn Search.best_score(self, curve_count: Int, starts: Int = 12) -> F64 {
  var rng = random.new(1), best = -F64.infinity()
  for start in 0..starts {
    var knobs: List<F64> = [0.0]
    for i in 0..curve_count {
      mean = if start == 0 {
        @quantile((F64(i) + 0.5) / F64(curve_count))
      } else if rng.chance(0.5) {
        @quantile(rng.float())
      } else {
        @fish[rng.below(@fish.size)].length
      }

      knobs.extend([0.0, mean.ln(), rng.float() - 0.7])
    }

    best = max(best, 2.0 * @total * @climb(knobs))
  }

  best
}

fn Search.quantile(self, part: F64) -> F64 {
  var below = 0.0
  for one in @fish {
    below += one.count
    if below >= part * @total { return one.length }
  }

  panic("the counts add up to the total")
}

fn within_limits(knob: F64, low: F64, high: F64) -> F64 {
  low + (high - low) * (1.0 + knob.sin()) / 2.0
}

// The log likelihood for each fish. The first knob sets the strays, and each three after it set a
// curve's share, mean and spread. However they're set, the mixture keeps to the rules.
fn Search.height(self, knobs: [F64]) -> F64 {
  stray_share = within_limits(knobs[0], 1e-12, 0.02)
  curves = knobs[1..].chunks(3).map(three => {
    mean = three[1].exp()
    narrowest = max(0.03 * mean, 0.6 * @ruler_step)
    Curve {
      share: three[0].exp(),
      mean,
      spread: within_limits(three[2], narrowest, max(0.25 * mean, narrowest)),
    }
  })

  shares = curves.sum(curve => curve.share)
  var densities = List.filled(@fish.size, stray_share / @fish[@fish.size - 1].length)
  for curve in curves {
    area = curve.spread * tau.sqrt() * part_held(@net, curve.mean, curve.spread)
    peak = (1.0 - stray_share) * curve.share / shares / area
    for i, one in @fish {
      z = (one.length - curve.mean) / curve.spread
      densities[i] += one.held * peak * (-z * z / 2.0).exp()
    }
  }

  var sum = 0.0
  for i, one in @fish { sum += one.count * densities[i].ln() }
  sum / @total
}

fn Search.slope(self, knobs: [F64]) -> List<F64> {
  List.filled_by(knobs.size, i => {
    var above = copy knobs, below = copy knobs
    above[i] += 1e-6
    below[i] -= 1e-6
    (@height(above) - @height(below)) / 2e-6
  })
}

fn dot(a: [F64], b: [F64]) -> F64 { List.filled_by(a.size, i => a[i] * b[i]).sum() }

fn moved(from: [F64], direction: [F64], distance: F64) -> List<F64> {
  List.filled_by(from.size, i => from[i] + distance * direction[i])
}

// Returns the height of the peak that it reaches.
fn Search.climb(self, start: [F64]) -> F64 {
  size = start.size
  var knobs = copy start, height = @height(start), slope = @slope(start)
  var inverse = List.filled_by(size, i => List.filled_by(size, j => if i == j { 1.0 } else { 0.0 }))
  for _ in 0..500 {
    direction = inverse.map(row => dot(row, slope))
    var distance = min(1.0, 0.5 / dot(direction, direction).sqrt())
    while not (@height(moved(knobs, direction, distance)) > height) {
      distance /= 3.0
      if not (distance > 1e-9) { return height }
    }

    step = direction.map(part => distance * part)
    knobs = moved(knobs, step, 1.0)
    before = replace(edit height, @height(knobs))
    if (height - before) * @total < 1e-6 { break }

    change = moved(replace(edit slope, @slope(knobs)), slope, -1.0)
    curvature = dot(step, change)
    if curvature <= 0.0 { continue }
    bent = inverse.map(row => dot(row, change))
    stretch = 1.0 + dot(change, bent) / curvature
    for i in 0..size {
      for j in 0..size {
        inverse[i][j] += (stretch * step[i] * step[j] - bent[i] * step[j] - step[i] * bent[j])
          / curvature
      }
    }
  }

  height
}
