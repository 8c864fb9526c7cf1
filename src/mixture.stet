// Fits a given number of bell curves to one sample, by expectation maximization. Choosing that
// number is the job of the groups module.
import math { tau }
import ./mesh { Mesh }
import ./ruler
import ./samples { Sample }
import ./units { Unit }

// A bell curve of the lengths in the pond, before any fish slip through the mesh. `spread` is its
// standard deviation, and `share` is its part of the fish that were caught.
pub data Curve { share: F64, mean: F64, spread: F64 }

// Twice the log likelihood of a sample, so that a higher score is a better fit. It's rounded, so
// that the rule for adding a group compares exactly the numbers that the farmer is shown.
pub type Score = Decimal(2)

// The curves are in order of their means. Strays are fish that belong to no group, and are taken to
// be of any length. They keep one odd fish from stretching a curve or becoming a group.
pub data Mixture { curves: List<Curve>, stray_share: F64, score: Score }

const min_stray_share = 1e-12
const max_stray_share = 0.02

// Limits on a curve's spread, as parts of its mean. Fish from one stocking are never all alike, and
// a curve that could narrow without limit would fit any two equal lengths perfectly.
const min_relative_spread = 0.03
const max_relative_spread = 0.25

// Lengths are pooled within this part of each other, which is far less than any curve's spread.
const pool_width = 0.005

// Every starting point gets a short trial, and only the best one is run until it settles.
const max_splits = 8
const max_joins = 3
const trial_rounds = 6
const final_rounds = 150
const settled_gain = 0.0005
const longest_leap = 0.5  // This is a distance between two of `Draft.position`'s lists.
const finest_step = 0.01  // This is a part of the standard error of a curve's mean.

// A curve that's put in a gap is tried with each of these shares. The larger one overlooks a group
// that's small enough to pass for strays.
const gap_shares = [0.04, 0.002]

// `held` is the part of the fish of this length that the net holds.
data Point { length: F64, count: F64, held: F64 }

fn Point.new(length: F64, count: F64, net: Mesh) -> Point {
  Point { length, count, held: net.holds(length) }
}

// A sample, prepared for fitting. The search runs on `points`, in which lengths that are nearly the
// same are pooled. The score that it ends with comes from `exact_points`.
pub type Fitter {
  mesh: Mesh,
  exact_points: List<Point>,
  points: List<Point>,
  fish_count: F64,
  stray_density: F64,
  ruler_spread: F64,
}

pub fn Fitter.new(sample: Sample, net: Mesh, unit: Unit) -> Fitter {
  measuring = ruler.infer(sample.tallies, unit)
  exact_points = measuring.tallies.map(tally => Point.new(F64(tally.length), F64(tally.count), net))
  Fitter {
    mesh: net,
    exact_points,
    points: pooled(exact_points, net),
    fish_count: F64(sample.fish_count()),
    stray_density: 1.0 / exact_points[exact_points.size - 1].length,
    // A narrower curve could sit on one mark of the ruler, and make a group of each mark.
    ruler_spread: 0.6 * measuring.step,
  }
}

fn pooled(points: [Point], net: Mesh) -> List<Point> {
  var pools = List<Point>(), start = 0
  while start < points.size {
    limit = points[start].length * (1.0 + pool_width)
    end = points.partition_point(point => point.length <= limit)
    count = points[start..end].sum(point => point.count)
    total = points[start..end].sum(point => point.count * point.length)
    pools.push(Point.new(total / count, count, net))
    start = end
  }

  pools
}

pub fn Fitter.one_curve(self) -> Mixture {
  claim result.curves.size == 1

  // The median starts the curve among most of the fish, wherever the strays are.
  var below = 0.0, middle = 0
  while below + @points[middle].count < @fish_count / 2.0 {
    below += @points[middle].count
    middle += 1
  }

  median = @points[middle].length
  @finish([@curve(1.0, median, median * max_relative_spread)])
}

// Returns the best mixture that it finds with one more curve than `fewer` has.
pub fn Fitter.one_more_curve(self, fewer: Mixture) -> Mixture {
  claim result.curves.size == fewer.curves.size + 1

  largest_first = fewer.curves.sorted_by(curve => -curve.share)
  var starts = List.filled_by(min(largest_first.size, max_splits), i => @split(largest_first, i))
  for share in gap_shares { starts.push(@fill_gap(fewer, share)) }
  @finish_best(starts)
}

// Returns the best mixture that it finds by joining two neighbors in `more`, or by leaving its
// smallest curve's fish to the others and the strays.
pub fn Fitter.one_fewer_curve(self, more: Mixture) -> Mixture {
  require more.curves.size >= 2
  claim result.curves.size == more.curves.size - 1

  var starts = List.filled_by(more.curves.size - 1, i => @join(more.curves, i))
  starts.push(copy more.curves.sorted_by(curve => curve.share)[1..])
  likeliest_first =
    starts.map(start => @improve(start, 0)).sorted_by(draft => -draft.log_likelihood())
  @finish_best(likeliest_first.first_items(max_joins).map(draft => draft.curves))
}

fn Fitter.finish_best(self, starts: [List<Curve>]) -> Mixture {
  claim any start in starts { result.curves.size == start.size }

  trials = starts.map(start => @improve(start, trial_rounds))
  best = trials.max_by(trial => trial.log_likelihood()) else panic("there's always a start")
  @finish(best.curves)
}

// Makes a curve, with its spread moved inside the limits.
fn Fitter.curve(self, share: F64, mean: F64, spread: F64) -> Curve {
  narrowest = max(mean * min_relative_spread, @ruler_spread)
  Curve { share, mean, spread: max(min(spread, mean * max_relative_spread), narrowest) }
}

// Replaces one curve with two that have the same mean and spread between them.
fn Fitter.split(self, curves: [Curve], index: Int) -> List<Curve> {
  claim result.size == curves.size + 1

  whole = curves[index]
  offset = 0.8 * min(whole.spread, whole.mean)
  var parts = copy curves
  parts[index] = @curve(whole.share / 2.0, whole.mean - offset, 0.6 * whole.spread)
  parts.push(@curve(whole.share / 2.0, whole.mean + offset, 0.6 * whole.spread))
  parts
}

// Replaces a curve and the next with one that has the mean and spread of both together.
fn Fitter.join(self, curves: [Curve], index: Int) -> List<Curve> {
  claim result.size == curves.size - 1

  (lower, upper) = (curves[index], curves[index + 1])
  share = lower.share + upper.share
  upper_part = if share > 0.0 { upper.share / share } else { 0.5 }
  lower_part = 1.0 - upper_part
  gap = upper.mean - lower.mean
  variance = lower_part * lower.spread.powi(2)
    + upper_part * upper.spread.powi(2)
    + lower_part * upper_part * gap * gap

  var fewer = copy curves
  fewer[index] = @curve(share, lower.mean + upper_part * gap, variance.sqrt())
  fewer.remove(index + 1)
  fewer
}

// Adds a small curve where it raises the likelihood most. This finds a small group beside a large
// one, which splitting misses.
fn Fitter.fill_gap(self, fewer: Mixture, share: F64) -> List<Curve> {
  claim result.size == fewer.curves.size + 1

  bells = fewer.curves.map(curve => Bell.new(curve, @mesh))
  densities = @points.map(point => {
    fewer.stray_share * @stray_density + bells.sum(bell => bell.density(point))
  })

  var candidates = List<Curve>()
  for point in @points {
    if candidates.last() is some(last) and point.length < last.mean + last.spread { continue }
    candidates.push(@curve(share, point.length, 0.05 * point.length))
  }

  best = candidates.max_by(candidate => {
    bell = Bell.new(candidate, @mesh)
    var gain = 0.0
    for i, point in @points {
      gain += point.count * (1.0 - share + bell.density(point) / densities[i]).ln()
    }

    gain
  }) else panic("a sample has a length")

  var curves = fewer.curves.map(curve => Curve { ..curve, share: curve.share * (1.0 - share) })
  curves.push(best)
  curves
}

// A curve, prepared for evaluating at many lengths.
data Bell { mean: F64, peak: F64, falloff: F64 }

fn Bell.new(curve: Curve, net: Mesh) -> Bell {
  held = net.holds_of_group(curve.mean, curve.spread)
  Bell {
    mean: curve.mean,
    peak: curve.share / (held * curve.spread * tau.sqrt()),
    falloff: 0.5 / (curve.spread * curve.spread),
  }
}

// The density of this curve's fish in the catch.
fn Bell.density(self, point: Point) -> F64 {
  offset = point.length - @mean
  point.held * @peak * (-@falloff * offset * offset).exp()
}

// The fish that are attributed to one curve: how many, and the sums of their lengths and squares.
data Moments { count: F64 = 0.0, sum: F64 = 0.0, squares: F64 = 0.0 }

data Attribution { by_curve: List<Moments>, strays: F64, log_likelihood: F64 }

// Shares each fish among the curves and the strays, by how likely each is to have produced it.
fn Fitter.attribute(self, points: [Point], curves: [Curve], stray_share: F64) -> Attribution {
  bells = curves.map(curve => Bell.new(curve, @mesh))
  stray_density = stray_share * @stray_density
  var by_curve = List.filled(curves.size, Moments {}), densities = List.filled(curves.size, 0.0)
  var strays = 0.0, log_likelihood = 0.0
  for point in points {
    var total = stray_density
    for i, bell in bells {
      densities[i] = bell.density(point)
      total += densities[i]
    }

    log_likelihood += point.count * total.ln()
    fish_per_density = point.count / total
    strays += fish_per_density * stray_density
    for i in 0..curves.size {
      fish = fish_per_density * densities[i]
      by_curve[i].count += fish
      by_curve[i].sum += fish * point.length
      by_curve[i].squares += fish * point.length * point.length
    }
  }

  Attribution { by_curve, strays, log_likelihood }
}

// Returns the curve that best explains the fish that were attributed to `current`.
fn Fitter.refit(self, current: Curve, share: F64, fish: Moments) -> Curve {
  if fish.count < 1e-9 { return Curve { ..current, share } }  // There's nothing to go by.
  mean = fish.sum / fish.count
  variance = max(fish.squares / fish.count - mean * mean, 0.0)  // Rounding can take it below 0.
  match @mesh {
    :tight if variance.sqrt() > mean * max_relative_spread => @widest_curve(share, mean, variance)
    :tight => @curve(share, mean, variance.sqrt())
    :leaky(_, _) => @climb(Curve { ..current, share }, fish.count, mean, variance)
  }
}

// The likeliest curve for fish that vary more than a curve may. Its mean is above theirs, since
// that lets it be wider, unless the ruler has made it wider already.
fn Fitter.widest_curve(self, share: F64, mean: F64, variance: F64) -> Curve {
  ratio = max_relative_spread * max_relative_spread
  longer = ((mean * mean + 4.0 * ratio * (variance + mean * mean)).sqrt() - mean) / (2.0 * ratio)
  [mean, longer]
      .map(middle => @curve(share, middle, middle * max_relative_spread))
      .max_by(curve => @catch_likelihood(curve, mean, variance))
    else panic("there are two")
}

// Searches from `start` for the curve that's likeliest to leave a catch with this mean and variance
// in a leaky net. It takes any step that helps, and halves its steps when none does. Any gain
// that this left behind would be credited to the next extra group.
fn Fitter.climb(self, start: Curve, caught: F64, caught_mean: F64, caught_variance: F64) -> Curve {
  var best = start, step = start.spread / 4.0
  var best_likelihood = @catch_likelihood(best, caught_mean, caught_variance)
  while step > finest_step * start.spread / max(caught, 1.0).sqrt() {
    before = best_likelihood

    // The last two steps scale the whole curve, so that it can slide along a limit on its spread.
    scaled = step * best.spread / best.mean
    steps = [(step, 0.0), (-step, 0.0), (0.0, step), (0.0, -step), (step, scaled), (-step, -scaled)]
    for (longer, wider) in steps {
      if best.mean + longer <= 0.0 { continue }
      candidate = @curve(best.share, best.mean + longer, best.spread + wider)
      likelihood = @catch_likelihood(candidate, caught_mean, caught_variance)
      if likelihood > best_likelihood {
        best = candidate
        best_likelihood = likelihood
      }
    }

    if best_likelihood == before { step /= 2.0 }
  }

  best
}

// The log likelihood for each fish caught, without the terms that are the same for every curve.
fn Fitter.catch_likelihood(self, curve: Curve, caught_mean: F64, caught_variance: F64) -> F64 {
  offset = caught_mean - curve.mean
  misfit = (caught_variance + offset * offset) / (2.0 * curve.spread * curve.spread)
  0.0 - misfit - (curve.spread * @mesh.holds_of_group(curve.mean, curve.spread)).ln()
}

// A mixture that has only been judged on the pooled lengths.
data Draft { curves: List<Curve>, stray_share: F64, attribution: Attribution }

fn Fitter.draft(self, take curves: List<Curve>, strays: F64) -> Draft {
  claim result.curves.size == old curves.size

  stray_share = strays.clamp(min_stray_share, max_stray_share)
  scale = (1.0 - stray_share) / curves.sum(curve => curve.share)
  for edit curve in curves { curve.share *= scale }
  attribution = @attribute(@points, curves, stray_share)
  Draft { curves, stray_share, attribution }
}

fn Draft.log_likelihood(self) -> F64 { @attribution.log_likelihood }

// Refits the curves to their fish, and then attributes the fish again.
fn Fitter.step(self, from: Draft) -> Draft {
  claim result.curves.size == from.curves.size

  curves = List.filled_by(from.curves.size, i => {
    fish = from.attribution.by_curve[i]
    @refit(from.curves[i], fish.count / @fish_count, fish)
  })

  @draft(curves, from.attribution.strays / @fish_count)
}

// A draft as a list of roots and logs, so that its numbers stay positive wherever a leap lands.
fn Draft.position(self) -> List<F64> {
  var numbers: List<F64> = [@stray_share.sqrt()]
  for curve in @curves {
    numbers.extend([curve.share.sqrt(), curve.mean.ln(), curve.spread.ln()])
  }

  numbers
}

fn Fitter.draft_at(self, position: [F64], curve_count: Size) -> Draft {
  claim result.curves.size == curve_count

  curves = List.filled_by(curve_count, i => {
    @curve(position[3 * i + 1].powi(2), position[3 * i + 2].exp(), position[3 * i + 3].exp())
  })

  @draft(curves, position[0].powi(2))
}

fn magnitude(numbers: [F64]) -> F64 { numbers.sum(number => number * number).sqrt() }

// Where curves overlap, the steps are tiny long before the fit is at its best. So this takes two,
// and leaps to where they're heading (the SQUAREM method). A leap that doesn't help is shortened.
fn Fitter.leap(self, from: Draft) -> Draft {
  claim result.curves.size == from.curves.size

  first = @step(from)
  second = @step(first)
  (start, middle, end) = (from.position(), first.position(), second.position())
  pace = List.filled_by(start.size, i => middle[i] - start[i])
  bend = List.filled_by(start.size, i => end[i] - middle[i] - pace[i])

  // `reach` is in steps, and a reach of 1 would land on the second.
  var reach = min(magnitude(pace) / magnitude(bend), longest_leap / magnitude(pace))
  while reach > 1.5 {
    position = List.filled_by(start.size, i => start[i] + reach * (2.0 * pace[i] + reach * bend[i]))
    landed = @step(@draft_at(position, from.curves.size))
    if landed.log_likelihood() > second.log_likelihood() { return landed }
    reach /= 2.0
  }

  second
}

fn Fitter.improve(self, start: [Curve], rounds: Int) -> Draft {
  claim result.curves.size == start.size

  var draft = @draft(start, max_stray_share / 2.0)
  for _ in 0..rounds {
    previous = draft.log_likelihood()
    draft = @leap(draft)
    if draft.log_likelihood() - previous < settled_gain { break }
  }

  draft
}

fn Fitter.finish(self, start: [Curve]) -> Mixture {
  claim result.curves.size == start.size

  Draft { curves, stray_share, .. } = @improve(start, final_rounds)
  exact = @attribute(@exact_points, curves, stray_share)
  score = Score.from_float(2.0 * exact.log_likelihood, :half_even)
    else panic("strays give every length some likelihood")
  Mixture { curves: curves.sorted_by(curve => curve.mean), stray_share, score }
}
