import ./fixtures { day, net_rows, netful, sample_of_rows, stock }

fn fit_curves(sample: Sample, count: Int, gear: Mesh = :tight) -> Mixture {
  fitter = Fitter.new(sample, gear, :cm)
  var mixture = fitter.one_curve()
  for _ in 1..count { mixture = fitter.one_more_curve(mixture) }
  mixture
}

// The score by its definition, sharing nothing with the fitter.
fn plain_score(sample: Sample, mixture: Mixture, gear: Mesh) -> F64 {
  longest = F64(sample.tallies[sample.tallies.size - 1].length)
  sample.tallies.sum(tally => {
    density = mixture.stray_share / longest + mixture.curves.sum(curve => {
      z = (F64(tally.length) - curve.mean) / curve.spread
      held = gear.holds(F64(tally.length)) / gear.holds_of_group(curve.mean, curve.spread)
      held * curve.share * (-z * z / 2.0).exp() / (curve.spread * 2.5066282746)
    })

    2.0 * F64(tally.count) * density.ln()
  })
}

test "overlapping curves are recovered" {
  stocks = [stock(3000, 18.0, 2.0), stock(5000, 25.0, 2.5), stock(2000, 33.0, 3.0)]
  mixture = fit_curves(netful(stocks, u64(each(1..=5))), 3)
  for i, curve in mixture.curves {
    expect (curve.mean - stocks[i].mean).abs() < 0.4
    expect (curve.spread - stocks[i].spread).abs() < 0.25
    expect (curve.share - F64(stocks[i].count) / 10_000.0).abs() < 0.03
  }
}

test "a small group is found beside two large ones" {
  stocks = [stock(300, 15.0, 1.5), stock(300, 25.0, 2.0), stock(10, 48.0, 2.0)]
  mixture = fit_curves(netful(stocks, u64(each(1..=5))), 3)
  expect (mixture.curves[2].mean - 48.0).abs() < 2.0
}

test "a stray doesn't stretch a curve" {
  rows = net_rows(day(0), [stock(200, 20.0, 2.0)], 1)
  alone = fit_curves(sample_of_rows(rows), 1).curves[0]
  beside_stray = fit_curves(sample_of_rows("{rows}{day(0)},{each(45, 200)}\n"), 1).curves[0]
  expect (alone.mean - beside_stray.mean).abs() < 0.05
  expect (alone.spread - beside_stray.spread).abs() < 0.05
}

type CurveCount = Int where 1 <= it <= 4

test "any sample gets a whole mixture with an honest score" (
  first: samples.Tally,
  rest: List<samples.Tally>,
  count: CurveCount,
  gear: Mesh,
) {
  var tallies = rest
  tallies.push(first)
  tallies.sort_by(tally => tally.length)
  tallies.dedup_by(tally => tally.length)
  sample = Sample { date: day(0), tallies }

  mixture = fit_curves(sample, count, gear)
  expect mixture.curves.size == count
  expect (mixture.stray_share + mixture.curves.sum(curve => curve.share) - 1.0).abs() < 1e-9
  expect (F64(mixture.score) - plain_score(sample, mixture, gear)).abs()
    < 0.01 + 1e-9 * F64(sample.fish_count())
}

test "lengths measured to a hundredth are fitted as well as any" {
  sample = netful([stock(5000, 30.0, 2.0), stock(5000, 38.0, 3.0)], 1, step: 0.01)
  mixture = fit_curves(sample, 2)
  expect (mixture.curves[0].mean - 30.0).abs() < 0.15
    and (mixture.curves[1].spread - 3.0).abs() < 0.15
  expect (F64(mixture.score) - plain_score(sample, mixture, :tight)).abs() < 0.01
}
