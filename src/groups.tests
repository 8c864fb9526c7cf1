import ./fixtures {
  Stock, day, ideal_netful, leaky_netful, netful, rounded_rows, sample_of_counts, sample_of_rows,
  stock,
}
import ./plain_fit { Search }

// Counts the ponds, out of 40, in which the number of groups comes out right.
fn times_right(stocks: [Stock], step: F64 = 0.1) -> Int {
  var right = 0
  for seed in 0..40 {
    if survey(netful(stocks, u64(seed), step), :tight, none, :cm).groups.size == stocks.size {
      right += 1
    }
  }

  right
}

test "one stocking is one group" {
  expect times_right([stock(each(15, 60, 400), 25.0, 2.5)]) >= 38
}

test "overlapping stockings are told apart" {
  expect times_right([stock(120, 20.0, 2.0), stock(100, 28.0, 2.4)]) >= 38
  expect times_right([stock(90, 12.0, 1.2), stock(90, 22.0, 2.2), stock(70, 33.0, 3.0)]) >= 38
}

test "the marks of a coarse ruler aren't groups" {
  expect times_right([stock(300, 6.0, 0.7)], step: 1.0) >= 38
  expect times_right([stock(300, 6.0, 0.7), stock(200, 13.0, 1.2)], step: 1.0) >= 38
}

test "a narrow stocking's one heap of rounded fish isn't a group" {
  rows = rounded_rows(stock(193, 2.0, 0.16), 1.0) + rounded_rows(stock(178, 2.0, 0.16), 1.0 / 6.0)
  expect survey(sample_of_counts(rows), :tight, none, :cm).groups.size == 1
}

test "a slight dip between two marks doesn't make two groups" {
  rows = rounded_rows(stock(35, 2.4, 0.384), 1.0) + rounded_rows(stock(35, 2.4, 0.384), 0.5)
  expect survey(sample_of_counts(rows), :tight, none, :cm).groups.size == 1
}

test "a gain that only equals the penalty doesn't add a group" {
  sample = netful([stock(120, 20.0, 2.0), stock(100, 28.0, 2.4)], 1)
  gain = survey(sample, :tight, none, :cm).choice.gains()[0]
  expect survey(sample, :tight, gain, :cm).groups.size == 1
  expect survey(sample, :tight, gain - 0.01, :cm).groups.size == 2
}

test "fish of one length are one group, even with no penalty" {
  sample = sample_of_rows("{day(0)},20\n".repeat(each(1, 500)))
  expect survey(sample, :tight, each(none, 0), :cm).groups.map(group => group.mean) == [20]
}

test "the default penalty is three times the log of the number of fish" {
  expect default_penalty(200) == 15.89
  expect default_penalty(each(1, 20)) == 8.99
}

test "a group that's cut by the mesh gets its true length and number back" {
  sample =
    leaky_netful([stock(4000, 15.0, 2.0), stock(1500, 27.0, 2.5)], u64(each(1..=5)), 16.0, 3.0)
  uncorrected = survey(sample, :tight, none, :cm).groups[0]
  expect uncorrected.mean > 16 and uncorrected.escaped == 0.0

  [small, large] =
    survey(sample, mesh.leaky(16, 3), none, :cm).groups else panic("expected two groups")
  expect (small.mean - 15).abs() < 0.25 and (small.spread - 2).abs() < 0.15
  expect (small.caught + small.escaped - 4000.0).abs() < 400.0
  expect (large.mean - 27).abs() < 0.25 and large.escaped < 10.0
}

test "with a mesh, a great many fish of one length are still one group" {
  rows = [12, 20, 31].map(length => "{day(0)},{length},{10_000_000}\n{day(0)},{length}.1,300\n")
  sample = sample_of_counts(rows.join(""))
  expect survey(sample, mesh.leaky(each(5, 15, 25), none), none, :cm).groups.size == 3
}

// How far each accepted fit's score is below the best that the independent search finds. That much
// of the next group's gain isn't its own.
fn shortfalls(sample: Sample, gear: Mesh = :tight) -> List<F64> {
  search = Search.new(sample, gear)
  survey(sample, gear, none, :cm).choice.accepted
    .map(fit => search.best_score(fit.curves.size) - F64(fit.score))
}

// This goes both ways, so that a search which found nothing wouldn't pass.
test "an independent search finds the same scores" {
  stocks: List<Stock> = each(
    [stock(150, 20.0, 2.5)],
    [stock(120, 20.0, 2.0), stock(100, 28.0, 2.4)],
    [stock(200, 20.0, 1.2), stock(150, 26.0, 1.5), stock(70, 33.0, 2.0)],
  )
  seed = u64(each(1, 2))
  for gap in shortfalls(netful(stocks, seed, step: 0.5)) { expect gap.abs() < 0.1 }
  for gap in shortfalls(leaky_netful(stocks, seed, 19.0, 3.0), mesh.leaky(19, 3)) {
    expect gap.abs() < 0.1
  }
}

test "a curve that's as wide as allowed is still put where it fits best" {
  sample = netful(
    each([stock(100, 20.0, 6.0)], [stock(60, 14.0, 2.0), stock(60, 28.0, 3.0)]),
    1,
    step: 0.5,
  )
  expect shortfalls(sample)[0].abs() < 0.1
}

test "a small stocking beside a large one isn't taken for strays" {
  sample = netful([stock(3000, 38.0, 3.5), stock(25, 16.0, 1.2)], u64(each(1..=5)), step: 0.5)
  expect survey(sample, :tight, none, :cm).groups.map(group => F64(group.mean).round())
    == [16.0, 38.0]
}

// Judges each extra group against the independent search's fit with one fewer.
fn expect_groups_are_earned(seed: Int) {
  (sample, gear) = fixtures.any_netful(seed)
  choice = survey(sample, gear, none, :cm).choice
  search = Search.new(sample, gear)
  for fit in choice.accepted[1..] {
    // The two scores that the program compared were each rounded to a hundredth.
    expect F64(fit.score) - search.best_score(fit.curves.size - 1) > F64(choice.penalty) - 0.01
  }
}

test "an extra group also beats the independent search's fit by the penalty" {
  set_time_limit(120s)
  expect_groups_are_earned(each(0..100))
}

test "a fit that settled on the wrong peak doesn't buy an extra group" {
  expect_groups_are_earned(each(177, 1257, 1262, 1311))
}

test "a slow climb in a huge sample doesn't buy an extra group" {
  fish = each(100_000, 10_000_000, 100_000_000)
  sample = ideal_netful([stock(fish, 35.0, 5.0), stock(fish, 42.0, 4.5)])
  expect survey(sample, :tight, none, :cm).groups.size == 2
  for gap in shortfalls(sample) { expect gap < 1.0 }
}
