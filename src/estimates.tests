import ./bars
import ./fixtures { leaky_netful, netful, stock }

test "the bars' escaped fish add up to the group's, at any width" {
  gear = mesh.leaky(16, 3)
  found =
    groups.survey(leaky_netful([stock(2000, 15.0, 2.0)], 1, 16.0, 3.0), gear, none, :cm).groups
  in_bars = escaped_by_bar(found, gear, each(0.2, 1.0, 50.0)).values().sum()
  expect (in_bars / found.sum(group => group.escaped) - 1.0).abs() < 0.01
}

// One netful scatters by about 8% in the lowest bar, where nearly every fish escapes. So this takes
// the mean of twelve.
test "each bar's measured and escaped fish come close to what was in the pond" {
  gear = mesh.leaky(16, 3)
  stocks = [stock(20_000, 16.0, 2.0)]
  var ratios = Map<Int, F64>()
  for seed in 1..=12 {
    caught = leaky_netful(stocks, u64(seed), 16.0, 3.0)
    escaped = escaped_by_bar(groups.survey(caught, gear, none, :cm).groups, gear, 1.5)
    measured = bars.count(caught.tallies, 1.5)
    in_pond = bars.count(netful(stocks, u64(seed)).tallies, 1.5)
    for bar in 8..=12 {
      ratios.get_or_insert(bar, 0.0) += (F64(measured[bar]) + escaped[bar]) / F64(in_pond[bar])
    }
  }

  for _, total in ratios { expect (total / 12.0 - 1.0).abs() < 0.05 }
}

test "nothing escapes a tight net" {
  found = groups.survey(netful([stock(200, 5.0, 1.0)], 1), :tight, none, :cm).groups
  expect escaped_by_bar(found, :tight, 1.0).is_empty()
}
