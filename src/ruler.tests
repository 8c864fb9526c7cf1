import ./ponds { Stock, rounded_rows, stock }

fn step_in_inches(stocks: [Stock], spacing: F64) -> F64 {
  rows = stocks.map(fish => rounded_rows(fish, spacing)).join("")
  step(samples.read("date,length,count\n{rows}")[0].tallies, :inch)
}

// Too coarse a step would widen the curves, and merge them.
test "narrow groups that sit on whole inches aren't taken for rounding" {
  spacing = each(0.05, 0.1, 0.25)
  count = each(100, 100_000)
  expect step_in_inches([stock(count, 3.0, 0.2)], spacing) == spacing
  expect step_in_inches([stock(count, 3.0, 0.25), stock(count, 4.0, 0.3)], spacing) == spacing
}

test "whole inches are recognized in the smallest fingerlings" {
  expect step_in_inches([stock(each(8, 300), each(1.5, 2.0, 3.5), 0.4)], 1.0) == 1.0
}
