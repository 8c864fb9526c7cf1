import ./fixtures { Stock, rounded_rows, sample_of_counts, stock }
import ./groups

fn step_in_inches(stocks: [Stock], spacing: F64) -> F64 {
  rows = stocks.map(fish => rounded_rows(fish, spacing)).join("")
  infer(sample_of_counts(rows).tallies, :inch).step
}

// Too coarse a step would widen the curves, and merge them.
test "narrow groups that sit on whole inches aren't taken for rounding" {
  spacing = each(0.05, 0.1, 0.25)
  count = each(100, 100_000)
  expect step_in_inches([stock(count, 3.0, 0.2)], spacing) == spacing
  expect step_in_inches([stock(count, 3.0, 0.25), stock(count, 4.0, 0.3)], spacing) == spacing
}

test "whole inches are recognized in the smallest fingerlings" {
  expect step_in_inches([stock(each(8, 300), each(1.5, 2.0, 3.5), 0.4)], 1.0) == 1.0
}

table Metric | unit: Unit | millimeter: F64 {
  cm         | Unit.cm    | 0.1
  mm         | Unit.mm    | 1.0
}

table OtherRuler  | millimeters: F64 {
  finest          | 1.0
  half_centimeter | 5.0
  centimeter      | 10.0
}

type HalfInches = Int where 1 <= it <= 2
type MeanInSteps = Int where 3 <= it <= 25
type SpreadPercent = Int where 8 <= it <= 20
type FishCount = Int where 50 <= it <= 500
type OtherPercent = Int where 0 <= it <= 100

// Some lengths, such as 7.5 inches, end in half a millimeter, and may be written either way.
fn to_the_millimeter(rows: Str, metric: Metric, ties_go_up: Bool) -> Text {
  rows.lines()
    .map(row => {
      [date, length, count] = row.split(',').list() else panic("a row has three cells")
      exact = (length.to_float() else panic("it's a length")) / metric.millimeter
      written = (exact + if ties_go_up { 0.01 } else { -0.01 }).round() * metric.millimeter
      "{date},{written.to_fixed(1)},{count}\n"
    })
    .join("")
}

fn groups_in(rows: Str, unit: Unit) -> List<groups.Group> {
  groups.survey(sample_of_counts(rows), :tight, none, unit).groups
}

// Up to half of the fish are measured with a metric ruler.
test "a stocking is one group, whether its inches are written exactly or to the millimeter" (
  metric: Metric,
  half_inches: HalfInches,
  steps: MeanInSteps,
  offset: OtherPercent,
  spread_percent: SpreadPercent,
  count: FishCount,
  other: OtherRuler,
  other_percent: OtherPercent,
  ties_go_up: Bool,
) {
  spacing = 12.7 * F64(half_inches) * metric.millimeter
  mean = (F64(steps) + F64(offset) / 100.0) * spacing

  // Two rulers can leave a narrower stocking with counts that no one bell curve fits.
  spread = max(mean * F64(spread_percent) / 100.0, spacing / 3.0)
  exact = rounded_rows(stock(count, mean, spread), spacing)
  others = rounded_rows(
    stock(count * other_percent / 100, mean, spread),
    other.millimeters * metric.millimeter,
  )
  written = to_the_millimeter(exact, metric, ties_go_up)
  expect groups_in(written, metric.unit) == groups_in(exact, metric.unit)

  // So can a metric ruler whose own marks stand out, however the inches are written.
  if others != "" and spread < 1.5 * other.millimeters * metric.millimeter { return }
  expect groups_in(exact + others, metric.unit).size == 1
  expect groups_in(written + others, metric.unit).size == 1
}

test "fry that two coarse rulers split are split alike, however the inches are written" {
  exact = rounded_rows(stock(53, 3.81, 1.27 / 3.0), 1.27)
  others = rounded_rows(stock(28, 3.81, 1.27 / 3.0), 1.0)
  expect groups_in(to_the_millimeter(exact, Metric.cm, false) + others, :cm).size
    == groups_in(exact + others, :cm).size
}

test "fish on one mark count together, whichever way it's written" {
  rows = "12.7,22 15.2,30 15.24,30 17.78,9 17.8,9 12,4 13,11 14,21 15,26 16,22 17,12 18,4"
  expect groups_in(rows.words().map(row => "2026-06-01,{row}\n").join(""), :cm).size == 1
}

// Some inch marks are written as metric ones are, such as 2.5 cm for 1 in and 33 cm for 13 in.
test "a metric ruler isn't taken for one in inches" {
  metric = each(Metric.all)
  (mean, spread, spacing) =
    each((25.0, 3.0, 5.0), (330.0, 6.0, 10.0), (152.0, 5.0, 1.0), (190.5, 6.0, 1.0))
  fish = stock(300, mean * metric.millimeter, spread * metric.millimeter)
  rows = rounded_rows(fish, spacing * metric.millimeter)
  found = infer(sample_of_counts(rows).tallies, metric.unit).step
  expect found == spacing * metric.millimeter
}
