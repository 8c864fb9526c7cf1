import ./fixtures { day }

fn axis_of(days: [Int], until: Int = 0) -> DateAxis {
  DateAxis.new(days.map(offset => day(offset).day_number()), day(until).day_number(), 100.0)
}

fn x_of(axis: DateAxis, days: Int) -> F64 { axis.x(day(days).day_number()).round_to(6) }

test "a skipped month leaves a gap, and the future keeps the same pace" {
  axis = axis_of([0, 30, 60, 120], until: 180)
  expect axis.is_steady
  expect [0, 15, 60, 120, 180].map(days => x_of(axis, days)) == [100.0, 152.0, 308.0, 516.0, 724.0]
  expect axis.right > 724.0
}

test "samples a day apart, or a century apart, are still readable" {
  axis = axis_of([0, 30, 31, 61, 36_500])
  expect not axis.is_steady
  expect [30, 31, 61, 36_500].map(days => x_of(axis, days)) == [204.0, 284.0, 388.0, 1012.0]
}

test "the months are marked" {
  expect axis_of([14, 44]).month_starts(40.0) == [day(31), day(59)]
}

test "the length axis ends on round numbers" {
  axis = LengthAxis.new(7.5, 43.0, 100.0, 500.0)
  expect axis.ticks() == [5.0, 10.0, 15.0, 20.0, 25.0, 30.0, 35.0, 40.0, 45.0]
  expect axis.y(5.0) == 500.0 and axis.y(40.0) == 150.0
}
