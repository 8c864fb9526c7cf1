import ./ponds { day, monthly_track, sighting }

fn outlook_at_40(means: [Distance]) -> Outlook { outlook(monthly_track(means), true, 40, :steady) }

test "a growing group is due when its line reaches market length" {
  expect outlook_at_40([30, 32, 34]) == :due(day(150).day_number())
  expect outlook_at_40([36.99, 39.99]) == :due(day(31).day_number())
}

test "a group that has got there is dated by its first crossing" {
  expect outlook_at_40([36, 39, 42]) == :reached(day(40).day_number())
  expect outlook_at_40([38, 40, 39.5, 41]) == :reached(day(30).day_number())
  expect outlook_at_40([40, 42]) == :already_there
}

test "no date is given without grounds for one" {
  expect outlook_at_40([30]) == :too_early
  expect outlook_at_40([30, 30, 30]) == :not_growing
  expect outlook_at_40([30, 29.5]) == :not_growing
  expect outlook_at_40([20, 25, 30, 30, 30, 30]) == :not_growing
  expect outlook_at_40([30, 30.1]) == :too_slow
  expect outlook(monthly_track([30, 32]), false, 40, :steady) == :lost
}

test "a date past the end of the calendar isn't given" {
  last_day = time.Date.of(9999, 12, 31) else panic("that's a date")
  days = time.days_between(day(0), last_day)
  var track = Track.new(sighting(days - 30, 30), 5)
  track.add(sighting(days, 32))
  expect outlook(track, true, 40, :steady) == :too_slow
}

test "a date may be 730 days off, but no more" {
  expect outlook_at_40([32.4, 32.7]) == :due(day(30 + 730).day_number())
  expect outlook_at_40([32.39, 32.69]) == :too_slow
}

type ShortOfMarket = Length where it < 100_000
type Gap = Int where 1 <= it <= 366
type Caught = Int where 0 <= it <= samples.max_fish

// The claims take `monthly_growth`'s word for whether a group is growing, and this doesn't.
test "a group whose mean never rose is never promised a date" (
  start: ShortOfMarket,
  steps: List<(Gap, u8, Caught)>,
) {
  var track = Track.new(sighting(0, start), 100), days = 0, mean: Distance = start
  for (gap, fall, caught) in steps.first_items(30) {
    days += gap
    mean = max(mean - Distance.units(Int(fall) / 2), 0.01)
    track.add(sighting(days, mean, F64(caught)))
    expect outlook(track, true, start + 0.01, :steady)
      == if days < 14 { Outlook.too_early } else { :not_growing }
  }
}
