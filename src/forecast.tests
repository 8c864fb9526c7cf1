import ./ponds { day, monthly_track, sighting }

fn outlook_at_40(means: [Distance]) -> Outlook { outlook(monthly_track(means), true, 40) }

test "a growing group is due when its line reaches market length" {
  expect outlook_at_40([30, 32, 34]) == :due(day(150).day_number())
  expect outlook_at_40([36.99, 39.99]) == :due(day(31).day_number())
}

test "a group that has got there is dated by its first crossing" {
  expect outlook_at_40([36, 39, 42]) == :reached(day(40).day_number())
  expect outlook_at_40([38, 40, 39.5, 41]) == :reached(day(30).day_number())
  expect outlook_at_40([40, 42]) == :already_there
}

test "no date is given without grounds for one" {
  expect outlook_at_40([30]) == :seen_once
  expect outlook_at_40([30, 30, 30]) == :not_growing
  expect outlook_at_40([30, 29.5]) == :not_growing
  expect outlook_at_40([20, 25, 30, 30, 30, 30]) == :not_growing
  expect outlook_at_40([30, 30.1]) == :too_slow
  expect outlook(monthly_track([30, 32]), false, 40) == :lost
}

test "a date past the end of the calendar isn't given" {
  last_day = time.Date.of(9999, 12, 31) else panic("that's a date")
  days = time.days_between(day(0), last_day)
  var track = Track.new(sighting(days - 30, 30), 5)
  track.add(sighting(days, 32))
  expect outlook(track, true, 40) == :too_slow
}
