import ./fixtures {
  catfish_season, dated_track, day, growing_days_by_hand, monthly_track, on, sighting,
}

fn outlook_at_40(means: [Distance]) -> Outlook { outlook(monthly_track(means), true, 40, :steady) }

test "a growing group is due when its line reaches market length" {
  expect outlook_at_40([30, 32, 34]) == :due(day(150).day_number())
  expect outlook_at_40([36.99, 39.99]) == :due(day(31).day_number())
}

test "a group that has got there is dated by its first crossing" {
  expect outlook_at_40([36, 39, 42]) == :reached(day(40).day_number())
  expect outlook_at_40([38, 40, 39.5, 41]) == :reached(day(30).day_number())
  expect outlook_at_40([40, 42]) == :already_there
}

test "no date is given without grounds for one" {
  expect outlook_at_40([30]) == :too_early
  expect outlook_at_40([30, 30, 30]) == :not_growing
  expect outlook_at_40([30, 29.5]) == :not_growing
  expect outlook_at_40([20, 25, 30, 30, 30, 30]) == :not_growing
  expect outlook_at_40([30, 30.1]) == :too_slow
  expect outlook(monthly_track([30, 32]), false, 40, :steady) == :lost
}

test "a date past the end of the calendar isn't given" {
  last_day = time.Date.of(9999, 12, 31) else panic("that's a date")
  days = time.days_between(day(0), last_day)
  var track = Track.new(sighting(days - 30, 30), 5)
  track.add(sighting(days, 32))
  expect outlook(track, true, 40, each(Season.steady, :monthly([100; 12]))) == :too_slow
}

test "a date may be 730 days off, but no more" {
  expect outlook_at_40([32.4, 32.7]) == :due(day(30 + 730).day_number())
  expect outlook_at_40([32.39, 32.69]) == :too_slow
}

type ShortOfMarket = Length where it < 100_000
type Gap = Int where 1 <= it <= 366
type Caught = Int where 0 <= it <= samples.max_fish

// The claims take `monthly_growth`'s word for whether a group is growing, and this doesn't.
test "a group whose mean never rose is never promised a date" (
  start: ShortOfMarket,
  steps: List<(Gap, u8, Caught)>,
) {
  var track = Track.new(sighting(0, start), 100), days = 0, mean: Distance = start
  for (gap, fall, caught) in steps.first_items(30) {
    days += gap
    mean = max(mean - Distance.units(Int(fall) / 2), 0.01)
    track.add(sighting(days, mean, F64(caught)))
    expect outlook(track, true, start + 0.01, :steady)
      == if days < 14 { Outlook.too_early } else { :not_growing }
  }
}

fn seasonal_outlook(visits: [(Str, Distance)]) -> Outlook {
  outlook(dated_track(visits), true, 40, catfish_season)
}

test "a forecast may land exactly on autumn's last day, and otherwise waits for spring" {
  // There are 47 growing days from 31 August to 30 November, which is 4.7 cm.
  expect seasonal_outlook([("2026-08-01", 32.3), ("2026-08-31", 35.3)]) == :due(on("2026-11-30"))
  expect seasonal_outlook([("2026-08-01", 32.29), ("2026-08-31", 35.29)]) == :due(on("2027-03-01"))
}

test "a forecast's 730 days are on the calendar" {
  // The 730 days to 30 August 2028 have 387.4 growing days.
  track = dated_track([("2026-08-01", 10), ("2026-08-31", 13)])
  expect outlook(track, true, 51.74, catfish_season) == :due(on("2028-08-30"))
  expect outlook(track, true, 51.75, catfish_season) == :too_slow
}

test "a group reaches market length by growing days, or by the calendar if there are none" {
  expect seasonal_outlook([("2026-10-31", 39), ("2027-04-30", 42)]) == :reached(on("2027-03-26"))
  expect seasonal_outlook([("2026-10-31", 39), ("2027-02-15", 40)]) == :reached(on("2026-11-30"))
  expect seasonal_outlook([("2026-12-01", 39), ("2027-01-31", 41)]) == :reached(on("2027-01-01"))
}

type Start = Int where 0 <= it <= 1500
type Hundredths = Int where 1 <= it <= 1500

test "both kinds of date are those found by growing the fish a day at a time" (
  season: Season,
  start: Start,
  gap: Gap,
  rise: Hundredths,
  way_to_go: Hundredths,
) {
  var track = Track.new(sighting(start, 20), 5)
  track.add(sighting(start + gap, 20 + Distance.units(rise)))
  (first, last) = (track.sightings[0].day, track.latest().day)
  found = outlook(track, true, 20 + Distance.units(way_to_go), season)
  period = growing_days_by_hand(season, first, last).units

  if way_to_go <= rise {
    var today = Int(first), passed = 0
    while rise * passed < way_to_go * if period > 0 { period } else { gap } {
      today += 1
      passed += if period > 0 { growing_days_by_hand(season, today - 1, today).units } else { 1 }
    }

    expect found == :reached(today)
  } else if track.monthly_growth(season) is some(rate) {
    var today = Int(last), passed = 0
    while today <= last + 730 and rate.units * passed < 3000 * (way_to_go - rise) {
      today += 1
      passed += growing_days_by_hand(season, today - 1, today).units
    }

    expect found
      == if rate == 0 {
        Outlook.not_growing
      } else if today > last + 730 {
        :too_slow
      } else {
        :due(today)
      }
  } else {
    expect found == :too_early and period < 1400
  }
}
