import ./fixtures { catfish_season, dated_track, growing_days_by_hand, monthly_track, sighting }

test "a group may fall by the allowance, and no further" {
  track = monthly_track([20])
  expect track.may_add(sighting(30, 19))
  expect not track.may_add(sighting(30, 18.99))
}

test "small falls can't add up" {
  expect not monthly_track([20, 19.5, 19.1]).may_add(sighting(90, 18.8))
}

test "a sighting has to come later" {
  expect not monthly_track([20, 22]).may_add(sighting(each(0, 30), 24))
}

test "growth is measured over the last hundred days" {
  expect monthly_track([20]).monthly_growth(:steady) is none
  expect monthly_track([20, 22.5]).monthly_growth(:steady) == 2.5
  expect monthly_track([5, 12, 20, 21, 22, 23]).monthly_growth(:steady) == 1
  expect monthly_track([20, 19.5]).monthly_growth(:steady) == -0.5
}

test "after a long break, growth is measured across it" {
  var track = monthly_track([10, 14])
  track.add(sighting(330, 24))
  expect track.monthly_growth(:steady) == 1
}

test "a rate needs sightings that are two weeks apart" {
  days = each(13, 14)
  var track = monthly_track([20])
  track.add(sighting(days, 21.4))
  expect track.monthly_growth(:steady) == if days == 14 { Distance(3) } else { none }
}

test "a sighting of few fish barely moves the rate" {
  var track = monthly_track([20, 22, 24])
  track.add(sighting(90, 29, caught: 1.0))
  expect track.monthly_growth(:steady) is some(growth) and 2 < growth < 2.05
}

test "a sighting counts for a hundred days, and no longer" {
  (days, counts) = each((100, true), (101, false))
  var track = monthly_track([10, 20])
  track.add(sighting(days, 20))
  expect (track.monthly_growth(:steady) != 0) == counts
}

test "growth is measured against growing days, however long the winter was" {
  track = dated_track([("2026-09-30", 20), ("2026-11-30", 22), ("2027-02-28", 22)])
  expect track.monthly_growth(catfish_season) == 3
}

test "a rate needs 14 growing days, without rounding" {
  pace = each(49, 50)
  var paces: [seasons.Pace; 12] = [100; 12]
  paces[1] = pace
  track = dated_track([("2027-01-31", 20), ("2027-02-28", 21.4)])
  expect track.monthly_growth(:monthly(paces)) == if pace == 50 { Distance(3) } else { none }
}

test "a sighting counts for a hundred growing days, and no longer" {
  // From 18 September to 14 June is 10.8 + 15.5 + 4.5 + 6.2 + 18 + 31 + 14 growing days.
  (first, counts) = each(("2026-09-18", true), ("2026-09-17", false))
  track = dated_track([(first, 10), ("2026-10-31", 20), ("2027-06-14", 20)])
  expect (track.monthly_growth(catfish_season) != 0) == counts
}

// The weighted slope, from every pair of sightings and with no averages.
fn slope_by_pairs(sightings: [Sighting], season: Season) -> F64 {
  times = sightings.map(seen => growing_days_by_hand(season, sightings[0].day, seen.day))
  var rise = 0.0, run = 0.0
  for i, a in sightings {
    for j, b in sightings {
      sureness = [a.group, b.group].map(
        group => group.caught * group.caught / (group.caught + group.escaped)
      )
      days = F64(times[j] - times[i])
      rise += sureness[0] * sureness[1] * days * F64(b.group.mean - a.group.mean)
      run += sureness[0] * sureness[1] * days * days
    }
  }

  rise / run
}

type Gap = Int where 1 <= it <= 120
type Caught = Int where 1 <= it <= samples.max_fish
type EscapedPerFish = Int where 0 <= it <= 49
data Visit { gap: Gap, mean: samples.Length, caught: Caught, escaped: EscapedPerFish }

fn Visit.sighting(self, days: Int) -> Sighting {
  var seen = sighting(days, @mean, F64(@caught))
  seen.group.escaped = F64(@caught * @escaped)
  seen
}

test "the rate is the slope of the recent sightings" (
  first: Visit,
  later: List<Visit>,
  season: Season,
) {
  var track = Track.new(first.sighting(0), 100), days = 0
  for visit in later.first_items(30) {
    days += visit.gap
    track.add(visit.sighting(days))
    ages = track.sightings.map(seen => growing_days_by_hand(season, seen.day, track.latest().day))
    older = ages.find_last_where(age => age >= 14) else {
      expect track.monthly_growth(season) is none
      continue
    }

    var recent = List<Sighting>()
    for i, seen in track.sightings {
      if i >= older or ages[i] <= 100 { recent.push(seen) }
    }

    rate = track.monthly_growth(season) else panic("it has been watched for 14 growing days")
    expect (F64(rate) - 30.0 * slope_by_pairs(recent, season)).abs() < 0.0051
  }
}

type FewDays = Int where 1 <= it <= 5
type ManyDays = Int where 1 <= it <= 366
type Pause = short(FewDays) | long(ManyDays)

// These are in hundredths.
type DailyGrowth = Int where 0 <= it <= 20
type Chance = Int where -10 <= it <= 10

test "a millimeter of chance in the means barely moves the rate, whatever the dates" (
  daily: DailyGrowth,
  visits: List<(Pause, Chance)>,
) {
  var track = Track.new(sighting(0, 20), 5), days = 0
  for (pause, chance) in visits.first_items(30) {
    days += match pause {
      :short(gap) => Int(gap)
      :long(gap) => Int(gap)
    }

    track.add(sighting(days, 20 + Distance.units(daily * days + chance)))
    if track.monthly_growth(:steady) is some(rate) {
      expect (rate - Distance.units(30 * daily)).abs() < 0.7
    } else {
      expect days < 14
    }
  }
}
