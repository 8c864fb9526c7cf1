import ./ponds { monthly_track, sighting }

test "a group may fall by the allowance, and no further" {
  track = monthly_track([20])
  expect track.may_add(sighting(30, 19))
  expect not track.may_add(sighting(30, 18.99))
}

test "small falls can't add up" {
  expect not monthly_track([20, 19.5, 19.1]).may_add(sighting(90, 18.8))
}

test "a sighting has to come later" {
  expect not monthly_track([20, 22]).may_add(sighting(each(0, 30), 24))
}

test "growth is measured over the last hundred days" {
  expect monthly_track([20]).monthly_growth() is none
  expect monthly_track([20, 22.5]).monthly_growth() == 2.5
  expect monthly_track([5, 12, 20, 21, 22, 23]).monthly_growth() == 1
  expect monthly_track([20, 19.5]).monthly_growth() == -0.5
}

test "after a long break, growth is measured across it" {
  var track = monthly_track([10, 14])
  track.add(sighting(330, 24))
  expect track.monthly_growth() == 1
}

test "a rate needs sightings that are two weeks apart" {
  days = each(13, 14)
  var track = monthly_track([20])
  track.add(sighting(days, 21.4))
  expect track.monthly_growth() == if days == 14 { Distance(3) } else { none }
}

test "a sighting of few fish barely moves the rate" {
  var track = monthly_track([20, 22, 24])
  track.add(sighting(90, 29, caught: 1.0))
  expect track.monthly_growth() is some(growth) and 2 < growth < 2.05
}

test "a sighting counts for a hundred days, and no longer" {
  (days, counts) = each((100, true), (101, false))
  var track = monthly_track([10, 20])
  track.add(sighting(days, 20))
  expect (track.monthly_growth() != 0) == counts
}

// The weighted slope, from every pair of sightings and with no averages.
fn slope_by_pairs(sightings: [Sighting]) -> F64 {
  var rise = 0.0, run = 0.0
  for a in sightings {
    for b in sightings {
      sureness = [a.group, b.group].map(
        group => group.caught * group.caught / (group.caught + group.escaped)
      )
      days = F64(b.day - a.day)
      rise += sureness[0] * sureness[1] * days * F64(b.group.mean - a.group.mean)
      run += sureness[0] * sureness[1] * days * days
    }
  }

  rise / run
}

type Gap = Int where 1 <= it <= 120
type Caught = Int where 1 <= it <= samples.max_fish
type EscapedPerFish = Int where 0 <= it <= 49
data Visit { gap: Gap, mean: samples.Length, caught: Caught, escaped: EscapedPerFish }

fn Visit.sighting(self, days: Int) -> Sighting {
  var seen = sighting(days, @mean, F64(@caught))
  seen.group.escaped = F64(@caught * @escaped)
  seen
}

test "the rate is the slope of the recent sightings" (first: Visit, later: List<Visit>) {
  var track = Track.new(first.sighting(0), 100), days = 0
  for visit in later.first_items(30) {
    days += visit.gap
    track.add(visit.sighting(days))
    today = track.latest().day
    older = track.sightings.map(seen => seen.day).filter(day => day <= today - 14).max() else {
      expect track.monthly_growth() is none
      continue
    }

    recent = track.sightings.filter(seen => seen.day >= min(today - 100, older))
    rate = track.monthly_growth() else panic("it has been watched for two weeks")
    expect (F64(rate) - 30.0 * slope_by_pairs(recent)).abs() < 0.0051
  }
}

type FewDays = Int where 1 <= it <= 5
type ManyDays = Int where 1 <= it <= 366
type Pause = short(FewDays) | long(ManyDays)

// These are in hundredths.
type DailyGrowth = Int where 0 <= it <= 20
type Chance = Int where -10 <= it <= 10

test "a millimeter of chance in the means barely moves the rate, whatever the dates" (
  daily: DailyGrowth,
  visits: List<(Pause, Chance)>,
) {
  var track = Track.new(sighting(0, 20), 5), days = 0
  for (pause, chance) in visits.first_items(30) {
    days += match pause {
      :short(gap) => Int(gap)
      :long(gap) => Int(gap)
    }

    track.add(sighting(days, 20 + Distance.units(daily * days + chance)))
    if track.monthly_growth() is some(rate) {
      expect (rate - Distance.units(30 * daily)).abs() < 0.7
    } else {
      expect days < 14
    }
  }
}
