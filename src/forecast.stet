// When a group's mean reaches market length.
import time { DayNumber }
import ./samples { Distance, Length }
import ./seasons { Season }
import ./tracks { Sighting, Track, days_per_month }

// A few months' growth says nothing about a day that's further off than this.
const horizon_days = 730

pub type Outlook =
  | already_there  // It was at market length when it was first seen.
  | reached(DayNumber)
  | due(DayNumber)
  | too_early  // It hasn't been watched for long enough to have a rate of growth.
  | not_growing
  | too_slow
  | lost

// The day on which the group met, or should meet, market length.
pub fn Outlook.day(self) -> DayNumber? {
  if self is :reached(day) | :due(day) { day } else { none }
}

// Whether a group that grows by `rate` every 30 days after `seen` is at market length on `day`.
spec fn is_there_by(day: Int, seen: Sighting, rate: Distance, market: Length) -> Bool {
  seen.group.mean * 30 + rate * (day - seen.day) >= market * 30
}

// A forecast looks 730 days ahead, but not past 31 December 9999.
spec fn last_forecast_day(seen: Sighting) -> Int { min(seen.day + 730, 2_932_896) }

// `is_followed` says whether the group has been seen lately.
pub fn outlook(track: Track, is_followed: Bool, market: Length, season: Season) -> Outlook {
  claim (result is :already_there | :reached(_))
    == track.sightings.any(seen => seen.group.mean >= market)
  claim if result is :reached(day) { track.sightings[0].day < day <= track.latest().day }
  claim if result is :due(day) {
    is_followed
      and day > track.latest().day
      and track.monthly_growth(season) is some(rate)
      and rate > 0
  }

  // It's too early to speak of a group's future exactly until it has been watched for two weeks.
  claim if result is :due(_) | :not_growing | :too_slow | :too_early {
    (result is :too_early) == (track.latest().day - track.sightings[0].day < 14)
  }

  // A group below market length gets a date, or else the true reason why it has none.
  claim if result is not :already_there | :reached(_) {
    match track.monthly_growth(season) {
      _ if not is_followed => result is :lost
      none => result is :too_early
      some(rate) if rate <= 0 => result is :not_growing
      some(rate) if is_there_by(last_forecast_day(track.latest()), track.latest(), rate, market) =>
        result is :due(_)
      some(_) => result is :too_slow
    }
  }

  // The date is the first day on which its line of growth is at market length.
  claim if result is :due(day) and track.monthly_growth(season) is some(rate) {
    every other: DayNumber {
      is_there_by(other, track.latest(), rate, market) == (other >= day)
    }
  }

  // No sighting before the day that it reached market length shows it there already, and the next
  // one does.
  claim if result is :reached(day) {
    track.sightings.find_where(seen => seen.day >= day)
      == track.sightings.find_where(seen => seen.group.mean >= market)
  }

  if track.sightings.find_where(seen => seen.group.mean >= market) is some(first) {
    if first == 0 { return :already_there }
    return :reached(crossing(track.sightings[first - 1], track.sightings[first], market))
  }

  if not is_followed { return :lost }
  growth = track.monthly_growth(season) else return :too_early
  if growth <= 0 { return :not_growing }

  days = days_to_cover(market - track.latest().group.mean, growth, days_per_month)
  if days > horizon_days { return :too_slow }
  :due(DayNumber.of(track.latest().day + days) else return :too_slow)
}

// The day that a straight line between two sightings reaches market length.
fn crossing(before: Sighting, after: Sighting, market: Length) -> DayNumber {
  proved require before.day < after.day and before.group.mean < market <= after.group.mean
  claim before.day < result <= after.day

  growth = after.group.mean - before.group.mean
  before.day + days_to_cover(market - before.group.mean, growth, after.day - before.day)
}

// How long it takes to grow by `distance`, at a rate of `growth` in every `period` days.
fn days_to_cover(distance: Distance, growth: Distance, period: Int) -> Int {
  proved require distance > 0 and growth > 0 and period > 0

  // It's enough days, and one fewer isn't.
  claim growth * result >= distance * period and growth * (result - 1) < distance * period
  claim result >= 1

  (distance.units * period).ceil_div(growth.units)
}
