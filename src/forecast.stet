// When a group's mean reaches market length.
import time { DayNumber }
import ./samples { Distance, Length }
import ./seasons { GrowingDays, Season }
import ./tracks { Sighting, Track, days_per_month }

// A few months' growth says nothing about a day that's further off than this.
const horizon_days = 730

// 31 December 9999.
const end_of_calendar: DayNumber = 2_932_896

pub type Outlook =
  | already_there  // It was at market length when it was first seen.
  | reached(DayNumber)
  | due(DayNumber)
  | too_early  // It hasn't been watched for long enough to have a rate of growth.
  | not_growing
  | too_slow
  | lost

// The day on which the group met, or should meet, market length.
pub fn Outlook.day(self) -> DayNumber? {
  if self is :reached(day) | :due(day) { day } else { none }
}

// Whether a group that grows by `rate` every 30 growing days after `seen` is at market length on
// `day`.
spec fn is_there_by(
  day: Int,
  seen: Sighting,
  rate: Distance,
  market: Length,
  season: Season,
) -> Bool {
  seen.group.mean * 3000 + rate * season.total_pace(seen.day, day) >= market * 3000
}

// A forecast looks 730 days ahead, but not past 31 December 9999.
spec fn last_forecast_day(seen: Sighting) -> Int { min(seen.day + 730, 2_932_896) }

// `is_followed` says whether the group has been seen lately.
pub fn outlook(track: Track, is_followed: Bool, market: Length, season: Season) -> Outlook {
  claim (result is :already_there | :reached(_))
    == track.sightings.any(seen => seen.group.mean >= market)
  claim if result is :reached(day) { track.sightings[0].day < day <= track.latest().day }
  claim if result is :due(day) {
    is_followed
      and day > track.latest().day
      and track.monthly_growth(season) is some(rate)
      and rate > 0
  }

  // It's too early to speak of a group's future exactly until it has been watched for 14 growing
  // days.
  claim if result is :due(_) | :not_growing | :too_slow | :too_early {
    (result is :too_early) == (season.total_pace(track.sightings[0].day, track.latest().day) < 1400)
  }

  // A group below market length gets a date, or else the true reason why it has none.
  claim if result is not :already_there | :reached(_) {
    match track.monthly_growth(season) {
      _ if not is_followed => result is :lost
      none => result is :too_early
      some(rate) if rate <= 0 => result is :not_growing
      some(rate)
        if is_there_by(last_forecast_day(track.latest()), track.latest(), rate, market, season) =>
          result is :due(_)
      some(_) => result is :too_slow
    }
  }

  // The date is the first day on which its line of growth is at market length.
  claim if result is :due(day) and track.monthly_growth(season) is some(rate) {
    every other: DayNumber {
      is_there_by(other, track.latest(), rate, market, season) == (other >= day)
    }
  }

  // A forecast is never in a month in which the fish don't grow.
  claim if result is :due(day) and season is :monthly(paces) {
    paces[time.Date.from_day_number(day).month - 1] > 0
  }

  // No sighting before the day that it reached market length shows it there already, and the next
  // one does.
  claim if result is :reached(day) {
    track.sightings.find_where(seen => seen.day >= day)
      == track.sightings.find_where(seen => seen.group.mean >= market)
  }

  if track.sightings.find_where(seen => seen.group.mean >= market) is some(first) {
    if first == 0 { return :already_there }
    return :reached(crossing(track.sightings[first - 1], track.sightings[first], market, season))
  }

  if not is_followed { return :lost }
  growth = track.monthly_growth(season) else return :too_early
  if growth <= 0 { return :not_growing }

  latest = track.latest()
  needed = days_to_cover(market - latest.group.mean, growth, GrowingDays(days_per_month))
  last_day = min(latest.day + horizon_days, end_of_calendar)
  :due(season.first_day_with(needed, latest.day, last_day) else return :too_slow)
}

// The day that the line between two sightings reaches market length. It goes by growing days, or by
// the calendar if there are none.
fn crossing(before: Sighting, after: Sighting, market: Length, season: Season) -> DayNumber {
  proved require before.day < after.day and before.group.mean < market <= after.group.mean
  claim before.day < result <= after.day

  pacing = if season.growing_days(before.day, after.day) > 0 { season } else { :steady }
  growth = after.group.mean - before.group.mean
  period = pacing.growing_days(before.day, after.day)
  pacing.first_day_with(
    days_to_cover(market - before.group.mean, growth, period),
    before.day,
    after.day,
  ) else panic("the later sighting is at market length")
}

// How long it takes to grow by `distance`, at a rate of `growth` in every `period`.
fn days_to_cover(distance: Distance, growth: Distance, period: GrowingDays) -> GrowingDays {
  proved require distance > 0 and growth > 0 and period > 0

  // It's enough, and a hundredth of a day less isn't.
  claim growth * result.units >= distance * period.units
  claim growth * (result.units - 1) < distance * period.units
  claim result > 0

  GrowingDays.units((distance.units * period.units).ceil_div(growth.units))
}
