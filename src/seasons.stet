// How fast the fish grow in each month, and the growing days that this puts between two dates.
part season_proofs

import time { Date, DayNumber }

// A month's growth, as a percentage of full pace.
pub type Pace = Int where 0 <= it <= 100

// The paces run from January to December. If the farmer gives none, growth is steady all year.
pub type Season = steady | monthly([Pace; 12])

// A day counts as its month's percentage of a growing day, so two places hold any total exactly.
pub type GrowingDays = Decimal(2)

// The ways that a season can be mistyped. January is month 0.
pub type Mistake = not_twelve(Size) | bad_pace(Size) | no_full_pace

pub fn Mistake.message(self) -> Text {
  match self {
    :not_twelve(count) =>
      "needs 12 numbers separated by commas, for January to December, but has {count}"
    :bad_pace(month) => "needs a whole number from 0 to 100 for {time.month_names[month]}"
    :no_full_pace =>
      "needs at least one month at 100, since its numbers are percentages of full pace"
  }
}

pub fn read(text: Str) -> Season {
  numbers = text.split(',').list()
  if numbers.size != 12 {
    fail Mistake.not_twelve(if text.is_blank() { 0 } else { numbers.size })
  }

  var paces: [Pace; 12] = [0; 12]
  for month, number in numbers {
    paces[month] = read_pace(number) else fail Mistake.bad_pace(month)
  }

  if not paces.has(100) { fail Mistake.no_full_pace }
  :monthly(paces)
}

fn read_pace(text: Str) -> Pace? { Pace.of(try text.trim_chars(" ").parse_digits(10)) }

pub fn Season.pace_on(self, day: DayNumber) -> Pace {
  match self {
    :steady => 100
    :monthly(paces) => paces[Date.from_day_number(day).month - 1]
  }
}

pub fn Season.has_standstill(self) -> Bool { self is :monthly(paces) and paces.has(0) }

// What the farmer said of the month that this day is in.
pub spec fn Season.stated_pace(self, day: Int) -> Int {
  if self is :monthly(paces) { paces[time.date_of_epoch_day(day).month - 1] } else { 100 }
}

// The paces of the days after `from`, up to and including `to`, added up one at a time. That's
// hundredths of a growing day.
pub spec fn Season.total_pace(self, from: Int, to: Int) -> Int {
  decreases max(to - from, 0)
  claim result >= 0
  claim if self is :steady { result == 100 * max(to - from, 0) }

  if to <= from { 0 } else { @total_pace(from, to - 1) + @stated_pace(to) }
}

pub fn Season.growing_days(self, from: DayNumber, to: DayNumber) -> GrowingDays {
  claim if from <= to { result.units == @total_pace(from, to) }

  proof totals_differ_by_paces(self, from, to)

  GrowingDays.units(match self {
    :steady => 100 * (to - from)
    :monthly(paces) => total_through(paces, Date.from_day_number(to))
      - total_through(paces, Date.from_day_number(from))
  })
}

// The first day, up to `last`, by which `needed` growing days have passed since `from`.
pub fn Season.first_day_with(
  self,
  needed: GrowingDays,
  from: DayNumber,
  last: DayNumber,
) -> DayNumber? {
  proved require needed > 0
  claim (result is none) == (@total_pace(from, last) < needed.units)
  claim if result is some(first) {
    from < first <= last
      and @stated_pace(first) > 0
      and every day: DayNumber { (@total_pace(from, day) >= needed.units) == (day >= first) }
  }

  for day in from + 1..last + 1 {
    if @growing_days(from, day) >= needed { return day }
  }

  none
}

// The paces of all the days from the start of the year 0 through `date`, added up.
fn total_through(paces: [Pace; 12], date: Date) -> Int {
  claim result == running_total(paces, date)

  leap_days = (date.year + 3) / 4 - (date.year + 99) / 100 + (date.year + 399) / 400
  date.year * total_before(paces, common_year, 13)
    + leap_days * paces[1]
    + total_before(paces, date.year, date.month)
    + date.day * paces[date.month - 1]
}

// Any year that isn't a leap year.
const common_year = 1

// The paces of a year's days before the start of `month`, added up.
fn total_before(paces: [Pace; 12], year: Int, month: Int) -> Int {
  proved require 1 <= month <= 13
  claim result == months_total(paces, year, month)

  var total = 0
  for earlier in 1..month {
    total += time.days_in_month(year, earlier) * paces[earlier - 1]
  }

  total
}
