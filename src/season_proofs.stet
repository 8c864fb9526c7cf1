// Why counting whole years and months at once gives the same total as counting a day at a time.
part of seasons

spec fn months_total(paces: [Pace; 12], year: Int, month: Int) -> Int {
  if not (1 < month <= 13) { return 0 }
  months_total(paces, year, month - 1) + time.month_length(year, month - 1) * paces[month - 2]
}

spec fn leap_years_before(year: Int) -> Int {
  (year + 3) / 4 - (year + 99) / 100 + (year + 399) / 400
}

spec fn running_total(paces: [Pace; 12], date: Date) -> Int {
  date.year * months_total(paces, 1, 13)
    + leap_years_before(date.year) * paces[1]
    + months_total(paces, date.year, date.month)
    + date.day * paces[date.month - 1]
}

spec fn is_day_after(next: Date, date: Date) -> Bool {
  if date.day < time.month_length(date.year, date.month) {
    next.year == date.year and next.month == date.month and next.day == date.day + 1
  } else if date.month < 12 {
    next.year == date.year and next.month == date.month + 1 and next.day == 1
  } else {
    next.year == date.year + 1 and next.month == 1 and next.day == 1
  }
}

proof fn dates_follow_on(date: Date, next: Date) {
  require time.epoch_day(next) == time.epoch_day(date) + 1
  claim is_day_after(next, date)

  time.epoch_day_is_monotonic(date, next)
}

proof fn a_year_adds_its_months(paces: [Pace; 12], year: Int) {
  require year >= 0
  claim months_total(paces, year, 13)
    == months_total(paces, 1, 13)
      + (leap_years_before(year + 1) - leap_years_before(year)) * paces[1]
}

proof fn a_day_adds_its_pace(paces: [Pace; 12], date: Date, next: Date) {
  require is_day_after(next, date)
  claim running_total(paces, next) == running_total(paces, date) + paces[next.month - 1]

  a_year_adds_its_months(paces, date.year)
}

proof fn totals_differ_by_paces(season: Season, from: DayNumber, to: DayNumber) {
  decreases to - from
  claim if from <= to and season is :monthly(paces) {
    season.total_pace(from, to)
      == running_total(paces, time.date_of_epoch_day(to))
        - running_total(paces, time.date_of_epoch_day(from))
  }

  if from < to and season is :monthly(paces) {
    totals_differ_by_paces(season, from, to - 1)
    dates_follow_on(time.date_of_epoch_day(to - 1), time.date_of_epoch_day(to))
    a_day_adds_its_pace(paces, time.date_of_epoch_day(to - 1), time.date_of_epoch_day(to))
  }
}

pub proof fn totals_add_up(season: Season, from: Int, middle: Int, to: Int) {
  require from <= middle <= to
  decreases to - middle
  claim season.total_pace(from, to)
    == season.total_pace(from, middle) + season.total_pace(middle, to)

  if middle < to { totals_add_up(season, from, middle, to - 1) }
}

proof fn totals_never_fall(season: Season, from: Int, earlier: Int, later: Int) {
  about season.total_pace(from, earlier), season.total_pace(from, later)
  claim if earlier <= later {
    season.total_pace(from, earlier) <= season.total_pace(from, later)
  }
}

// Rates, links and dates only ask a season for growing days, and these are those of no season.
pub proof fn twelve_100s_are_steady(paces: [Pace; 12], from: Int, to: Int) {
  require every pace in paces { pace == 100 }
  decreases max(to - from, 0)
  claim Season.monthly(paces).total_pace(from, to) == Season.steady.total_pace(from, to)

  if from < to { twelve_100s_are_steady(paces, from, to - 1) }
}
