import ./fixtures { catfish_season, growing_days_by_hand, on }

test "growing days start after the first date, and include the second" {
  expect catfish_season.growing_days(on("2026-10-31"), on("2026-11-01")) == 0.15
  expect catfish_season.growing_days(on("2026-11-30"), on("2027-02-28")) == 0
  expect catfish_season.growing_days(on("2026-10-31"), on("2027-04-30")) == 28.7
  expect catfish_season.growing_days(on("2026-06-01"), on("2026-06-01")) == 0
}

test "a leap day counts as a day of February" {
  season = Season.monthly([0, 100, 0, 0, 0, 0, 0, 0, 0, 0, 0, 0])
  (year, days) = each((1900, 28), (2000, 29), (2027, 28), (2028, 29))
  expect season.growing_days(on("{year}-01-01"), on("{year + 1}-01-01")) == GrowingDays(days)
}

test "the whole calendar is counted" {
  (first, last) = (on("0000-01-01"), on("9999-12-31"))
  expect Season.monthly([100; 12]).growing_days(first, last) == GrowingDays(last - first)
}

type Span = Int where 0 <= it <= 1500

test "growing days are the days' percentages, added up" (
  season: Season,
  from: DayNumber,
  span: Span,
) {
  to = min(from + span, on("9999-12-31"))
  expect season.growing_days(from, to) == growing_days_by_hand(season, from, to)
}

type Padding = Int where 0 <= it <= 2

test "any twelve percentages with a 100 are read, with or without spaces" (
  typed: [(Padding, Pace, Padding); 12],
) {
  text =
    typed.map(((before, pace, after)) => "{" ".repeat(before)}{pace}{" ".repeat(after)}").join(",")
  if typed.any(number => number.1 == 100) {
    expect read(text) is :monthly(paces)
      and paces.map(pace => pace) == typed.map(number => number.1)
  } else {
    expect read(text) fails :no_full_pace
  }
}

test "only plain digits are a percentage" {
  march = each(
    "",
    " ",
    "x",
    "+5",
    "-0",
    "5.0",
    "5%",
    "1 0",
    "1e1",
    "1_0",
    "\t5",
    "101",
    "18446744073709551616",
  )
  expect read("0,0,{march},60,100,100,100,100,90,50,15,0") fails :bad_pace(2)
}
