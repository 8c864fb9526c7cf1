// Turns days and lengths into pixels.
import time { Date, DayNumber }

// The room between two samples, in pixels: the usual amount, and the limits on it.
pub const usual_gap = 104.0
const min_gap = 80.0
const max_gap = 624.0

// Time runs at a steady rate, except between samples that are so close that their histograms would
// overlap, or so far apart that the picture would be mostly empty.
pub type DateAxis {
  marks: List<Mark>,
  pixels_per_day: F64,
  pub readonly is_steady: Bool,
  pub readonly right: F64,
}

data Mark { day: DayNumber, x: F64 }

// `days` has the samples' days in order, and the first is put at `left`. The axis goes on past the
// last sample, to `until` if there's room.
pub fn DateAxis.new(days: [DayNumber], until: Int, left: F64) -> DateAxis {
  require days.size > 0

  gaps = List.filled_by(days.size - 1, i => days[i + 1] - days[i])
  usual_days = if gaps.is_empty() { 30 } else { gaps.sorted()[gaps.size / 2] }
  pixels_per_day = usual_gap / F64(usual_days)

  var marks: List<Mark> = [Mark { day: days[0], x: left }], x = left, is_steady = true
  for i, gap in gaps {
    steady = F64(gap) * pixels_per_day
    if not (min_gap <= steady <= max_gap) { is_steady = false }
    x += steady.clamp(min_gap, max_gap)
    marks.push(Mark { day: days[i + 1], x })
  }

  future = F64(until - days[days.size - 1]) * pixels_per_day + usual_gap / 2.0
  DateAxis { marks, pixels_per_day, is_steady, right: x + future.clamp(usual_gap, max_gap) }
}

pub fn DateAxis.x(self, day: Int) -> F64 {
  next = @marks.partition_point(mark => mark.day <= day)
  from = @marks[max(next - 1, 0)]
  if next == 0 or next == @marks.size { return from.x + F64(day - from.day) * @pixels_per_day }
  to = @marks[next]
  from.x + (to.x - from.x) * F64(day - from.day) / F64(to.day - from.day)
}

// Whether there's a sample on this day, after which time may run at another rate.
pub fn DateAxis.has_mark(self, day: DayNumber) -> Bool {
  @marks.get(@marks.partition_point(mark => mark.day < day))?.day == day
}

// The first days of the months on the axis, leaving out any that would be too close to label.
pub fn DateAxis.month_starts(self, spacing: F64) -> List<Date> {
  var starts = List<Date>(), month = Date.from_day_number(@marks[0].day).with_day(1)
  var free_from = @marks[0].x
  while @x(month.day_number()) <= @right {
    x = @x(month.day_number())
    if x >= free_from {
      starts.push(month)
      free_from = x + spacing
    }

    month = month.plus_months(1) else break
  }

  starts
}

// Where each run of chosen months starts and ends on the axis, from its first date to its last.
pub fn DateAxis.spans(self, is_chosen: fn(DayNumber) -> Bool) -> List<(F64, F64)> {
  var spans = List<(F64, F64)>(), first = Date.from_day_number(@marks[0].day), is_in_run = false
  while @x(first.day_number()) < @right {
    last = first.year_month().last_day()
    is_wanted = is_chosen(first.day_number())
    if is_wanted {
      if not is_in_run { spans.push((@x(first.day_number()), 0.0)) }
      spans[spans.size - 1].1 = min(@x(last.day_number()), @right)
    }

    is_in_run = is_wanted
    first = last.plus_days(1) else break
  }

  spans
}

// Lengths run upward, between two round numbers.
pub type LengthAxis {
  pub readonly low: F64,
  pub readonly high: F64,
  step: F64,
  pub readonly top: F64,
  pub readonly bottom: F64,
}

pub fn LengthAxis.new(shortest: F64, longest: F64, top: F64, bottom: F64) -> LengthAxis {
  require shortest < longest

  step = round_number_above((longest - shortest) / 12.0)
  low = (shortest / step).floor() * step
  LengthAxis { low, high: (longest / step).ceil() * step, step, top, bottom }
}

pub fn LengthAxis.y(self, length: F64) -> F64 {
  @bottom - (@bottom - @top) * (length - @low) / (@high - @low)
}

pub fn LengthAxis.ticks(self) -> List<F64> {
  steps = ((@high - @low) / @step).round().to_int() else panic("there are about a dozen steps")
  List.filled_by(steps + 1, i => (@low + F64(i) * @step).round_to(4))
}

// The first of 1, 2, 5, 10, 20 and so on, or of their tenths and hundredths, that's at least
// `value`.
pub fn round_number_above(value: F64) -> F64 {
  decade = F64(10).pow(value.log10().floor())
  for factor in [1.0, 2.0, 5.0] {
    if factor * decade >= value { return factor * decade }
  }

  10.0 * decade
}
