// One size group, followed from sample to sample.
import time
import ./groups { Group }
import ./samples { Distance }
import ./seasons { GrowingDays, Season }

pub type Percent = Int where 0 <= it <= 100

// Growth rates are given for a month of this many growing days.
pub const days_per_month = 30

// Growth changes over time, so only this many growing days say how fast a group grows now.
const recent_days = 100

// Over fewer growing days than this, chance moves a mean further than growth does.
pub const min_growth_days = 14

// A group in the sample of one day.
pub data Sighting { day: time.DayNumber, group: Group }

pub fn Sighting.date(self) -> time.Date { time.Date.from_day_number(@day) }

// Fish don't shrink, but a mean can fall a little by chance, or when the largest fish are sold.
// `max_shrink` is how far it may fall.
pub type Track { pub readonly max_shrink: Percent, pub readonly sightings: List<Sighting> }
  claim @sightings.size >= 1
  claim every j in 0..@sightings.size {
    every i in 0..j { @sightings[i].day < @sightings[j].day }
  }
  // This compares every pair, so that small falls can't add up to a large one.
  claim every j in 0..@sightings.size {
    every i in 0..j {
      (@sightings[i].group.mean - @sightings[j].group.mean) * 100
        <= @sightings[i].group.mean * @max_shrink
    }
  }

pub fn Track.new(first: Sighting, max_shrink: Percent) -> Track {
  Track { max_shrink, sightings: [first] }
}

pub fn Track.latest(self) -> Sighting {
  claim any seen in @sightings { identical(seen, result) }
  claim every seen in @sightings { seen.day <= result.day }

  @sightings[@sightings.size - 1]
}

pub fn Track.may_add(self, next: Sighting) -> Bool {
  @sightings.all(earlier => {
    earlier.day < next.day and next.group.mean * 100 >= earlier.group.mean * (100 - @max_shrink)
  })
}

pub fn Track.add(edit self, next: Sighting) {
  require @may_add(next)
  claim identical(@sightings, old @sightings + [next]) and @max_shrink == old @max_shrink

  @sightings.push(next)
}

// How much the group has lately grown in a month at full pace, or none if it's too early to tell.
// This is the slope of a line through the recent sightings, against growing days, in which the
// surer ones count for more.
pub fn Track.monthly_growth(self, season: Season) -> Distance? {
  claim (result is none)
    == (season.total_pace(@sightings[0].day, @latest().day) < 100 * min_growth_days)

  // If the recent sightings are all too close together, this goes back to one that isn't.
  far_enough = try @sightings.find_last_where(seen => @age(seen, season) >= min_growth_days)
  proof seasons.totals_add_up(season, @sightings[0].day, @sightings[far_enough].day, @latest().day)
  first_recent = @sightings.partition_point(seen => @age(seen, season) > recent_days)
  recent = @sightings[min(first_recent, far_enough)..]
  total = recent.sum(seen => weight(seen.group))
  middle_day = recent.sum(seen => weight(seen.group) * F64(-@age(seen, season))) / total
  middle_length = recent.sum(seen => weight(seen.group) * F64(seen.group.mean)) / total

  var covariance = 0.0, variance = 0.0
  for seen in recent {
    days = F64(-@age(seen, season)) - middle_day
    covariance += weight(seen.group) * days * (F64(seen.group.mean) - middle_length)
    variance += weight(seen.group) * days * days
  }

  Distance.from_float(F64(days_per_month) * covariance / variance, :half_even)
    else panic("the sightings are some growing days apart")
}

// The growing days from a sighting to the latest one.
fn Track.age(self, seen: Sighting, season: Season) -> GrowingDays {
  season.growing_days(seen.day, @latest().day)
}

// A mean is surer the more fish it rests on, and the less of the group got away.
fn weight(group: Group) -> F64 {
  fish = max(group.caught, 1.0)
  fish * fish / (fish + group.escaped)
}
