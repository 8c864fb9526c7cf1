// Decides which group in each sample continues which earlier one.
import time
import ./groups { Group, Survey }
import ./samples { Length }
import ./seasons { Season }
import ./tracks { Percent, Sighting, Track, days_per_month }

// `max_growth` is the most that a group can grow in 30 days, whatever the season.
pub data Limits { max_shrink: Percent, max_growth: Length }

// A group can hide behind another, or miss the net, for this many samples in a row.
const max_missed = 2

// After a longer break than this, there's no telling which group is which.
const max_unseen_days = 366

// A link is worth this much of its usual score for each sample that it skips.
const skip_discount = 0.6

// A blend has its parts' means within this many standard deviations, and is this much wider.
const blend_reach = 1.5
const blend_widening = 1.2

// The lines of growth through the samples so far, whose days are in `days`. The tracks are in order
// of first sighting, and those that began together are longest first, which is usually the order of
// stocking.
// If a track has a curve that was taken for other tracks fitted as one, `blends` has those others,
// in order, for the latest such curve. It refers to tracks by their indexes.
pub type Tracking {
  pub readonly limits: Limits,
  season: Season,
  pub readonly tracks: List<Track> = [],
  pub readonly blends: Map<Size, List<Size>> = Map(),
  days: List<time.DayNumber> = [],
}
  claim every track in @tracks { track.max_shrink == @limits.max_shrink }

// The tracks have each of the surveys' groups once, on its sample's day, and have nothing else.
pub spec fn has_each_group_once(lines: [Track], surveys: [Survey]) -> Bool {
  every seen: Sighting { times_tracked(lines, seen) == times_found(surveys, seen) }
}

spec fn times_tracked(lines: [Track], seen: Sighting) -> Int {
  lines.sum(track => track.sightings.count_of(seen))
}

spec fn times_found(surveys: [Survey], seen: Sighting) -> Int {
  surveys.sum(survey => times_found_on(time.epoch_day(survey.sample.date), survey.groups, seen))
}

spec fn times_found_on(day: Int, found: [Group], seen: Sighting) -> Int {
  if seen.day == day { found.count_of(seen.group) } else { 0 }
}

// The group is in one of the last three samples, at most 366 days before the last of them.
pub spec fn was_seen_lately(track: Track, surveys: [Survey]) -> Bool {
  every i, survey in surveys {
    days_later = time.epoch_day(survey.sample.date) - track.latest().day
    days_later <= if i >= surveys.size - 2 { 366 } else { 0 }
  }
}

pub fn link(surveys: [Survey], limits: Limits, season: Season) -> Tracking {
  proved require every i in 1..surveys.size { surveys[i - 1].sample.date < surveys[i].sample.date }
  claim result.limits == limits
  claim has_each_group_once(result.tracks, surveys)
  claim every track in result.tracks {
    result.is_following(track) == was_seen_lately(track, surveys)
  }

  var tracking = Tracking { limits, season }
  for at, survey in surveys {
    invariant tracking.days.size == at and (at > 0 or tracking.tracks.is_empty())
    invariant every i, day in tracking.days { day == time.epoch_day(surveys[i].sample.date) }

    tracking.add_sample(survey.sample.date.day_number(), survey.groups)
  }

  prove every i in 1..surveys.size { tracking.days[i - 1] < tracking.days[i] }

  tracking
}

// Whether a later sample could still continue this track.
pub fn Tracking.is_following(self, track: Track) -> Bool {
  claim if @days.is_sorted() {
    result == every i, day in @days {
      day - track.latest().day <= if i >= @days.size - max_missed { max_unseen_days } else { 0 }
    }
  }

  @is_following_on(track, @days.last() else panic("a track begins with a sample"))
}

fn Tracking.is_following_on(self, track: Track, day: time.DayNumber) -> Bool {
  @samples_missed(track) <= max_missed and day - track.latest().day <= max_unseen_days
}

pub fn Tracking.samples_missed(self, track: Track) -> Int {
  @days.size - @days.partition_point(day => day <= track.latest().day)
}

// The groups have to be shortest first.
fn Tracking.add_sample(edit self, day: time.DayNumber, found: [Group]) {
  claim @limits == old @limits
  claim every seen: Sighting {
    times_tracked(@tracks, seen)
      == times_tracked(old @tracks, seen) + times_found_on(day, found, seen)
  }

  sightings = found.map(group => Sighting { day, group })
  leads = @leads(day)
  expected = leads.map(lead => lead.expected)
  shapes = found.map(group => Shape { mean: F64(group.mean), spread: F64(group.spread) })
  merged = List.filled_by(shapes.size, row => parts_of(row, shapes, expected))
  split = List.filled_by(leads.size, column => parts_of(column, expected, shapes))
  partners = align(@link_scores(leads, sightings, merged, split), leads.size)
  for i, sighting in reverse sightings {
    invariant every seen: Sighting {
      times_tracked(@tracks, seen)
        == times_tracked(old @tracks, seen) + sightings[i..].count_of(seen)
    }

    index = if partners[i] is some(lead) {
      // allow(slow-guard): this check keeps any slip in the matching from shrinking a group.
      @tracks[leads[lead].track].add(sighting)
      leads[lead].track
    } else {
      @tracks.push(Track.new(sighting, @limits.max_shrink))
      @tracks.size - 1
    }

    if not merged[i].is_empty() {
      @blends[index] = merged[i].map(lead => leads[lead].track).sorted()
    }
  }

  @days.push(day)
}

// A track that's still being followed, and how it should look by now.
data Lead { track: Size, expected: Shape }

data Shape { mean: F64, spread: F64 }

// Returns the leads, shortest first.
fn Tracking.leads(self, day: time.DayNumber) -> List<Lead> {
  var followed = List<Size>()
  for index, track in @tracks {
    if @is_following_on(track, day) { followed.push(index) }
  }

  // A group that has no rate yet is expected to grow as its neighbors do.
  rates =
    followed.filter_map(index => @tracks[index].monthly_growth(@season)).map(rate => F64(rate))
  usual_rate = if rates.is_empty() {
    F64(@limits.max_growth) / 3.0
  } else {
    rates.sum() / F64(rates.size)
  }

  leads = followed.map(index => {
    track = @tracks[index]
    rate = track.monthly_growth(@season).map(growth => F64(growth)) else usual_rate
    months = F64(@season.growing_days(track.latest().day, day)) / F64(days_per_month)
    growth = (rate * months).clamp(0.0, @most_growth(track.latest(), day))
    last = track.latest().group
    Lead {
      track: index,
      expected: Shape { mean: F64(last.mean) + growth, spread: F64(last.spread) },
    }
  })

  leads.sorted_by(lead => lead.expected.mean)
}

// This goes by the calendar, so that a mild winter doesn't break a line.
fn Tracking.most_growth(self, earlier: Sighting, day: time.DayNumber) -> F64 {
  F64(@limits.max_growth) * (F64(day - earlier.day) / F64(days_per_month))
}

// Returns a row for each sighting, with a column for each lead. When two groups are fitted as one
// wide curve, that blend continues neither of them, and neither continues it. Such a link would
// show a leap in growth, and could pass a group's history on to its neighbor. `merged` has the
// leads that each sighting is a blend of, and `split` the sightings that each lead is a blend of.
fn Tracking.link_scores(
  self,
  leads: [Lead],
  sightings: [Sighting],
  merged: [List<Size>],
  split: [List<Size>],
) -> List<List<F64?>> {
  List.filled_by(sightings.size, row => List.filled_by(leads.size, column => {
    if merged[row].has(column) or split[column].has(row) { return none }
    @link_score(leads[column], sightings[row])
  }))
}

// If `wholes[index]` looks like a blend of two or more of `parts`, returns their positions.
fn parts_of(index: Size, wholes: [Shape], parts: [Shape]) -> List<Size> {
  whole = wholes[index]
  var inside = List<Size>()
  for i, part in parts {
    is_nearest = wholes.find_min_by(other => (other.mean - part.mean).abs()) == index
    is_covered = (whole.mean - part.mean).abs() <= blend_reach * whole.spread
    if is_nearest and is_covered and whole.spread > blend_widening * part.spread { inside.push(i) }
  }

  if inside.size >= 2 { inside } else { [] }
}

// Rates a link from 0 to 1, or returns none if it isn't allowed.
fn Tracking.link_score(self, lead: Lead, next: Sighting) -> F64? {
  track = @tracks[lead.track]
  if not track.may_add(next) { return none }

  // Chance moves a mean by some part of the group's spread, however little time has passed.
  last = track.latest()
  chance = F64(max(last.group.spread, next.group.spread)) / 2.0
  most_growth = @most_growth(last, next.day)
  if F64(next.group.mean - last.group.mean) > most_growth + chance { return none }

  surprise = (F64(next.group.mean) - lead.expected.mean) / chance.hypot(most_growth / 4.0)
  skip_discount.powi(@samples_missed(track)) / (1.0 + surprise * surprise)
}

// Pairs rows with columns for the highest total score, using each at most once. No two pairs cross,
// since one group is unlikely to overtake another between samples. Returns each row's column.
fn align(scores: [List<F64?>], columns: Size) -> List<Size?> {
  // best[r][c] is the highest total for the first r rows and the first c columns.
  var best = List.filled(scores.size + 1, List.filled(columns + 1, 0.0))
  for r in 0..scores.size {
    for c in 0..columns {
      unpaired = max(best[r][c + 1], best[r + 1][c])
      best[r + 1][c + 1] = if scores[r][c] is some(score) {
        max(unpaired, best[r][c] + score)
      } else {
        unpaired
      }
    }
  }

  var partners = List<Size?>.filled(scores.size, none), row = scores.size, column = columns
  while row > 0 and column > 0 {
    if best[row][column] == best[row - 1][column] {
      row -= 1
    } else if best[row][column] == best[row][column - 1] {
      column -= 1
    } else {
      row -= 1
      column -= 1
      partners[row] = column
    }
  }

  partners
}
