import ./fixtures {
  Stock, catfish_season, day, net_rows, on, sighting, stock, study_of, survey_of, usual_limits,
}
import ./report
import ./samples { Distance }
import ./sheets

// Links samples that are 30 days apart. Each word is a sample, with commas between its means. A
// group's spread is 2, or 4 if its mean is marked with ~.
fn linked(months: Str) -> List<Text> {
  var tracking = Tracking { limits: usual_limits, season: :steady }
  for month, word in months.words().list() {
    tracking.add_sample(day(30 * month).day_number(), groups_in(word))
  }

  means_of(tracking)
}

// Each word is a date, a colon, and a sample as above.
fn seasonal_tracking(visits: Str) -> Tracking {
  var tracking = Tracking { limits: usual_limits, season: catfish_season }
  for word in visits.words() {
    (date, some(means)) = word.cut(':') else panic("a sample has a date")
    tracking.add_sample(on(date), groups_in(means))
  }

  tracking
}

fn groups_in(word: Str) -> List<Group> {
  word.split(',').map(text => {
    mean = Distance.read(text.trim_prefix("~")) else panic("that's not a mean")
    Group { ..sighting(0, mean).group, spread: if text.starts_with("~") { 4 } else { 2 } }
  })
}

fn means_of(tracking: Tracking) -> List<Text> {
  tracking.tracks.map(track => track.sightings.map(seen => "{F64(seen.group.mean)}").join(" "))
}

test "groups are followed as they grow" {
  expect linked("10,20 13,22 16,24") == ["20 22 24", "10 13 16"]
}

test "a group isn't mistaken for the one whose old length it has reached" {
  expect linked("10,18 14,22 18,26") == ["18 22 26", "10 14 18"]
}

test "a harvested group isn't linked to a new stocking" {
  expect linked("25,40 10,27 12,29") == ["40", "25 27 29", "10 12"]
}

test "substantial shrinking starts a new track" {
  expect linked("20 19.2") == ["20 19.2"]
  expect linked("20 18") == ["20", "18"]
  expect linked("20 19.4 18.8") == ["20 19.4", "18.8"]
}

test "impossible growth starts a new track" { expect linked("10 18") == ["10", "18"] }

test "a group may go missing for two samples, but not three" {
  expect linked("10,30 12,32 34 36 18,38") == ["30 32 34 36 38", "10 12 18"]
  expect linked("10,30 32 34 36 18,38") == ["30 32 34 36 38", "10", "18"]
}

test "two groups that are fitted as one for a month keep their own histories" {
  expect linked("20,26 22,28 ~27 26,32") == ["26 28 32", "20 22 26", "27"]
}

test "a group that's split in two for a month keeps its history" {
  expect linked("~20 ~22 23,27 ~26") == ["20 22 26", "27", "23"]
}

test "a group that only widens is still followed" {
  expect linked("10,26 12,28 14,~30") == ["26 28 30", "10 12 14"]
}

test "a group isn't followed across a break of more than a year" {
  (days, count) = each((366, 1), (367, 2))
  var tracking = Tracking { limits: usual_limits, season: each(Season.steady, catfish_season) }
  tracking.add_sample(day(0).day_number(), [sighting(0, 20).group])
  tracking.add_sample(day(days).day_number(), [sighting(days, 35).group])
  expect tracking.tracks.size == count
  expect tracking.is_following(tracking.tracks[0]) == (count == 1)
}

test "a small stocking isn't linked to a large one across the winter" {
  tracking = seasonal_tracking("2026-09-15:20,31 2026-10-15:22,33 2027-03-15:23,34")
  expect means_of(tracking) == ["31 33 34", "20 22 23"]
}

test "a group with no rate yet isn't expected to grow in the winter either" {
  expect means_of(seasonal_tracking("2026-11-30:20,26 2027-02-28:26")) == ["26 26", "20"]
}

test "a mild winter doesn't break a line" {
  expect means_of(seasonal_tracking("2026-12-01:20 2026-12-31:27")) == ["20 27"]
  expect means_of(seasonal_tracking("2026-12-01:20 2026-12-31:27.01")) == ["20", "27.01"]
}

test "a blend is looked for where the season puts its parts" {
  tracking = seasonal_tracking("2026-09-30:18,24 2026-11-30:20,26 2027-02-28:~23")
  expect tracking.blends.get(2) == [0, 1]
}

test "a group is expected to grow at its rate, up to the calendar's limit" {
  // It grew 4 cm in 15 growing days, which is 8 cm a month at full pace.
  tracking = seasonal_tracking("2026-10-01:20 2026-10-31:24")
  expect (tracking.leads(on("2026-11-30"))[0].expected.mean - 25.2).abs() < 1e-9

  // In May, that's more than the 6 cm that 30 days allow.
  in_spring = seasonal_tracking("2027-04-05:20 2027-04-30:24")
  expect in_spring.leads(on("2027-05-30"))[0].expected.mean == 30.0
}

type Mean = Int where 10 <= it <= 40
type Gap = Int where 1 <= it <= 200

test "every group is in exactly one track" (
  months: List<(Gap, List<Mean>)>,
  limits: Limits,
  season: Season,
) {
  var tracking = Tracking { limits, season }, days = 0, given = List<(Int, Distance)>()
  for (gap, means) in months {
    days += gap
    found = means.sorted().map(mean => sighting(days, Distance(mean)))
    given.append(found.map(seen => (seen.day, seen.group.mean)))
    tracking.add_sample(day(days).day_number(), found.map(seen => seen.group))
  }

  kept =
    tracking.tracks.flat_map(track => track.sightings.map(seen => (Int(seen.day), seen.group.mean)))
  expect kept.sorted() == given
}

type Spread = Int where 0 <= it <= 6
type Netfuls = List<(Gap, List<(Mean, Spread)>)> where it.size <= 12

fn surveys_of(netfuls: Netfuls) -> List<Survey> {
  var surveys = List<Survey>(), days = 0
  for (gap, shapes) in netfuls {
    days += gap
    surveys.push(survey_of(days, shapes.sorted().map(((mean, spread)) => {
      Group { ..sighting(days, Distance(mean)).group, spread: Distance(spread) }
    })))
  }

  surveys
}

test "`link` puts every group in exactly one track, within the limits" (
  netfuls: Netfuls,
  limits: Limits,
  season: Season,
) {
  surveys = surveys_of(netfuls)
  tracking = link(surveys, limits, season)
  given = surveys.flat_map(survey => {
    survey.groups.map(group => Sighting { day: survey.sample.date.day_number(), group })
  })

  kept = tracking.tracks.flat_map(track => track.sightings)
  expect kept.sorted_by(seen => (seen.day, seen.group.mean, seen.group.spread)) == given

  for track in tracking.tracks {
    for i in 1..track.sightings.size {
      (before, after) = (track.sightings[i - 1], track.sightings[i])
      days = after.day - before.day
      expect days <= 366
      expect surveys.count(survey => before.date() < survey.sample.date < after.date()) <= 2

      chance = F64(max(before.group.spread, after.group.spread)) / 2.0
      allowed = F64(limits.max_growth) * F64(days) / 30.0 + chance
      expect F64(after.group.mean - before.group.mean) <= allowed + 1e-9
    }
  }
}

// Groups are close together and often seen, so that many curves are blends.
type NearMean = Int where 20 <= it <= 32
type Curves = List<(NearMean, Spread)> where 1 <= it.size <= 4
type CrowdedMonths = List<Curves> where 2 <= it.size <= 10

// The groups that linking takes each of the survey's curves for, which is none for most curves.
fn taken_for(earlier: Tracking, survey: Survey) -> List<List<Size>> {
  leads = earlier.leads(survey.sample.date.day_number())
  found = survey.groups.map(group => Shape { mean: F64(group.mean), spread: F64(group.spread) })
  List.filled_by(found.size, row => {
    parts_of(row, found, leads.map(lead => lead.expected)).map(part => leads[part].track)
  })
}

fn names_in_words(indexes: [Size]) -> Text {
  var names = ""
  for i, index in indexes.sorted() {
    if i > 0 {
      names.add(if i == indexes.size - 1 { " and " } else { ", " })
    }

    names.add(report.group_name(index))
  }

  names
}

fn track_with(tracking: Tracking, survey: Survey, group: Group) -> Size {
  seen = Sighting { day: survey.sample.date.day_number(), group }
  tracking.tracks.find_where(track => track.sightings.has(seen)) else panic("it's in a track")
}

test "a group has a warning exactly when a curve of its was taken for a blend, or overlaps" (
  months: CrowdedMonths,
  season: Season,
) {
  // Each curve has its own number of fish, so that it can be found again in the tracks.
  surveys = List.filled_by(months.size, month => {
    curves = months[month].sorted()
    survey_of(30 * month, List.filled_by(curves.size, i => {
      (mean, spread) = curves[i]
      Group { ..sighting(0, Distance(mean), F64(100 + i)).group, spread: Distance(spread) }
    }))
  })

  findings = study_of(surveys, season)
  followed = findings.tracking.tracks
  var warnings = List<Text?>.filled(followed.size, none)
  for survey in surveys {
    for group in survey.groups {
      // Whole centimeters often touch without overlapping.
      others = survey.groups.filter(other => {
        other != group
          and group.mean - group.spread < other.mean + other.spread
          and other.mean - other.spread < group.mean + group.spread
      })

      if others.is_empty() { continue }
      names = names_in_words(others.map(other => track_with(findings.tracking, survey, other)))
      warnings[track_with(findings.tracking, survey, group)] =
        "may be the same stocking as {names}, so don't rely on its growth or date"
    }
  }

  // A blend's warning takes the place of any other.
  for month, survey in surveys {
    for row, parts in taken_for(link(surveys[..month], findings.tracking.limits, season), survey) {
      if parts.is_empty() { continue }
      blend = track_with(findings.tracking, survey, survey.groups[row])
      expect not parts.has(blend)
      warnings[blend] =
        "may be {names_in_words(parts)} seen as one, so don't rely on its growth or date"
    }
  }

  var listed = "\nGroups\n"
  for index, track in followed {
    listed.add("  {report.group_name(index)}: {report.history(track, findings.settings)}\n")
    listed.add("    {report.verdict(findings, track)}\n")
    if warnings[index] is some(warning) { listed.add("    {warning}\n") }
  }

  expect report.text(findings).contains("{listed}\nAn extra group")
}

// Tries every way to pair the rows, in order, with the columns from `first` on.
fn best_total(scores: [List<F64?>], first: Int) -> F64 {
  row = scores.first() else return 0.0
  var best = best_total(scores[1..], first)
  for column in first..row.size {
    if row[column] is some(score) {
      best = max(best, score + best_total(scores[1..], column + 1))
    }
  }

  best
}

// Eighths add up exactly, and often tie.
type Eighths = Int where 0 <= it <= 8
type ScoreRows = List<[Eighths?; 4]> where it.size <= 6

test "the pairing has the best total of any that doesn't cross" (rows: ScoreRows) {
  scores = rows.map(row => row.map(cell => cell.map(eighths => F64(eighths) / 8.0)))
  var total = 0.0, previous = -1
  for row, partner in align(scores, 4) {
    column = partner else continue
    expect column > previous
    previous = column
    total += scores[row][column] else panic("that link isn't allowed")
  }

  expect total == best_total(scores, 0)
}

test "three stockings are followed through a year of real-sized samples" {
  var right = 0
  for seed in 0..20 {
    var rows = "date,length\n"
    for month in 0..12 {
      grown = 1.8 * F64(month)
      var stocks: List<Stock> = [stock(90, 11.0 + grown, 1.2 + grown / 15.0)]
      if month < 9 { stocks.push(stock(70, 23.0 + grown, 2.2 + grown / 20.0)) }
      if month >= 6 { stocks.push(stock(80, grown - 1.0, 0.3 + grown / 12.0)) }
      rows.add(net_rows(day(30 * month), stocks, u64(100 * seed + month)))
    }

    tracking = link(
      sheets.read_samples(rows).map(sample => groups.survey(sample, :tight, none, :cm)),
      usual_limits,
      :steady,
    )
    if tracking.tracks.map(track => track.sightings.size) == [9, 12, 6] { right += 1 }
  }

  expect right >= 18
}
