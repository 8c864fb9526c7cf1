import ./bars
import ./fixtures {
  catfish_season, day, growing_days_by_hand, on, sighting, study_of, survey_of, usual_limits,
  usual_settings,
}
import ./groups { Group }
import ./linking { Limits }
import ./mesh { Mesh }
import ./samples { Distance }
import ./seasons { Season }
import ./sheets
import ./study { Settings }
import ./units { Unit }

fn picture_of(rows: Str, net: Mesh = :tight, bar_width: Length = 1) -> Text {
  settings = Settings { ..usual_settings, net }
  draw(study.analyze(sheets.read_samples("date,length,count\n{rows}"), settings), bar_width)
}

// The lines of the picture that have an element of this class.
fn lines_with(picture: Str, class: Str) -> List<Text> {
  picture.lines().filter(row => row.contains("class='{class}'")).map(row => "{row}")
}

fn between(text: Str, start: Str, end: Str) -> Text {
  (text.cut_text(start).1 else panic("there's no {start}")).cut_text(end).0
}

fn attribute(element: Str, name: Str) -> F64 {
  between(element, " {name}='", "'").to_float() else panic("{name} isn't a number")
}

// The picture's own "width" or "height".
fn page_size(picture: Str, name: Str) -> F64 {
  attribute(picture.lines()[0].replace("\"", "'"), name)
}

// This leaves out the legend's samples, which have no tips.
fn tipped(picture: Str, class: Str) -> List<Text> {
  lines_with(picture, class).filter(row => row.contains("<title>"))
}

type Tenths = Int where 50 <= it <= 450
type Count = Int where 1 <= it <= 200
type Month = Int where 0 <= it <= 2
data Row { month: Month, tenths: Tenths, count: Count }

fn csv_of(rows: [Row]) -> Text {
  rows.map(row => "{day(30 * row.month)},{F64(row.tenths) / 10.0},{row.count}\n").join("")
}

test "the drawn bars are the measured counts, on one scale" (
  first: Row,
  rest: List<Row>,
  net: Mesh,
) {
  rows = rest.first_items(8).map(row => row) + [first]
  var expected = List<(Text, Int)>()
  for month in 0..=2 {
    for middle in 5..=45 {
      inside = rows.filter(row => row.month == month and -5 <= row.tenths - 10 * middle < 5)
      if inside.is_empty() { continue }
      count = inside.sum(row => row.count)
      expected.push(("{middle - 1}.5 to under {middle}.5 cm: {count} measured", count))
    }
  }

  drawn = tipped(picture_of(csv_of(rows), net), "measured")
  expect drawn.map(bar => between(bar, "<title>", "<")) == expected.map(pair => pair.0)
  scale = drawn.sum(bar => attribute(bar, "width")) / F64(expected.sum(pair => pair.1))
  expect scale > 0.0
  for i, bar in drawn {
    expect (attribute(bar, "width") - scale * F64(expected[i].1)).abs() < 0.001
  }
}

// Fish are placed by bar, so that at any width they often share one, or lie on its edges.
type BarNumber = Int where 0 <= it <= 150
type Place = lowest | highest | inside(u32)
data Placed { month: Month, bar: BarNumber, place: Place, count: Count }
type Placements = List<Placed> where 1 <= it.size <= 9

// In hundredths. Fish that would be too short or too long get the nearest valid length.
fn Placed.length(self, width: Length) -> Int {
  lowest = @bar * width.units - width.units / 2
  above = match @place {
    :lowest => 0
    :highest => width.units - 1
    :inside(offset) => Int(offset) % width.units
  }

  (lowest + above).clamp(1, 10_000_000)
}

fn picture_of_placed(rows: [Placed], net: Mesh, width: Length) -> Text {
  lines = rows.map(
    row => "{day(30 * row.month)},{samples.Distance.units(row.length(width))},{row.count}\n"
  )
  picture_of(lines.join(""), net, width)
}

type Edge = Decimal(3)

fn thousandths(text: Str) -> Int { (Edge.read(text) else panic("{text} isn't an edge")).units }

// The lengths that a bar's tip says it covers, in thousandths.
fn edges(bar: Str) -> (Int, Int) {
  (thousandths(between(bar, "<title>", " ")), thousandths(between(bar, "under ", " ")))
}

fn middle_y(bar: Str) -> F64 { attribute(bar, "y") + attribute(bar, "height") / 2.0 }

// Finds a length as a reader would, by the numbers on the axis.
fn y_by_axis(picture: Str, length: F64) -> F64 {
  ticks = lines_with(picture, "end").map(tick => {
    (between(tick, "em'>", "<").to_float() else panic("a tick has a number"), attribute(tick, "y"))
  })

  ((low, low_y), (high, high_y)) = (ticks[0], ticks[ticks.size - 1])
  low_y + (high_y - low_y) * (length - low) / (high - low)
}

// Finds where a sample's bars start, by the date above them.
fn x_by_caption(picture: Str, month: Month) -> F64? {
  date = report.long_date(day(30 * month).day_number())
  words = try lines_with(picture, "strong").first_where(row => row.contains(">{date}<"))
  attribute(words, "x") - 4.0
}

test "bars of any width show the fish in their range, at that place on the axes" (
  rows: Placements,
  width: Length,
  net: Mesh,
) {
  picture = picture_of_placed(rows, net, width)
  drawn = tipped(picture, "measured")
  starts = [0, 1, 2].map(month => x_by_caption(picture, month))
  fish_count = rows.sum(row => row.count)
  key = lines_with(picture, "measured")[0]
  scale = attribute(key, "width")
    / (between(key, "em'>", " fish").to_float() else panic("the legend has a scale"))
  thickness = y_by_axis(picture, 0.0) - y_by_axis(picture, F64(width))
  numbers = lines_with(picture, "count")
  expect numbers.size == drawn.size or (numbers.is_empty() and thickness < 7.51)

  var seen = Set<(Int, Int)>(), total = 0
  for i, bar in drawn {
    month = starts.find(attribute(bar, "x")) else panic("a bar stands under its date")
    (low, high) = edges(bar)
    middle = high - 5 * width.units
    expect middle % (10 * width.units) == 0 and low == max(middle - 5 * width.units, 0)

    count = rows
      .filter(row => row.month == month and low <= 10 * row.length(width) < high)
      .sum(row => row.count)
    expect count > 0 and between(bar, ": ", "<") == "{count} measured"
    expect (attribute(bar, "width") - scale * F64(count)).abs() < 0.001
    expect (middle_y(bar) - y_by_axis(picture, F64(middle) / 1000.0)).abs() < 0.02
    expect (attribute(bar, "height") - 0.9 * thickness).abs() < 0.03
    if numbers.get(i) is some(number) {
      expect between(number, "em'>", "<") == "{count}"
      expect attribute(number, "x") == attribute(bar, "x") - 6.0
      expect (attribute(number, "y") - middle_y(bar)).abs() < 0.02
    }

    seen.add((month, middle))
    total += count
  }

  expect seen.size == drawn.size and total == fish_count
}

test "at any width, a mesh correction starts where the measured bar of its lengths ends" (
  placed: Placements,
  width: Length,
) {
  rows = placed.map(row => Placed { ..row, month: 0 })
  picture =
    picture_of_placed(rows, mesh.leaky(samples.Distance.units(rows[0].length(width)), none), width)
  measured = tipped(picture, "measured")
  start = x_by_caption(picture, 0) else panic("there's a sample")
  (zero_y, one_y) = (y_by_axis(picture, 0.0), y_by_axis(picture, 1.0))
  for bar in tipped(picture, "escaped") {
    beside = measured.filter(other => edges(other) == edges(bar))
    expect (attribute(bar, "x") - start - beside.sum(other => attribute(other, "width"))).abs()
      < 0.01

    middle = F64(edges(bar).1) / 1000.0 - F64(width) / 2.0
    expect (middle_y(bar) - zero_y - (one_y - zero_y) * middle).abs() < 0.02
  }
}

test "a bar is at its length, with its number beside it" {
  picture = picture_of("2026-04-01,20,7\n2026-04-01,40,3\n")
  at_market = tipped(picture, "measured")[1]
  middle = attribute(at_market, "y") + attribute(at_market, "height") / 2.0
  expect (middle - attribute(lines_with(picture, "market")[0], "y1")).abs() < 0.02
  number = lines_with(picture, "count")[1]
  expect number.contains(">3</text>") and (attribute(number, "y") - middle).abs() < 0.02
}

test "a histogram never runs into the next" {
  picture = picture_of("2026-04-01,20,900\n2026-04-02,20,5\n2026-05-02,22,5\n2026-06-02,24,5\n")
  drawn = tipped(picture, "measured")
  expect attribute(drawn[0], "x") + attribute(drawn[0], "width") < attribute(drawn[1], "x")
  expect picture.contains("The date axis is stretched")
}

test "the mesh correction is drawn beyond the measured bar, and only when there's a mesh" {
  rows = "2026-04-01,19,10\n2026-04-01,20,30\n2026-04-01,21,20\n"
  expect lines_with(picture_of(rows), "escaped").is_empty()

  picture = picture_of(rows, mesh.leaky(20, 4))
  measured = tipped(picture, "measured")[1]
  escaped = tipped(picture, "escaped").first_where(bar => bar.contains("19.5 to under"))
    else panic("about half of those fish escaped")
  end = attribute(measured, "x") + attribute(measured, "width")
  expect (attribute(escaped, "x") - end).abs() < 0.01
  expect 0.8 < attribute(escaped, "width") / attribute(measured, "width") < 1.2
}

test "each group has a curve in each sample, and one line through its means" {
  picture = picture_of("2026-04-01,10,50\n2026-04-01,30,50\n2026-05-01,12,50\n2026-05-01,33,50\n")
  expect lines_with(picture, "bell").size == 4

  dots = tipped(picture, "mean")
  expect dots.map(dot => between(dot, "<title>", " ±")) == [
    "A on 2026-04-01: 30.0",
    "A on 2026-05-01: 33.0",
    "B on 2026-04-01: 10.0",
    "B on 2026-05-01: 12.0",
  ]

  centers = dots.map(dot => "{attribute(dot, "cx")},{attribute(dot, "cy")}")
  expect picture.contains("class='growth' points='{centers[0]} {centers[1]}'")
  expect picture.contains("class='growth' points='{centers[2]} {centers[3]}'")
}

test "a forecast runs from the last mean to market length, on its date" {
  picture = picture_of("2026-04-01,34,50\n2026-05-01,37,50\n")
  [first, last] = tipped(picture, "mean") else panic("the group was seen twice")
  [forecast] = lines_with(picture, "forecast") else panic("there's one group")
  month = attribute(last, "cx") - attribute(first, "cx")
  expect attribute(forecast, "x1") == attribute(last, "cx")
  expect attribute(forecast, "y1") == attribute(last, "cy")
  expect attribute(forecast, "x2") == attribute(last, "cx") + month
  expect attribute(forecast, "y2") == attribute(lines_with(picture, "market")[0], "y1")
  expect picture.contains(">A: 31 May 2026<")
  expect picture.contains("should reach 40 cm about 31 May 2026")
}

test "a distant forecast stops at the edge, and keeps its date" {
  picture = picture_of("2026-04-01,10,50\n2026-05-01,12,50\n")
  forecast = lines_with(picture, "forecast")[0]
  expect attribute(forecast, "x2") == attribute(lines_with(picture, "market")[0], "x2")
  expect lines_with(picture, "due").is_empty() and picture.contains("A: 25 Jun 2027 →")
}

test "a group that isn't growing gets a reason and no forecast" {
  picture = picture_of("2026-04-01,30,50\n2026-05-01,30,50\n")
  expect lines_with(picture, "forecast").is_empty() and picture.contains("so has no market date")
}

test "any lengths and any mesh give a picture made of real numbers" (
  month: Month,
  tally: samples.Tally,
  other_month: Month,
  length: Length,
  net: Mesh,
) {
  rows = "{day(30 * month)},{tally.length},{tally.count.ceil_div(2)}\n{day(30 * other_month)},{length},1\n"
  width = bars.automatic_width(sheets.read_samples("date,length,count\n{rows}"), :cm, 40)
  picture = picture_of(rows, net, width)
  expect not picture.contains("NaN") and not picture.contains("inf")
}

// How many stockings lie around each of up to three lengths. In the next sample, each such cluster
// is one curve.
type ClusterSize = Int where 1 <= it <= 60
type Clusters = List<ClusterSize> where 1 <= it.size <= 3

fn study_of_clusters(sizes: [ClusterSize]) -> Study {
  var apart = List<Group>(), together = List<Group>()
  for i, size in sizes {
    middle = Distance(20 + 30 * i)
    for n in 0..size {
      apart.push(sighting(0, middle + Distance.units(5 * n)).group)
    }

    together.push(Group { ..sighting(30, middle + 3).group, spread: 4 })
  }

  study_of([survey_of(0, apart), survey_of(30, together)])
}

fn words(element: Str) -> Text { between(element, "em'>", "<").replace("&#39;", "'") }

test "a group's summary has the report's lines, each in a clear place" (sizes: Clusters) {
  findings = study_of_clusters(sizes)
  picture = draw(findings, 1)
  axis_y = attribute(lines_with(picture, "axis")[0], "y1")
  below = picture.lines()
    .filter(row => row.contains("<text"))
    .map(row => "<text{between(row, "<text", "</text>")}<")
    .filter(text => attribute(text, "y") > axis_y + 40.0)

  // In the report, a group's history comes before its verdict.
  var expected = List<Text>()
  for row in between(report.text(findings), "\nGroups\n", "\n\n").lines() {
    match row.cut_text(": ") {
      (name, some(history)) => expected.append([name.trim(), history])
      (_, none) => if row.contains("don't rely") {
        expected.push(row.trim())
      } else {
        expected.insert(expected.size - 1, row.trim())
      }
    }
  }

  expect expected.count(text => text.contains("seen as one")) == sizes.count(size => size >= 2)
  expect expected.count(text => text.contains("same stocking"))
    == sizes.filter(size => size >= 2).sum()
  expect below.map(text => words(text)) == expected + report.assumptions(findings.settings)

  // A warning has a line to itself, and there's room on it for capitals of 9 pixels.
  for i, text in below {
    if not words(text).contains("don't rely") { continue }
    y = attribute(text, "y")
    expect attribute(below[i - 1], "y") <= y - 16.0 and y + 18.0 <= attribute(below[i + 1], "y")
    length = words(text).bytes.sum(byte => if byte is 'A'..='Z' { 9.0 } else { 5.5 })
    expect attribute(text, "x") + length < page_size(picture, "width")
  }

  expect below.all(text => attribute(text, "y") + 8.0 < page_size(picture, "height"))
}

// Each visit has a sample's date, and its groups' means.
fn seasonal_study(visits: [(Str, List<Distance>)], season: Season = catfish_season) -> Study {
  surveys = visits.map(((date, means)) => {
    survey_of(on(date) - day(0).day_number(), means.map(mean => sighting(0, mean).group))
  })

  study_of(surveys, season)
}

fn pair(text: Str) -> (F64, F64) {
  [x, y] =
    text.split(',').filter_map(number => number.to_float()) else panic("{text} isn't a point")
  (x, y)
}

// The corners of each line of this class.
fn polylines(picture: Str, class: Str) -> List<List<(F64, F64)>> {
  start = "<polyline class='{class}' points='"
  picture.lines()
    .filter(row => row.contains(start))
    .map(row => between(row, start, "'").words().map(word => pair(word)))
}

fn y_on(corners: [(F64, F64)], x: F64) -> F64 {
  next = max(corners.find_where(corner => corner.0 >= x) else corners.size - 1, 1)
  ((from_x, from_y), (to_x, to_y)) = (corners[next - 1], corners[next])
  if to_x == from_x { to_y } else { from_y + (to_y - from_y) * (x - from_x) / (to_x - from_x) }
}

test "a forecast is level through the winter, and ends on its diamond" {
  findings = seasonal_study([("2026-08-30", [30]), ("2026-10-29", [34.25])])
  picture = draw(findings, 1)
  dates = Layout.new(findings, 1).dates
  [forecast] = polylines(picture, "forecast") else panic("there's one group")
  expect picture.contains(">A: 28 May 2027<") and picture.contains(".forecast \{ fill: none }")

  days = [
    "2026-10-29", "2026-10-31", "2026-11-30", "2027-02-28", "2027-03-31", "2027-04-30",
    "2027-05-28",
  ]
  expect forecast.map(corner => corner.0) == days.map(date => dates.x(on(date)).round_to(2))
  expect forecast[2].1 == forecast[3].1
  expect forecast.last() == pair(between(lines_with(picture, "due")[0], "d='M", " "))
}

test "a forecast that's cut off in the winter is level at the edge" {
  picture = draw(seasonal_study([("2026-07-01", [20]), ("2026-07-31", [22])]), 1)
  [[.., before, end]] = polylines(picture, "forecast") else panic("there's one group")
  expect end == (attribute(lines_with(picture, "market")[0], "x2"), before.1) and before.0 < end.0
  expect lines_with(picture, "due").is_empty() and picture.contains(" →<")
}

test "a diamond in spring sits on a line that waited through the winter" {
  picture = draw(seasonal_study([("2026-10-31", [39]), ("2027-04-30", [42])]), 1)
  (x, y) = pair(between(lines_with(picture, "reached")[0], "d='M", " "))
  expect (y_on(polylines(picture, "growth")[0], x) - y).abs() < 1.0
}

test "with no growing days between sightings, the line and its shading are straight" {
  visits: List<(Str, List<Distance>)> = [
    ("2026-12-01", [20, 30]),
    ("2026-12-05", [30]),
    ("2027-02-15", [21, 31]),
  ]
  (seasonal, steady) = (draw(seasonal_study(visits), 1), draw(seasonal_study(visits, :steady), 1))
  class = each("growth", "band")
  expect polylines(seasonal, class) == polylines(steady, class)
}

// Reads a drawn line at each day on the axis after `first`, up to `last`.
fn expect_to_keep_pace(
  corners: [(F64, F64)],
  findings: Study,
  first: (Int, Distance),
  last: (Int, Distance),
) {
  plan = Layout.new(findings, 1)
  season = findings.settings.season
  period = growing_days_by_hand(season, first.0, last.0)
  if period == 0 { return }

  var passed = 0.0
  for today in first.0 + 1..=last.0 {
    x = plan.dates.x(today)
    if x > plan.dates.right { return }
    passed += F64(growing_days_by_hand(season, today - 1, today))
    y = plan.lengths.y(F64(first.1) + F64(last.1 - first.1) * passed / F64(period))

    // Corners are rounded to hundredths of a pixel, across as well as up.
    around = [x - 0.006, x, x + 0.006].map(near => y_on(corners, near))
    expect around.any(drawn => drawn < y + 0.006) and around.any(drawn => drawn > y - 0.006)
  }
}

type DaysApart = Int where 1 <= it <= 150
type DayOfYear = Int where 0 <= it <= 364
type DailyHundredths = Int where 0 <= it <= 15

// The smaller group misses some samples, and the uneven gaps stretch the date axis.
data Visit { gap: DaysApart, growth: DailyHundredths, has_smaller: Bool }
type Visits = List<Visit> where 1 <= it.size <= 5

fn study_of_visits(start: DayOfYear, visits: Visits, season: Season) -> Study {
  var days = Int(start), grown: Distance = 0
  var surveys: List<groups.Survey> = [
    survey_of(days, [sighting(0, 10).group, sighting(0, 30).group]),
  ]
  for visit in visits {
    days += visit.gap
    grown += Distance.units(visit.gap * visit.growth)
    found = [sighting(0, 10 + grown).group, sighting(0, 30 + grown).group]
    surveys.push(survey_of(days, found[if visit.has_smaller { 0 } else { 1 }..]))
  }

  study_of(surveys, season)
}

test "lines, their shading and forecasts keep to the season's pace on every day" (
  start: DayOfYear,
  visits: Visits,
  paces: [seasons.Pace; 12],
) {
  findings = study_of_visits(start, visits, :monthly(paces))
  picture = draw(findings, 1)
  (growth, bands) = (polylines(picture, "growth"), polylines(picture, "band"))
  var forecasts = polylines(picture, "forecast").reversed()
  for index, track in findings.tracking.tracks {
    half = bands[index].size / 2
    (upper, lower) = (bands[index][..half], bands[index][half..].reversed())
    for i in 1..track.sightings.size {
      (a, b) = (track.sightings[i - 1], track.sightings[i])
      expect_to_keep_pace(growth[index], findings, (a.day, a.group.mean), (b.day, b.group.mean))
      expect_to_keep_pace(upper, findings, (a.day, a.group.mean + 2), (b.day, b.group.mean + 2))
      expect_to_keep_pace(lower, findings, (a.day, a.group.mean - 2), (b.day, b.group.mean - 2))
    }

    if findings.outlook(track) is :due(due) {
      forecast = forecasts.pop() else panic("each forecast is drawn")
      expect_to_keep_pace(
        forecast,
        findings,
        (track.latest().day, track.latest().group.mean),
        (due, 40),
      )
    }
  }

  expect forecasts.is_empty()
}

// The rectangles of this class, from the back of the picture to the front.
fn rectangles(picture: Str, class: Str) -> List<Text> {
  picture.split('<').filter(tag => tag.starts_with("rect class='{class}'")).map(tag => "{tag}")
}

type Stills = [Bool; 12]

test "a date is shaded exactly when its month is at 0, and the legend says why" (
  start: DayOfYear,
  visits: Visits,
  is_still: Stills,
) {
  var paces: [seasons.Pace; 12] = [1; 12]
  for month in 0..12 {
    if is_still[month] { paces[month] = 0 }
  }

  findings = study_of_visits(start, visits, :monthly(paces))
  picture = draw(findings, 1)
  plan = Layout.new(findings, 1)
  expect picture.count(">months with no growth<") == Int(is_still.has(true))

  // Only the paper is behind the shading.
  shaded = rectangles(between(picture, "class=\"paper\"", "<text"), "no-growth")
  expect rectangles(picture, "no-growth").size == shaded.size + Int(is_still.has(true))
  expect shaded.all(
    shade => attribute(shade, "y") == plan.lengths.top
      and attribute(shade, "height") == plan.lengths.bottom - plan.lengths.top
  )

  spans =
    shaded.map(shade => (attribute(shade, "x"), attribute(shade, "x") + attribute(shade, "width")))
  expect spans.all(((_, right)) => right < plan.dates.right + 0.01)
  var today = Int(start)
  while plan.dates.x(day(today).day_number()) < plan.dates.right {
    x = plan.dates.x(day(today).day_number())
    expect spans.count(((left, right)) => left - 0.01 < x < right + 0.01)
      == Int(is_still[day(today).month - 1])
    today += 1
  }
}

test "shading stops where the calendar does" {
  picture = draw(seasonal_study([("9999-11-01", [20]), ("9999-12-20", [21])]), 1)
  expect rectangles(picture, "no-growth").size == 2
}

test "without a season, the picture has nothing of one" {
  picture = picture_of("2026-11-01,34,50\n2027-01-01,37,50\n")
  expect picture.count("<style>") == 1 and not picture.contains("no-growth")
  expect not picture.contains("full pace") and polylines(picture, "forecast").is_empty()
}

// Helvetica's letters and digits average less than this part of their size, even in bold.
fn right_end(text: Str) -> F64 {
  size = if text.contains("class='quiet'") { 11.0 } else { 12.0 }
  attribute(text, "x") + 0.52 * size * F64(words(text).char_count())
}

test "a season's longer wording stays clear of its neighbors and of the edge" {
  (unit, scale) = each((Unit.cm, 1), (Unit.mm, 10), (Unit.mm, 1000))
  rows = "2026-09-01,{20 * scale}\n2026-11-30,{24 * scale}\n2027-01-15,{24 * scale}\n2027-01-15,{8 * scale}\n"
  settings = Settings {
    unit,
    net: each(Mesh.tight, mesh.leaky(Distance(5 * scale), none)),
    penalty: 0,
    limits: Limits { ..usual_limits, max_growth: Distance(6 * scale) },
    market: Distance(40 * scale),
    season: catfish_season,
  }

  picture =
    draw(study.analyze(sheets.read_samples("date,length\n{rows}"), settings), Distance(scale))
  expect picture.contains("a month at full pace<") and picture.contains("14 growing days apart")

  width = page_size(picture, "width")
  texts = picture.split_text("<text").list()[1..].map(rest => "<text{rest.cut('<').0}<")
  longer = texts.filter(
    text => text.contains("pace") or text.contains("growing") or text.contains("no growth")
  )
  for text in longer {
    expect right_end(text) < width
    for other in texts.filter(
      other => other != text and attribute(other, "y") == attribute(text, "y")
    ) {
      expect right_end(other) < attribute(text, "x") or right_end(text) < attribute(other, "x")
    }
  }

  swatch = rectangles(picture, "no-growth").last() else panic("the legend has one")
  expect texts.count(
    text => attribute(text, "y") == middle_y(swatch) and right_end(text) > attribute(swatch, "x")
  ) == 1
}

test "a pond's name is in the heading and the title, and changes nothing else" {
  findings = seasonal_study([("2026-07-01", [20]), ("2026-07-31", [22])])
  heading = ">Fish size groups over time"
  expect draw(findings, 1, "North <levee> & the old barn")
    == draw(findings, 1).replace("{heading}<", "{heading}: North &lt;levee&gt; &amp; the old barn<")
}

// The widths were measured in Chromium, with a font that has the same widths as Helvetica.
test "a long name widens the picture to fit, and moves nothing" {
  (letter, pixels) =
    each(("n", 13.5), ("m", 19.6), ("O", 17.2), ("W", 20.8), ("@", 21.5), ("Щ", 22.5), ("🐟", 27.5))
  count = each(1, 25, 30, 45, 1000)
  findings = seasonal_study([("2026-07-01", [20])])
  picture = draw(findings, 1, letter.repeat(count))
  expect page_size(picture, "width") > plot_left + 300.0 + pixels * F64(count)
  expect picture.replace(": {letter.repeat(count)}<", "<").lines()[1..]
    == draw(findings, 1).lines()[1..]
}
