import ./ponds { Stock, day, net_rows, sighting, stock }
import ./samples { Distance }

const usual = Limits { max_shrink: 5, max_growth: 6 }

// Links samples that are 30 days apart. Each word is a sample, with commas between its means. A
// group's spread is 2, or 4 if its mean is marked with ~.
fn linked(months: Str) -> List<Text> {
  var pond = Pond { limits: usual }
  for month, word in months.words().list() {
    found = word.split(',').map(text => {
      mean = Distance.read(text.trim_prefix("~")) else panic("that's not a mean")
      Group { ..sighting(0, mean).group, spread: if text.starts_with("~") { 4 } else { 2 } }
    })

    pond.add_sample(day(30 * month).day_number(), found)
  }

  pond.tracks.map(track => track.sightings.map(seen => "{F64(seen.group.mean)}").join(" "))
}

test "groups are followed as they grow" {
  expect linked("10,20 13,22 16,24") == ["20 22 24", "10 13 16"]
}

test "a group isn't mistaken for the one whose old length it has reached" {
  expect linked("10,18 14,22 18,26") == ["18 22 26", "10 14 18"]
}

test "a harvested group isn't linked to a new stocking" {
  expect linked("25,40 10,27 12,29") == ["40", "25 27 29", "10 12"]
}

test "substantial shrinking starts a new track" {
  expect linked("20 19.2") == ["20 19.2"]
  expect linked("20 18") == ["20", "18"]
  expect linked("20 19.4 18.8") == ["20 19.4", "18.8"]
}

test "impossible growth starts a new track" { expect linked("10 18") == ["10", "18"] }

test "a group may go missing for two samples, but not three" {
  expect linked("10,30 12,32 34 36 18,38") == ["30 32 34 36 38", "10 12 18"]
  expect linked("10,30 32 34 36 18,38") == ["30 32 34 36 38", "10", "18"]
}

test "two groups that are fitted as one for a month keep their own histories" {
  expect linked("20,26 22,28 ~27 26,32") == ["26 28 32", "20 22 26", "27"]
}

test "a group that's split in two for a month keeps its history" {
  expect linked("~20 ~22 23,27 ~26") == ["20 22 26", "27", "23"]
}

test "a group that only widens is still followed" {
  expect linked("10,26 12,28 14,~30") == ["26 28 30", "10 12 14"]
}

test "a group isn't followed across a break of more than a year" {
  (days, count) = each((366, 1), (367, 2))
  var pond = Pond { limits: usual }
  pond.add_sample(day(0).day_number(), [sighting(0, 20).group])
  pond.add_sample(day(days).day_number(), [sighting(days, 35).group])
  expect pond.tracks.size == count
  expect pond.is_following(pond.tracks[0]) == (count == 1)
}

type Mean = Int where 10 <= it <= 40
type Gap = Int where 1 <= it <= 200

test "every group is in exactly one track" (months: List<(Gap, List<Mean>)>, limits: Limits) {
  var pond = Pond { limits }, days = 0, given = List<(Int, Distance)>()
  for (gap, means) in months {
    days += gap
    found = means.sorted().map(mean => sighting(days, Distance(mean)))
    given.append(found.map(seen => (seen.day, seen.group.mean)))
    pond.add_sample(day(days).day_number(), found.map(seen => seen.group))
  }

  kept =
    pond.tracks.flat_map(track => track.sightings.map(seen => (Int(seen.day), seen.group.mean)))
  expect kept.sorted() == given
}

test "three stockings are followed through a year of real-sized samples" {
  var right = 0
  for seed in 0..20 {
    var rows = "date,length\n"
    for month in 0..12 {
      grown = 1.8 * F64(month)
      var stocks: List<Stock> = [stock(90, 11.0 + grown, 1.2 + grown / 15.0)]
      if month < 9 { stocks.push(stock(70, 23.0 + grown, 2.2 + grown / 20.0)) }
      if month >= 6 { stocks.push(stock(80, grown - 1.0, 0.3 + grown / 12.0)) }
      rows.add(net_rows(day(30 * month), stocks, u64(100 * seed + month)))
    }

    pond = link(samples.read(rows).map(sample => groups.survey(sample, :tight, none)), usual)
    if pond.tracks.map(track => track.sightings.size) == [9, 12, 6] { right += 1 }
  }

  expect right >= 18
}
