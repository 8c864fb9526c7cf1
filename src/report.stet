// Puts the findings into words.
import time
import zone
import ./groups { Choice, Group, Survey }
import ./samples { Distance }
import ./study { Settings, Study }
import ./tracks { Track }
import ./units { Unit }

// -o knows an earlier report by how it begins, up to its first sample's line. If that changes, so
// must `saving.begins_as_report`.
pub fn text(findings: Study, pond_name: Text? = none) -> Text {
  unit = findings.settings.unit
  var lines = List<Text>()
  if pond_name is some(name) { lines.push("Pond: {name}\n") }
  lines.push("Samples")
  for survey in findings.surveys {
    lines.push("  {survey.sample.date}: {census(survey)}")
    for group in survey.groups { lines.push("    {describe(group, unit)}") }
    lines.push("    {evidence(survey.choice)}")
  }

  lines.push("\nGroups")
  cautions = warnings(findings)
  for index, track in findings.tracking.tracks {
    lines.push("  {group_name(index)}: {history(track, findings.settings)}")
    lines.push("    {verdict(findings, track)}")
    if cautions[index] is some(warning) { lines.push("    {warning}") }
  }

  lines.push("")
  lines.append(assumptions(findings.settings))
  lines.join("\n") + "\n"
}

// A to Z, then AA, AB and so on.
pub fn group_name(index: Size) -> Text {
  letter = "{Char(u8('A' + index % 26))}"
  if index < 26 { letter } else { group_name(index / 26 - 1) + letter }
}

fn census(survey: Survey) -> Text {
  "{survey.sample.fish_count()} fish in {survey.groups.size.with_noun("group", "groups")}"
}

pub fn describe(group: Group, unit: Unit) -> Text {
  size = "{tenths(group.mean)} ± {tenths(group.spread)} {unit.symbol}"
  escaped = if group.escaped < 0.5 { "" } else { ", and {group.escaped.to_fixed(0)} more escaped" }
  "{size}, about {group.caught.to_fixed(0)} fish{escaped}"
}

// Says why the sample has as many groups as it does.
pub fn evidence(choice: Choice) -> Text {
  gains = choice.gains().map(gain => "{gain}")
  accepted = if gains.is_empty() { "" } else { "extra groups gained {gains.join(", ")}; " }
  "penalty {choice.penalty}; {accepted}another would gain {choice.refused_gain()}"
}

pub fn history(track: Track, settings: Settings) -> Text {
  unit = settings.unit
  first = track.sightings[0]
  start = "{tenths(first.group.mean)} {unit.symbol} on {first.date()}"
  if track.sightings.size == 1 { return start }
  end = "{tenths(track.latest().group.mean)} {unit.symbol} on {track.latest().date()}"
  growth = track.monthly_growth(settings.season) else return "{start} to {end}"
  pace = if settings.season is :steady { "" } else { " at full pace" }
  "{start} to {end}, lately {growth} {unit.symbol} a month{pace}"
}

// Says when a group reaches market length, or why that can't be said.
pub fn verdict(findings: Study, track: Track) -> Text {
  market = "{F64(findings.settings.market)} {findings.settings.unit.symbol}"
  match findings.outlook(track) {
    :already_there => "was already {market} when first seen"
    :reached(day) => "reached {market} about {long_date(day)}"
    :due(day) if findings.tracking.samples_missed(track) > 0 =>
      "not in the last sample; due at {market} about {long_date(day)}"
    :due(day) => "should reach {market} about {long_date(day)}"
    :too_early if findings.settings.season is :steady =>
      "needs sightings {tracks.min_growth_days} days apart for a forecast"
    :too_early => "needs sightings {tracks.min_growth_days} growing days apart for a forecast"
    :not_growing => "isn't growing, so has no market date"
    :too_slow => "won't reach {market} within two years at this rate"
    :lost => "hasn't been seen since {long_date(track.latest().day)}"
  }
}

// Returns the warning that goes under each group's verdict, if it has one.
pub fn warnings(findings: Study) -> List<Text?> {
  claim result.size == findings.tracking.tracks.size
  claim every index, warning in result { (warning is not none) == findings.is_in_doubt(index) }

  advice = "so don't rely on its growth or date"
  findings.doubts().map(doubt => match doubt {
    some(:blend(parts)) => "may be {name_list(parts)} seen as one, {advice}"
    some(:overlap(others)) => "may be the same stocking as {name_list(others)}, {advice}"
    none => none
  })
}

// "A", "A and B", "A, B and C" and so on.
fn name_list(indexes: [Size]) -> Text {
  names = indexes.map(index => group_name(index))
  last = names.size - 1
  if last == 0 { names[0] } else { "{names[..last].join(", ")} and {names[last]}" }
}

pub fn long_date(day: time.DayNumber) -> Text {
  zone.format("%-d %b %Y", time.Date.from_day_number(day).start_of_day())
}

// States the rules that the findings rest on, a sentence for each.
pub fn assumptions(settings: Settings) -> List<Text> {
  unit = settings.unit.symbol
  penalty: Text = if settings.penalty is some(stated) {
    "{stated}"
  } else {
    "3 × ln(fish measured, or 20 if fewer)"
  }

  var sentences: List<Text> = [
    "An extra group has to improve the fit (2 × log likelihood) by more than a penalty of {penalty}.",
    "A linked group never falls more than {settings.limits.max_shrink}% below its longest mean so far, and may grow up to {F64(settings.limits.max_growth)} {unit} a month.",
    "A market date is for the group's mean, and supposes that its recent growth goes on.",
  ]

  if settings.season is :monthly(paces) {
    numbers = paces.map(pace => "{pace}").join(", ")
    sentences.push("Growth from January to December is taken as {numbers}% of full pace.")
  }

  sentences.push(match settings.net {
    :tight => "No allowance is made for fish that slip through the mesh."
    :leaky(half, range) => "The mesh lets half of the {F64(half)} {unit} fish slip through, with a range of {F64(range)} {unit}."
  })

  sentences
}

fn tenths(distance: Distance) -> Text { F64(distance).to_fixed(1) }

expect [0, 25, 26, 701, 702].map(index => group_name(index)) == ["A", "Z", "AA", "ZZ", "AAA"]
