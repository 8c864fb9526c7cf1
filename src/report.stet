// Puts the findings into words.
import ./groups { Choice, Group, Survey }
import ./samples { Distance }

pub fn text(surveys: [Survey]) -> Text {
  var lines = List<Text>()
  for survey in surveys {
    lines.push("{survey.sample.date}: {census(survey)}")
    for group in survey.groups { lines.push("  {describe(group)}") }
    lines.push("  {evidence(survey.choice)}")
  }

  lines.join("\n") + "\n"
}

fn census(survey: Survey) -> Text {
  "{survey.sample.fish_count()} fish in {survey.groups.size.with_noun("group", "groups")}"
}

fn describe(group: Group) -> Text {
  escaped = if group.escaped < 0.5 { "" } else { ", and {group.escaped.to_fixed(0)} more escaped" }
  "{tenths(group.mean)} ± {tenths(group.spread)}, about {group.caught.to_fixed(0)} fish{escaped}"
}

// Says why the sample has as many groups as it does.
fn evidence(choice: Choice) -> Text {
  gains = choice.gains().map(gain => "{gain}")
  accepted = if gains.is_empty() { "" } else { "extra groups gained {gains.join(", ")}; " }
  "penalty {choice.penalty}; {accepted}another would gain {choice.refused_gain()}"
}

fn tenths(distance: Distance) -> Text { F64(distance).to_fixed(1) }
