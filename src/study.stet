// The whole analysis, from samples to findings.
import ./forecast { Outlook }
import ./groups { Penalty, Survey }
import ./linking { Limits, Tracking }
import ./mesh { Mesh }
import ./samples { Length, Sample }
import ./seasons { Season }
import ./tracks { Track }
import ./units { Unit }

// Without a `penalty`, each sample gets the default for its number of fish.
pub data Settings {
  unit: Unit,
  net: Mesh,
  penalty: Penalty?,
  limits: Limits,
  market: Length,
  season: Season,
}

pub data Study { settings: Settings, surveys: List<Survey>, tracking: Tracking }

// Every sample is there once, in order, and as it was measured.
pub spec fn Study.has_samples(self, netfuls: [Sample]) -> Bool {
  @surveys.size == netfuls.size and every i, sample in netfuls { @surveys[i].sample == sample }
}

// Every sample has as many groups as this penalty allowed it. Choice has the rule itself.
pub spec fn Study.uses_penalty(self, penalty: Penalty?) -> Bool {
  every survey in @surveys {
    survey.groups.size == survey.choice.accepted.size
      and survey.choice.penalty == (penalty else groups.default_penalty(survey.sample.fish_count()))
  }
}

pub fn analyze(netfuls: [Sample], settings: Settings) -> Study {
  proved require every i in 1..netfuls.size { netfuls[i - 1].date < netfuls[i].date }
  claim result.settings == settings
  claim every track in result.tracking.tracks { track.max_shrink == settings.limits.max_shrink }
  claim result.has_samples(netfuls)
  claim result.uses_penalty(settings.penalty)
  claim linking.has_each_group_once(result.tracking.tracks, result.surveys)
  claim every track in result.tracking.tracks {
    result.tracking.is_following(track) == linking.was_seen_lately(track, result.surveys)
  }

  surveys =
    netfuls.map(sample => groups.survey(sample, settings.net, settings.penalty, settings.unit))
  Study { settings, surveys, tracking: linking.link(surveys, settings.limits, settings.season) }
}

pub fn Study.outlook(self, track: Track) -> Outlook {
  // This carries the claims on `forecast.outlook` over to what the report and the picture ask for.
  claim result
    == forecast.outlook(track, @tracking.is_following(track), @settings.market, @settings.season)

  forecast.outlook(track, @tracking.is_following(track), @settings.market, @settings.season)
}
