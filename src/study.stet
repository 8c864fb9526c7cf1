// The whole analysis, from samples to findings.
import ./forecast { Outlook }
import ./groups { Penalty, Survey }
import ./linking { Limits, Tracking }
import ./mesh { Mesh }
import ./overlaps
import ./samples { Length, Sample }
import ./seasons { Season }
import ./tracks { Track }
import ./units { Unit }

// Without a `penalty`, each sample gets the default for its number of fish.
pub data Settings {
  unit: Unit,
  net: Mesh,
  penalty: Penalty?,
  limits: Limits,
  market: Length,
  season: Season,
}

pub data Study { settings: Settings, surveys: List<Survey>, tracking: Tracking }

// Every sample is there once, in order, and as it was measured.
pub spec fn Study.has_samples(self, netfuls: [Sample]) -> Bool {
  @surveys.size == netfuls.size and every i, sample in netfuls { @surveys[i].sample == sample }
}

// Every sample has as many groups as this penalty allowed it. Choice has the rule itself.
pub spec fn Study.uses_penalty(self, penalty: Penalty?) -> Bool {
  every survey in @surveys {
    survey.groups.size == survey.choice.accepted.size
      and survey.choice.penalty == (penalty else groups.default_penalty(survey.sample.fish_count()))
  }
}

pub fn analyze(netfuls: [Sample], settings: Settings) -> Study {
  proved require every i in 1..netfuls.size { netfuls[i - 1].date < netfuls[i].date }
  claim result.settings == settings
  claim every track in result.tracking.tracks { track.max_shrink == settings.limits.max_shrink }
  claim result.has_samples(netfuls)
  claim result.uses_penalty(settings.penalty)
  claim linking.has_each_group_once(result.tracking.tracks, result.surveys)
  claim every track in result.tracking.tracks {
    result.tracking.is_following(track) == linking.was_seen_lately(track, result.surveys)
  }

  surveys =
    netfuls.map(sample => groups.survey(sample, settings.net, settings.penalty, settings.unit))
  Study { settings, surveys, tracking: linking.link(surveys, settings.limits, settings.season) }
}

pub fn Study.outlook(self, track: Track) -> Outlook {
  // This carries the claims on `forecast.outlook` over to what the report and the picture ask for.
  claim result
    == forecast.outlook(track, @tracking.is_following(track), @settings.market, @settings.season)

  forecast.outlook(track, @tracking.is_following(track), @settings.market, @settings.season)
}

// Why a group's growth and date can't be relied on. Both cases hold other tracks' indexes.
pub type Doubt =
  | blend(List<Size>)    // It may be those groups seen as one.
  | overlap(List<Size>)  // It may be the same stocking as those.

pub spec fn Study.is_in_doubt(self, index: Size) -> Bool {
  @tracking.blends.has(index) or overlaps.overlaps_another(@tracking.tracks, index)
}

// Returns each track's doubt, if it has one. A blend takes the place of an overlap.
pub fn Study.doubts(self) -> List<Doubt?> {
  claim result.size == @tracking.tracks.size
  claim every index, doubt in result { (doubt is not none) == @is_in_doubt(index) }

  overlapping = overlaps.find(@tracking.tracks)
  List.filled_by(overlapping.size, index => {
    if @tracking.blends.get(index) is some(parts) {
      :blend(parts)
    } else if overlapping[index].is_empty() {
      none
    } else {
      :overlap(overlapping[index])
    }
  })
}
