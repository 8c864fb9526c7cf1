// Finds the groups whose curves are so close in some sample that they may be one stocking.
import time { DayNumber }
import ./samples { Distance }
import ./tracks { Sighting, Track }

// In some sample, this track's mean and another's are closer than their spreads added together.
pub spec fn overlaps_another(lines: [Track], index: Int) -> Bool {
  0 <= index < lines.size and any seen in lines[index].sightings {
    any other, track in lines {
      other != index and any beside in track.sightings {
        beside.day == seen.day
          and seen.group.mean - beside.group.mean < seen.group.spread + beside.group.spread
          and beside.group.mean - seen.group.mean < seen.group.spread + beside.group.spread
      }
    }
  }
}

// The lengths within one spread of a sighting's mean, and the index of its track.
data Span { track: Size, day: DayNumber, mean: Distance, spread: Distance }

fn Span.new(track: Size, seen: Sighting) -> Span {
  Span { track, day: seen.day, mean: seen.group.mean, spread: seen.group.spread }
}

fn Span.overlaps(self, other: Span) -> Bool {
  @day == other.day
    and @track != other.track
    and (@mean - other.mean).abs() < @spread + other.spread
}

spec fn has_span(lines: [Track], span: Span) -> Bool {
  span.track < lines.size
    and any seen in lines[span.track].sightings { Span.new(span.track, seen) == span }
}

// For each track, returns the others that overlap its latest curve that any do, in order.
pub fn find(lines: [Track]) -> List<List<Size>> {
  claim result.size == lines.size
  claim every index, others in result { others.is_empty() != overlaps_another(lines, index) }

  spans = spans_of(lines)
  by_day = spans.group_by(span => span.day)
  var latest = List.filled(lines.size, List<Size>())
  for at, span in spans {
    invariant latest.size == lines.size
    invariant every index, others in latest {
      others.is_empty() != any done in spans[..at] {
        done.track == index and any other in spans { done.overlaps(other) }
      }
    }

    same_day = by_day.get(span.day) else panic("each span is under its day")
    prove every other in spans {
      if other.day == span.day { same_day.has(other) }
    }

    prove every other in same_day { spans.has(other) }
    others = same_day.filter(other => span.overlaps(other))
    if not others.is_empty() { latest[span.track] = others.map(other => other.track) }
  }

  prove every index in 0..lines.size {
    overlaps_another(lines, index) == any one in spans {
      one.track == index and any other in spans { one.overlaps(other) }
    }
  } by {
    spans_overlap_as_tracks_do(lines, spans, index)
  }

  latest
}

proof fn spans_overlap_as_tracks_do(lines: [Track], spans: [Span], index: Int) {
  require 0 <= index < lines.size
  require every span: Span { spans.has(span) == has_span(lines, span) }
  claim overlaps_another(lines, index) == any one in spans {
    one.track == index and any other in spans { one.overlaps(other) }
  }

  prove every other, track in lines {
    every seen in track.sightings { spans.has(Span.new(other, seen)) }
  }
}

// These are in order of track, and then of day.
fn spans_of(lines: [Track]) -> List<Span> {
  claim every span: Span { result.has(span) == has_span(lines, span) }

  var spans = List<Span>()
  for index, track in lines {
    spans.append(track.sightings.map(seen => Span.new(index, seen)))
  }

  spans
}
