// Finds the groups whose curves are so close in some sample that they may be one stocking.
import time { DayNumber }
import ./samples { Distance }
import ./tracks { Sighting, Track }

// In some sample, this track's mean and another's are closer than their spreads added together.
pub spec fn overlaps_another(lines: [Track], index: Int) -> Bool {
  0 <= index < lines.size and any seen in lines[index].sightings {
    any other, track in lines {
      other != index and any beside in track.sightings {
        beside.day == seen.day
          and seen.group.mean - beside.group.mean < seen.group.spread + beside.group.spread
          and beside.group.mean - seen.group.mean < seen.group.spread + beside.group.spread
      }
    }
  }
}

// A sighting, and the index of its track.
data Curve { track: Size, day: DayNumber, mean: Distance, spread: Distance }

fn Curve.new(track: Size, seen: Sighting) -> Curve {
  Curve { track, day: seen.day, mean: seen.group.mean, spread: seen.group.spread }
}

fn Curve.overlaps(self, other: Curve) -> Bool {
  @day == other.day
    and @track != other.track
    and (@mean - other.mean).abs() < @spread + other.spread
}

spec fn has_curve(lines: [Track], curve: Curve) -> Bool {
  curve.track < lines.size
    and any seen in lines[curve.track].sightings { Curve.new(curve.track, seen) == curve }
}

// For each track, returns the others that overlap its latest curve that any do, in order.
pub fn find(lines: [Track]) -> List<List<Size>> {
  claim result.size == lines.size
  claim every index, others in result { others.is_empty() != overlaps_another(lines, index) }

  curves = curves_of(lines)
  by_day = curves.group_by(curve => curve.day)
  var latest = List.filled(lines.size, List<Size>())
  for at, curve in curves {
    invariant latest.size == lines.size
    invariant every index, others in latest {
      others.is_empty() != any done in curves[..at] {
        done.track == index and any other in curves { done.overlaps(other) }
      }
    }

    same_day = by_day.get(curve.day) else panic("each curve is under its day")
    prove every other in curves {
      if other.day == curve.day { same_day.has(other) }
    }

    prove every other in same_day { curves.has(other) }
    others = same_day.filter(other => curve.overlaps(other))
    if not others.is_empty() { latest[curve.track] = others.map(other => other.track) }
  }

  prove every index in 0..lines.size {
    overlaps_another(lines, index) == any one in curves {
      one.track == index and any other in curves { one.overlaps(other) }
    }
  } by {
    curves_overlap_as_tracks_do(lines, curves, index)
  }

  latest
}

proof fn curves_overlap_as_tracks_do(lines: [Track], curves: [Curve], index: Int) {
  require 0 <= index < lines.size
  require every curve: Curve { curves.has(curve) == has_curve(lines, curve) }
  claim overlaps_another(lines, index) == any one in curves {
    one.track == index and any other in curves { one.overlaps(other) }
  }

  prove every other, track in lines {
    every seen in track.sightings { curves.has(Curve.new(other, seen)) }
  }
}

// These are in order of track, and then of day.
fn curves_of(lines: [Track]) -> List<Curve> {
  claim every curve: Curve { result.has(curve) == has_curve(lines, curve) }

  var curves = List<Curve>()
  for index, track in lines {
    curves.append(track.sightings.map(seen => Curve.new(index, seen)))
  }

  curves
}
