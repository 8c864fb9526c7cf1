// Counts a sample's fish into the bars of a histogram. The fit never looks at these.
import ./samples { Length, Sample, Tally }
import ./units { Unit }

// The automatic width gives at most this many bars from zero to the top of the picture, which is
// the longest fish or the market length.
const max_bars = 70

// Bar n is centered on n widths. It includes its lower edge, and not its upper one.
spec fn is_in_bar(length: Length, bar: Int, width: Length) -> Bool {
  (2 * bar - 1) * width.units <= 2 * length.units < (2 * bar + 1) * width.units
}

fn bar_of(length: Length, width: Length) -> Int {
  claim every bar: Int { (bar == result) == is_in_bar(length, bar, width) }

  (2 * length.units + width.units) / (2 * width.units)
}

// Returns the number of fish in each bar that has any.
pub fn count(tallies: [Tally], width: Length) -> Map<Int, Int> {
  claim every bar: Int {
    (result.get(bar) else 0)
      == tallies.sum(tally => if is_in_bar(tally.length, bar, width) { tally.count } else { 0 })
  }

  // No fish is lost or counted twice.
  claim result.values().sum() == tallies.sum(tally => tally.count)

  var counts = Map<Int, Int>()
  for tally in tallies {
    counts.get_or_insert(bar_of(tally.length, width), 0) += tally.count
  }

  counts
}

// Chooses a round width that's a whole number of the ruler's steps. With any other, some bars would
// cover more marks than their neighbors, and look like peaks.
pub fn automatic_width(netfuls: [Sample], unit: Unit, market: Length) -> Length {
  var step = units.rulers(unit).whole_step().units, longest = market.units
  for sample in netfuls {
    for tally in sample.tallies {
      step = step.gcd(tally.length.units)
      longest = max(longest, tally.length.units)
    }
  }

  var decade = 1
  loop {
    for width in [decade, 2 * decade, 5 * decade] {
      if width % step == 0 and width * max_bars >= longest { return samples.Distance.units(width) }
    }

    decade *= 10
  }
}
