// What the fitted groups say about the number of fish at each length. None of it was measured.
import ./groups { Group }
import ./mesh { Mesh, part_below }

// A group is taken to end this many standard deviations from its mean.
const reach = 3.5

// Each bar is cut into this many slices, since the mesh holds more at its top than at its bottom.
const slices = 16

// Less than this in a bar isn't worth drawing.
const least_fish = 0.05

// The lengths between which a group lies.
pub fn extent(group: Group) -> (F64, F64) {
  distance = reach * spread(group)
  (max(F64(group.mean) - distance, 0.0), F64(group.mean) + distance)
}

// The group's fish between two lengths, including those that escaped.
pub fn fish_between(group: Group, low: F64, high: F64) -> F64 {
  mean = F64(group.mean)
  part = part_below((high - mean) / spread(group)) - part_below((low - mean) / spread(group))
  (group.caught + group.escaped) * part
}

// The fish that slipped through the mesh, for the same bars as `bars.count` uses.
pub fn escaped_by_bar(found: [Group], net: Mesh, bar_width: F64) -> Map<Int, F64> {
  var escaped = Map<Int, F64>()
  for group in found {
    if group.escaped < least_fish { continue }
    (shortest, longest) = extent(group)
    for bar in nearest_bar(shortest, bar_width)..=nearest_bar(longest, bar_width) {
      low = max((F64(bar) - 0.5) * bar_width, shortest)
      high = min((F64(bar) + 0.5) * bar_width, longest)
      escaped.get_or_insert(bar, 0.0) += escaped_between(group, net, low, high)
    }
  }

  escaped.retain((_, fish) => fish >= least_fish)
  escaped
}

fn escaped_between(group: Group, net: Mesh, low: F64, high: F64) -> F64 {
  step = (high - low) / F64(slices)
  var fish = 0.0
  for slice in 0..slices {
    start = low + F64(slice) * step
    fish += fish_between(group, start, start + step) * (1.0 - net.holds(start + step / 2.0))
  }

  fish
}

fn nearest_bar(length: F64, bar_width: F64) -> Int {
  (length / bar_width).round().to_int() else panic("a bar's width is at least 0.01")
}

// The spread of very short fish may have been rounded to 0.
fn spread(group: Group) -> F64 { max(F64(group.spread), 0.005) }
