// Estimates how finely a sample's fish were measured.
import ./samples { Length, Tally }
import ./units { Unit }

// The steps that people round to, including inches that were converted afterward.
fn common_steps(unit: Unit) -> List<Length> {
  match unit {
    :cm => [2.54, 1.27, 1, 0.5]
    :mm => [25.4, 12.7, 10, 5]
    :inch => [1, 0.5, 0.25]
  }
}

// The tallies have to be shortest first. If the fish weren't all measured alike, this is the
// coarsest step that shows in their counts.
pub fn step(tallies: [Tally], unit: Unit) -> F64 {
  var coarsest = usual_gap(tallies)
  for spacing in common_steps(unit) {
    if has_heaps(tallies, spacing) {
      coarsest = max(coarsest, F64(spacing))
    } else if is_mostly_on_marks(tallies, spacing) {
      // One heap may be rounding or a very narrow group, and half of the step suits both.
      coarsest = max(coarsest, F64(spacing) / 2.0)
    }
  }

  coarsest
}

fn is_mostly_on_marks(tallies: [Tally], spacing: Length) -> Bool {
  on_marks = tallies.filter(tally => tally.length.units % spacing.units == 0)
  2 * on_marks.sum(tally => tally.count) > tallies.sum(tally => tally.count)
}

// The usual gap between neighboring lengths. In a tiny sample that may be the one between two
// groups, so it's limited.
fn usual_gap(tallies: [Tally]) -> F64 {
  if tallies.size == 1 { return 0.0 }
  gaps = List.filled_by(tallies.size - 1, i => F64(tallies[i + 1].length - tallies[i].length))
  middle_length = F64(tallies[(tallies.size - 1) / 2].length)
  min(gaps.sorted_by(gap => gap)[(gaps.size - 1) / 2], middle_length / 4.0)
}

// Whether the counts dip between marks that are `spacing` apart. A bell curve always rises above
// the geometric mean of two marks somewhere between them. Chance can hide that in a wide curve,
// which a coarser step doesn't hurt, but seldom in a narrow one.
fn has_heaps(tallies: [Tally], spacing: Length) -> Bool {
  var on_mark = Map<Int, Int>(), most_past_mark = Map<Int, Int>()
  for tally in tallies {
    mark = tally.length.units / spacing.units
    if tally.length.units % spacing.units == 0 {
      on_mark[mark] = tally.count
    } else {
      most_past_mark[mark] = max(most_past_mark.get(mark) else 0, tally.count)
    }
  }

  on = on_mark.map((mark, count) => (F64(count) * F64(on_mark.get(mark + 1) else 0)).sqrt()).sum()
  on > F64(most_past_mark.values().sum())
}
