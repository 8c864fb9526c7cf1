// Estimates how finely a sample's fish were measured.
import ./samples { Distance, Length, Tally }
import ./units { Unit }

// The steps that people round to, including inches that were converted afterward.
fn common_steps(unit: Unit) -> List<Length> {
  match unit {
    :cm => [2.54, 1.27, 1, 0.5]
    :mm => [25.4, 12.7, 10, 5]
    :inch => [1, 0.5, 0.25]
  }
}

// Converted inches may be written to the nearest millimeter. Those that weren't converted are
// exact.
table grain(unit: Unit) -> Length {
  :cm   => 0.1
  :mm   => 1
  :inch => 0.01
}

// If the fish heap on inches that were written to the millimeter, gives those their exact lengths.
// The tallies have to be shortest first, and stay so.
pub fn as_measured(written: [Tally], unit: Unit) -> List<Tally> {
  var tallies = copy written
  if not are_multiples(written, grain(unit)) { return tallies }
  for spacing in common_steps(unit) {
    moved = moved_to_marks(tallies, spacing, unit)
    if has_heaps(moved, spacing) { tallies = moved }
  }

  tallies
}

// The tallies have to be shortest first. If the fish weren't all measured alike, this is the
// coarsest step that shows in their counts.
pub fn step(tallies: [Tally], unit: Unit) -> F64 {
  var coarsest = usual_gap(tallies)

  // One heap is no sign of inches if a metric ruler explains every length, as with fry of 2.5 cm.
  is_metric = are_multiples(tallies, grain(unit) * 5)
  for spacing in common_steps(unit) {
    moved = moved_to_marks(tallies, spacing, unit)
    if has_heaps(moved, spacing) {
      coarsest = max(coarsest, F64(spacing))
    } else if is_mostly_on_marks(if is_metric { tallies } else { moved }, spacing) {
      // One heap may be rounding or a very narrow group, and half of the step suits both.
      coarsest = max(coarsest, F64(spacing) / 2.0)
    }
  }

  coarsest
}

fn are_multiples(tallies: [Tally], spacing: Length) -> Bool {
  tallies.all(tally => tally.length.units % spacing.units == 0)
}

// Moves each length that's how a mark is written onto that mark. A tie may be written either way.
fn moved_to_marks(tallies: [Tally], spacing: Length, unit: Unit) -> List<Tally> {
  var counts = Map<Int, Int>()
  for tally in tallies {
    written = tally.length.units
    mark = (written + spacing.units / 2) / spacing.units * spacing.units
    is_mark = written % grain(unit).units == 0 and 2 * (written - mark).abs() <= grain(unit).units
    counts.get_or_insert(if is_mark { mark } else { written }, 0) += tally.count
  }

  counts.map((units, count) => Tally { length: Distance.units(units), count })
}

fn is_mostly_on_marks(tallies: [Tally], spacing: Length) -> Bool {
  on_marks = tallies.filter(tally => tally.length.units % spacing.units == 0)
  2 * on_marks.sum(tally => tally.count) > tallies.sum(tally => tally.count)
}

// The usual gap between neighboring lengths. In a tiny sample that may be the one between two
// groups, so it's limited.
fn usual_gap(tallies: [Tally]) -> F64 {
  if tallies.size == 1 { return 0.0 }
  gaps = List.filled_by(tallies.size - 1, i => F64(tallies[i + 1].length - tallies[i].length))
  middle_length = F64(tallies[(tallies.size - 1) / 2].length)
  min(gaps.sorted_by(gap => gap)[(gaps.size - 1) / 2], middle_length / 4.0)
}

// Whether the counts dip between marks that are `spacing` apart. A bell curve always rises above
// the geometric mean of two marks somewhere between them. Chance can hide that in a wide curve,
// which a coarser step doesn't hurt, but seldom in a narrow one.
fn has_heaps(tallies: [Tally], spacing: Length) -> Bool {
  var on_mark = Map<Int, Int>(), most_past_mark = Map<Int, Int>()
  for tally in tallies {
    mark = tally.length.units / spacing.units
    if tally.length.units % spacing.units == 0 {
      on_mark[mark] = tally.count
    } else {
      most_past_mark[mark] = max(most_past_mark.get(mark) else 0, tally.count)
    }
  }

  on = on_mark.map((mark, count) => (F64(count) * F64(on_mark.get(mark + 1) else 0)).sqrt()).sum()
  on > F64(most_past_mark.values().sum())
}
