// Estimates how finely a sample's fish were measured.
import ./samples { Distance, Length, Tally }
import ./units { Rulers, Unit }

// The lengths that a sample's fish seem to have been measured at, shortest first, and the step that
// they were rounded to. If they weren't all measured alike, it's the coarsest one that shows.
pub data Measuring { tallies: List<Tally>, step: F64 }

// The tallies have to be shortest first.
//
// Both stages look for heaps, and the second can't use the first's answers. Each move changes which
// lengths are on the other steps' marks, so the step is judged on the lengths as they end up. And
// heaps count toward the step even in a sample whose lengths can't be moved.
pub fn infer(written: [Tally], unit: Unit) -> Measuring {
  rulers = units.rulers(unit)
  tallies = with_exact_inches(written, rulers)
  Measuring { tallies, step: coarsest_step(tallies, rulers) }
}

// If the fish heap on inches that were written to the millimeter, gives those their exact lengths.
// A sample in which any length is written more finely is left alone.
fn with_exact_inches(written: [Tally], rulers: Rulers) -> List<Tally> {
  var tallies = copy written
  if not are_multiples(written, rulers.grain) { return tallies }
  for spacing in rulers.converted_steps {
    moved = moved_to_marks(tallies, spacing, rulers.grain)
    if has_heaps(moved, spacing) { tallies = moved }
  }

  tallies
}

fn coarsest_step(tallies: [Tally], rulers: Rulers) -> F64 {
  var coarsest = usual_gap(tallies)
  for spacing in rulers.converted_steps + rulers.own_steps {
    coarsest = max(coarsest, step_shown(tallies, spacing, rulers) else continue)
  }

  coarsest
}

// How coarse a step the counts show on marks that are `spacing` apart, if they show one.
fn step_shown(tallies: [Tally], spacing: Length, rulers: Rulers) -> F64? {
  moved = moved_to_marks(tallies, spacing, rulers.grain)
  if has_heaps(moved, spacing) { return F64(spacing) }

  // One heap may be rounding or a very narrow group, and half of the step suits both. But it's no
  // sign of inches if the unit's own ruler explains every length, as with fry of 2.5 cm.
  lengths = if fits_own_ruler(tallies, rulers) { tallies } else { moved }
  if is_mostly_on_marks(lengths, spacing) { F64(spacing) / 2.0 } else { none }
}

fn fits_own_ruler(tallies: [Tally], rulers: Rulers) -> Bool {
  rulers.own_steps.any(spacing => are_multiples(tallies, spacing))
}

fn are_multiples(tallies: [Tally], spacing: Length) -> Bool {
  tallies.all(tally => tally.length.units % spacing.units == 0)
}

// Moves each length that's how a mark is written onto that mark. A tie may be written either way.
fn moved_to_marks(tallies: [Tally], spacing: Length, grain: Length) -> List<Tally> {
  var counts = Map<Int, Int>()
  for tally in tallies {
    written = tally.length.units
    mark = (written + spacing.units / 2) / spacing.units * spacing.units
    is_mark = written % grain.units == 0 and 2 * (written - mark).abs() <= grain.units
    counts.get_or_insert(if is_mark { mark } else { written }, 0) += tally.count
  }

  counts.map((units, count) => Tally { length: Distance.units(units), count })
}

fn is_mostly_on_marks(tallies: [Tally], spacing: Length) -> Bool {
  on_marks = tallies.filter(tally => tally.length.units % spacing.units == 0)
  2 * on_marks.sum(tally => tally.count) > tallies.sum(tally => tally.count)
}

// The usual gap between neighboring lengths. In a tiny sample that may be the one between two
// groups, so it's limited.
fn usual_gap(tallies: [Tally]) -> F64 {
  if tallies.size == 1 { return 0.0 }
  gaps = List.filled_by(tallies.size - 1, i => F64(tallies[i + 1].length - tallies[i].length))
  middle_length = F64(tallies[(tallies.size - 1) / 2].length)
  min(gaps.sorted_by(gap => gap)[(gaps.size - 1) / 2], middle_length / 4.0)
}

// Whether the counts dip between marks that are `spacing` apart. A bell curve always rises above
// the geometric mean of two marks somewhere between them. Chance can hide that in a wide curve,
// which a coarser step doesn't hurt, but seldom in a narrow one.
fn has_heaps(tallies: [Tally], spacing: Length) -> Bool {
  var on_mark = Map<Int, Int>(), most_past_mark = Map<Int, Int>()
  for tally in tallies {
    mark = tally.length.units / spacing.units
    if tally.length.units % spacing.units == 0 {
      on_mark[mark] = tally.count
    } else {
      most_past_mark[mark] = max(most_past_mark.get(mark) else 0, tally.count)
    }
  }

  on = on_mark.map((mark, count) => (F64(count) * F64(on_mark.get(mark + 1) else 0)).sqrt()).sum()
  on > F64(most_past_mark.values().sum())
}
