# Notes

## Rules that must always hold
1. Each bar shows exactly the fish that I measured at that length. None is lost or counted twice.
2. The mesh correction never changes a bar. It's drawn apart from what I measured.
3. A sample gets an extra group only if that improves the fit by more than the stated penalty.
4. A linked group never shrinks by more than the stated allowance, at once or little by little.
5. Each group in a sample belongs to exactly one line of growth.
6. I'm never promised a market date for a group that isn't growing, or one that comes before the
   group was last measured. A growing group that's been watched for 14 growing days and is still
   followed gets the first day on which its growth, at my season's pace, takes it to market length,
   unless that's more than 730 days off.
7. Saving a result never overwrites my measurements, however they're laid out.
8. A group is marked as a possible blend exactly when the program took one of its curves for known
   groups fitted as one.
9. A stray quote never costs me a row of fish without my being told.
10. Fish that my file puts in different ponds are never pooled.
11. I'm never given a forecast date in a month in which I said that the fish don't grow.
12. A season of twelve 100s gives the same groups, links, warnings, rates and dates as no season.
13. Apart from its name, a pond's report and picture are those that I'd get from a file of its own.
14. `--pond` skips a row only if it's empty or names another pond.
15. A group that overlaps another always has a warning.

## Other rules
These are the ones that neither SPEC.md nor README.md gives.

### The sheet
- Lengths are rounded to hundredths, and run from 0.01 to 100,000. A sample has at most a billion fish.
- The file has to be UTF-8, and no two columns may have the same name, even ones that are ignored.
- Ignored columns are listed as they're spelled, but trimmed and with control characters escaped. One
  with a blank heading is listed if any of its cells isn't blank, even in a row that `--pond` skips.
- A row that has swallowed another is refused, even if its quote is never closed or is in the header.
  Besides a date inside its quoted cell, it's known by two lines that each have a piece for every
  column, where a lone CR ends a line and a quoted note may count as one piece.
  - If both lines have a valid date in the same place, that's enough. Like a date inside the cell, it's
    reported before any other mistake in the file.
  - With `--pond`, the dates don't matter if ditto marks join the lines, or if the row would be skipped
    though one of them has the chosen name under `pond`.
- `--pond` reports a swallowed row or broken CSV first, such as `12"`, `20,5` or a bare `"` in any pond's
  row. Next comes the first row with no pond name, then a name that isn't found, and then a bad date,
  length or count.
- A pond's name counts even in a row whose count is 0, and the line given for it is the row's first. An
  empty input names no ponds. A cell that holds just a ditto mark is a name only without `--pond`. A
  name that isn't found is given back as it was typed, but trimmed.

### The groups in a sample
- Groups are added one at a time, and the first that doesn't beat the penalty ends the search. Its
  gain is measured against the best fit found without it, which includes a refit of the larger mixture.
- A group's standard deviation is 3% to 25% of its mean, but at least 0.6 of the step that the fish
  seem to have been measured in. If they heap on whole or half centimeters, or on whole, half or
  quarter inches, that's the step, even where some were measured more finely. If most fish are on such
  marks with no dip between them, it's at least half of that. One step serves the whole sample.
- A length in whole millimeters is on an inch or half-inch mark if it's within half a millimeter of it,
  so 7.5 in may be 19.0 or 19.1 cm. If fish heap on those marks, and no length is written more finely,
  the fit takes 15.2 as 15.24. One heap isn't taken for inches if every length is a multiple of 5 mm.
- Up to 2% of a sample can be strays that belong to no group. They're still in the bars.
- With a mesh, the net is taken to hold 2% of even the smallest fish, so a group is never scaled up
  more than 50 times.

### Lines of growth
- Each sample is fitted by itself, and a group can miss two in a row and still be linked. So one that
  can't be told from its neighbor for three samples loses its line.
- Linking, and the search for blends, expect a group to have grown by its rate over the growing days
  since it was seen, but by no more than `--max-growth` allows over the calendar days. A link may exceed
  that limit by half of the group's standard deviation, for chance.
- Links into one sample keep the groups' expected order. A wide curve that looks like known groups
  fitted as one is linked to none of them, though it may continue another line. Nor are the halves of a
  split linked to the curve that split, if it's clearly wider than both. If it isn't, one may be.
- A split puts a warning on its halves only if they overlap. That goes by the means and standard
  deviations in hundredths, though the report shows tenths.
- Growth is the slope over the last 100 growing days, going further back if that's needed to take in a
  sighting at least 14 before the latest.
- A "reached" date is the first day on which the line between two sightings is at market length. It goes
  by growing days, if there are any between them.
- A season's numbers are plain digits, with no sign or decimal point, and only spaces may surround them.

### The picture
- A pond's name is in the picture's title as well as its heading. A long one widens the picture, and
  moves nothing in it.
- A bar is centered on a multiple of its width, and includes its lower edge. One that's too thin for
  its number has the number only in its tip.
- The date axis is stretched between close samples and squeezed between distant ones, and then says so.
- A diamond is drawn at its date, which is a whole day, so a "reached" one can be up to a day past its
  line's crossing. It can be further from a straight line that skips a sample on a stretched axis.
- Months at 0 are shaded from their first date to their last. The legend explains the shading whenever
  the season has such a month, even if none is in the picture.

### Saving
- `-o` looks at its file before the input is read, and again just before it saves. A report begins with
  `Samples` and then a sample's own line, after any `Pond:` heading. A picture begins with its `<svg>`
  line and then its title. `/dev/stdout` and `/dev/stderr` are different: they add to any file that the
  shell sent them to, unless it can't be read, or its first line names the columns date and length.
