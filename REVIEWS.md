# Reviews
These describe the program as it was. Bugs 1, 2 and 4 have since been fixed, and 3 gets a warning. The
two other mixes of rulers under 4, and what the owner chose to keep, are in README.md's Limits.

## 9 January 2027, of fde411c (after `--pond`)
Two bugs. The commands below use the built program, as `sizegroups`.

### 1. `-o` destroys a sheet of measurements whose first line has a flaw

    printf 'pond,date,length,notes,notes\nNorth,2026-06-01,20,,\n' > farm.csv
    sizegroups examples/pond.csv -o farm.csv

**Right:** exit with 2, say `--out would overwrite the measurements`, and leave farm.csv alone. NOTES.md
says "Saving a result never overwrites my measurements", and "`--out` won't replace a file whose first
line names the columns date and length". This one's first line does.

**Seen:** exit 0 with no message, and farm.csv is now the SVG. The same happens with the first lines
`date,length, , ` and `date,length,12" net`, and with examples/pond.csv saved with CR line ends or as
UTF-16. It takes a slip in `-o`, with the input coming from elsewhere, such as a cleaned copy of that
sheet. `sizegroups farm.csv -o farm.csv` does no harm, since the input is refused.

### 2. `--pond` silently drops rows whose name has a no-break space beside it
Text that's pasted from a mail or a web page often ends in one (U+00A0), and it looks like any space.

    printf 'pond,date,length,count\nNorth,2026-06-01,20,50\nNorth,2026-07-01,23,50\n' > farm.csv
    printf 'North\302\240,2026-08-01,24,50\nSouth,2026-06-01,30,50\n' >> farm.csv
    sizegroups farm.csv --pond North --text

**Right:** three samples, and `should reach 40 cm about 3 Apr 2027`, as with a plain space there. The
ticket says that names match "ignoring spaces around them", and the program itself takes a pond cell
with only that character for blank. At the least, it should say that it left the row out.

**Seen:** two samples, and `should reach 40 cm about 18 Dec 2026`, with exit 0 and nothing on standard
error. August's 50 fish are missing. `--pond West` lists the ponds as `"North", "North ", "South"`.

### For the owner to decide
Each of these was tried, and follows README.md or NOTES.md.
- **Should `--pond` say which ponds it skipped?** A misspelled name, or a curly ditto mark (`”`), is
  another pond, so its rows are left out in silence. Only blank names and a straight `"` get a warning.
- **Should these, in another pond's row, stop the run?** A length of `12"` or `20,5`, a row with its last
  cell and comma left off, and a properly quoted note of two lines whose second is `2026-05-01`, all do.
  The ticket says that a bad length or count there doesn't. Nothing is lost, and the line is named.
- **Should a swallowed row with a mistyped date be refused?** Under `pond,date,length,notes`, the rows
  `North,2026-06-01,20,"thin` and `North,6/1/26,21,cut 2"` give one fish and no word of the other, even
  with `--pond North`. README.md's "`--pond` … also knows a swallowed row by its shape" isn't so here.
- **Should a rate above `--max-growth` get a warning?** With README.md's season, 25 cm on 2026-10-15 and
  30 cm on 2027-03-15 give 9.68 cm a month at full pace, and a forecast of 10 May 2027 that rests on it.
  The same report says that a group "may grow up to 6 cm a month".
- **Are the known limits of the fit still acceptable?** One stocking, with half of its 300 fish rounded
  to 5 cm, was split into several groups in 40 of 40 netfuls. Two stockings that were two standard
  deviations apart were one line, with no warning of a blend, in 25 of 40 ponds.

### What else was tried, with no bug found
- 1,500 random ponds, over units, rulers, meshes, seasons, penalties and years from 1 to 9999. None
  panicked or took over 5 s, the bars matched a separate count, and `--pond` on a mixed sheet gave the
  report and picture of the pond's own file. In 17, a sample of 37,000 fish or more showed that the
  search had stopped short, as README.md says it can: another group "would gain" -10 or less.
- 400 simulated ponds with a known answer. In 393, the lines and their rates were right. The other seven
  had an extra group in one sample.
- Pond names with markup, control characters, line ends and other scripts. The SVG stayed well-formed.
- Ditto marks in several columns, repeated headers, CRLF, a last row cut short, the program piped into
  itself, `-o` through links and to places that can't be written, and extreme options.
- Five years of daily samples took 3 s, or 10 s with a mesh and 34 s with `--penalty 0`.
- The example's picture, with a mesh and a season, in Chromium.

## 9 January 2027, of 08ab393 (a second look, mostly at the fits and links)
Two more bugs. The code hasn't changed, so the two above are still open. Both commands use this helper,
which writes a date's counts at each whole centimeter from a starting length:

    net() { d=$1 l=$2; shift 2; for c; do echo $d,$l,$c; l=$((l+1)); done; }

### 3. One growing stocking "isn't growing", after a month in which it's fitted as two
These are three netfuls of one simulated stocking, a little skewed toward long fish. Their plain
averages are 19.8, 22.4 and 25.1 cm.

    { echo date,length,count
      net 2026-05-01 15 4 5 18 32 29 34 31 24 19 4
      net 2026-06-01 16 1 3 6 22 23 32 29 26 15 14 11 3 5 4 3 1 0 2
      net 2026-07-01 19 2 5 11 15 27 22 39 25 20 7 14 7 3 1 2
    } | sizegroups --text

**Right:** May's curve is linked to July's, and `should reach 40 cm about 22 Dec 2026`, as it does with
`--penalty 25`. At the least, there's a warning. June may fairly be two groups, but NOTES.md says "The
halves of a split aren't linked to the curve that split".

**Seen:** May's curve is linked to June's shorter half, and July's to the longer one. Neither line has a
warning, in the report or the picture:

    A: 19.8 cm on 2026-05-01 to 21.3 cm on 2026-06-01, lately 1.38 cm a month
      not in the last sample; due at 40 cm about 14 Jul 2027
    B: 25.4 cm on 2026-06-01 to 25.1 cm on 2026-07-01, lately -0.33 cm a month
      isn't growing, so has no market date

With five netfuls of 300 fish, lognormal with a spread of 15%, 14 of 400 ponds ended on one curve whose
rate was 1 cm a month or more from the true 2.5, with no warning. With true bell curves and a spread of
10%, none of 800 did. README.md says that a blend can go unnoticed, but here there's only one stocking.

### 4. Two rulers turn one stocking into three, in cases that README.md says are allowed for
Half of each netful was measured to the centimeter, and half to the inch. The inches are written to the
nearest millimeter, so 6 in is 15.2.

    { echo date,length,count
      net 2026-06-01 12 4 11 21 26 22 12 4; printf '2026-06-01,%s\n' 12.7,22 15.2,60 17.8,18
      net 2026-07-01 14 2 7 16 25 24 16 7 3; printf '2026-07-01,%s\n' 15.2,22 17.8,56 20.3,22
    } | sizegroups --text

**Right:** one group, due about 19 Mar 2027, as it is when they're written 15.24, 17.78 and 20.32.
README.md allows for two rulers unless a step is over an inch, or the standard deviation is under a third
of it. Here it's 1.5 cm. NOTES.md says that if fish heap on whole inches, "that's the step".

**Seen:** three groups in each sample, one on each inch mark, due on 1 Mar, 14 Mar and 9 Apr 2027, with no
warning. In simulated netfuls of 200 fish from one stocking, these got more than one group:
- 37 of 40 at 15 ± 1.5 cm, with half in inches written to the millimeter. With exact inches, none did.
  It happens with `--unit mm` too.
- 29 of 40 at 10 ± 1 cm, with half measured to 2 cm and half to 0.5 cm.
- 39 of 40 at 20 ± 2 cm, with all measured to the half inch and written in whole centimeters.

### For the owner to decide
Each of these was tried, and follows README.md or NOTES.md.
- **Should a date with a fish or two count as a whole sample?** Add `2026-10-28,40,1` to
  examples/pond.csv, with `--mesh 13`, and that one fish moves B's date from 23 Nov to 29 Oct 2026. Three
  such dates, or one row with 2062 for 2026, end every forecast with "hasn't been seen since".
- **Should a column with values but no heading get a warning?** Under `date,length,` the rows
  `2026-06-01,20,30` and `2026-06-01,21,40` give "2 fish", with nothing on standard error. Ponds that are
  named in such a column are pooled, also in silence.
- **Should "reached" stand when the mean falls back?** Means of 38, 40 and 38.5 cm give just
  `reached 40 cm about 1 Jun 2026`, though the latest is short of it.
- **Should README.md's Limits name skewed lengths?** One lognormal stocking with a spread of 20% was two
  groups in 30 of 30 netfuls of 1,000 fish, and in 3 of 30 of 200. Limits names only far larger samples.

### What else was tried, with no bug found
- 400 simulated farms of up to two years, with restocking, harvests, a mesh and a season, half of them
  not netted in winter. All 681 rates behind a forecast with no warning were within 1 cm a month.
- Up to eight stockings in a netful, netfuls of 3 to 30 fish, a length typed ten times too large or small,
  and stockings that mostly slip through the mesh.
- The same 200 ponds in cm, mm and inches gave dates within two days. Shuffled rows of one fish each gave
  the same picture as counts. The hatching added up to the report's escaped fish.
- Odd ways of writing numbers, repeated headings, and 16,384 columns. A million rows after an unclosed
  quote took under a second, and 600,000 fish with a mesh and `--penalty 0` took 7 s.
- `-o /dev/stdout` appended to the input, printing to a full device, and six runs saving to one file at once.
- Pictures in inches, with samples a day apart, and with a fish of 335 cm, in Chromium.
