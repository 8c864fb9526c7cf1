# Reviews

## 9 January 2027, of fde411c (after `--pond`)
Two bugs. The commands below use the built program, as `sizegroups`.

### 1. `-o` destroys a sheet of measurements whose first line has a flaw

    printf 'pond,date,length,notes,notes\nNorth,2026-06-01,20,,\n' > farm.csv
    sizegroups examples/pond.csv -o farm.csv

**Right:** exit with 2, say `--out would overwrite the measurements`, and leave farm.csv alone. NOTES.md
says "Saving a result never overwrites my measurements", and "`--out` won't replace a file whose first
line names the columns date and length". This one's first line does.

**Seen:** exit 0 with no message, and farm.csv is now the SVG. The same happens with the first lines
`date,length, , ` and `date,length,12" net`, and with examples/pond.csv saved with CR line ends or as
UTF-16. It takes a slip in `-o`, with the input coming from elsewhere, such as a cleaned copy of that
sheet. `sizegroups farm.csv -o farm.csv` does no harm, since the input is refused.

### 2. `--pond` silently drops rows whose name has a no-break space beside it
Text that's pasted from a mail or a web page often ends in one (U+00A0), and it looks like any space.

    printf 'pond,date,length,count\nNorth,2026-06-01,20,50\nNorth,2026-07-01,23,50\n' > farm.csv
    printf 'North\302\240,2026-08-01,24,50\nSouth,2026-06-01,30,50\n' >> farm.csv
    sizegroups farm.csv --pond North --text

**Right:** three samples, and `should reach 40 cm about 3 Apr 2027`, as with a plain space there. The
ticket says that names match "ignoring spaces around them", and the program itself takes a pond cell
with only that character for blank. At the least, it should say that it left the row out.

**Seen:** two samples, and `should reach 40 cm about 18 Dec 2026`, with exit 0 and nothing on standard
error. August's 50 fish are missing. `--pond West` lists the ponds as `"North", "North ", "South"`.

### For the owner to decide
Each of these was tried, and follows README.md or NOTES.md.
- **Should `--pond` say which ponds it skipped?** A misspelled name, or a curly ditto mark (`”`), is
  another pond, so its rows are left out in silence. Only blank names and a straight `"` get a warning.
- **Should these, in another pond's row, stop the run?** A length of `12"` or `20,5`, a row with its last
  cell and comma left off, and a properly quoted note of two lines whose second is `2026-05-01`, all do.
  The ticket says that a bad length or count there doesn't. Nothing is lost, and the line is named.
- **Should a swallowed row with a mistyped date be refused?** Under `pond,date,length,notes`, the rows
  `North,2026-06-01,20,"thin` and `North,6/1/26,21,cut 2"` give one fish and no word of the other, even
  with `--pond North`. README.md's "`--pond` … also knows a swallowed row by its shape" isn't so here.
- **Should a rate above `--max-growth` get a warning?** With README.md's season, 25 cm on 2026-10-15 and
  30 cm on 2027-03-15 give 9.68 cm a month at full pace, and a forecast of 10 May 2027 that rests on it.
  The same report says that a group "may grow up to 6 cm a month".
- **Are the known limits of the fit still acceptable?** One stocking, with half of its 300 fish rounded
  to 5 cm, was split into several groups in 40 of 40 netfuls. Two stockings that were two standard
  deviations apart were one line, with no warning of a blend, in 25 of 40 ponds.

### What else was tried, with no bug found
- 1,500 random ponds, over units, rulers, meshes, seasons, penalties and years from 1 to 9999. None
  panicked or took over 5 s, the bars matched a separate count, and `--pond` on a mixed sheet gave the
  report and picture of the pond's own file. In 17, a sample of 37,000 fish or more showed that the
  search had stopped short, as README.md says it can: another group "would gain" -10 or less.
- 400 simulated ponds with a known answer. In 393, the lines and their rates were right. The other seven
  had an extra group in one sample.
- Pond names with markup, control characters, line ends and other scripts. The SVG stayed well-formed.
- Ditto marks in several columns, repeated headers, CRLF, a last row cut short, the program piped into
  itself, `-o` through links and to places that can't be written, and extreme options.
- Five years of daily samples took 3 s, or 10 s with a mesh and 34 s with `--penalty 0`.
- The example's picture, with a mesh and a season, in Chromium.
