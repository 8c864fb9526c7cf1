// Sheets that name ponds: refusing to pool them, choosing one, and matching their names.
import server/scenarios { CommandResult, read_file, run_command, write_file }
import ../fixtures { day }
import ../main { with_tool }
import ./helpers {
  catfish, fifty, groups_on, in_pond, one_fish_a_row, refusal, report_of, swallowed_row_refusal,
}

test "fish from two ponds aren't pooled" with scenarios {
  input = "Pond,date,length\nnorth,2026-03-01,20\n,2026-03-01,21\nsouth,2026-04-01,25\n"
  message = "line 4: pond \"south\" follows pond \"north\". Choose one with --pond"
  with_tool(() => {
    expect run_command("--text", input: input) == refusal(1, message)
  })
}

// Cells with the same number name the same pond, and those with none are blank.
table PondCell | typed: Str  | shown: Str | pond: Int? {
  empty        | ""          | ""         | none
  spaces       | " \t\u{a0}" | ""         | none
  north        | "north"     | "north"    | 1
  north_padded | " North "   | "North"    | 1
  north_quoted | "\"NORTH\"" | "NORTH"    | 1
  north_two    | "north 2"   | "north 2"  | 2
  accented     | "étang"     | "étang"    | 3
  capital      | "Étang"     | "Étang"    | 4
}

type PondRows = List<(PondCell, Bool)> where it.size <= 6

// The claim on `sheets.read_samples` would also hold if every file with a pond column were refused.
test "a pond column refuses the file at its second name, and otherwise changes nothing" (
  rows: PondRows,
) with scenarios {
  var input = "date, POND ,length,count\n2026-03-01,,20,1\n"
  var without_ponds = "date,length,count\n2026-03-01,20,1\n"
  for (cell, has_fish) in rows {
    input.add("2026-04-01,{cell.typed},22,{Int(has_fish)}\n")
    without_ponds.add("2026-04-01,22,{Int(has_fish)}\n")
  }

  cells = rows.map(row => row.0)
  first = cells.first_where(cell => cell.pond is not none) else PondCell.empty
  second = cells.find_where(cell => cell.pond is not none and cell.pond != first.pond)
  with_tool(() => {
    outcome = run_command("--text", input: input)
    if second is some(at) {
      names = "pond \"{cells[at].shown}\" follows pond \"{first.shown}\""
      expect outcome == refusal(1, "line {at + 3}: {names}. Choose one with --pond")
    } else {
      expect outcome == run_command("--text", input: without_ponds)
    }
  })
}

test "one pond is picked from the farm's sheet" with scenarios {
  sheet = "pond,date,length,count\n"
    + in_pond("North", groups_on("2026-06-01", fifty, [17, 29]))
    + in_pond("South", groups_on("2026-06-01", fifty, [23]))
    + in_pond("North", groups_on("2026-07-01", fifty, [20, 32]))
    + in_pond("South", groups_on("2026-07-01", fifty, [25]))
  findings = """
    Pond: North

    Samples
      2026-06-01: 100 fish in 2 groups
        17.0 ± 1.3 cm, about 50 fish
        29.0 ± 1.3 cm, about 50 fish
        penalty 13.82; extra groups gained 177.83; another would gain 0.19
      2026-07-01: 100 fish in 2 groups
        20.0 ± 1.3 cm, about 50 fish
        32.0 ± 1.3 cm, about 50 fish
        penalty 13.82; extra groups gained 177.07; another would gain 0.16

    Groups
      A: 29.0 cm on 2026-06-01 to 32.0 cm on 2026-07-01, lately 3.00 cm a month
        should reach 40 cm about 19 Sep 2026
      B: 17.0 cm on 2026-06-01 to 20.0 cm on 2026-07-01, lately 3.00 cm a month
        should reach 40 cm about 17 Jan 2027
    """
  with_tool(() => {
    write_file("farm.csv", sheet)
    expect run_command("farm.csv --text --pond north")
      == CommandResult { stdout: report_of(findings) }
  })
}

test "a pond's name may have any case and spaces around it, and goes with a season" with scenarios {
  input = """
    date,length,Pond,crew
    2026-08-01,20,North,a
    2026-08-02,30, South Levee ,a
    2026-08-31,23,North,b
    2026-07-03,28,south levee,b
    """
  findings = """
    Pond: South Levee

    Samples
      2026-07-03: 1 fish in 1 group
        28.0 ± 0.8 cm, about 1 fish
        penalty 8.99; another would gain 0.00
      2026-08-02: 1 fish in 1 group
        30.0 ± 0.9 cm, about 1 fish
        penalty 8.99; another would gain 0.00

    Groups
      A: 28.0 cm on 2026-07-03 to 30.0 cm on 2026-08-02, lately 2.00 cm a month at full pace
        should reach 40 cm about 19 Jun 2027
    """
  with_tool(() => {
    expect run_command("--text --pond ' SOUTH LEVEE ' --season {catfish}", input: input)
      == CommandResult {
        stdout: report_of(findings, catfish),
        stderr: "sizegroups: ignored columns: \"crew\"{one_fish_a_row}\n",
      }
  })
}

test "names match whole, and other ponds' mistakes don't stop the run" with scenarios {
  input = """
    pond,date,length,count
    10,2026-06-31,20,1
    1,2026-06-01,20,1
    01,2026-06-01,abc,1
    10,2026-07-01,25,-4
    1,2026-07-01,24,1
    """
  findings = """
    Pond: 1

    Samples
      2026-06-01: 1 fish in 1 group
        20.0 ± 0.6 cm, about 1 fish
        penalty 8.99; another would gain 0.00
      2026-07-01: 1 fish in 1 group
        24.0 ± 0.7 cm, about 1 fish
        penalty 8.99; another would gain 0.00

    Groups
      A: 20.0 cm on 2026-06-01 to 24.0 cm on 2026-07-01, lately 4.00 cm a month
        should reach 40 cm about 29 Oct 2026
    """
  with_tool(() => {
    expect run_command("--text --pond 1", input: input)
      == CommandResult { stdout: report_of(findings) }
  })
}

test "a pond that can't be used is refused, and nothing is printed or saved" with scenarios {
  two = "pond,date,length\nNorth,2026-06-01,20\n South ,2026-06-01,30\nnorth,2026-07-01,23\nSOUTH,2026-07-01,32\n"
  mistyped = "pond,date,length\nSouth,2026-06-31,30\nNorth,2026-06-01,20\nSouth,2026-07-01,32\nNorth,2026-07-01,2x\n"
  nameless = "date,length\n2026-06-01,20\n2026-07-01,23\n"
  fishless = "pond,date,length,count\nNorth,2026-06-01,20,0\nSouth,2026-06-01,30,5\n"
  (options, input, expected) = each(
    ("--pond North", mistyped, refusal(1, "line 5: expected a length from 0.01 to 100000")),
    ("--pond West", two, refusal(1, "no pond \"West\". The input has \"North\", \"South\"")),
    ("--pond West", nameless, refusal(1, "no pond \"West\". The input names no ponds")),
    ("--pond North", fishless, refusal(1, "the input has no fish")),
    ("--pond North", "{two}South,\",30\nNorth,\",20\n", swallowed_row_refusal(6)),
    (
      "--pond North",
      "{two}South,2026-08-01,30,\"\nNorth,2026-08-01,20,\"\n",
      swallowed_row_refusal(6),
    ),
    ("--pond ' '", two, refusal(2, "--pond: needs a pond's name (see --help)")),
    ("--pond=", two, refusal(2, "--pond: needs a pond's name (see --help)")),
    ("", two, refusal(1, "line 3: pond \"South\" follows pond \"North\". Choose one with --pond")),
  )
  with_tool(() => {
    expect run_command("{options} {each("", "--text", "-o result")}", input: input) == expected
    expect read_file("result") is none
  })
}

test "the list of ponds is whole, however long it is" with scenarios {
  names = List.filled_by(500, i => "\"cage {i}\"")
  input = "pond,date,length\n{names.map(name => "{name},,\n").join("")}"
  with_tool(() => {
    expect run_command("--pond cage", input: input)
      == refusal(1, "no pond \"cage\". The input has {names.join(", ")}")
  })
}

test "a pond's name is escaped as an ignored column's is" with scenarios {
  (name, shown) =
    each(("fin\nrot", "fin\\x0arot"), ("\u{1b}[2Jétang", "\\x1b[2Jétang"), ("\{\"a\\b", "\{\"a\\b"))
  cell = "\"{name.replace("\"", "\"\"")}\""
  input = "pond,date,length,count,{cell}\nSouth,,,,\n{cell},2026-06-01,20,1,\n"
  with_tool(() => {
    outcome = run_command("--text --pond '{name}'", input: input)
    expect outcome.stdout.starts_with("Pond: {shown}\n\nSamples\n")
    expect outcome.stderr == "sizegroups: ignored columns: \"{shown}\"\n"
  })
}

// A row of the farm's sheet. Only other ponds' rows are mistyped.
type Visit = Int where 0 <= it <= 3
type Centimeters = Int where 18 <= it <= 44
type Fish = Int where 0 <= it <= 40
data SheetRow { cell: PondCell, visit: Visit, length: Centimeters, count: Fish, is_mistyped: Bool }
type SheetRows = List<SheetRow> where it.size <= 12

table OtherOptions | typed: Text {
  usual            | ""
  seasonal         | "--season {catfish} --market 35"
  with_mesh        | "--mesh 20 --mesh-range 3 --penalty 2 --bar-width 2"
  in_inches        | "--unit inch --max-shrink 1 --max-growth 9"
}

test "apart from its name, a pond's report and picture are those from a file of its own" (
  sheet: SheetRows,
  others: OtherOptions,
) with scenarios {
  rows = sheet.filter(row => row.cell.pond is not none)
  chosen = (rows.last() else return).cell
  var input = "date,length,count,Pond\n", own = "date,length,count\n"
  for row in rows {
    cells = "{day(30 * row.visit)},{row.length},{row.count}"
    if row.cell.pond == chosen.pond { own.add("{cells}\n") }
    is_bad = row.is_mistyped and row.cell.pond != chosen.pond
    input.add("{if is_bad { "June,2x,-1" } else { cells }},{row.cell.typed}\n")
  }

  name = rows.filter(row => row.cell.pond == chosen.pond)[0].cell.shown
  options = others.typed
  with_tool(() => {
    words = run_command("--text {options}", input: own)
    first_lines = if words.exit_code == 0 { "Pond: {name}\n\n" } else { "" }
    expect run_command("--text {options} --pond '{chosen.shown}'", input: input)
      == CommandResult { ..words, stdout: first_lines + words.stdout }

    picture = run_command(options, input: own)
    named = picture.stdout.replace("groups over time<", "groups over time: {name}<")
    expect run_command("{options} --pond '{chosen.shown}'", input: input)
      == CommandResult { ..picture, stdout: named }
  })
}

test "a no-break space after a pond's name doesn't lose its sample" with scenarios {
  sheet = """
    pond,date,length,count
    North,2026-06-01,20,50
    North,2026-07-01,23,50
    North\u{a0},2026-08-01,24,50
    ,,,
    South,2026-06-01,30,50
    """
  findings = """
    Pond: North

    Samples
      2026-06-01: 50 fish in 1 group
        20.0 ± 0.6 cm, about 50 fish
        penalty 11.74; another would gain 0.00
      2026-07-01: 50 fish in 1 group
        23.0 ± 0.7 cm, about 50 fish
        penalty 11.74; another would gain 0.00
      2026-08-01: 50 fish in 1 group
        24.0 ± 0.7 cm, about 50 fish
        penalty 11.74; another would gain 0.00

    Groups
      A: 20.0 cm on 2026-06-01 to 24.0 cm on 2026-08-01, lately 1.96 cm a month
        should reach 40 cm about 3 Apr 2027
    """
  with_tool(() => {
    expect run_command("--text --pond North", input: sheet)
      == CommandResult { stdout: report_of(findings) }
  })
}

// Every character that would make a cell blank, apart from those that would end its row.
fn blanks() -> List<Text> {
  List
    .filled_by(0x10000, code => Char.of(u32(code)) else 'x')
    .map(char => "{char}")
    .filter(text => text.is_blank() and text != "\n" and text != "\r")
}

// `#` marks where the blanks go. The sheets have several ponds, one, a ditto mark and a hidden row.
const padded_sheets: List<Text> = [
  "pond,date,length\n#Étang 1#,2026-06-01,20\n#🐟#,2026-06-01,30\nÉTANG 1,2026-07-01,23\n",
  "pond,date,length\nÉtang 1,2026-06-01,20\n#,2026-06-01,21\n#Étang 1#,2026-07-01,23\n",
  "pond,date,length\nÉtang 1,2026-06-01,20\n#”#,2026-06-01,21\n",
  "pond,note,date,length\nÉtang 1,,2026-06-01,20\nSouth,\"thin,June,30\n#Étang 1#,5\",2026-06-01,21",
]

fn run_padded(options: Str, sheet: Str, padding: Str) -> CommandResult {
  run_command("--text {options.replace("#", padding)}", input: sheet.replace("#", padding))
}

fn expect_blanks_to_change_nothing(padding: Str) {
  with_tool(() => {
    for sheet in padded_sheets {
      for options in ["", "--pond 'Étang 1'", "--pond '#Étang 1#'", "--pond '#West#'"] {
        expect run_padded(options, sheet, padding) == run_padded(options, sheet, "")
      }
    }
  })
}

test "any blank around a name changes nothing, in the sheet or in --pond" with scenarios {
  blank = each(blanks())
  expect_blanks_to_change_nothing(each(blank, " {blank}\u{a0}\t{blank}"))
}
