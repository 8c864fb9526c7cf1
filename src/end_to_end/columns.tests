// The warning that lists the columns that were ignored.
import server/scenarios { CommandResult, run_command }
import ../main { with_tool }
import ./helpers { one_fish_a_row, refusal, report_of }

test "counts under another name are ignored, with a warning" with scenarios {
  input =
    "pond,date,length,qty\nNorth,2026-03-01,20,40\n,2026-03-01,21,60\n north ,2026-03-01,22,40\n"
  findings = """
    Samples
      2026-03-01: 3 fish in 1 group
        21.0 ± 0.8 cm, about 3 fish
        penalty 8.99; another would gain 0.27

    Groups
      A: 21.0 cm on 2026-03-01
        needs sightings 14 days apart for a forecast
    """
  with_tool(() => {
    expect run_command("--text", input: input) == CommandResult {
      stdout: report_of(findings),
      stderr: "sizegroups: ignored columns: \"qty\"{one_fish_a_row}\n",
    }
  })
}

test "counts under no heading are ignored, with a warning" with scenarios {
  input = "date,length,,\n2026-06-01,20,30,\n2026-06-01,21,40,\n"
  findings = """
    Samples
      2026-06-01: 2 fish in 1 group
        20.5 ± 0.6 cm, about 2 fish
        penalty 8.99; another would gain 0.00

    Groups
      A: 20.5 cm on 2026-06-01
        needs sightings 14 days apart for a forecast
    """
  with_tool(() => {
    expect run_command("--text", input: input) == CommandResult {
      stdout: report_of(findings),
      stderr: "sizegroups: ignored columns: column 3 (no heading){one_fish_a_row}\n",
    }
  })
}

test "a long note that mentions a date is accepted, and its column is listed" with scenarios {
  input = """
    date,length,count,remarks
    2026-03-01,20,2,"thin, as on 2026-02-01
    fin rot"
    2026-03-01,21,1,2026-02-01

    """
  findings = """
    Samples
      2026-03-01: 3 fish in 1 group
        20.3 ± 0.6 cm, about 3 fish
        penalty 8.99; another would gain 0.00

    Groups
      A: 20.3 cm on 2026-03-01
        needs sightings 14 days apart for a forecast
    """
  with_tool(() => {
    expect run_command("--text", input: input) == CommandResult {
      stdout: report_of(findings),
      stderr: "sizegroups: ignored columns: \"remarks\"\n",
    }
  })
}

// The cells are those of two rows. `listed` is how the warning gives a column, if it does, with #
// for its number.
table Column   | typed: Str      | first: Str | second: Str | listed: Str? {
  count        | " Count"        | "7"        | "7"         | none
  pond         | "POND "         | "north"    | ""          | none
  empty        | ""              | ""         | ""          | none
  only_blanks  | "\"\""          | " "        | "\u{a0}"    | none
  unnamed      | ""              | "5"        | ""          | "column # (no heading)"
  filled_later | ""              | ""         | "south"     | "column # (no heading)"
  blank        | " \u{a0}"       | "5"        | "5"         | "column # (no heading)"
  qty          | " Qty "         | "40"       | "40"        | "\"Qty\""
  counts       | "counts"        | "40"       | "40"        | "\"counts\""
  with_comma   | "\"weight, g\"" | "90"       | ""          | "\"weight, g\""
  two_lines    | "\"fin\nrot\""  | ""         | ""          | "\"fin\\x0arot\""
}

type Extras = List<Column> where it.size <= 11
type ColumnsBefore = Int where 0 <= it <= 3

table Output    | options: Str {
  picture       | ""
  report        | "--text"
  saved_picture | "-o result"
  saved_report  | "--text -o result"
}

test "a run that succeeds lists each column that it didn't use, unless it's wholly blank" (
  extras: Extras,
  before: ColumnsBefore,
  output: Output,
) with scenarios {
  columns = Set.of(extras).keys()
  at = min(before, columns.size)
  var names = columns.map(column => "{column.typed}")
  var first = columns.map(column => "{column.first}")
  var second = columns.map(column => "{column.second}")
  names.insert(at, "Length,date")
  first.insert(at, "20,2026-04-01")
  second.insert(at, "20,2026-04-01")
  input = "{names.join(",")}\n{first.join(",")}\n{second.join(",")}\n"
  plain = "date,length,count\n2026-04-01,20,{if columns.has(:count) { 14 } else { 2 }}\n"

  var entries = List<Text>()
  for i, column in columns {
    number = if i < at { i + 1 } else { i + 3 }
    if column.listed is some(entry) { entries.push(entry.replace("#", "{number}")) }
  }

  listed = entries.join(", ")
  ending = if columns.has(:count) { "" } else { one_fish_a_row }
  warning = if listed == "" { "" } else { "sizegroups: ignored columns: {listed}{ending}\n" }
  options = output.options
  with_tool(() => {
    expect run_command(options, input: input)
      == CommandResult { ..run_command(options, input: plain), stderr: warning }

    // A run that fails only says why.
    expect run_command("-o missing/result", input: input)
      == run_command("-o missing/result", input: plain)
    expect run_command(options, input: "{names.join(",")}\n") == refusal(1, "the input has no fish")
  })
}

test "a column with no heading is listed even if only another pond's rows fill it" with scenarios {
  input = "pond,,date,length,count\nNorth,,2026-06-01,20,1\nSouth,5,June,,\n"
  with_tool(() => {
    expect run_command("--pond North", input: input).stderr
      == "sizegroups: ignored columns: column 2 (no heading)\n"
  })
}

test "the list of ignored columns is whole, however long it is" with scenarios {
  names = List.filled_by(500, i => "\"cage {i}\"")
  input = "date,length,{names.join(",")}\n2026-04-01,20{",".repeat(500)}\n"
  with_tool(() => {
    expect run_command("", input: input).stderr
      == "sizegroups: ignored columns: {names.join(", ")}{one_fish_a_row}\n"
  })
}
