// Whole reports and pictures, byte for byte, with options that the other tests only check in part.
import server/scenarios { CommandResult, run_command, write_file }
import ../main { with_tool }
import ./helpers { catfish, fifty, groups_on, refusal, report_of }

const plain_picture: Str = embed "golden/plain.svg"
const seasonal_picture: Str = embed "golden/seasonal.svg"

fn expect_output(options: Str, sheet: Str, expected: Str) {
  with_tool(() => {
    write_file("pond.csv", sheet)
    expect run_command("pond.csv {options}") == CommandResult { stdout: expected }
  })
}

test "a report with a mesh" with scenarios {
  sheet = "date,length,count\n"
    + groups_on("2026-06-01", fifty, [16, 30])
    + groups_on("2026-07-01", fifty, [19, 33])
  findings = """
    Samples
      2026-06-01: 100 fish in 2 groups
        15.7 ± 1.3 cm, about 50 fish, and 20 more escaped
        30.0 ± 1.3 cm, about 50 fish
        penalty 13.82; extra groups gained 232.03; another would gain 0.19
      2026-07-01: 100 fish in 2 groups
        18.9 ± 1.3 cm, about 50 fish, and 3 more escaped
        33.0 ± 1.3 cm, about 50 fish
        penalty 13.82; extra groups gained 205.42; another would gain 0.19

    Groups
      A: 30.0 cm on 2026-06-01 to 33.0 cm on 2026-07-01, lately 3.00 cm a month
        should reach 40 cm about 9 Sep 2026
      B: 15.7 cm on 2026-06-01 to 18.9 cm on 2026-07-01, lately 3.19 cm a month
        should reach 40 cm about 16 Jan 2027
    """
  expected = report_of(findings).replace(
    "No allowance is made for fish that slip through the mesh.",
    "The mesh lets half of the 14 cm fish slip through, with a range of 4 cm.",
  )
  expect_output("--text --mesh 14 --mesh-range 4", sheet, expected)
}

test "a report in inches, from a spreadsheet on standard input" with scenarios {
  input = "\u{feff}Date, Length\r\n2026-05-01,12\r\n,\r\n2026-05-31,13\r\n2026-06-30,14\r\n"
  findings = """
    Samples
      2026-05-01: 1 fish in 1 group
        12.0 ± 0.4 in, about 1 fish
        penalty 8.99; another would gain 0.00
      2026-05-31: 1 fish in 1 group
        13.0 ± 0.4 in, about 1 fish
        penalty 8.99; another would gain 0.00
      2026-06-30: 1 fish in 1 group
        14.0 ± 0.4 in, about 1 fish
        penalty 8.99; another would gain 0.00

    Groups
      A: 12.0 in on 2026-05-01 to 14.0 in on 2026-06-30, lately 1.00 in a month
        should reach 16 in about 29 Aug 2026
    """
  with_tool(() => {
    expect run_command("--text --unit inch", input: input)
      == CommandResult { stdout: report_of(findings).replace("up to 6 cm", "up to 2.4 in") }
  })
}

test "a report with changed limits" with scenarios {
  sheet = "date,length\n2026-04-01,20\n2026-05-01,18\n2026-05-31,28\n"
  expected = """
    Samples
      2026-04-01: 1 fish in 1 group
        20.0 ± 0.6 cm, about 1 fish
        penalty 20.00; another would gain 0.00
      2026-05-01: 1 fish in 1 group
        18.0 ± 0.5 cm, about 1 fish
        penalty 20.00; another would gain 0.00
      2026-05-31: 1 fish in 1 group
        28.0 ± 0.8 cm, about 1 fish
        penalty 20.00; another would gain 0.00

    Groups
      A: 20.0 cm on 2026-04-01 to 28.0 cm on 2026-05-31, lately 4.00 cm a month
        should reach 35 cm about 23 Jul 2026

    An extra group has to improve the fit (2 × log likelihood) by more than a penalty of 20.00.
    A linked group never falls more than 10% below its longest mean so far, and may grow up to 10 cm a month.
    A market date is for the group's mean, and supposes that its recent growth goes on.
    No allowance is made for fish that slip through the mesh.

    """
  expect_output("--text --max-shrink 10 --max-growth 10 --penalty 20 --market 35", sheet, expected)
}

test "a report with a group that was already at market length, and a lost one" with scenarios {
  sheet = "date,length,count\n"
    + groups_on("2026-03-01", fifty, [12, 28, 42])
    + groups_on("2026-03-31", fifty, [14])
    + groups_on("2026-04-30", fifty, [16])
    + groups_on("2026-05-30", fifty, [18])
  findings = """
    Samples
      2026-03-01: 150 fish in 3 groups
        12.0 ± 1.3 cm, about 50 fish
        28.0 ± 1.3 cm, about 50 fish
        42.0 ± 1.3 cm, about 50 fish
        penalty 15.03; extra groups gained 255.79, 206.11; another would gain 0.19
      2026-03-31: 50 fish in 1 group
        14.0 ± 1.3 cm, about 50 fish
        penalty 11.74; another would gain 0.18
      2026-04-30: 50 fish in 1 group
        16.0 ± 1.3 cm, about 50 fish
        penalty 11.74; another would gain 0.18
      2026-05-30: 50 fish in 1 group
        18.0 ± 1.3 cm, about 50 fish
        penalty 11.74; another would gain 0.18

    Groups
      A: 42.0 cm on 2026-03-01
        was already 40 cm when first seen
      B: 28.0 cm on 2026-03-01
        hasn't been seen since 1 Mar 2026
      C: 12.0 cm on 2026-03-01 to 18.0 cm on 2026-05-30, lately 2.00 cm a month
        should reach 40 cm about 25 Apr 2027
    """
  expect_output("--text", sheet, report_of(findings))
}

test "a run that fails prints nothing but its reason" with scenarios {
  with_tool(() => {
    write_file("pond.csv", "date,length\n2026-06-01,20\n")
    expect run_command("pond.csv --mesh-range 3")
      == refusal(2, "--mesh-range needs --mesh (see --help)")
    expect run_command("pond.csv -o missing/pond.svg")
      == refusal(3, "\"missing/pond.svg\": no such file or folder")
  })
}

test "a picture with no season" with scenarios {
  sheet = "date,length,count\n2026-04-01,34,50\n2026-05-01,37,50\n"
  expect_output("--bar-width 2", sheet, plain_picture)
}

test "a picture of one pond, with a season and a mesh" with scenarios {
  sheet = """
    pond,date,length,count
    North,2026-08-31,32,50
    South,2026-08-31,20,50
    North,2026-10-30,36,50

    """
  expect_output("--pond north --season {catfish} --mesh 25", sheet, seasonal_picture)
}
