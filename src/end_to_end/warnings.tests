// The warnings for groups that may be a blend, or one stocking.
import server/scenarios { CommandResult, run_command }
import ../main { with_tool }
import ./helpers { counts_on, groups_on, narrow, report_of, wide }

// Counts at each centimeter, as `narrow` and `wide` have.
const wider: List<Int> = [1, 1, 2, 3, 4, 5, 7, 9, 11, 12, 12, 12, 11, 9, 7, 5, 4, 3, 2, 1, 1]

test "two stockings that are seen as one get a warning" with scenarios {
  input = "date,length,count\n"
    + groups_on("2026-03-01", narrow, [20, 26])
    + groups_on("2026-03-31", narrow, [22, 28])
    + groups_on("2026-04-30", wide, [27])
    + groups_on("2026-05-30", wide, [29])
  findings = """
    Samples
      2026-03-01: 78 fish in 2 groups
        20.0 ± 1.0 cm, about 39 fish
        26.0 ± 1.0 cm, about 39 fish
        penalty 13.07; extra groups gained 77.12; another would gain 0.42
      2026-03-31: 78 fish in 2 groups
        22.0 ± 1.0 cm, about 39 fish
        28.0 ± 1.0 cm, about 39 fish
        penalty 13.07; extra groups gained 77.12; another would gain 0.42
      2026-04-30: 77 fish in 1 group
        27.0 ± 2.9 cm, about 77 fish
        penalty 13.03; another would gain 0.18
      2026-05-30: 77 fish in 1 group
        29.0 ± 2.9 cm, about 77 fish
        penalty 13.03; another would gain 0.24

    Groups
      A: 26.0 cm on 2026-03-01 to 28.0 cm on 2026-03-31, lately 2.00 cm a month
        not in the last sample; due at 40 cm about 27 Sep 2026
      B: 20.0 cm on 2026-03-01 to 22.0 cm on 2026-03-31, lately 2.00 cm a month
        not in the last sample; due at 40 cm about 26 Dec 2026
      C: 27.0 cm on 2026-04-30 to 29.0 cm on 2026-05-30, lately 2.00 cm a month
        should reach 40 cm about 11 Nov 2026
        may be A and B seen as one, so don't rely on its growth or date
    """
  with_tool(() => {
    expect run_command("--text", input: input) == CommandResult { stdout: report_of(findings) }
    expect run_command("", input: input).stdout.count("may be A and B seen as one") == 1
  })
}

test "a blend of three stockings names them all" with scenarios {
  input = "date,length,count\n"
    + groups_on("2026-03-01", narrow, [20, 25, 30])
    + groups_on("2026-03-31", wider, [27])
  findings = """
    Samples
      2026-03-01: 117 fish in 3 groups
        20.0 ± 1.0 cm, about 39 fish
        25.0 ± 1.0 cm, about 39 fish
        30.0 ± 1.0 cm, about 39 fish
        penalty 14.29; extra groups gained 41.99, 46.88; another would gain 0.29
      2026-03-31: 122 fish in 1 group
        27.0 ± 4.0 cm, about 122 fish
        penalty 14.41; another would gain 0.28

    Groups
      A: 30.0 cm on 2026-03-01
        needs sightings 14 days apart for a forecast
      B: 25.0 cm on 2026-03-01
        needs sightings 14 days apart for a forecast
      C: 20.0 cm on 2026-03-01
        needs sightings 14 days apart for a forecast
      D: 27.0 cm on 2026-03-31
        needs sightings 14 days apart for a forecast
        may be A, B and C seen as one, so don't rely on its growth or date
    """
  with_tool(() => {
    expect run_command("--text", input: input) == CommandResult { stdout: report_of(findings) }
  })
}

test "an older group that a blend continues gets the warning, and its halves don't" with scenarios {
  input = "date,length,count\n"
    + groups_on("2026-03-01", wide, [25])
    + groups_on("2026-03-31", narrow, [12, 24, 30])
    + groups_on("2026-04-30", narrow, [14])
    + groups_on("2026-04-30", wide, [29])
    + groups_on("2026-05-30", narrow, [16, 28, 34])
  findings = """
    Samples
      2026-03-01: 77 fish in 1 group
        25.0 ± 2.9 cm, about 77 fish
        penalty 13.03; another would gain 0.18
      2026-03-31: 117 fish in 3 groups
        12.0 ± 1.0 cm, about 39 fish
        24.0 ± 1.0 cm, about 39 fish
        30.0 ± 1.0 cm, about 39 fish
        penalty 14.29; extra groups gained 170.21, 77.12; another would gain 0.47
      2026-04-30: 116 fish in 2 groups
        14.0 ± 1.0 cm, about 39 fish
        29.0 ± 2.9 cm, about 77 fish
        penalty 14.26; extra groups gained 169.93; another would gain 0.42
      2026-05-30: 117 fish in 3 groups
        16.0 ± 1.0 cm, about 39 fish
        28.0 ± 1.0 cm, about 39 fish
        34.0 ± 1.0 cm, about 39 fish
        penalty 14.29; extra groups gained 152.97, 76.86; another would gain 0.47

    Groups
      A: 25.0 cm on 2026-03-01 to 29.0 cm on 2026-04-30, lately 2.00 cm a month
        not in the last sample; due at 40 cm about 12 Oct 2026
        may be B and C seen as one, so don't rely on its growth or date
      B: 30.0 cm on 2026-03-31 to 34.0 cm on 2026-05-30, lately 2.00 cm a month
        should reach 40 cm about 28 Aug 2026
      C: 24.0 cm on 2026-03-31 to 28.0 cm on 2026-05-30, lately 2.00 cm a month
        should reach 40 cm about 26 Nov 2026
      D: 12.0 cm on 2026-03-31 to 16.0 cm on 2026-05-30, lately 2.00 cm a month
        should reach 40 cm about 25 May 2027
    """
  with_tool(() => {
    expect run_command("--text", input: input) == CommandResult { stdout: report_of(findings) }
  })
}

test "one stocking that's fitted as two for a month gets a warning" with scenarios {
  input = "date,length,count\n"
    + counts_on("2026-05-01", 15, [4, 5, 18, 32, 29, 34, 31, 24, 19, 4])
    + counts_on("2026-06-01", 16, [1, 3, 6, 22, 23, 32, 29, 26, 15, 14, 11, 3, 5, 4, 3, 1, 0, 2])
    + counts_on("2026-07-01", 19, [2, 5, 11, 15, 27, 22, 39, 25, 20, 7, 14, 7, 3, 1, 2])
  findings = """
    Samples
      2026-05-01: 200 fish in 1 group
        19.8 ± 2.1 cm, about 200 fish
        penalty 15.89; another would gain 8.65
      2026-06-01: 200 fish in 2 groups
        21.3 ± 2.0 cm, about 145 fish
        25.4 ± 3.3 cm, about 55 fish
        penalty 15.89; extra groups gained 23.80; another would gain 2.06
      2026-07-01: 200 fish in 1 group
        25.1 ± 2.7 cm, about 200 fish
        penalty 15.89; another would gain 5.59

    Groups
      A: 19.8 cm on 2026-05-01 to 21.3 cm on 2026-06-01, lately 1.38 cm a month
        not in the last sample; due at 40 cm about 14 Jul 2027
        may be the same stocking as B, so don't rely on its growth or date
      B: 25.4 cm on 2026-06-01 to 25.1 cm on 2026-07-01, lately -0.33 cm a month
        isn't growing, so has no market date
        may be the same stocking as A, so don't rely on its growth or date
    """
  with_tool(() => {
    expect run_command("--text", input: input) == CommandResult { stdout: report_of(findings) }
    expect run_command("", input: input).stdout.count("may be the same stocking as") == 2
  })
}
