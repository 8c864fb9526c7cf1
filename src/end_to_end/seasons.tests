// How --season changes rates, links and dates.
import server/scenarios { CommandResult, run_command }
import ../fixtures { day }
import ../main { with_tool }
import ./helpers { catfish, fifty, groups_on, narrow, refusal, report_of, season_sentence, wide }

fn expect_seasonal_report(input: Str, season: Str, findings: Str) {
  with_tool(() => {
    expect run_command("--text --season {season}", input: input)
      == CommandResult { stdout: report_of(findings, season) }
    expect run_command("--season {season}", input: input).stdout.count(season_sentence(season)) == 1
  })
}

test "a summer's growth isn't carried on through the winter" with scenarios {
  input = """
    date,length
    2026-06-01,20
    2026-07-01,23
    2026-07-31,26
    2026-08-30,29
    """
  findings = """
    Samples
      2026-06-01: 1 fish in 1 group
        20.0 ± 0.6 cm, about 1 fish
        penalty 8.99; another would gain 0.00
      2026-07-01: 1 fish in 1 group
        23.0 ± 0.7 cm, about 1 fish
        penalty 8.99; another would gain 0.00
      2026-07-31: 1 fish in 1 group
        26.0 ± 0.8 cm, about 1 fish
        penalty 8.99; another would gain 0.00
      2026-08-30: 1 fish in 1 group
        29.0 ± 0.9 cm, about 1 fish
        penalty 8.99; another would gain 0.00

    Groups
      A: 20.0 cm on 2026-06-01 to 29.0 cm on 2026-08-30, lately 3.00 cm a month at full pace
        should reach 40 cm about 7 Jun 2027
    """
  expect_seasonal_report(input, catfish, findings)
}

test "fish that stood still all winter still get a forecast" with scenarios {
  input = """
    date,length
    2026-06-15,16
    2026-07-15,21
    2026-08-15,24
    2026-09-15,27
    2026-10-15,29
    2026-11-15,30
    2027-01-15,30
    2027-02-15,30
    """
  findings = """
    Samples
      2026-06-15: 1 fish in 1 group
        16.0 ± 0.5 cm, about 1 fish
        penalty 8.99; another would gain 0.00
      2026-07-15: 1 fish in 1 group
        21.0 ± 0.6 cm, about 1 fish
        penalty 8.99; another would gain 0.00
      2026-08-15: 1 fish in 1 group
        24.0 ± 0.7 cm, about 1 fish
        penalty 8.99; another would gain 0.00
      2026-09-15: 1 fish in 1 group
        27.0 ± 0.8 cm, about 1 fish
        penalty 8.99; another would gain 0.00
      2026-10-15: 1 fish in 1 group
        29.0 ± 0.9 cm, about 1 fish
        penalty 8.99; another would gain 0.00
      2026-11-15: 1 fish in 1 group
        30.0 ± 0.9 cm, about 1 fish
        penalty 8.99; another would gain 0.00
      2027-01-15: 1 fish in 1 group
        30.0 ± 0.9 cm, about 1 fish
        penalty 8.99; another would gain 0.00
      2027-02-15: 1 fish in 1 group
        30.0 ± 0.9 cm, about 1 fish
        penalty 8.99; another would gain 0.00

    Groups
      A: 16.0 cm on 2026-06-15 to 30.0 cm on 2027-02-15, lately 2.90 cm a month at full pace
        should reach 40 cm about 19 Jul 2027
    """
  expect_seasonal_report(input, catfish, findings)
}

test "stockings keep their lines through a winter with no samples" with scenarios {
  input = "date,length,count\n"
    + groups_on("2026-08-15", fifty, [17, 28])
    + groups_on("2026-09-15", fifty, [20, 31])
    + groups_on("2026-10-15", fifty, [22, 33])
    + groups_on("2027-03-15", fifty, [23, 34])
  findings = """
    Samples
      2026-08-15: 100 fish in 2 groups
        17.0 ± 1.3 cm, about 50 fish
        28.0 ± 1.3 cm, about 50 fish
        penalty 13.82; extra groups gained 160.47; another would gain 0.19
      2026-09-15: 100 fish in 2 groups
        20.0 ± 1.3 cm, about 50 fish
        31.0 ± 1.3 cm, about 50 fish
        penalty 13.82; extra groups gained 160.47; another would gain 0.18
      2026-10-15: 100 fish in 2 groups
        22.0 ± 1.3 cm, about 50 fish
        33.0 ± 1.3 cm, about 50 fish
        penalty 13.82; extra groups gained 160.47; another would gain 0.18
      2027-03-15: 100 fish in 2 groups
        23.0 ± 1.3 cm, about 50 fish
        34.0 ± 1.3 cm, about 50 fish
        penalty 13.82; extra groups gained 160.47; another would gain 0.16

    Groups
      A: 28.0 cm on 2026-08-15 to 34.0 cm on 2027-03-15, lately 2.77 cm a month at full pace
        should reach 40 cm about 13 Jun 2027
      B: 17.0 cm on 2026-08-15 to 23.0 cm on 2027-03-15, lately 2.77 cm a month at full pace
        should reach 40 cm about 26 Oct 2027
    """
  expect_seasonal_report(input, catfish, findings)
}

test "market length is reached in spring, and not in the middle of winter" with scenarios {
  input = """
    date,length
    2026-10-31,39
    2027-04-30,42
    """
  findings = """
    Samples
      2026-10-31: 1 fish in 1 group
        39.0 ± 1.2 cm, about 1 fish
        penalty 8.99; another would gain 0.00
      2027-04-30: 1 fish in 1 group
        42.0 ± 1.3 cm, about 1 fish
        penalty 8.99; another would gain 0.00

    Groups
      A: 39.0 cm on 2026-10-31 to 42.0 cm on 2027-04-30, lately 3.14 cm a month at full pace
        reached 40 cm about 26 Mar 2027
    """
  expect_seasonal_report(input, catfish, findings)
}

test "sightings with no growing days between them give no rate" with scenarios {
  input = "date,length,count\n"
    + groups_on("2026-12-01", fifty, [20, 39])
    + groups_on("2027-01-31", fifty, [21, 41])
  findings = """
    Samples
      2026-12-01: 100 fish in 2 groups
        20.0 ± 1.3 cm, about 50 fish
        39.0 ± 1.3 cm, about 50 fish
        penalty 13.82; extra groups gained 280.12; another would gain 0.19
      2027-01-31: 100 fish in 2 groups
        21.0 ± 1.3 cm, about 50 fish
        41.0 ± 1.3 cm, about 50 fish
        penalty 13.82; extra groups gained 290.29; another would gain 0.19

    Groups
      A: 39.0 cm on 2026-12-01 to 41.0 cm on 2027-01-31
        reached 40 cm about 1 Jan 2027
      B: 20.0 cm on 2026-12-01 to 21.0 cm on 2027-01-31
        needs sightings 14 growing days apart for a forecast
    """
  expect_seasonal_report(input, catfish, findings)
}

test "a forecast may be the season's last day, but not over two years off" with scenarios {
  input = "date,length,count\n"
    + groups_on("2026-08-01", fifty, [19, 34])
    + groups_on("2026-08-31", fifty, [20, 37])
  findings = """
    Samples
      2026-08-01: 100 fish in 2 groups
        19.0 ± 1.3 cm, about 50 fish
        34.0 ± 1.3 cm, about 50 fish
        penalty 13.82; extra groups gained 223.79; another would gain 0.19
      2026-08-31: 100 fish in 2 groups
        20.0 ± 1.3 cm, about 50 fish
        37.0 ± 1.3 cm, about 50 fish
        penalty 13.82; extra groups gained 251.44; another would gain 0.19

    Groups
      A: 34.0 cm on 2026-08-01 to 37.0 cm on 2026-08-31, lately 3.00 cm a month at full pace
        should reach 40 cm about 30 Sep 2026
      B: 19.0 cm on 2026-08-01 to 20.0 cm on 2026-08-31, lately 1.00 cm a month at full pace
        won't reach 40 cm within two years at this rate
    """
  expect_seasonal_report(input, "0,0,0,100,100,100,100,100,100,0,0,0", findings)
}

test "a bad season is refused with the reason, before any file is read" with scenarios {
  twelve = "12 numbers separated by commas, for January to December, but has"
  (season, need) = each(
    ("0,0,20,60,100,100,100,100,90,50,15", "{twelve} 11"),
    ("{catfish},", "{twelve} 13"),
    ("", "{twelve} 0"),
    ("-1,0,20,60,100,100,100,100,90,50,15,0", "a whole number from 0 to 100 for January"),
    ("0,0,20,60,100,100,100,100,90,50,15,101", "a whole number from 0 to 100 for December"),
    (
      "0,0,0,1,1,1,1,1,1,1,0,0",
      "at least one month at 100, since its numbers are percentages of full pace",
    ),
  )
  with_tool(() => {
    expect run_command("{each("one.csv", "missing.csv")} --text --season={season}")
      == refusal(2, "--season needs {need}")
  })
}

type Gap = Int where 1 <= it <= 400
type Mean = Int where 18 <= it <= 44
type Netful = List<(Mean, Bool)> where 1 <= it.size <= 3
type Visits = List<(Gap, Netful)> where 1 <= it.size <= 6

test "twelve 100s change nothing in the report but its wording" (visits: Visits) with scenarios {
  var input = "date,length,count\n", days = 0
  for (gap, netful) in visits {
    days += gap
    for (mean, is_wide) in netful {
      input.add(groups_on("{day(days)}", if is_wide { wide } else { narrow }, [mean]))
    }
  }

  full = "100{",100".repeat(11)}"
  with_tool(() => {
    reworded = run_command("--text --season {full}", input: input).stdout
      .replace("{season_sentence(full)}\n", "")
      .replace(" at full pace", "")
      .replace("growing days", "days")
    expect run_command("--text", input: input) == CommandResult { stdout: reworded }
  })
}
