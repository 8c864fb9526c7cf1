// Sheets and expected answers that the tests in this folder share.
import server/scenarios { CommandResult }

// The numbers of fish in one group, at each centimeter from its shortest to its longest.
pub const narrow: List<Int> = [2, 10, 15, 10, 2]
pub const wide: List<Int> = [1, 1, 3, 4, 6, 8, 10, 11, 10, 8, 6, 4, 3, 1, 1]
pub const fifty: List<Int> = [1, 5, 11, 16, 11, 5, 1]

// Rows for a group around each of the means.
pub fn groups_on(date: Str, counts: [Int], means: [Int]) -> Text {
  var rows = ""
  for mean in means {
    for i, count in counts { rows.add("{date},{mean - counts.size / 2 + i},{count}\n") }
  }

  rows
}

// Rows for these numbers of fish, at each centimeter from the shortest.
pub fn counts_on(date: Str, shortest: Int, counts: [Int]) -> Text {
  groups_on(date, counts, [shortest + counts.size / 2])
}

// Puts a first cell, with this name, on each of the rows.
pub fn in_pond(name: Str, rows: Str) -> Text { rows.lines().map(row => "{name},{row}\n").join("") }

// README.md's season, as it's typed.
pub const catfish = "0,0,20,60,100,100,100,100,90,50,15,0"

pub fn season_sentence(season: Str) -> Text {
  "Growth from January to December is taken as {season.replace(",", ", ")}% of full pace."
}

// What a successful `--text` prints, with no option but a season. `season` is as it's typed.
pub fn report_of(findings: Str, season: Str? = none) -> Text {
  season_line = season.map(typed => "{season_sentence(typed)}\n") else ""
  """
    {findings}

    An extra group has to improve the fit (2 × log likelihood) by more than a penalty of 3 × ln(fish measured, or 20 if fewer).
    A linked group never falls more than 5% below its longest mean so far, and may grow up to 6 cm a month.
    A market date is for the group's mean, and supposes that its recent growth goes on.
    {season_line}No allowance is made for fish that slip through the mesh.

    """
}

// How the list of ignored columns ends, if none is the count.
pub const one_fish_a_row = ". There's no count column, so each row was taken as one fish"

pub fn refusal(exit_code: u8, message: Str) -> CommandResult {
  CommandResult { exit_code, stderr: "sizegroups: {message}\n" }
}

pub fn swallowed_row_refusal(line: Int) -> CommandResult {
  refusal(1, "line {line}: a quote here swallows the rows below. Was a \" meant as a ditto mark?")
}
