// sizegroups [FILE]
//
// Only this module and saving.stet read or write anything.
import cli
import io
import system
import ./bars
import ./chart
import ./groups
import ./linking { Limits }
import ./mesh
import ./report
import ./samples { Length }
import ./saving
import ./seasons { Season }
import ./sheets { Sheet }
import ./study { Settings, Study }
import ./tracks { Percent }
import ./units { Unit }

// Separates each pond sample into size groups, and follows the groups as they grow.
// FILE is CSV with the columns date, length and optionally count. Without it, reads standard input.
data Options {
  file: cli.File?,
  out: cli.File?,  // save to this file instead of printing
  text: Bool,  // write a report in words instead of the SVG
  pond: PondName?,  // use only the rows that have this name in the pond column
  market: Length?,  // the length at which fish are sold (default 40 cm)
  penalty: groups.Penalty?,  // the gain in fit that an extra group must beat (default 3 ln fish)
  mesh: Length?,  // the length at which half of the fish slip through the net
  mesh_range: Length?,  // from a quarter held to three quarters held (default a fifth of --mesh)
  max_shrink: Percent = 5,  // the percentage by which a linked group's mean may fall
  max_growth: Length?,  // the most that a group grows in 30 days (default 6 cm)
  // growth in each month from January, as 12 percentages of full pace with commas between
  season: Text?,
  bar_width: Length?,  // the lengths that one bar covers (default: chosen to suit the samples)
  unit: Unit = :cm,    // the unit of every length, in the file and in these options
} where mesh is not none or mesh_range is none, "--mesh-range needs --mesh"

type PondName = Text where not it.is_blank(), "needs a pond's name"

Options is cli.Cli {
  file as "FILE",
  out as "-o --out",
  pond as "--pond NAME",
  season as "--season LIST",
  unit as "--unit"
}

fn Options.settings(self) -> Settings {
  Settings {
    unit: @unit,
    net: if @mesh is some(half) { mesh.leaky(half, @mesh_range) } else { :tight },
    penalty: @penalty,
    limits: Limits { max_shrink: @max_shrink, max_growth: @max_growth else @unit.max_growth },
    market: @market else @unit.market,
    season: read_season(@season),
  }
}

// The ways that a run can fail, apart from saving. A Text is the message for the user.
type Failure = bad_season(Text) | bad_data(Text) | read_failed(Text)

fn read_season(typed: Text?) -> Season {
  text = typed else return :steady
  seasons.read(text) catch mistake { fail Failure.bad_season(mistake.message()) }
}

fn read_sheet(file: cli.File?, pond: PondName?) -> Sheet {
  input = io.reader_or_stdin(file?.path()).read_all() catch e { fail Failure.read_failed("{e}") }
  sheets.read(input, pond) catch refusal { fail Failure.bad_data(refusal.message()) }
}

// Escapes control characters as the messages do. The space is there because `unquoted_line` would
// also escape a brace that begins its text.
fn printable(name: Str) -> Text { system.unquoted_line(" {name}").unquoted()[1..] }

// The findings have all the samples that were read and all their groups, and follow the user's
// options.
spec fn is_as_asked(findings: Study, options: Options) -> Bool {
  (last sheets.read_samples returned netfuls and findings.has_samples(netfuls))
    and linking.has_each_group_once(findings.tracking.tracks, findings.surveys)
    and findings.uses_penalty(options.penalty)
    and findings.settings.penalty == options.penalty
    and findings.settings.market == (options.market else options.unit.market)
    and is_season_typed(findings.settings.season, options.season)
    and findings.settings.limits.max_shrink == options.max_shrink
    and every track in findings.tracking.tracks { track.max_shrink == options.max_shrink }
}

spec fn is_season_typed(season: Season, typed: Text?) -> Bool {
  text = typed else return season is :steady
  seasons.read(text) returns stated and stated == season
}

fn run(options: Options) {
  claim before sheets.read_samples(text, _) {
    last io.Reader.read_all returned input and text.bytes == input
  }

  // Rows are skipped exactly when --pond names one of the sheet's ponds, and there are others.
  claim before sheets.read_samples(text, only) {
    if options.pond is some(wanted) {
      sheets.names_pond(text, sheets.plain_name(wanted))
        and if sheets.names_other_pond(text, sheets.plain_name(wanted)) {
          only is some(name) and name == wanted
        } else {
          only is none
        }
    } else {
      only is none
    }
  }

  // A row that's skipped is empty or names another pond, and a ditto mark isn't a pond.
  claim before sheets.read_samples(text, only) {
    only is none or not (sheets.has_unnamed_row(text) or sheets.names_ditto_mark(text))
  }

  claim before chart.draw(findings, _, _) { is_as_asked(findings, options) }
  claim before report.text(findings, _) { is_as_asked(findings, options) }

  settings = options.settings()
  out = options.out?.path()
  saving.check(out)

  sheet = read_sheet(options.file, options.pond)
  pond_name = sheet.pond_name.map(name => printable(name))
  findings = study.analyze(sheet.netfuls, settings)
  output = if options.text {
    report.text(findings, pond_name)
  } else {
    width =
      options.bar_width else bars.automatic_width(sheet.netfuls, settings.unit, settings.market)
    chart.draw(findings, width, pond_name)
  }

  saving.save_or_print(out, output)
  if sheet.warning is some(line) { Log.line("sizegroups: {system.unquoted_line(line)}") }
}

fn report_error(exit_code: u8, message: Str) -> u8 {
  io.report(exit_code, "sizegroups: {system.unquoted_line(message)}")
}

fn main() -> u8 {
  options = cli.read<Options>("sizegroups") catch e { return cli.report(e) }
  run(options) catch failure {
    return match failure {
      Failure(:bad_season(message)) => report_error(2, "--season {message}")
      Failure(:bad_data(message)) => report_error(1, message)
      Failure(:read_failed(message)) => report_error(2, message)
      saving.Failure(:may_hold_measurements) =>
        report_error(2, "--out would overwrite a file that may hold measurements")
      saving.Failure(:write_failed(message)) => report_error(3, message)
    }
  }

  0
}
