// How many groups a sample gets, with penalties, rulers and a mesh.
import server/scenarios { CommandResult, run_command }
import ../fixtures { rounded_rows, stock }
import ../main { with_tool }
import ./helpers { counts_on, report_of }

test "the penalty is stated, and can be changed" with scenarios {
  input = "date,length,count\n2026-04-01,10,20\n2026-04-01,11,20\n2026-04-01,30,10\n"
  with_tool(() => {
    usual = run_command("--text", input: input).stdout
    expect usual.contains("50 fish in 2 groups") and usual.contains("penalty 11.74;")

    strict = run_command("--text --penalty 900", input: input).stdout
    expect strict.contains("50 fish in 1 group\n") and strict.contains("penalty 900.00;")
    expect run_command("--text --penalty=-1", input: input).exit_code == 2
  })
}

test "each sample has its own default penalty, and a stated one applies to all" with scenarios {
  input = "date,length,count\n2026-05-01,22,200\n2026-06-01,24,1\n2026-04-01,20,50\n"
  (options, expected) = each(("", "11.74 15.89 8.99"), ("--penalty 0", "0.00 0.00 0.00"))
  with_tool(() => {
    output = run_command("--text {options}", input: input).stdout
    stated = output.lines().filter_map(line => (try line.strip_prefix("    penalty ")).cut(';').0)
    expect stated.join(" ") == expected
  })
}

test "one stocking that's measured in whole inches is one group" with scenarios {
  // The first is of fingerlings. In the second, three of the fish were written down to the half.
  rows = each("2,7 3,143 4,143 5,7", "4,9 5,70 5.5,1 6,139 6.5,1 7,70 7.5,1 8,9")
  input = "date,length,count\n{rows.words().map(row => "2026-04-01,{row}\n").join("")}"
  with_tool(() => {
    expect run_command("--text --unit inch", input: input).stdout.contains("300 fish in 1 group\n")
  })
}

test "inches that are written to the millimeter aren't groups" with scenarios {
  input = "date,length,count\n"
    + counts_on("2026-06-01", 12, [4, 11, 21, 26, 22, 12, 4])
    + "2026-06-01,12.7,22\n2026-06-01,15.2,60\n2026-06-01,17.8,18\n"
  findings = """
    Samples
      2026-06-01: 200 fish in 1 group
        15.1 ± 1.5 cm, about 200 fish
        penalty 15.89; another would gain 0.00

    Groups
      A: 15.1 cm on 2026-06-01
        needs sightings 14 days apart for a forecast
    """
  with_tool(() => {
    expect run_command("--text", input: input) == CommandResult { stdout: report_of(findings) }
    expect run_command("--bar-width 0.02", input: input).stdout
      .contains("15.19 to under 15.21 cm: 60 measured")
  })
}

table Ruler         | unit: Str | step: F64 {
  inches            | "inch"    | 1.0
  half_inches       | "inch"    | 0.5
  quarter_inches    | "inch"    | 0.25
  centimeters       | "cm"      | 1.0
  half_centimeters  | "cm"      | 0.5
  inches_as_cm      | "cm"      | 2.54
  half_inches_as_cm | "cm"      | 1.27
  centimeters_as_mm | "mm"      | 10.0
  fives_of_mm       | "mm"      | 5.0
  inches_as_mm      | "mm"      | 25.4
  half_inches_as_mm | "mm"      | 12.7
}

type TenthsOfSteps = Int where 20 <= it <= 150
type SpreadPercent = Int where 8 <= it <= 20
type Slices = Int where 2 <= it <= 10
type FinePercent = Int where 0 <= it <= 50
type Stockings = Int where 1 <= it <= 2
type StockSize = Int where 30 <= it <= 1000

// Up to half of the fish are measured more finely than the rest, in `slices` of the ruler's step.
test "each stocking is one group, however its fish were rounded" (
  ruler: Ruler,
  tenths: TenthsOfSteps,
  spread_percent: SpreadPercent,
  slices: Slices,
  fine_percent: FinePercent,
  size: StockSize,
  stockings: Stockings,
) with scenarios {
  mean = F64(tenths) / 10.0 * ruler.step
  spread = mean * F64(spread_percent) / 100.0
  fine = size * fine_percent / 100
  var input = "date,length,count\n"
  true_means = [mean, 4.0 * mean].first_items(stockings).map(middle => middle)
  for middle in true_means {
    input.add(rounded_rows(stock(size - fine, middle, spread * middle / mean), ruler.step))
    input.add(rounded_rows(stock(fine, middle, spread * middle / mean), ruler.step / F64(slices)))
  }

  with_tool(() => {
    means = run_command("--text --unit {ruler.unit}", input: input).stdout
      .lines()
      .filter_map(line => line.cut_text(" ± ").0.trim().to_float())
    near = true_means.map(middle => means.count(found => (found - middle).abs() < 1.1 * ruler.step))
    expect near.sum() == means.size and near.all(count => count >= 1)

    // Two rulers can leave a stocking this narrow with counts that no one bell curve fits.
    is_ambiguous = fine > 0 and spread < ruler.step / 3.0
    if not is_ambiguous { expect means.size == stockings }
  })
}

test "escaped fish are only estimated when the mesh is given" with scenarios {
  with_tool(() => {
    expect not run_command("--text one.csv").stdout.contains("escaped")
    expect run_command("--text one.csv --mesh 20").stdout
      .contains("about 1 fish, and 1 more escaped")
    expect run_command("--text one.csv --mesh-range 3").stderr.contains("--mesh-range needs --mesh")
  })
}
