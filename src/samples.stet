// The farmer's measurements, and how they're read from CSV.
import csv
import time

// A distance along a fish, in whichever unit the farmer measures.
pub type Distance = Decimal(2)

// The upper limits are far beyond any pond. They keep the arithmetic on whole numbers exact.
pub type Length = Distance where 0 < it <= 100_000
pub const max_fish = 1_000_000_000

// All of a sample's fish that have one length.
pub data Tally { length: Length, count: Int } where 1 <= count <= max_fish

// One netful. `read` gives each length once, shortest first.
pub data Sample { date: time.Date, tallies: List<Tally> } where tallies.size > 0

pub fn Sample.fish_count(self) -> Int { @tallies.sum(tally => tally.count) }

pub table Mistake | message: Str {
  no_columns      | "the first line has to name the columns date and length"
  bad_date        | "expected a date such as 2026-04-15"
  bad_length      | "expected a length from 0.01 to 100000"
  bad_count       | "expected a count from 0 to 1000000000"
  too_many_fish   | "one sample has more than a billion fish"
}

pub data BadLine { line: Int, mistake: Mistake }
pub data NoFish {}

// Reads CSV that has the columns date, length and optionally count. The rows that share a date are
// one sample, wherever they are in the file. Returns the samples, earliest first.
pub fn read(text: Str) -> List<Sample> {
  if text.is_blank() { fail NoFish {} }
  var reader = csv.named_reader(text, ',')
  reader.rename_columns(name => name.trim().lower_ascii())
  if not (reader.names.has("date") and reader.names.has("length")) {
    fail BadLine { line: 1, mistake: :no_columns }
  }

  var nets = Map<time.Date, Net>()
  while reader.next() {
    // A spreadsheet writes an empty row as a line of commas.
    if reader.row.all(cell => cell.is_blank()) { continue }
    add_row(edit nets, reader) catch mistake { fail BadLine { line: reader.line, mistake } }
  }

  if nets.is_empty() { fail NoFish {} }
  nets.map((date, net) => Sample { date, tallies: net.tallies() }).sorted_by(sample => sample.date)
}

// A sample while it's being read.
type Net { counts: Map<Length, Int> = Map(), total: Int = 0 }

fn Net.tallies(self) -> List<Tally> {
  @counts.map((length, count) => Tally { length, count }).sorted_by(tally => tally.length)
}

fn add_row(edit nets: Map<time.Date, Net>, reader: csv.Reader) {
  date = time.Date.parse(required_cell(reader, "date")) else fail Mistake.bad_date
  length = parse_length(required_cell(reader, "length")) else fail Mistake.bad_length
  count = (reader.get("count") else "1").trim().to_int() else fail Mistake.bad_count
  if not (0 <= count <= max_fish) { fail Mistake.bad_count }
  if count == 0 { return }

  edit net = nets.get_or_insert(date, Net {})
  if net.total + count > max_fish { fail Mistake.too_many_fish }
  net.total += count
  net.counts.get_or_insert(length, 0) += count
}

fn required_cell(reader: csv.Reader, column: Str) -> Text {
  (reader.get(column) else panic("the header was checked")).trim()
}

// Rounds to hundredths, since a length that a spreadsheet has converted may have many more digits.
fn parse_length(text: Str) -> Length? {
  Length.of(try Distance.from_float(try text.to_float(), :half_up))
}
