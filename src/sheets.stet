// Reads the farmer's samples from a sheet of CSV.
part fish_count_specs, pond_name_specs, pond_names

import csv
import time
import ./columns
import ./refusals { Mistake, Refusal }
import ./samples { Distance, Length, Sample, Tally, max_fish }
import ./swallowed_rows

// All that a run takes from its input. `pond_name` is the chosen pond's, as the sheet first spells
// it, and `warning` lists the columns that were ignored.
pub data Sheet { netfuls: List<Sample>, pond_name: Text?, warning: Text? }

// With `pond`, this reads just that pond's fish. It fails with a Refusal.
pub fn read(input: [u8], pond: Str?) -> Sheet {
  text = input.utf8() else fail Refusal.not_utf8
  read_text(text, pond) catch csv.ParseError(reason) { fail Refusal.not_csv("{reason}") }
}

fn read_text(text: Str, pond: Str?) -> Sheet {
  wanted = pond else return Sheet {
    netfuls: read_samples(text),
    pond_name: none,
    warning: columns.warning(text),
  }

  chosen = find_pond(text, wanted)
  netfuls = if chosen.has_others { read_samples(text, wanted) } else { read_samples(text) }
  Sheet { netfuls, pond_name: chosen.name, warning: columns.warning(text) }
}

// Reads CSV that has the columns date, length and optionally count and pond. The rows that share a
// date are one sample, wherever they are in the file. Returns the samples, earliest first. With
// `only`, it skips the rows that don't name that pond.
pub fn read_samples(text: Str, only: Str? = none) -> List<Sample> {
  // The samples have every fish in the file, or in that pond, at its date and length, and no
  // others.
  claim if succeeds {
    every fish: Fish {
      count_in_samples(result, fish) == count_in_file(text, only, fish)
    }
  }

  // Fish that the file puts in different ponds are never pooled. With `only`, the claim above
  // says so.
  claim if succeeds and only is none {
    every one: List<u8> {
      every other: List<u8> {
        if names_pond(text, one) and names_pond(text, other) { one == other }
      }
    }
  }

  // No date has two samples.
  claim if succeeds {
    every i in 1..result.size { result[i - 1].date < result[i].date }
  }

  if text.is_blank() { fail Refusal.no_fish }
  chosen = only.map(name => Pond.new(name))
  var reader = open_sheet(text)
  spec rows = csv.table_of(csv.without_bom(text, true), ',')
  var partials = Map<time.Date, PartialSample>(), first_pond: Pond? = none
  spec names = bytes_of(reader.names)
  while reader.next() {
    invariant reader.separator_byte() == ',' and not reader.is_exact()
    invariant every fish: Fish {
      count_in_partials(partials, fish)
          + count_in_rows(names, csv.table_of(reader.remaining(), ','), only, fish)
        == count_in_file(text, only, fish)
    }

    invariant every name: List<u8> {
      only is not none
        or (first_pond is some(first) and first.key == name)
        or rows_in_pond(names, csv.table_of(reader.remaining(), ','), name)
          == rows_in_pond(names, rows[1..], name)
    }

    if chosen is some(pond) {
      if not is_row_of(reader, pond) { continue }
    } else {
      refuse_second_pond(edit first_pond, reader)
    }

    if is_empty_row(reader) {
      proof blank_row_has_no_fish(names, reader.row)
      continue
    }

    add_row(edit partials, reader) catch mistake { fail Refusal.bad_line(reader.line, mistake) }
  }

  if partials.is_empty() { fail Refusal.no_fish }
  samples_of(partials)
}

// Returns a reader that's about to read the first row after the header.
fn open_sheet(text: Str) -> csv.Reader {
  spec rows = csv.table_of(csv.without_bom(text, true), ',')
  claim if succeeds {
    result.separator_byte() == ','
      and not result.is_exact()
      and rows.size > 0
      and rows[1..] == csv.table_of(result.remaining(), ',')
      and bytes_of(result.names) == column_names(rows[0])
  }

  if swallowed_rows.find(text) is some(line) { fail Refusal.bad_line(line, :swallowed_row) }
  var reader = csv.named_reader(text, ',')
  proof csv.table_splits_at_first_record(reader.names, csv.without_bom(text, true), ',')
  reader.rename_columns(name => columns.name_of(name))
  if not columns.has_required(reader.names) { fail Refusal.bad_line(1, :no_columns) }
  reader
}

// A spreadsheet writes an empty row as a line of commas.
fn is_empty_row(reader: csv.Reader) -> Bool { reader.row.all(cell => cell.is_blank()) }

fn samples_of(partials: Map<time.Date, PartialSample>) -> List<Sample> {
  claim every fish: Fish {
    count_in_samples(result, fish) == count_in_partials(partials, fish)
  }

  claim every i in 1..result.size { result[i - 1].date < result[i].date }

  var netfuls = List<Sample>()
  for date, partial in partials {
    invariant every fish: Fish {
      count_in_samples(netfuls, fish)
        == if _rest.has(fish.date) { 0 } else { count_in_partials(partials, fish) }
    }

    invariant every sample in netfuls { not _rest.has(sample.date) }
    invariant every j in 0..netfuls.size {
      every i in 0..j { netfuls[i].date != netfuls[j].date }
    }

    netfuls.push(Sample { date, tallies: partial.tallies() })
  }

  netfuls.sorted_by(sample => sample.date)
}

// A sample while it's being read.
type PartialSample { counts: Map<Length, Int> = Map(), total: Int = 0 }

fn PartialSample.tallies(self) -> List<Tally> {
  claim every length: Length {
    count_in_tallies(result, length) == (@counts.get(length) else 0)
  }

  claim every i in 1..result.size { result[i - 1].length < result[i].length }

  @counts.map((length, count) => Tally { length, count }).sorted_by(tally => tally.length)
}

fn add_row(edit partials: Map<time.Date, PartialSample>, reader: csv.Reader) {
  claim if succeeds {
    every fish: Fish {
      count_in_partials(partials, fish)
        == count_in_partials(old partials, fish)
          + count_in_row(bytes_of(reader.names), bytes_of(reader.row), fish)
    }
  }

  proof cell_is_found(reader, "date")
  proof cell_is_found(reader, "length")
  proof cell_is_found(reader, "count")
  date = time.Date.parse(required_cell(reader, "date")) else fail Mistake.bad_date
  length = parse_length(required_cell(reader, "length")) else fail Mistake.bad_length
  count = (reader.get("count") else "1").trim().to_int() else fail Mistake.bad_count
  if not (0 <= count <= max_fish) { fail Mistake.bad_count }
  if count == 0 { return }

  edit partial = partials.get_or_insert(date, PartialSample {})
  if partial.total + count > max_fish { fail Mistake.too_many_fish }
  partial.total += count
  partial.counts.get_or_insert(length, 0) += count
}

fn required_cell(reader: csv.Reader, column: Str) -> Str {
  (reader.get(column) else panic("the header was checked")).trim()
}

// Rounds to hundredths, since a length that a spreadsheet has converted may have many more digits.
fn parse_length(text: [u8]) -> Length? {
  Length.of(try Distance.from_float(try text.to_float(), :half_up))
}
