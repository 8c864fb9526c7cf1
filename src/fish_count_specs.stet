// Counts the fish in a file and in its samples, so that a claim can compare them. None of this
// runs.
part of sheets

import csv
import time

// All that's known of one fish. The claims count how many there are like it.
pub data Fish { date: time.Date, length: Length }

// `csv.table_of` is the CSV library's own definition of a text's rows and cells. With `only`, this
// counts just the rows that name that pond.
pub spec fn count_in_file(text: [u8], only: Str?, fish: Fish) -> Int {
  rows = csv.table_of(csv.without_bom(text, true), ',')
  if rows.size == 0 { 0 } else { count_in_rows(column_names(rows[0]), rows[1..], only, fish) }
}

spec fn column_names(header: [List<u8>]) -> List<List<u8>> {
  header.map(name => name.trim().lower_ascii())
}

spec fn count_in_rows(names: [List<u8>], rows: [List<List<u8>>], only: Str?, fish: Fish) -> Int {
  rows.sum(row => if is_kept(names, row, only) { count_in_row(names, row, fish) } else { 0 })
}

spec fn is_kept(names: [List<u8>], row: [List<u8>], only: Str?) -> Bool {
  wanted = only else return true
  is_in_pond(names, row, plain_name(wanted))
}

spec fn count_in_row(names: [List<u8>], row: [List<u8>], fish: Fish) -> Int {
  date_cell = cell_under(names, row, "date")?.trim() else return 0
  length_cell = cell_under(names, row, "length")?.trim() else return 0
  if length_cell.size > 1 << 48 { return 0 }  // A proof's text can be longer than any real one.
  if time.parsed_date(date_cell) != fish.date or parse_length(length_cell) != fish.length {
    return 0
  }

  count_cell = cell_under(names, row, "count")?.trim() else return 1
  parsed_int(count_cell) else 0
}

spec fn cell_under(names: [List<u8>], row: [List<u8>], column: [u8]) -> [u8]? {
  at = names.find_where(name => name == column) else return none
  if at < row.size { row[at] } else { none }
}

pub spec fn count_in_samples(netfuls: [Sample], fish: Fish) -> Int {
  netfuls.sum(sample => if sample.date == fish.date {
    count_in_tallies(sample.tallies, fish.length)
  } else {
    0
  })
}

spec fn count_in_tallies(tallies: [Tally], length: Length) -> Int {
  tallies.sum(tally => if tally.length == length { tally.count } else { 0 })
}

spec fn count_in_partials(partials: Map<time.Date, PartialSample>, fish: Fish) -> Int {
  partial = partials.get(fish.date) else return 0
  partial.counts.get(fish.length) else 0
}

spec fn bytes_of(cells: [Text]) -> List<List<u8>> { cells.map(cell => cell.bytes) }

proof fn cell_is_found(reader: csv.Reader, column: Str) {
  spec cell = cell_under(bytes_of(reader.names), bytes_of(reader.row), column)
  claim if reader.get(column) is some(text) {
    cell is some(found) and found == text
  } else {
    cell is none
  }
}

proof fn blank_row_has_no_fish(names: [List<u8>], row: [Text]) {
  require row.all(cell => cell.is_blank())
  claim every fish: Fish { count_in_row(names, bytes_of(row), fish) == 0 }

  prove every cell in row { time.parsed_date(cell.bytes.trim()) is none } by {
    blank_is_no_date(cell)
  }
}

proof fn blank_is_no_date(cell: Str) {
  require cell.is_blank()
  claim time.parsed_date(cell.bytes.trim()) is none
}
