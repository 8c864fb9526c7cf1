// Counts the fish in a file and in its samples, so that a claim can compare them, and finds the
// file's ponds. None of this runs.
part of sheets

import csv
import time

// All that's known of one fish. The claims count how many there are like it.
pub data Fish { date: time.Date, length: Length }

// `csv.table_of` is the CSV library's own definition of a text's rows and cells. With `only`, this
// counts just the rows that name that pond.
pub spec fn count_in_file(text: [u8], only: Str?, fish: Fish) -> Int {
  rows = csv.table_of(csv.without_bom(text, true), ',')
  if rows.size == 0 { 0 } else { count_in_rows(column_names(rows[0]), rows[1..], only, fish) }
}

spec fn column_names(header: [List<u8>]) -> List<List<u8>> {
  header.map(name => name.trim().lower_ascii())
}

spec fn count_in_rows(names: [List<u8>], rows: [List<List<u8>>], only: Str?, fish: Fish) -> Int {
  rows.sum(row => if is_kept(names, row, only) { count_in_row(names, row, fish) } else { 0 })
}

spec fn is_kept(names: [List<u8>], row: [List<u8>], only: Str?) -> Bool {
  wanted = only else return true
  is_in_pond(names, row, plain_name(wanted))
}

pub spec fn plain_name(name: [u8]) -> [u8] { without_blanks(name).lower_ascii() }

// Takes characters off either end for as long as they'd be a blank cell by themselves.
spec fn without_blanks(name: [u8]) -> [u8] {
  decreases name.size

  if name.size == 0 { return name }
  second = min(utf8_width(name[0]), name.size)
  if not has_text(name[..second]) { return without_blanks(name[second..]) }
  last = name.find_last_where(byte => not (128 <= byte < 192)) else 0
  if has_text(name[last..]) { name } else { without_blanks(name[..last]) }
}

spec fn count_in_row(names: [List<u8>], row: [List<u8>], fish: Fish) -> Int {
  date_cell = cell_under(names, row, "date")?.trim() else return 0
  length_cell = cell_under(names, row, "length")?.trim() else return 0
  if length_cell.size > 1 << 48 { return 0 }  // A proof's text can be longer than any real one.
  if time.parsed_date(date_cell) != fish.date or parse_length(length_cell) != fish.length {
    return 0
  }

  count_cell = cell_under(names, row, "count")?.trim() else return 1
  parsed_int(count_cell) else 0
}

spec fn cell_under(names: [List<u8>], row: [List<u8>], column: [u8]) -> [u8]? {
  at = names.find_where(name => name == column) else return none
  if at < row.size { row[at] } else { none }
}

// Whether a row of the file has this pond, whose name is given trimmed and in lower case.
pub spec fn names_pond(text: [u8], pond: [u8]) -> Bool {
  rows = csv.table_of(csv.without_bom(text, true), ',')
  rows.size > 0 and rows_in_pond(column_names(rows[0]), rows[1..], pond) > 0
}

pub spec fn names_other_pond(text: [u8], pond: [u8]) -> Bool {
  any other: List<u8> { other != pond and names_pond(text, other) }
}

// Whether a pond cell holds nothing but a straight or curly ditto mark.
pub spec fn names_ditto_mark(text: [u8]) -> Bool {
  names_pond(text, "\"") or names_pond(text, "“") or names_pond(text, "”")
}

// Whether a row that isn't empty has a blank pond cell, or none.
pub spec fn has_unnamed_row(text: [u8]) -> Bool {
  rows = csv.table_of(csv.without_bom(text, true), ',')
  rows.size > 0 and unnamed_rows(column_names(rows[0]), rows[1..]) > 0
}

spec fn unnamed_rows(names: [List<u8>], rows: [List<List<u8>>]) -> Int {
  rows.count(row => is_unnamed(names, row))
}

spec fn is_unnamed(names: [List<u8>], row: [List<u8>]) -> Bool {
  not has_text(cell_under(names, row, "pond") else []) and any cell in row { has_text(cell) }
}

spec fn has_text(cell: [u8]) -> Bool {
  any char in utf8_chars(cell) { not is_blank_char(char) }
}

spec fn rows_in_pond(names: [List<u8>], rows: [List<List<u8>>], pond: [u8]) -> Int {
  rows.count(row => is_in_pond(names, row, pond))
}

spec fn is_in_pond(names: [List<u8>], row: [List<u8>], pond: [u8]) -> Bool {
  cell = cell_under(names, row, "pond") else return false
  plain_name(cell) == pond and has_text(cell)
}

pub spec fn count_in_samples(netfuls: [Sample], fish: Fish) -> Int {
  netfuls.sum(sample => if sample.date == fish.date {
    count_in_tallies(sample.tallies, fish.length)
  } else {
    0
  })
}

spec fn count_in_tallies(tallies: [Tally], length: Length) -> Int {
  tallies.sum(tally => if tally.length == length { tally.count } else { 0 })
}

spec fn count_in_nets(nets: Map<time.Date, Net>, fish: Fish) -> Int {
  net = nets.get(fish.date) else return 0
  net.counts.get(fish.length) else 0
}

spec fn bytes_of(cells: [Text]) -> List<List<u8>> { cells.map(cell => cell.bytes) }

proof fn cell_is_found(reader: csv.Reader, column: Str) {
  spec cell = cell_under(bytes_of(reader.names), bytes_of(reader.row), column)
  claim if reader.get(column) is some(text) {
    cell is some(found) and found == text
  } else {
    cell is none
  }
}

proof fn blank_row_has_no_fish(names: [List<u8>], row: [Text]) {
  require row.all(cell => cell.is_blank())
  claim every fish: Fish { count_in_row(names, bytes_of(row), fish) == 0 }

  prove every cell in row { time.parsed_date(cell.bytes.trim()) is none } by {
    blank_is_no_date(cell)
  }
}

proof fn blank_is_no_date(cell: Str) {
  require cell.is_blank()
  claim time.parsed_date(cell.bytes.trim()) is none
}
