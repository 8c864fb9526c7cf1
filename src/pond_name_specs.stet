// Says which ponds a sheet names, so that claims can judge pond_names.stet. None of this runs, and
// it shares no code with what does.
part of sheets

import csv

pub spec fn plain_name(name: [u8]) -> [u8] { without_blanks(name).lower_ascii() }

// Takes characters off either end for as long as they'd be a blank cell by themselves.
spec fn without_blanks(name: [u8]) -> [u8] {
  decreases name.size

  if name.size == 0 { return name }
  second = min(utf8_width(name[0]), name.size)
  if not has_text(name[..second]) { return without_blanks(name[second..]) }
  last = name.find_last_where(byte => not (128 <= byte < 192)) else 0
  if has_text(name[last..]) { name } else { without_blanks(name[..last]) }
}

// Whether a row of the file has this pond, whose name is given trimmed and in lower case.
pub spec fn names_pond(text: [u8], pond: [u8]) -> Bool {
  rows = csv.table_of(csv.without_bom(text, true), ',')
  rows.size > 0 and rows_in_pond(column_names(rows[0]), rows[1..], pond) > 0
}

pub spec fn names_other_pond(text: [u8], pond: [u8]) -> Bool {
  any other: List<u8> { other != pond and names_pond(text, other) }
}

// Whether a pond cell holds nothing but a straight or curly ditto mark.
pub spec fn names_ditto_mark(text: [u8]) -> Bool {
  names_pond(text, "\"") or names_pond(text, "“") or names_pond(text, "”")
}

// Whether a row that isn't empty has a blank pond cell, or none.
pub spec fn has_unnamed_row(text: [u8]) -> Bool {
  rows = csv.table_of(csv.without_bom(text, true), ',')
  rows.size > 0 and unnamed_rows(column_names(rows[0]), rows[1..]) > 0
}

spec fn unnamed_rows(names: [List<u8>], rows: [List<List<u8>>]) -> Int {
  rows.count(row => is_unnamed(names, row))
}

spec fn is_unnamed(names: [List<u8>], row: [List<u8>]) -> Bool {
  not has_text(cell_under(names, row, "pond") else []) and any cell in row { has_text(cell) }
}

spec fn has_text(cell: [u8]) -> Bool {
  any char in utf8_chars(cell) { not is_blank_char(char) }
}

spec fn rows_in_pond(names: [List<u8>], rows: [List<List<u8>>], pond: [u8]) -> Int {
  rows.count(row => is_in_pond(names, row, pond))
}

spec fn is_in_pond(names: [List<u8>], row: [List<u8>], pond: [u8]) -> Bool {
  cell = cell_under(names, row, "pond") else return false
  plain_name(cell) == pond and has_text(cell)
}
