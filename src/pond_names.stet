// Tells a sheet's ponds apart, and finds the one that the farmer asked for.
part of samples

import csv
import ./dittos

// `name` is as the sheet first spells it. A sheet with no other ponds is that pond's own file, so
// all of it is to be read, even the rows that name no pond. `unnamed_lines` is where they begin.
pub data ChosenPond { name: Text, has_others: Bool, unnamed_lines: List<Int> = [] }

// `named` has each of the sheet's ponds once, in order and as first spelled.
pub data NoPond { wanted: Text, named: List<Text> }

pub fn find_pond(text: Str, wanted: Str) -> ChosenPond {
  claim if succeeds {
    names_pond(text, plain_name(wanted))
      and result.name.bytes.lower_ascii() == plain_name(wanted)
      and result.has_others == names_other_pond(text, plain_name(wanted))
  }

  if text.is_blank() { fail NoPond { wanted: wanted.trim(), named: [] } }
  var reader = open_sheet(text), spellings = Map<List<u8>, Text>(), unnamed_lines = List<Int>()
  spec rows = csv.table_of(csv.without_bom(text, true), ',')
  spec names = bytes_of(reader.names)
  while reader.next() {
    invariant reader.separator_byte() == ',' and not reader.is_exact()
    invariant bytes_of(reader.names) == names
    invariant every key, name in spellings { name.bytes.lower_ascii() == key }
    invariant every key: List<u8> {
      left = rows_in_pond(names, csv.table_of(reader.remaining(), ','), key)
      if spellings.has(key) {
        left < rows_in_pond(names, rows[1..], key)
      } else {
        left == rows_in_pond(names, rows[1..], key)
      }
    }

    if hides_row(reader, wanted) { fail BadLine { line: reader.line, mistake: :ditto_mark } }
    if pond_of(reader) is some(name) {
      _ = spellings.get_or_insert(name.bytes.lower_ascii(), name)

      // A spreadsheet saves a ditto mark as valid CSV, where it would pass for another pond.
      if name == "\"" and name != wanted.trim() { unnamed_lines.push(reader.line) }
    } else if not is_empty_row(reader) {
      unnamed_lines.push(reader.line)
    }
  }

  name = spellings.get(wanted.trim().bytes.lower_ascii())
    else fail NoPond { wanted: wanted.trim(), named: spellings.values() }
  spec keys = spellings.keys()
  prove if keys.size > 1 {
    keys[0] != keys[1] and names_pond(text, keys[0]) and names_pond(text, keys[1])
  }

  ChosenPond { name, has_others: spellings.size > 1, unnamed_lines }
}

fn hides_row(reader: csv.Reader, wanted: Str) -> Bool {
  column = reader.names.find("pond") else return false
  dittos.hides_row(
    reader.row.map(cell => cell[..]),
    row => row[column].trim().equals_no_case_ascii(wanted.trim()),
  )
}

fn is_skipped(reader: csv.Reader, only: Str?) -> Bool {
  claim result == not is_kept(bytes_of(reader.names), bytes_of(reader.row), only)

  wanted = only else return false
  name = pond_of(reader) else return true
  not name.equals_no_case_ascii(wanted.trim())
}

// The name in the current row, trimmed, unless it's blank or there's no such column.
fn pond_of(reader: csv.Reader) -> Str? {
  claim every key: List<u8> {
    is_in_pond(bytes_of(reader.names), bytes_of(reader.row), key)
      == (result is some(name) and name.bytes.lower_ascii() == key)
  }

  proof cell_is_found(reader, "pond")
  name = (try reader.get("pond")).trim()
  if name.is_blank() { none } else { name }
}
