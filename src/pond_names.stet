// Tells a sheet's ponds apart, and finds the one that the farmer asked for.
part of samples

import csv
import ./dittos

// `name` is as the sheet first spells it. A sheet with no other ponds is that pond's own file, so
// all of it is to be read, even the rows that name no pond. `unnamed_lines` is where they begin.
pub data ChosenPond { name: Text, has_others: Bool, unnamed_lines: List<Int> = [] }

// `named` has each of the sheet's ponds once, in order and as first spelled.
pub data NoPond { wanted: Text, named: List<Text> }

pub fn find_pond(text: Str, wanted: Str) -> ChosenPond {
  if text.is_blank() { fail NoPond { wanted: wanted.trim(), named: [] } }
  var reader = open_sheet(text), spellings = Map<List<u8>, Text>(), unnamed_lines = List<Int>()
  while reader.next() {
    if hides_row(reader, wanted) { fail BadLine { line: reader.line, mistake: :ditto_mark } }
    if pond_of(reader) is some(name) {
      _ = spellings.get_or_insert(pond_key(name), name)
    } else if not is_empty_row(reader) {
      unnamed_lines.push(reader.line)
    }
  }

  name = spellings.get(pond_key(wanted))
    else fail NoPond { wanted: wanted.trim(), named: spellings.values() }
  ChosenPond { name, has_others: spellings.size > 1, unnamed_lines }
}

fn hides_row(reader: csv.Reader, wanted: Str) -> Bool {
  column = reader.names.find("pond") else return false
  dittos.hides_row(reader.row.map(cell => cell[..]), row => is_same_pond(row[column], wanted))
}

// The name in the current row, trimmed, unless it's blank or there's no such column.
fn pond_of(reader: csv.Reader) -> Str? {
  name = (try reader.get("pond")).trim()
  if name.is_blank() { none } else { name }
}

fn is_same_pond(one: Str, other: Str) -> Bool { one.trim().equals_no_case_ascii(other.trim()) }

fn pond_key(name: Str) -> List<u8> { name.bytes.trim().lower_ascii() }
