// Which of a sheet's columns are read, and which are ignored.
import csv

const used: List<Text> = ["date", "length", "count", "pond"]

// The name that a column goes by, given its heading as it's spelled.
pub fn name_of(heading: Str) -> Text { heading.trim().lower_ascii() }

pub fn has_required(names: [Text]) -> Bool { names.has("date") and names.has("length") }

// Lists the ignored columns in order, if there are any. It leaves out one that has no heading and
// holds nothing.
pub fn warning(text: Str) -> Text? {
  var reader = csv.named_reader(text, ',')
  empty = wholly_blank(edit reader)
  var listed = List<Text>()
  for at, heading in reader.names {
    if empty.has(at) or used.has(name_of(heading)) { continue }
    listed.push(
      if heading.is_blank() { "column {at + 1} (no heading)" } else { "\"{heading.trim()}\"" }
    )
  }

  if listed.is_empty() { return none }
  ending = if reader.names.any(heading => name_of(heading) == "count") {
    ""
  } else {
    ". There's no count column, so each row was taken as one fish"
  }

  "ignored columns: {listed.join(", ")}{ending}"
}

// The positions of the columns that have no heading and hold nothing. It stops reading once there
// can't be any.
fn wholly_blank(edit reader: csv.Reader) -> Set<Size> {
  var empty = Set<Size>()
  for at, heading in reader.names {
    if heading.is_blank() { empty.add(at) }
  }

  while not empty.is_empty() and reader.next() { empty.retain(at => reader.row[at].is_blank()) }
  empty
}
