// Finds rows of fish that a stray quote has swallowed. A bare `"` opens a quoted cell, which runs
// on to the next quote. (A ditto mark that's valid CSV swallows nothing. See pond_names.stet.)
//
// This cuts the text into cells by itself, because what follows such a quote often isn't valid CSV,
// and the CSV reader then gives no cells to look at.
import time

const line_ends = ascii_set("\r\n")
const piece_ends = ascii_set(",\r\n")

// Returns the line on which the first row that has swallowed another begins, going by their dates.
pub fn find(text: Str) -> Int? {
  if not text.has('"') { return none }

  var rest = text.trim_prefix("\u{feff}"), line = 1, cells = List<Str>()
  loop {
    (cell, after) = cut_cell(rest)
    cells.push(cell)
    end = after.bytes.find_in_or_end(piece_ends)
    if after.get(end) != ',' {
      if is_shown_by_dates(cells) { return line }
      line += cells.sum(finished => finished.count("\n"))
      if after.get(end) == '\n' { line += 1 }
      cells.clear()
    }

    if end == after.size { return none }
    rest = after[end + 1..]
  }
}

// Returns the first cell's text, without the quotes around it, and the rest, which begins with any
// closing quote. A quote that's never closed takes all that's left.
fn cut_cell(text: Str) -> (Str, Str) {
  quoted = text.strip_prefix("\"") else {
    end = text.bytes.find_in_or_end(piece_ends)
    return (text[..end], text[end..])
  }

  var end = quoted.bytes.find_or_end('"')
  while quoted[end..].starts_with("\"\"") { end += 2 + quoted[end + 2..].bytes.find_or_end('"') }
  (quoted[..end], quoted[end..])
}

fn is_shown_by_dates(cells: [Str]) -> Bool {
  long_cells = cells.filter(cell => is_long(cell))
  if long_cells.is_empty() { return false }
  long_cells.any(cell => cell.split_in(piece_ends).any(piece => is_date(piece)))
    or has_two_whole_rows(cells)
    or has_two_whole_rows(without_notes(cells))
}

// Dates aren't enough to go by where other ponds' dates may be bad. This goes by a row's shape:
// whether stray quotes join two whole rows in it, or it isn't wanted and yet holds a whole row that
// is.
pub fn is_shown_by_shape(cells: [Str], is_wanted: fn([Text]) -> Bool) -> Bool {
  if not cells.any(cell => is_long(cell)) { return false }
  if whole_rows(without_notes(cells)).size >= 2 { return true }
  rows = whole_rows(cells)
  rows.size >= 2 and rows.any(row => is_wanted(row)) and not is_wanted(cells.map(cell => "{cell}"))
}

fn is_long(cell: Str) -> Bool { cell.bytes.find_in(line_ends) is not none }

fn without_notes(cells: [Str]) -> List<Str> {
  cells.map(cell => if is_quoted_note(cell) { "" } else { cell })
}

// A real note is one cell of its row, however many pieces it has. The text between two stray quotes
// differs from one in that it begins and ends at the edge of a cell.
fn is_quoted_note(cell: Str) -> Bool {
  pieces = cell.split_in(piece_ends)
  pieces.size > 1 and (pieces[0] != "" or pieces[pieces.size - 1] != "")
}

// Quotes in several columns can join two rows and leave both dates outside the cell that joins
// them. Each of those lines still has a piece for every cell, with its date in the same place.
fn has_two_whole_rows(cells: [Str]) -> Bool {
  rows = whole_rows(cells)
  for column in 0..cells.size {
    if rows.count(pieces => is_date(pieces[column])) >= 2 { return true }
  }

  false
}

// The lines of a row that have a piece for every cell, as they'd be read if it had no quotes.
fn whole_rows(cells: [Str]) -> List<List<Text>> {
  typed = cells.join(",")
  typed.split_in(line_ends)
    .filter(line => line.count(",") + 1 == cells.size)
    .map(line => line.split(',').map(piece => "{piece}"))
}

fn is_date(piece: Str) -> Bool { time.Date.parse(piece.trim()) is not none }
