// Tells a sheet's ponds apart, and finds the one that the farmer asked for.
part of sheets

import csv
import ./swallowed_rows

// `name` is as it was spelled, but trimmed. Two names mean one pond exactly when they have the same
// `key`, so Pond.new is the whole rule for matching them.
data Pond { name: Text, key: List<u8> }

fn Pond.new(typed: Str) -> Pond {
  claim result.key == plain_name(typed) and result.name.bytes.lower_ascii() == result.key

  name = trim_blanks(typed)
  Pond { name, key: name.bytes.lower_ascii() }
}

// `trim` only knows ASCII, and `unicode.trim` leaves the zero-width spaces that `is_blank` counts.
fn trim_blanks(name: Str) -> Str {
  claim result == without_blanks(name)

  var rest = name
  while rest.bytes.decode_char(0) is some((_, second)) {
    invariant without_blanks(rest) == without_blanks(name)

    // In UTF-8, the bytes from 128 to 191 continue a character.
    last = rest.bytes.find_last_where(byte => not (128 <= byte < 192)) else 0
    if rest[..second].is_blank() {
      rest = rest[second..]
    } else if rest[last..].is_blank() {
      rest = rest[..last]
    } else {
      break
    }
  }

  rest
}

// The pond that the current row names, unless its cell is blank or there's no such column.
fn pond_of(reader: csv.Reader) -> Pond? {
  claim every key: List<u8> {
    is_in_pond(bytes_of(reader.names), bytes_of(reader.row), key)
      == (result is some(pond) and pond.key == key)
  }

  claim if result is some(pond) { pond.name.bytes.lower_ascii() == pond.key }

  cell = try reader.get("pond")
  if cell.is_blank() { none } else { Pond.new(cell) }
}

fn is_row_of(reader: csv.Reader, wanted: Pond) -> Bool {
  claim result == is_in_pond(bytes_of(reader.names), bytes_of(reader.row), wanted.key)

  pond_of(reader) is some(pond) and pond.key == wanted.key
}

// Without --pond, a sheet may name only one. `first_pond` is the first that it has named so far.
fn refuse_second_pond(edit first_pond: Pond?, reader: csv.Reader) {
  claim old first_pond is none or first_pond == old first_pond
  claim if succeeds {
    every key: List<u8> {
      if is_in_pond(bytes_of(reader.names), bytes_of(reader.row), key) {
        first_pond is some(first) and first.key == key
      }
    }
  }

  pond = pond_of(reader) else return
  first = first_pond else {
    first_pond = pond
    return
  }

  if pond.key != first.key { fail Refusal.two_ponds(reader.line, first.name, pond.name) }
}

// `name` is as the sheet first spells it. A sheet with no other ponds is that pond's own file, so
// all of it is to be read, even the rows that name no pond.
data ChosenPond { name: Text, has_others: Bool }

// Refuses the first row whose pond is a ditto mark, or is blank in a sheet of several ponds.
fn find_pond(text: Str, typed: Str) -> ChosenPond {
  claim if succeeds {
    names_pond(text, plain_name(typed))
      and result.name.bytes.lower_ascii() == plain_name(typed)
      and result.has_others == names_other_pond(text, plain_name(typed))
  }

  claim if succeeds {
    not names_ditto_mark(text) and not (result.has_others and has_unnamed_row(text))
  }

  wanted = Pond.new(typed)
  if text.is_blank() { fail Refusal.no_pond(wanted.name, []) }
  column = read_pond_column(text, wanted)
  if column.first_nameless_line() is some(line) { fail Refusal.bad_line(line, :no_pond_name) }

  name = column.spellings.get(wanted.key)
    else fail Refusal.no_pond(wanted.name, column.spellings.values())
  spec keys = column.spellings.keys()
  prove if keys.size > 1 {
    keys[0] != keys[1] and names_pond(text, keys[0]) and names_pond(text, keys[1])
  }

  ChosenPond { name, has_others: column.has_several_ponds() }
}

// What a sheet's pond column holds. `spellings` has each pond's name by its key, in order and as
// it's first spelled. The others are the first lines with a ditto mark, and with no name in a row
// that isn't empty.
data PondColumn {
  spellings: Map<List<u8>, Text> = Map(),
  first_ditto: Int? = none,
  first_blank: Int? = none,
}

fn PondColumn.has_several_ponds(self) -> Bool { @spellings.size > 1 }

// The first row whose pond can't be told. If only one pond is named, a blank cell means that one.
fn PondColumn.first_nameless_line(self) -> Int? {
  claim (result is none)
    == (@first_ditto is none and (@first_blank is none or @spellings.size <= 1))

  blank = if @has_several_ponds() { @first_blank } else { none }
  [@first_ditto, blank].filter_map(line => line).min()
}

fn PondColumn.add_row(edit self, reader: csv.Reader) {
  spec names = bytes_of(reader.names)
  spec row = bytes_of(reader.row)
  claim (@first_blank is none) == (old @first_blank is none and not is_unnamed(names, row))
  claim @first_ditto is not none
    or (old @first_ditto is none and every key: List<u8> {
      @spellings.has(key) == ((old @spellings).has(key) or is_in_pond(names, row, key))
    })

  match pond_cell(reader) {
    :named(pond) => _ = @spellings.get_or_insert(pond.key, pond.name)
    :ditto_mark => @first_ditto = @first_ditto else reader.line
    :blank => @first_blank = @first_blank else reader.line
    :empty_row => {}
  }
}

// Refuses a swallowed row on the way, since its pond would otherwise go unseen.
fn read_pond_column(text: Str, wanted: Pond) -> PondColumn {
  claim if succeeds {
    every key, name in result.spellings { name.bytes.lower_ascii() == key }
  }

  claim if succeeds and result.first_ditto is none {
    not names_ditto_mark(text)
      and every key: List<u8> { result.spellings.has(key) == names_pond(text, key) }
  }

  claim if succeeds and result.first_blank is none { not has_unnamed_row(text) }

  var reader = open_sheet(text), column = PondColumn {}
  spec rows = csv.table_of(csv.without_bom(text, true), ',')
  spec names = bytes_of(reader.names)
  while reader.next() {
    invariant reader.separator_byte() == ',' and not reader.is_exact()
    invariant bytes_of(reader.names) == names
    invariant every key, name in column.spellings { name.bytes.lower_ascii() == key }
    invariant every key: List<u8> {
      left = rows_in_pond(names, csv.table_of(reader.remaining(), ','), key)
      total = rows_in_pond(names, rows[1..], key)
      column.first_ditto is not none
        or if column.spellings.has(key) { left < total } else { left == total }
    }

    invariant not (column.spellings.has("\"")
      or column.spellings.has("“")
      or column.spellings.has("”"))
    invariant column.first_blank is not none
      or unnamed_rows(names, csv.table_of(reader.remaining(), ','))
        == unnamed_rows(names, rows[1..])

    if has_swallowed_row(reader, wanted) { fail Refusal.bad_line(reader.line, :swallowed_row) }
    column.add_row(reader)
  }

  column
}

type PondCell = named(Pond) | ditto_mark | blank | empty_row

fn pond_cell(reader: csv.Reader) -> PondCell {
  claim (result is :blank) == is_unnamed(bytes_of(reader.names), bytes_of(reader.row))
  claim result is :ditto_mark or every key: List<u8> {
    is_in_pond(bytes_of(reader.names), bytes_of(reader.row), key)
      == (result is :named(pond) and pond.key == key)
  }

  pond = pond_of(reader) else return if is_empty_row(reader) { :empty_row } else { :blank }
  if is_ditto_mark(pond.key) { :ditto_mark } else { :named(pond) }
}

// A spreadsheet saves one as valid CSV, and may curl it.
fn is_ditto_mark(key: [u8]) -> Bool { key == "\"" or key == "“" or key == "”" }

fn has_swallowed_row(reader: csv.Reader, wanted: Pond) -> Bool {
  column = reader.names.find("pond") else return false
  swallowed_rows.is_shown_by_shape(
    reader.row.map(cell => cell[..]),
    row => Pond.new(row[column]).key == wanted.key,
  )
}
