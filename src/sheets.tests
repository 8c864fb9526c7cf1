fn summary(text: Str) -> List<Text> {
  read_samples(text).map(sample => {
    tallies = sample.tallies.map(tally => "{tally.count}x{tally.length}")
    "{sample.date} {tallies.join(" ")}"
  })
}

test "rows are gathered by date and length, in order" {
  text = "date,length\n2026-05-01,21\n2026-04-01,9.5\n2026-05-01,8\n2026-05-01,21.0\n"
  expect summary(text) == ["2026-04-01 1x9.50", "2026-05-01 1x8.00 2x21.00"]
}

test "a spreadsheet's export is read" {
  text = "\u{feff}Length, Note, Date, Count\r\n12.125,\"thin, pale\", 2026-04-01 , 3\r\n,,,\r\n"
  expect summary(text) == ["2026-04-01 3x12.13"]
}

test "a count of zero adds nothing" {
  expect summary("date,length,count\n2026-04-01,9,0\n2026-05-01,9,2\n") == ["2026-05-01 2x9.00"]
}

test "a file without fish is refused" {
  expect read_samples(
    each("", "date,length\n", "date,length,count\n2026-04-01,9,0\n")
  ) fails :no_fish
}

test "a mistake is reported with its line" {
  headless = each("2026-04-01,9\n", "\u{feff}\",date,length\n\",2026-03-01,20\n,2026-03-01,21\n")
  expect read_samples(headless) fails :bad_line(1, :no_columns)

  start = "date,length,count\n2026-04-01,9,1\n"
  expect read_samples("{start}2026-02-30,9,1") fails :bad_line(3, :bad_date)
  expect read_samples("{start}2026-04-01,9,1000000000") fails :bad_line(3, :too_many_fish)

  length = each("", "0", "0.004", "-3", "nan", "1e300", "100000.01", "9cm")
  expect read_samples("{start}2026-04-01,{length},1") fails :bad_line(3, :bad_length)

  count = each("", "-1", "1.5", "1000000001")
  expect read_samples("{start}2026-04-01,9,{count}") fails :bad_line(3, :bad_count)
}

test "damaged input is read or refused, without a panic" (position: u16, new_byte: u8?) {
  var input = copy "date,length,count\n2026-04-01,9.5,3\n\"2026-05-01\",12,1\n".bytes
  index = Int(position) % input.size
  if new_byte is some(byte) { input[index] = byte } else { input.truncate(index) }
  _ = read_samples(input.utf8_lossy()) catch _ { [] }
}

type Thousandths = Int where 5 <= it <= 100_000_004

fn written(thousandths: Int) -> Text { "{thousandths / 1000}.{(thousandths % 1000).zero_pad(3)}" }

// The claim on `read_samples` takes `parse_length`'s word for what a cell says.
test "a length is rounded to the nearest hundredth, and a tie goes up" (length: Thousandths) {
  for thousandths in [length, (length - 5) / 10 * 10 + 5] {
    expect parse_length(written(thousandths))?.units == (thousandths + 5) / 10
  }
}

// There are few dates and lengths, so that rows often share one.
type Month = Int where 1 <= it <= 3
type NearTwenty = Int where 19_980 <= it <= 20_020
type Count = Int where 0 <= it <= 1000
data Row { month: Month, thousandths: NearTwenty, count: Count, follows_gap: Bool }

// The claim on `read_samples` would also hold if every file were refused.
test "a valid file is accepted, whatever the order of its rows and columns" (rows: List<Row>) {
  var expected = List<Text>()
  for month in 1..=3 {
    var line = "2026-0{month}-01"
    for hundredths in 1998..=2002 {
      count = rows
        .filter(row => row.month == month and -5 <= row.thousandths - 10 * hundredths < 5)
        .sum(row => row.count)
      if count > 0 {
        line.add(" {count}x{hundredths / 100}.{(hundredths % 100).zero_pad(2)}")
      }
    }

    if line.contains("x") { expected.push(line) }
  }

  for order in [[0, 1, 2, 3], [3, 2, 1, 0], [2, 0, 3, 1]] {
    var text = order.map(i => ["Date", " length", "COUNT ", "note"][i]).join(",")
    for row in rows {
      if row.follows_gap { text.add("\r\n\r\n, ,,") }
      cells: List<Text> = [
        "2026-0{row.month}-01 ",
        " {written(row.thousandths)}",
        "\"{row.count}\"",
        "\"thin,\npale\"",
      ]
      text.add("\n{order.map(i => cells[i]).join(",")}")
    }

    if expected.is_empty() {
      expect read_samples(text) fails :no_fish
    } else {
      expect summary(text) == expected
    }
  }
}

// What a person or a spreadsheet may put in a column of notes.
table Note      | typed: Str                     | is_stray: Bool {
  empty         | ""                             | false
  plain         | "thin"                         | false
  dated         | "2026-02-01"                   | false
  with_comma    | "\"thin, 2026-02-01\""         | false
  two_lines     | "\"as on 2026-02-01,\nthin\""  | false
  quotes_a_date | "\"thin\n\"\"2026-02-01\"\"\"" | false
  no_such_day   | "\"thin\n2026-02-30,22,pale\"" | false
  ditto         | "\""                           | true
  never_closed  | "\"thin"                       | true
  inch_mark     | "5\""                          | true
}

type NotesBefore = Int where 0 <= it <= 4

// A file with one fish in each row. The date and the length come after `before` of the notes.
fn typed_file(rows: [[Note; 4]], before: NotesBefore, ending: Str) -> Text {
  var header: List<Text> = ["a", "b", "c", "d"]
  header.insert(before, "date,length")
  var text = header.join(",")
  for row in rows {
    var cells = row.map(note => "{note.typed}")
    cells.insert(before, "2026-03-01,20")
    text.add("\n{cells.join(",")}")
  }

  text.replace("\n", ending)
}

fn fish_read(text: Str) -> Int? {
  netfuls = read_samples(text) catch _ { return none }
  netfuls.sum(sample => sample.fish_count())
}

// Most rows of real files have few notes, and a file with quotes everywhere is nearly always
// refused.
type Remark = (Int, Int, Note) where 0 <= it.0 < 4 and 0 <= it.1 < 4
type Remarks = List<Remark> where it.size <= 5

test "every row that was typed is counted, unless a stray quote gets the file refused" (
  remarks: Remarks,
  before: NotesBefore,
  is_windows: Bool,
) {
  var rows = List.filled(4, [Note.empty; 4])
  for (row, column, note) in remarks { rows[row][column] = note }
  fish = fish_read(typed_file(rows, before, if is_windows { "\r\n" } else { "\n" }))
  expect fish == 4 or (fish is none and rows.any(row => row.any(note => note.is_stray)))
}

test "no pattern of ditto marks in three rows loses one of them" {
  before = each(0..=4)
  first = each(Note.plain, Note.with_comma, Note.two_lines)
  last = each(Note.plain, Note.with_comma, Note.two_lines)
  for pattern in 1..1 << 12 {
    var rows = List.filled(3, [first, Note.plain, Note.plain, last])
    for cell in 0..12 {
      if ((pattern >> cell) & 1) == 1 { rows[cell / 4][cell % 4] = :ditto }
    }

    expect fish_read(typed_file(rows, before, "\n")) is none | some(3)
  }
}

const farm = """
  pond,date,length,count
  10,2026-06-31,20,1
   North ,2026-06-01,21,0
  1,2026-06-01,22,2
  NORTH,2026-06-01,23,3
  01,2026-06-01,abc,1
  ,2026-06-01,24,4
  10,2026-07-01,25,-4
  """

test "one pond's rows are read, whatever mistakes the others have" {
  expect read_samples(farm, "1") == read_samples("date,length,count\n2026-06-01,22,2")
  expect read_samples(farm, each("north", " nORTH "))
    == read_samples("date,length,count\n2026-06-01,23,3")
  expect read_samples(farm, "01") fails :bad_line(6, :bad_length)
}

test "a pond is found by its whole name, and given as first spelled" {
  expect find_pond(farm, " north") fails :bad_line(7, :no_pond_name)
  named = farm.replace("\n,", "\n1,")
  expect find_pond(named, " north") == ChosenPond { name: "North", has_others: true }
  expect find_pond("pond,date,length\n,,\nA,,\na,,", "a")
    == ChosenPond { name: "A", has_others: false }

  expect find_pond(named, "0 ") fails :no_pond("0", ["10", "North", "1", "01"])
  nameless = each("", "date,length\n2026-06-01,20", "pond,date,length\n ,2026-06-01,20")
  expect find_pond(nameless, "1") fails :no_pond("1", [])
}

// Without the check in `find_pond`, each of these passes for one row, and North loses its fish.
test "another pond's bad date can't hide a row that a stray quote swallowed" {
  text = each(
    "pond,date,length\nSouth,\",30\nNorth,\",20",
    "date,pond,length\n\",North,20\n\",South,30",
    "pond,date,length\n\",2026-06-31,20\n\",2026-06-01,21",
    "pond,note,date,length\nSouth,\",2026-06-31,30\nNorth,\",2026-06-01,20",
    "pond,note,date,length\nSouth,\"thin,2026-06-31,30\nNorth,5\",2026-06-01,20",
    "pond,date,note,length\nNorth,2026-06-01,\",20\nSouth,2026-06-31,\",30",
    "pond,date,length,note\nSouth,\",30,\nNorth,\",20,\"thin, pale\"",
    "pond,a,b,date,length,c,d\nSouth,,,2026-06-31,30,\",\n\",\",North,2026-06-01,20,,\"",
  )
  expect find_pond(text, "North") fails :bad_line(2, :swallowed_row)
}

test "a real note of several lines is accepted in any pond, even beside a bad date" {
  note = each("moved from\nNorth", "thin\npale, slow, 20, sore", "\n", "\nNorth\n")
  text = "pond,date,length,note\nSouth,June,30,\"{note}\"\nNorth,2026-06-01,20,\"{note}\""
  expect find_pond(text, "North").name == "North"
  expect read_samples(text, "North") == read_samples("date,length\n2026-06-01,20")
}

// The first row is plainly North's. Each later one is North's, or South's with a bad date.
test "no pattern of ditto marks in any columns loses a row of the chosen pond" {
  order = each([0, 1, 2, 3], [3, 2, 1, 0], [0, 3, 1, 2], [1, 0, 3, 2], [1, 2, 3, 0])
  is_north = [each(true, false), each(true, false), each(true, false)]
  header = order.map(i => ["pond", "date", "length", "note"][i]).join(",")
  first = order.map(i => ["North", "2026-06-01", "20", ""][i]).join(",")
  for pattern in 0..1 << 12 {
    var text = "{header}\n{first}"
    for row in 0..3 {
      cells = if is_north[row] {
        ["North", "2026-06-01", "20", ""]
      } else {
        ["South", "June", "", ""]
      }

      typed = order.map(i => if ((pattern >> (4 * row + i)) & 1) == 1 { "\"" } else { cells[i] })
      text.add("\n{typed.join(",")}")
    }

    _ = find_pond(text, "North") catch _ { continue }
    netfuls = read_samples(text, "North") catch _ { continue }
    expect netfuls.sum(sample => sample.fish_count()) == 1 + is_north.count(is_so => is_so)
  }
}
