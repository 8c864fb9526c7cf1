fn summary(text: Str) -> List<Text> {
  read(text).map(sample => {
    tallies = sample.tallies.map(tally => "{tally.count}x{tally.length}")
    "{sample.date} {tallies.join(" ")}"
  })
}

test "rows are gathered by date and length, in order" {
  text = "date,length\n2026-05-01,21\n2026-04-01,9.5\n2026-05-01,8\n2026-05-01,21.0\n"
  expect summary(text) == ["2026-04-01 1x9.50", "2026-05-01 1x8.00 2x21.00"]
}

test "a spreadsheet's export is read" {
  text = "\u{feff}Length, Note, Date, Count\r\n12.125,\"thin, pale\", 2026-04-01 , 3\r\n,,,\r\n"
  expect summary(text) == ["2026-04-01 3x12.13"]
}

test "a count of zero adds nothing" {
  expect summary("date,length,count\n2026-04-01,9,0\n2026-05-01,9,2\n") == ["2026-05-01 2x9.00"]
}

test "a file without fish is refused" {
  expect read(each("", "date,length\n", "date,length,count\n2026-04-01,9,0\n")) fails NoFish {}
}

test "a mistake is reported with its line" {
  expect read("2026-04-01,9\n") fails BadLine { line: 1, mistake: :no_columns }

  start = "date,length,count\n2026-04-01,9,1\n"
  expect read("{start}2026-02-30,9,1") fails BadLine { line: 3, mistake: :bad_date }
  expect read("{start}2026-04-01,9,1000000000") fails BadLine { line: 3, mistake: :too_many_fish }

  length = each("", "0", "0.004", "-3", "nan", "1e300", "100000.01", "9cm")
  expect read("{start}2026-04-01,{length},1") fails BadLine { line: 3, mistake: :bad_length }

  count = each("", "-1", "1.5", "1000000001")
  expect read("{start}2026-04-01,9,{count}") fails BadLine { line: 3, mistake: :bad_count }
}

test "damaged input is read or refused, without a panic" (position: u16, new_byte: u8?) {
  var input = copy "date,length,count\n2026-04-01,9.5,3\n\"2026-05-01\",12,1\n".bytes
  index = Int(position) % input.size
  if new_byte is some(byte) { input[index] = byte } else { input.truncate(index) }
  _ = read(input.utf8_lossy()) catch _ { [] }
}
