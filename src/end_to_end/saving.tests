// What -o replaces, and what it spares.
import file_details
import server/scenarios { CommandResult, read_file, run_command, write_file }
import ../main { one_fish, with_tool }
import ./helpers { catfish, in_pond, one_fish_a_row, refusal }

const overwrite_message = "--out would overwrite a file that may hold measurements"

test "the picture can be saved, but not over the measurements" with scenarios {
  with_tool(() => {
    expect run_command("one.csv -o one.svg") == CommandResult {}
    expect read_file("one.svg") == run_command("one.csv").stdout
    expect run_command("one.csv -o ./one.csv") == refusal(2, overwrite_message)
    expect read_file("one.csv") == one_fish
    expect run_command("one.csv -o missing/one.svg").exit_code == 3
  })
}

test "a sheet with two columns of one name isn't overwritten" with scenarios {
  sheet = "pond,date,length,notes,notes\nNorth,2026-06-01,20,,\n"
  with_tool(() => {
    write_file("pond.csv", "date,length\n2026-06-01,20\n2026-07-01,23\n")
    write_file("farm.csv", sheet)
    outcome = run_command("pond.csv -o farm.csv")
    expect read_file("farm.csv") == sheet
    expect outcome == refusal(2, overwrite_message)
  })
}

type Source = same_file | other_file | piped_whole | piped_in_part
type Header = plain | reordered | exported

test "--out replaces an earlier result but never measurements, wherever the input is from" (
  source: Source,
  header: Header,
  row_count: u8,
  has_bad_row: Bool,
  as_text: Bool,
) with scenarios {
  (names, row) = match header {
    :plain => ("date,length\n", "2026-04-01,20\n")
    :reordered => ("count,length,date\n", "3,20,2026-04-01\n")
    :exported => ("\u{feff}Note,\"Date\", LENGTH\r\n", "20°,2026-04-01,20\r\n")
  }

  valid = "{names}{row.repeat(Int(row_count) + 1)}"
  whole = concat([valid, if has_bad_row { [u8(0xb0), '"'][..] } else { [] }])
  with_tool(() => {
    write_file("pond.csv", whole)
    options = if as_text { "--text -o" } else { "-o" }
    outcome = match source {
      :same_file => run_command("pond.csv {options} pond.csv")
      :other_file => run_command("one.csv {options} pond.csv")
      :piped_whole => run_command("{options} pond.csv", input: whole)
      :piped_in_part => run_command("{options} pond.csv", input: "{names}{row}")
    }

    expect scenarios.read_file_bytes("pond.csv") == whole
    expect outcome == refusal(2, overwrite_message)

    write_file("result", run_command("one.csv {if as_text { "" } else { "--text" }}").stdout)
    warning = "sizegroups: ignored columns: \"Note\"{one_fish_a_row}\n"
    expect run_command("{options} result", input: valid)
      == CommandResult { stderr: if header is :exported { warning } else { "" } }
    expect read_file("result")
      == run_command(if as_text { "--text" } else { "" }, input: valid).stdout
  })
}

// What may come above a sheet's header. Most of these are near to how a result begins.
table Title    | typed: Str {
  untitled     | ""
  blank_line   | "\n"
  pond         | "Pond: North\n"
  pond_and_gap | "Pond: North\n\n"
  samples      | "Samples\n"
  pond_samples | "Pond: North\n\nSamples\n"
  dated_list   | "Samples\n  2026-06-01: 20, 21, 23\n"
  dated_count  | "Samples\n  2026-06-01: 3 fish in the seine\n"
  heading      | "Fish size groups over time\n"
  drawing      | "<svg xmlns=\"http://www.w3.org/2000/svg\" width=\"9\" height=\"9\" viewBox=\"0 0 9 9\">\n<title>Nets</title>\n"
}

table Heading | typed: Str {
  headless    | ""
  usual       | "date,length,notes,more\n"
  repeated    | "date,length,notes,notes\n"
  inch_mark   | "date,length,12\" net,more\n"
  french      | "jour,longueur,,\n"
}

type Separator = comma | semicolon | tab
type LineEnd = lf | crlf | cr
type Encoding = utf8 | utf8_with_mark | utf16

data SheetLayout {
  title: Title,
  heading: Heading,
  cells: Separator,
  lines: LineEnd,
  saved: Encoding,
}

fn SheetLayout.bytes(self) -> List<u8> {
  rows = "{@heading.typed}2026-06-01,20,,\n".replace(",", match @cells {
    :comma => ","
    :semicolon => ";"
    :tab => "\t"
  })

  text = "{@title.typed}{rows}".replace("\n", match @lines {
    :lf => "\n"
    :crlf => "\r\n"
    :cr => "\r"
  })

  match @saved {
    :utf8 => copy text.bytes
    :utf8_with_mark => concat(["\u{feff}", text])
    :utf16 => "\u{feff}{text}".to_utf16().flat_map(unit => copy unit.le_bytes()[..])
  }
}

fn expect_to_be_spared(contents: [u8]) {
  with_tool(() => {
    write_file("farm.csv", contents)
    for options in ["", "--text"] {
      outcome = run_command("one.csv {options} -o farm.csv")
      expect scenarios.read_file_bytes("farm.csv") == contents
      expect outcome == refusal(2, overwrite_message)
    }
  })
}

test "--out spares measurements in any layout" (layout: SheetLayout) with scenarios {
  expect_to_be_spared(layout.bytes())
}

test "--out spares a sheet whose title is like a result's" with scenarios {
  expect_to_be_spared("{each(Title.all).typed}{each(Heading.all).typed}2026-06-01,20,,\n")
}

test "--out spares any other file that isn't empty" (first: u8, rest: List<u8>) with scenarios {
  expect_to_be_spared(rest + [first])
}

test "--out spares a file that it can't read" with scenarios {
  with_tool(() => {
    scenarios.main_host().edit_disk(disk => {
      with Fs, Disk, FileInfo, FileControl = edit disk { file_details.chmod("one.csv", 0o200) }
    })

    expect run_command("-o one.csv", input: one_fish) == refusal(2, overwrite_message)
    expect read_file("one.csv") == one_fish
  })
}

// This is what `tee farm.csv | sizegroups -o farm.csv` does.
test "--out spares measurements that are saved while it waits for its input" with scenarios {
  with_tool(() => {
    tool = scenarios.start_command("-o farm.csv")
    expect tool.wait_for_exit(1s) is none
    write_file("farm.csv", one_fish)
    tool.type_text(one_fish)
    tool.close_input()
    expect tool.wait_for_exit(1s) == 2
    expect read_file("farm.csv") == one_fish
  })
}

// Code that replaced nothing would pass the tests above.
test "--out replaces an empty file, and any report or picture" with scenarios {
  name = each("North", "a\n\nb", "<é> & \"co\"", "x".repeat(5000))
  pond = "\"{name.replace("\"", "\"\"")}\""
  rows = each("2026-06-01,20,1", "0001-01-01,9,4000\n0001-01-01,10,4000\n0001-01-01,30,900")
  input = "pond,date,length,count\n{in_pond(pond, rows)}"
  options = "{each("", "--text")} {each("", "--pond '{name}'")} {each("", "--season {catfish}")}"
  with_tool(() => {
    write_file("result", "")
    expect run_command("{options} -o result", input: input) == CommandResult {}
    expect read_file("result") == run_command(options, input: input).stdout
    expect run_command("one.csv -o result") == CommandResult {}
    expect read_file("result") == run_command("one.csv").stdout
  })
}
