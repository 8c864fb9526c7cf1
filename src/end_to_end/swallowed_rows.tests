// A bare `"` that's typed as a ditto mark gets the sheet refused, with the line that it's on.
import server/scenarios { run_command }
import ../main { with_tool }
import ./helpers { swallowed_row_refusal }

test "ditto marks that would swallow rows are refused" with scenarios {
  under_a_note = """
    date,length,notes
    2026-03-01,20,north end
    2026-03-01,21,"
    2026-03-01,22,"
    2026-03-01,20,"
    2026-03-01,21,"

    """
  before_the_date = "notes,length,date\n\",20,2026-03-01\n\",21,2026-03-01\n"
  with_tool(() => {
    expect run_command("--text", input: under_a_note) == swallowed_row_refusal(3)
    expect run_command("--text", input: before_the_date) == swallowed_row_refusal(2)
  })
}

type FewRows = Int where 0 <= it <= 3

// What ends the cell that a ditto mark opens. Only the first of these leaves valid CSV.
type Closer = same_column | other_column | quoted_note | end_of_file

test "a ditto mark's row is named, whatever comes before it and whatever closes it" (
  long_notes: FewRows,
  blank_lines: FewRows,
  rows_between: FewRows,
  closer: Closer,
  is_exported: Bool,
) with scenarios {
  last_notes = match closer {
    :same_column => "\",pale"
    :other_column => "thin,\""
    :quoted_note => "\"thin, pale\","
    :end_of_file => "thin,"
  }

  typed = "\"date\",length,notes,more\n"
    + "2026-03-01,20,\"a \"\"thin\"\",\npale one\",\n".repeat(long_notes)
    + "\n".repeat(blank_lines)
    + "2026-03-01,21,\",\n"
    + "2026-03-01,22,,\n".repeat(rows_between)
    + " 2026-03-01 ,23,{last_notes}"
  input = if is_exported { "\u{feff}{typed.replace("\n", "\r\n")}\r\n" } else { typed }
  with_tool(() => {
    expect run_command("", input: input) == swallowed_row_refusal(2 + 2 * long_notes + blank_lines)
  })
}

test "a swallowed row is found wherever its quote opens" with scenarios {
  (input, line) = each(
    ("date,length,\"\n2026-03-01,20,\"\n2026-03-01,21,\n", 1),
    ("\u{feff}\",date,length\n,2026-03-01,20\n\",2026-03-01,21\n", 1),
    ("date,length,count,notes\n2026-03-01,20,0,\"\n2026-03-01,21,9,\"\n2026-03-01,22,1,\n", 2),
    ("date,length,a,b\n2026-03-01,20,\"thin,\npale\",\"\n2026-03-01,21,,\"\n", 2),
    ("date,length,notes\n2026-03-01,20,\"\r2026-03-01,21,\"\n", 2),
    ("a,b,date,length,c,d\n,,2026-03-01,20,\",\n\",\",2026-03-01,21,,\"\n", 2),
  )
  with_tool(() => {
    expect run_command("", input: input) == swallowed_row_refusal(line)
  })
}
