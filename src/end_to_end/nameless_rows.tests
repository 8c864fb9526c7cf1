// What --pond does with a row whose pond is blank, or is a ditto mark.
import server/scenarios { CommandResult, read_file, run_command }
import ../main { with_tool }
import ./helpers { refusal }

fn no_name_refusal(line: Int) -> CommandResult {
  refusal(1, "line {line}: no pond name. Name the pond in every row")
}

const north_in_part = "pond,date,length\nNorth,2026-06-01,20\n,,\n,2026-06-01,21\n ,2026-06-01,22\n"

test "a sheet of one pond is that pond's own file, even where the name is left out" with scenarios {
  with_tool(() => {
    own = run_command("--text", input: north_in_part).stdout
    expect own.contains("3 fish in 1 group")
    expect run_command("--text --pond north", input: north_in_part)
      == CommandResult { stdout: "Pond: North\n\n{own}" }
  })
}

test "among several ponds, a row that names none is refused" with scenarios {
  input = "{north_in_part}South,2026-06-01,30\n,total,4\n"
  with_tool(() => {
    expect run_command("--text --pond north", input: input) == no_name_refusal(4)
  })
}

test "a ditto mark that a spreadsheet saved as a pond is refused" with scenarios {
  input = "pond,date,length,count\nNorth,2026-06-01,20,1\n\"\"\"\",2026-06-01,21,1\n"
  with_tool(() => {
    pond = each("North", "West", "'\"'")
    expect run_command("--pond {pond} -o result", input: input) == no_name_refusal(3)
    expect read_file("result") is none
  })
}

test "a pond that's named only on each netful's first row is refused" with scenarios {
  sheet = """
    pond,date,length,count
    North,2026-06-01,18,1
    ,2026-06-01,20,50
    South,2026-06-01,28,1
    ,2026-06-01,30,50
    """
  with_tool(() => {
    expect run_command("--text --pond North", input: sheet) == no_name_refusal(3)
  })
}

test "a curly ditto mark isn't another pond" with scenarios {
  sheet = "pond,date,length,count\nNorth,2026-06-01,18,1\n,,,\n”,2026-06-01,20,50\n"
  with_tool(() => {
    expect run_command("--text --pond North", input: sheet) == no_name_refusal(4)
  })
}

type Naming = north | south | blank | ditto | no_row

// Ways to type a row of one fish, or an empty one.
table NamedRow | typed: Str               | naming: Naming {
  north        | "north,2026-06-01,20"    | :north
  south        | "South,2026-06-01,30"    | :south
  quoted_south | "“South”,2026-06-01,30"  | :south
  blank        | ",2026-06-01,20"         | :blank
  spaces       | " \u{a0},2026-06-01,20"  | :blank
  straight     | "\"\"\"\",2026-06-01,20" | :ditto
  opening      | "“,2026-06-01,20"        | :ditto
  closing      | " ” ,2026-06-01,20"      | :ditto
  only_a_mark  | "”,,"                    | :ditto
  commas       | " ,,\u{a0}"              | :no_row
  empty_line   | ""                       | :no_row
}

type NamedRows = List<NamedRow> where it.size <= 6
type RowsBefore = Int where 0 <= it <= 3

// The claims on `run` would also hold if every such sheet were refused.
test "--pond skips only empty rows and other ponds', or refuses the first that names none" (
  others: NamedRows,
  before: RowsBefore,
) with scenarios {
  var rows = copy others[..]
  rows.insert(min(before, rows.size), :north)
  input = "pond,date,length\n{rows.map(row => "{row.typed}\n").join("")}"
  namings = rows.map(row => row.naming)
  refused =
    namings.find_where(naming => naming is :ditto or naming is :blank and namings.has(:south))
  own = "date,length,count\n2026-06-01,20,{namings.count(naming => naming is :north | :blank)}\n"
  with_tool(() => {
    expect run_command("--text --pond north", input: input)
      == if refused is some(at) {
        no_name_refusal(at + 2)
      } else {
        CommandResult { stdout: "Pond: north\n\n{run_command("--text", input: own).stdout}" }
      }
  })
}
