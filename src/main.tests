// These tests run the real main on a simulated machine. So do those in end_to_end/, which has a
// file for each subject.
import server/scenarios { run_command }
import ./end_to_end/helpers { refusal }

pub const one_fish = "date,length\n2026-04-01,20\n"

pub fn with_tool(scene: fn()) {
  scenarios.run(main, autostart: false, files: [("one.csv", one_fish)], scene)
}

test "a file and standard input are read alike" with scenarios {
  with_tool(() => {
    expect run_command("one.csv").stdout.contains("1 fish measured in 1 sample")
    expect run_command("", input: one_fish) == run_command("one.csv")
  })
}

test "bad input is refused with the reason" with scenarios {
  with_tool(() => {
    expect run_command("x") == refusal(2, "\"x\": no such file or folder")
    expect run_command("", input: "") == refusal(1, "the input has no fish")
    expect run_command("", input: "date,length\nMay,3\n")
      == refusal(1, "line 2: expected a date such as 2026-04-15")
    expect run_command("", input: "date,length\n2026-04-01,3,5\n").exit_code == 1
  })
}

test "the bars' width can be chosen" with scenarios {
  with_tool(() => {
    expect run_command("one.csv --bar-width 4").stdout.contains("18 to under 22 cm: 1 measured")
  })
}
