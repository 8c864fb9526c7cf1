// Which groups are linked, and the verdicts that they get.
import server/scenarios { run_command }
import ../main { with_tool }

test "the limits on shrinking and growing can be changed" with scenarios {
  shrinking = "date,length\n2026-04-01,20\n2026-05-01,18\n"
  leaping = "date,length\n2026-04-01,20\n2026-05-01,30\n"
  with_tool(() => {
    expect run_command("--text", input: each(shrinking, leaping)).stdout.contains("B: ")
    expect not run_command("--text --max-shrink 10", input: shrinking).stdout.contains("B: ")
    expect not run_command("--text --max-growth 10", input: leaping).stdout.contains("B: ")
    expect not run_command("--text --unit mm", input: leaping).stdout.contains("B: ")
  })
}

test "the market date follows the market length and the unit" with scenarios {
  input = "date,length\n2026-04-01,10\n2026-05-01,12\n"
  with_tool(() => {
    expect run_command("--text", input: input).stdout
      .contains("should reach 40 cm about 25 Jun 2027")
    expect run_command("--text --market 11", input: input).stdout
      .contains("reached 11 cm about 16 Apr 2026")
    expect run_command("--text --unit inch", input: input).stdout
      .contains("reach 16 in about 30 Jun 2026")
  })
}

test "a forecast says so if the group may have been harvested" with scenarios {
  input = "date,length\n2026-04-01,36\n2026-05-01,39\n2026-06-01,12\n"
  with_tool(() => {
    expect run_command("--text", input: input).stdout
      .contains("not in the last sample; due at 40 cm about 11 May 2026")
  })
}

test "samples on neighboring days don't set a group's growth by themselves" with scenarios {
  two_days = "date,length\n2026-05-31,30\n2026-06-01,30.4\n"
  with_tool(() => {
    alone = run_command("--text", input: two_days).stdout
    expect alone.contains("A: 30.0 cm on 2026-05-31 to 30.4 cm on 2026-06-01\n")
    expect not alone.contains("should reach")

    after_winter = run_command("--text", input: "{two_days}2026-01-31,22\n").stdout
    expect after_winter.contains("lately 2.04 cm a month")
    expect after_winter.contains("should reach 40 cm about 21 Oct 2026")
  })
}
