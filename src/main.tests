// Runs the real main on a simulated machine, to test its input, its output and its options. The
// files in scenes/ run it too, each for one subject.
import server/scenarios { CommandResult, run_command, start_command }
import ./samples { family }

const needs_four_digits = "nights: --year needs four digits, from 0001 to 9999 (see --help)\n"

pub fn with_tool(scene: fn()) {
  scenarios.run(main, autostart: false, files: [("family.txt", family)], scene)
}

test "a complete schedule is counted, from a file or standard input" with scenarios {
  with_tool(() => {
    result = run_command("family.txt")
    expect result.exit_code == 0 and result.stderr == ""
    expect result.stdout.contains("\nUnresolved nights: 0\n")
    expect run_command("", input: family) == result
  })
}

test "a reader that goes away ends the tool with 141" with scenarios {
  with_tool(() => {
    process = start_command("family.txt")
    process.close_output()
    expect process.wait_for_exit(1m) == 141
  })
}

test "another year can be counted, and nights before the pattern are unresolved" with scenarios {
  with_tool(() => {
    expect run_command("family.txt --year 2028").stdout.contains(
      "\nTotal         184    182           0     366\nShare       50.3%  49.7%        0.0%\n"
    )

    earlier = run_command("family.txt --year 2026")
    expect earlier.exit_code == 1
    expect earlier.stdout.contains("\nDecember        2      2          27      31\n")
    expect earlier.stdout.contains(
      "\nUnresolved nights: 361\nThu 2026-01-01  no grid marks this night\n"
    )
  })
}

test "--year counts any year that has four digits" with scenarios {
  with_tool(() => {
    year = each(1, 27, 9999)
    expect run_command("family.txt --year {year.zero_pad(4)}").stdout
      .starts_with("Parenting calendar for {year}\n")
  })
}

test "--year 27 doesn't count the year 27" with scenarios {
  with_tool(() => {
    expect run_command("family.txt --year 27")
      == CommandResult { exit_code: 2, stderr: needs_four_digits }
  })
}

test "--year and --through take four digits and nothing else" with scenarios {
  with_tool(() => {
    option = each("--year", "--through")
    year = each(
      "",
      "7",
      "027",
      "02027",
      "0000",
      "10000",
      "+2027",
      "+027",
      "-027",
      "-x",
      "2_27",
      "2O27",
      "２０２７",
      "٢٧",
    )
    expect run_command("family.txt {option}{each(" ", "=")}{year}")
      == CommandResult { exit_code: 2, stderr: needs_four_digits.replace("--year", option) }
  })
}
