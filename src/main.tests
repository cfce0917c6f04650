// These tests run the real main on a simulated machine.
import server/scenarios { CommandResult, run_command, start_command }
import ./samples {
  always_maria, birthday, family, holidays, otherwise_david, otherwise_maria, top, weekends,
}

pub fn with_tool(scene: fn()) {
  scenarios.run(main, autostart: false, files: [("family.txt", family)], scene)
}

test "a complete schedule is counted, from a file or standard input" with scenarios {
  with_tool(() => {
    result = run_command("family.txt")
    expect result.exit_code == 0 and result.stderr == ""
    expect result.stdout.contains("\nUnresolved nights: 0\n")
    expect run_command("", input: family) == result
  })
}

test "a conflict is listed with both of its sides, and exits with 1" with scenarios {
  with_tool(() => {
    result = run_command("", input: family + birthday)
    expect result.exit_code == 1 and result.stderr == "nights: 1 night is unresolved\n"
    expect result.stdout.contains("""
      Unresolved nights: 1
      Sun 2027-03-28  grids of equal priority conflict
        Easter (line 29) says Maria
        David's birthday (line 46) says David
      """)
  })
}

test "each handover is dated, and names the grid of the night that follows" with scenarios {
  with_tool(() => {
    expect run_command("family.txt").stdout.contains("""
      Wed 2027-03-17  Maria to David  Two-two-five-five
      Sat 2027-03-27  David to Maria  Easter
      Wed 2027-03-31  Maria to David  Two-two-five-five
      """)

    disputed = run_command("", input: family + birthday).stdout
    expect disputed.contains(", and 2 not yet settled\n")
    expect disputed.contains("""
      Sun 2027-03-28  Maria to (unresolved)  Easter, David's birthday
      Mon 2027-03-29  (unresolved) to David  David's birthday
      """)
  })
}

test "the grids are listed by priority, and one that has no effect stands out" with scenarios {
  with_tool(() => {
    expect run_command("", input: family + birthday.replace("2027", "2021")).stdout.ends_with("""
      Grids by priority            Line  Marked  Overridden
      [holiday] Easter               29       2           0
      [holiday] Thanksgiving         38       3           0
      [holiday] David's birthday     46       0           0  marks no night of 2027
      [break] Spring break           14      10           2
      [break] Summer                 23      67           0
      [regular] Two-two-five-five     8     365          80

      """)
  })
}

test "another year can be counted, and nights before the pattern are unresolved" with scenarios {
  with_tool(() => {
    expect run_command("family.txt --year 2028").stdout.contains(
      "\nTotal         184    182           0     366\nShare       50.3%  49.7%        0.0%\n"
    )

    earlier = run_command("family.txt --year 2026")
    expect earlier.exit_code == 1
    expect earlier.stdout.contains("\nDecember        2      2          27      31\n")
    expect earlier.stdout.contains(
      "\nUnresolved nights: 361\nThu 2026-01-01  no grid marks this night\n"
    )
  })
}

test "a reader that goes away ends the tool with 141" with scenarios {
  with_tool(() => {
    process = start_command("family.txt")
    process.close_output()
    expect process.wait_for_exit(1m) == 141
  })
}

test "a break that crosses months gives its title twice" with scenarios {
  march = """
    [break] Spring break
    month March 2027
    Sun Mon Tue Wed Thu Fri Sat
         1   2   3   4   5   6
     7   8   9  10  11  12  13
    14  15  16  17  18  19  20
    21  22  23  24  25  26  27
    28  29D 30D 31D
    """
  april = """
    month April 2027
    Sun Mon Tue Wed Thu Fri Sat
                     1D  2D  3
     4   5   6   7   8   9  10
    11  12  13  14  15  16  17
    18  19  20  21  22  23  24
    25  26  27  28  29  30
    """
  with_tool(() => {
    once = run_command("", input: "{always_maria}{march}\n\n{april}")
    expect once.exit_code == 2 and once.stderr.contains("line 20: this grid needs its own title")

    twice = run_command("", input: "{always_maria}{march}\n\n[break] Spring break\n{april}")
    expect twice.exit_code == 0 and twice.stderr == ""
    expect twice.stdout.ends_with("""
      Handovers: 2
      Mon 2027-03-29  Maria to David  Spring break
      Sat 2027-04-03  David to Maria  Home

      Grids by priority     Line  Marked  Overridden
      [break] Spring break    12       3           0
      [break] Spring break    21       2           0
      [regular] Home           7     365           5

      """)
  })
}

test "a dated mark that's cut off in its first cycle counts in the next" with scenarios {
  mondays = """
    [break] Summer Mondays
    repeat 1 weeks starting 2027-07-05 from 2027-07-07 through 2027-07-12
    Mon Tue Wed Thu Fri Sat Sun
     5D  D   7   8   9  10  11
    """
  with_tool(() => {
    result = run_command("", input: always_maria + mondays)
    expect result.exit_code == 0 and result.stderr == ""
    expect result.stdout.contains("""
      Handovers: 2
      Mon 2027-07-12  Maria to David  Summer Mondays
      Tue 2027-07-13  David to Maria  Home
      """)
  })
}

const needs_four_digits = "nights: --year needs four digits, from 0001 to 9999 (see --help)\n"

test "--year 27 doesn't count the year 27" with scenarios {
  with_tool(() => {
    expect run_command("family.txt --year 27")
      == CommandResult { exit_code: 2, stderr: needs_four_digits }
  })
}

test "--year and --through take four digits and nothing else" with scenarios {
  with_tool(() => {
    option = each("--year", "--through")
    year = each(
      "",
      "7",
      "027",
      "02027",
      "0000",
      "10000",
      "+2027",
      "+027",
      "-027",
      "-x",
      "2_27",
      "2O27",
      "２０２７",
      "٢٧",
    )
    expect run_command("family.txt {option}{each(" ", "=")}{year}")
      == CommandResult { exit_code: 2, stderr: needs_four_digits.replace("--year", option) }
  })
}

test "--year counts any year that has four digits" with scenarios {
  with_tool(() => {
    year = each(1, 27, 9999)
    expect run_command("family.txt --year {year.zero_pad(4)}").stdout
      .starts_with("Parenting calendar for {year}\n")
  })
}

test "printed weeks follow the first grid that has a heading, or else begin on Sunday"
    with scenarios {
  first = always_maria.replace("[regular]", "[holiday] July 4\nevery July 4\nall D\n[regular]")
  (alone, _) = first.cut_text("[regular]")
  with_tool(() => {
    expect run_command("", input: first).stdout.lines()[4].starts_with("Mon  Tue")
    expect run_command("", input: alone).stdout.lines()[4].starts_with("Sun  Mon")
  })
}
