// The warnings about grids that mark no night: of the counted year, and then under --through.
import server/scenarios { CommandResult, run_command }
import ../drafts { Almanac, Drafts, ModelParent, ModelYear, Priority, write_schedule }
import ../main { with_tool }
import ../samples { birthday, family, otherwise_maria }

test "each grid that's left out of the year gets a warning, in the file's order" with scenarios {
  with_tool(() => {
    result = run_command("family.txt --year 2028")
    expect result.exit_code == 0
    expect result.stderr == """
      nights: warning: [break] Spring break (line 14) marks no night of 2028
      nights: warning: [break] Summer (line 23) marks no night of 2028
      nights: warning: [holiday] Easter (line 29) marks no night of 2028
      nights: warning: [holiday] Thanksgiving (line 38) marks no night of 2028

      """
  })
}

test "a warning has its whole title, and no control characters" with scenarios {
  with_tool(() => {
    long = "x".repeat(2000)
    mistyped = birthday.replace("2027", "2021").replace("David's", "{long}\u{1b}[2J")
    expect run_command("", input: family + mistyped).stderr
      == "nights: warning: [holiday] {long}\u{fffd}[2J birthday (line 46) marks no night of 2027\n"
  })
}

test "the warnings are for just the grids that mark no night of the year" (
  year: ModelYear,
  priority: Priority,
  drafts: Drafts,
  otherwise: ModelParent?,
) with scenarios {
  set_time_limit(120s)
  almanac = Almanac(year)
  (file, line_numbers) = write_schedule(almanac, priority, drafts, otherwise)
  var expected = List<Text>()
  for at, draft in drafts {
    if draft.marks_the_year(almanac) { continue }
    expected.push(
      "nights: warning: {draft.title()} (line {line_numbers[at]}) marks no night of {year}"
    )
  }

  with_tool(() => {
    result = run_command("--year {year.zero_pad(4)}", input: file)
    var lines: List<Text> = result.stderr.lines().map(line => copy line)
    if result.stdout.contains("\nUnresolved nights: 0\n") {
      expect result.exit_code == 0
    } else {
      expect result.exit_code == 1
      expect lines.pop() is some(last) and last.ends_with(" unresolved")
    }

    expect lines == expected
  })
}

test "--through says in which years a pattern has run out" with scenarios {
  weeks = """
    [regular] Alternating weeks
    repeat 2 weeks starting 2026-12-28 through 2027-12-31
    Mon Tue Wed Thu Fri Sat Sun
    M   M   M   M   M   M   M
    D   D   D   D   D   D   D
    """
  expected = """
    Overnights for 2027 through 2030

    Overnights  Maria  David  Unresolved  Nights
    2027          183    182           0     365
    2028          366      0           0     366
    2029          365      0           0     365
    2030          365      0           0     365
    Total        1279    182           0    1461
    Average     319.8   45.5         0.0   365.3
    Share       87.5%  12.5%        0.0%

    Unresolved nights: 0

    """
  with_tool(() => {
    expect run_command("--through 2030", input: otherwise_maria + weeks) == CommandResult {
      exit_code: 0,
      stdout: expected,
      stderr: "nights: warning: [regular] Alternating weeks (line 8) marks no night of 2028, 2029, 2030\n",
    }
  })
}

test "--through takes a break's grids together, and lets an every grid skip years" with scenarios {
  grids = """
    [break] Spring break
    month March 2027
    Sun Mon Tue Wed Thu Fri Sat
         1   2   3   4   5   6
     7   8   9  10  11  12  13
    14  15  16  17  18  19  20
    21  22D 23D 24D 25  26  27
    28  29  30  31

    [break] Spring break
    month March 2029
    Sun Mon Tue Wed Thu Fri Sat
                     1   2   3
     4   5   6   7   8   9  10
    11  12  13  14  15  16  17
    18  19  20  21  22  23  24
    25  26D 27D 28  29  30  31

    [holiday] Independence Day
    every July 4
    odd D
    """
  expected = """
    Overnights for 2027 through 2030

    Overnights   \u{200e}سارة\u{200e}  \u{200e}داود\u{200e}  Unresolved  Nights
    2027          361     4           0     365
    2028          366     0           0     366
    2029          362     3           0     365
    2030          365     0           0     365
    Total        1454     7           0    1461
    Average     363.5   1.8         0.0   365.3
    Share       99.5%  0.5%        0.0%

    Unresolved nights: 0

    """
  arabic = otherwise_maria.replace("Maria", "سارة").replace("David", "داود")
  with_tool(() => {
    expect run_command("--through 2030", input: arabic + grids) == CommandResult {
      exit_code: 0,
      stdout: expected,
      stderr: "nights: warning: [break] Spring break (line 8) marks no night of 2028, 2030\n",
    }
  })
}

test "--through takes an every grid and a drawn one together, if they share a title"
    with scenarios {
  grids = """
    [break] Camp
    every July 10 until 2028
    even D D

    [holiday] Reunion
    every July 10
    all M

    [break] Camp
    repeat 1 week starting 2027-07-05 through 2027-07-11
    Mon Tue Wed Thu Fri Sat Sun
    .   .   .   .   .   10D .
    """
  expected = """
    Overnights for 2027 through 2029

    Overnights  Maria  David  Unresolved  Nights
    2027          365      0           0     365
    2028          365      1           0     366
    2029          365      0           0     365
    Total        1095      1           0    1096
    Average     365.0    0.3         0.0   365.3
    Share       99.9%   0.1%        0.0%

    Unresolved nights: 0

    """
  with_tool(() => {
    expect run_command("--through 2029", input: otherwise_maria + grids) == CommandResult {
      exit_code: 0,
      stdout: expected,
      stderr: "nights: warning: [break] Camp (line 8) marks no night of 2029\n",
    }
  })
}
