// Reports on schedules that have an `otherwise` line.
import server/scenarios { CommandResult, run_command }
import ../main { with_tool }
import ../samples { otherwise_david, otherwise_maria, top, weekends }

const weekends_2027: Str = embed "../golden/weekends-2027.txt"
const summer_2027: Str = embed "../golden/summer-2027.txt"
const weeks_2027: Str = embed "../golden/weeks-2027.txt"

test "otherwise has the nights between the stays, and those of a dot" with scenarios {
  with_tool(() => {
    expect run_command("", input: weekends) == CommandResult { exit_code: 0, stdout: weekends_2027 }
  })
}

test "otherwise isn't credited with a night that a grid gives to the same parent" with scenarios {
  summer = top.replace("2027\n", "2027\nOtherwise D\n") + """

    [regular] Summer with Maria
    repeat 2 weeks starting 2027-06-07 through 2027-08-15
    Mon Tue Wed Thu Fri Sat Sun
    M   M   .   M   M   M   M
    .   .   M   .   .   D   .
    """
  with_tool(() => {
    expect run_command("", input: summer) == CommandResult { exit_code: 0, stdout: summer_2027 }
  })
}

test "otherwise settles no conflict, and hands over on January 1" with scenarios {
  new_year = """
    [holiday] New Year
    every January 1
    all M M

    [holiday] Ski trip
    every January 2
    all D
    """
  with_tool(() => {
    result = run_command("", input: otherwise_david + new_year)
    expect result.exit_code == 1 and result.stderr == "nights: 1 night is unresolved\n"
    expect result.stdout.ends_with("""
      Unresolved nights: 1
      Sat 2027-01-02  grids of equal priority conflict
        New Year (line 8) says Maria
        Ski trip (line 12) says David

      Handovers: 1, and 2 not yet settled
      Fri 2027-01-01  David to Maria         New Year
      Sat 2027-01-02  Maria to (unresolved)  New Year, Ski trip
      Sun 2027-01-03  (unresolved) to David  At all other times

      Grids by priority   Line  Marked  Overridden
      [holiday] New Year     8       2           0
      [holiday] Ski trip    12       1           0
      At all other times     5     363           0

      """)
  })
}

test "an otherwise that gives no night has its row, with no remark or warning" with scenarios {
  weeks = otherwise_maria + """
    [regular] Alternating weeks
    repeat 2 weeks starting 2026-12-28
    Mon Tue Wed Thu Fri Sat Sun
    M   M   M   M   M   M   M
    D   D   D   D   D   D   D
    """
  with_tool(() => {
    expect run_command("", input: weeks) == CommandResult { exit_code: 0, stdout: weeks_2027 }
  })
}

test "a schedule may have otherwise and no grid" with scenarios {
  expected = """
    Overnights for 2027 through 2028

    Overnights  Maria   David  Unresolved  Nights
    2027            0     365           0     365
    2028            0     366           0     366
    Total           0     731           0     731
    Average       0.0   365.5         0.0   365.5
    Share        0.0%  100.0%        0.0%

    Unresolved nights: 0

    """
  with_tool(() => {
    expect run_command("--through 2028", input: otherwise_david)
      == CommandResult { exit_code: 0, stdout: expected }

    result = run_command("", input: otherwise_david)
    expect result.exit_code == 0 and result.stderr == ""
    expect result.stdout.ends_with("""
      Handovers: 0

      Grids by priority   Line  Marked  Overridden
      At all other times     5     365           0

      """)
  })
}
