// The years that --through counts, and what it prints for them. Its warnings are in warnings.tests.
import server/scenarios { CommandResult, run_command }
import ../main { with_tool }
import ../samples { always_maria, holidays, otherwise_maria, weekends }

test "--through goes from the counted year to 30 years after it" with scenarios {
  with_tool(() => {
    (option, first) = each(("", 2027), ("--year 2028", 2028), ("--year 9968", 9968))
    after = each(-1, 0, 30, 31)
    result = run_command("{option} --through {first + after}".trim(), input: always_maria)
    if 0 <= after <= 30 {
      expect result.exit_code == 0 and result.stderr == ""
      expect result.stdout.starts_with("Overnights for {first} through {first + after}\n")
      expect result.stdout.lines().size == after + 9
    } else {
      expect result == CommandResult {
        exit_code: 2,
        stderr: "nights: --through needs a year from {first} to 30 years after it\n",
      }
    }
  })
}

test "--through can end in 9999, and counts a stay of the year after it" with scenarios {
  grids = """
    [holiday] New Year's Eve
    every December 31
    odd D D

    [regular] Year's end
    every Thursday before January 1
    even D
    """
  expected = """
    Overnights for 9998 through 9999

    Overnights  Maria  David  Unresolved  Nights
    9998          364      1           0     365
    9999          363      2           0     365
    Total         727      3           0     730
    Average     363.5    1.5         0.0   365.0
    Share       99.6%   0.4%        0.0%

    Unresolved nights: 0

    """
  with_tool(() => {
    expect run_command("--year 9998 --through 9999", input: otherwise_maria + grids)
      == CommandResult { exit_code: 0, stdout: expected }
  })
}

test "--through averages the years, and rounds halves up" with scenarios {
  more = """
    [holiday] Leap birthday
    every February 29
    all D

    [break] Longer autumn visit
    every Monday after 1st Monday of October since 2028 until 2029
    all D D . D
    """
  expected = """
    Overnights for 2027 through 2030

    Overnights  Maria  David  Unresolved  Nights
    2027          276     89           0     365
    2028          273     93           0     366
    2029          275     90           0     365
    2030          274     91           0     365
    Total        1098    363           0    1461
    Average     274.5   90.8         0.0   365.3
    Share       75.2%  24.8%        0.0%

    Unresolved nights: 0

    """
  with_tool(() => {
    expect run_command("--through 2030", input: "{holidays}\n{more}")
      == CommandResult { exit_code: 0, stdout: expected }
  })
}

test "--through lists the unresolved nights of all its years, and the grids that are in none"
    with scenarios {
  june = """
    [holiday] Father's Day
    every 3rd Sunday of June
    all D

    [holiday] Maria's birthday
    every June 18
    all M

    [holiday] Ski trip
    every February 10 since 2031
    all D D D
    """
  with_tool(() => {
    result = run_command("--through 2029", input: always_maria + june)
    expect result.exit_code == 1
    expect result.stdout == """
      Overnights for 2027 through 2029

      Overnights  Maria  David  Unresolved  Nights
      2027          364      1           0     365
      2028          365      0           1     366
      2029          364      1           0     365
      Total        1093      2           1    1096
      Average     364.3    0.7         0.3   365.3
      Share       99.7%   0.2%        0.1%

      Unresolved nights: 1
      Sun 2028-06-18  grids of equal priority conflict
        Father's Day (line 12) says David
        Maria's birthday (line 16) says Maria

      """
    expect result.stderr == """
      nights: warning: [holiday] Ski trip (line 20) marks no night of 2027 through 2029
      nights: 1 night is unresolved

      """
  })
}

test "otherwise counts under --through" with scenarios {
  expected = """
    Overnights for 2028 through 2031

    Overnights  Maria  David  Unresolved  Nights
    2028          315     51           0     366
    2029          317     48           0     365
    2030          312     53           0     365
    2031          318     47           0     365
    Total        1262    199           0    1461
    Average     315.5   49.8         0.0   365.3
    Share       86.4%  13.6%        0.0%

    Unresolved nights: 0

    """
  with_tool(() => {
    expect run_command("--year 2028 --through 2031", input: weekends)
      == CommandResult { exit_code: 0, stdout: expected }
  })
}
