// The parts of one year's report, and the drawn grids that go into it.
import server/scenarios { CommandResult, run_command }
import ../main { with_tool }
import ../samples { always_maria, birthday, family, otherwise_maria, top }

const divided_2027: Str = embed "../golden/divided-2027.txt"
const gaps_2027: Str = embed "../golden/gaps-2027.txt"
const settled_2027: Str = embed "../golden/settled-2027.txt"

test "printed weeks follow the first grid that has a heading, or else begin on Sunday"
    with scenarios {
  first = always_maria.replace("[regular]", "[holiday] July 4\nevery July 4\nall D\n[regular]")
  (alone, _) = first.cut_text("[regular]")
  with_tool(() => {
    expect run_command("", input: first).stdout.lines()[4].starts_with("Mon  Tue")
    expect run_command("", input: alone).stdout.lines()[4].starts_with("Sun  Mon")
  })
}

test "a conflict is listed with both of its sides, and exits with 1" with scenarios {
  with_tool(() => {
    result = run_command("", input: family + birthday)
    expect result.exit_code == 1 and result.stderr == "nights: 1 night is unresolved\n"
    expect result.stdout.contains("""
      Unresolved nights: 1
      Sun 2027-03-28  grids of equal priority conflict
        Easter (line 29) says Maria
        David's birthday (line 46) says David
      """)
  })
}

test "a higher grid settles one night of a conflict, and the other stays listed" with scenarios {
  july = otherwise_maria.replace("holiday", "court > birthday = holiday") + """
    [holiday] Independence Day
    every July 4
    all D D D

    [birthday] Maria's birthday
    every July 5
    all M M

    [court] Order of June 2027
    every July 6 since 2027 until 2027
    all D
    """
  with_tool(() => {
    expect run_command("", input: july) == CommandResult {
      exit_code: 1,
      stdout: settled_2027,
      stderr: "nights: 1 night is unresolved\n",
    }
  })
}

test "the nights before and after a pattern are listed as unresolved" with scenarios {
  home = top + """

    [regular] Home
    repeat 1 week starting 2027-01-04 through 2027-12-30
    Mon Tue Wed Thu Fri Sat Sun
    M   M   M   M   M   M   M
    """
  with_tool(() => {
    expect run_command("", input: home) == CommandResult {
      exit_code: 1,
      stdout: gaps_2027,
      stderr: "nights: 4 nights are unresolved\n",
    }
  })
}

test "each handover is dated, and names the grid of the night that follows" with scenarios {
  with_tool(() => {
    expect run_command("family.txt").stdout.contains("""
      Wed 2027-03-17  Maria to David  Two-two-five-five
      Sat 2027-03-27  David to Maria  Easter
      Wed 2027-03-31  Maria to David  Two-two-five-five
      """)

    disputed = run_command("", input: family + birthday).stdout
    expect disputed.contains(", and 2 not yet settled\n")
    expect disputed.contains("""
      Sun 2027-03-28  Maria to (unresolved)  Easter, David's birthday
      Mon 2027-03-29  (unresolved) to David  David's birthday
      """)
  })
}

test "the grids are listed by priority, and one that has no effect stands out" with scenarios {
  with_tool(() => {
    expect run_command("", input: family + birthday.replace("2027", "2021")).stdout.ends_with("""
      Grids by priority            Line  Marked  Overridden
      [holiday] Easter               29       2           0
      [holiday] Thanksgiving         38       3           0
      [holiday] David's birthday     46       0           0  marks no night of 2027
      [break] Spring break           14      10           2
      [break] Summer                 23      67           0
      [regular] Two-two-five-five     8     365          80

      """)
  })
}

test "a break that crosses months gives its title twice" with scenarios {
  march = """
    [break] Spring break
    month March 2027
    Sun Mon Tue Wed Thu Fri Sat
         1   2   3   4   5   6
     7   8   9  10  11  12  13
    14  15  16  17  18  19  20
    21  22  23  24  25  26  27
    28  29D 30D 31D
    """
  april = """
    month April 2027
    Sun Mon Tue Wed Thu Fri Sat
                     1D  2D  3
     4   5   6   7   8   9  10
    11  12  13  14  15  16  17
    18  19  20  21  22  23  24
    25  26  27  28  29  30
    """
  with_tool(() => {
    once = run_command("", input: "{always_maria}{march}\n\n{april}")
    expect once.exit_code == 2 and once.stderr.contains("line 20: this grid needs its own title")

    twice = run_command("", input: "{always_maria}{march}\n\n[break] Spring break\n{april}")
    expect twice.exit_code == 0 and twice.stderr == ""
    expect twice.stdout.ends_with("""
      Handovers: 2
      Mon 2027-03-29  Maria to David  Spring break
      Sat 2027-04-03  David to Maria  Home

      Grids by priority     Line  Marked  Overridden
      [break] Spring break    12       3           0
      [break] Spring break    21       2           0
      [regular] Home           7     365           5

      """)
  })
}

test "a dated mark that's cut off in its first cycle counts in the next" with scenarios {
  mondays = """
    [break] Summer Mondays
    repeat 1 weeks starting 2027-07-05 from 2027-07-07 through 2027-07-12
    Mon Tue Wed Thu Fri Sat Sun
     5D  D   7   8   9  10  11
    """
  with_tool(() => {
    result = run_command("", input: always_maria + mondays)
    expect result.exit_code == 0 and result.stderr == ""
    expect result.stdout.contains("""
      Handovers: 2
      Mon 2027-07-12  Maria to David  Summer Mondays
      Tue 2027-07-13  David to Maria  Home
      """)
  })
}

test "a file from Windows can have rows that are divided by bars or tabs" with scenarios {
  divided = otherwise_maria + """
    [holiday] Thanksgiving
    repeat 1 week starting 2027-11-21 through 2027-11-27
    | Sun | Mon | Tue | Wed | Thu | Fri | Sat |
    | 21 | 22 | 23 | 24 D | 25D | 26 M | 27 |

    [regular] Autumn Fridays
    repeat 1 week starting 2027-11-01 through 2027-12-05
    Mon\tTue\tWed\tThu\tFri\tSat\tSun
    \t\t\t\tD\tD\t

    """
  with_tool(() => {
    expect run_command("", input: "\u{feff}" + divided.replace("\n", "\r\n"))
      == CommandResult { exit_code: 0, stdout: divided_2027 }
  })
}
