// The parts of one year's report, on schedules that have drawn grids.
import server/scenarios { run_command }
import ../main { with_tool }
import ../samples { always_maria, birthday, family }

test "printed weeks follow the first grid that has a heading, or else begin on Sunday"
    with scenarios {
  first = always_maria.replace("[regular]", "[holiday] July 4\nevery July 4\nall D\n[regular]")
  (alone, _) = first.cut_text("[regular]")
  with_tool(() => {
    expect run_command("", input: first).stdout.lines()[4].starts_with("Mon  Tue")
    expect run_command("", input: alone).stdout.lines()[4].starts_with("Sun  Mon")
  })
}

test "a conflict is listed with both of its sides, and exits with 1" with scenarios {
  with_tool(() => {
    result = run_command("", input: family + birthday)
    expect result.exit_code == 1 and result.stderr == "nights: 1 night is unresolved\n"
    expect result.stdout.contains("""
      Unresolved nights: 1
      Sun 2027-03-28  grids of equal priority conflict
        Easter (line 29) says Maria
        David's birthday (line 46) says David
      """)
  })
}

test "each handover is dated, and names the grid of the night that follows" with scenarios {
  with_tool(() => {
    expect run_command("family.txt").stdout.contains("""
      Wed 2027-03-17  Maria to David  Two-two-five-five
      Sat 2027-03-27  David to Maria  Easter
      Wed 2027-03-31  Maria to David  Two-two-five-five
      """)

    disputed = run_command("", input: family + birthday).stdout
    expect disputed.contains(", and 2 not yet settled\n")
    expect disputed.contains("""
      Sun 2027-03-28  Maria to (unresolved)  Easter, David's birthday
      Mon 2027-03-29  (unresolved) to David  David's birthday
      """)
  })
}

test "the grids are listed by priority, and one that has no effect stands out" with scenarios {
  with_tool(() => {
    expect run_command("", input: family + birthday.replace("2027", "2021")).stdout.ends_with("""
      Grids by priority            Line  Marked  Overridden
      [holiday] Easter               29       2           0
      [holiday] Thanksgiving         38       3           0
      [holiday] David's birthday     46       0           0  marks no night of 2027
      [break] Spring break           14      10           2
      [break] Summer                 23      67           0
      [regular] Two-two-five-five     8     365          80

      """)
  })
}

test "a break that crosses months gives its title twice" with scenarios {
  march = """
    [break] Spring break
    month March 2027
    Sun Mon Tue Wed Thu Fri Sat
         1   2   3   4   5   6
     7   8   9  10  11  12  13
    14  15  16  17  18  19  20
    21  22  23  24  25  26  27
    28  29D 30D 31D
    """
  april = """
    month April 2027
    Sun Mon Tue Wed Thu Fri Sat
                     1D  2D  3
     4   5   6   7   8   9  10
    11  12  13  14  15  16  17
    18  19  20  21  22  23  24
    25  26  27  28  29  30
    """
  with_tool(() => {
    once = run_command("", input: "{always_maria}{march}\n\n{april}")
    expect once.exit_code == 2 and once.stderr.contains("line 20: this grid needs its own title")

    twice = run_command("", input: "{always_maria}{march}\n\n[break] Spring break\n{april}")
    expect twice.exit_code == 0 and twice.stderr == ""
    expect twice.stdout.ends_with("""
      Handovers: 2
      Mon 2027-03-29  Maria to David  Spring break
      Sat 2027-04-03  David to Maria  Home

      Grids by priority     Line  Marked  Overridden
      [break] Spring break    12       3           0
      [break] Spring break    21       2           0
      [regular] Home           7     365           5

      """)
  })
}

test "a dated mark that's cut off in its first cycle counts in the next" with scenarios {
  mondays = """
    [break] Summer Mondays
    repeat 1 weeks starting 2027-07-05 from 2027-07-07 through 2027-07-12
    Mon Tue Wed Thu Fri Sat Sun
     5D  D   7   8   9  10  11
    """
  with_tool(() => {
    result = run_command("", input: always_maria + mondays)
    expect result.exit_code == 0 and result.stderr == ""
    expect result.stdout.contains("""
      Handovers: 2
      Mon 2027-07-12  Maria to David  Summer Mondays
      Tue 2027-07-13  David to Maria  Home
      """)
  })
}
