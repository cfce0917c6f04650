// Reports on schedules that have `every` grids.
import server/scenarios { CommandResult, run_command }
import ../main { with_tool }
import ../samples { always_maria, holidays, top }

const holidays_example: Str = embed "../../examples/holidays.txt"
const holidays_2027: Str = embed "../golden/holidays-2027.txt"
const holidays_2028: Str = embed "../golden/holidays-2028.txt"
const seasons_2027: Str = embed "../golden/seasons-2027.txt"

// A report's overnights, unresolved nights and handovers.
fn counted_part(report: Str) -> Text { report.split_text("\n\n").last_items(4)[..3].join("\n\n") }

test "a holiday comes back every year, and a dot leaves its night to other grids" with scenarios {
  christmas = "[holiday] Christmas\nevery December 24\nodd  D . D\neven M D"
  with_tool(() => {
    expect run_command("", input: always_maria + christmas).stdout.ends_with("""
      Handovers: 4
      Fri 2027-12-24  Maria to David  Christmas
      Sat 2027-12-25  David to Maria  Home
      Sun 2027-12-26  Maria to David  Christmas
      Mon 2027-12-27  David to Maria  Home

      Grids by priority    Line  Marked  Overridden
      [holiday] Christmas    12       2           0
      [regular] Home          7     365           2

      """)
    expect run_command("--year 2028", input: always_maria + christmas).stdout
      .contains("\nHandovers: 2\nMon 2028-12-25  Maria to David  Christmas\n")
  })
}

test "a stay that ends on New Year's Eve gives a handover on January 1" with scenarios {
  with_tool(() => {
    result = run_command("", input: "{always_maria}[holiday] Eve\nevery December 31\neven D")
    expect result.stdout.contains("\nHandovers: 1\nFri 2027-01-01  David to Maria  Home\n")
    expect result.stderr == "nights: warning: [holiday] Eve (line 12) marks no night of 2027\n"
  })
}

test "a schedule can be made of every grids alone" with scenarios {
  seasons = top + """

    [regular] Spring
    every January 1 through April 30
    all M

    [regular] Summer
    every May 1 through August 31
    all D

    [regular] Autumn
    every September 1 through December 31
    all M

    [holiday] New Year
    every Thursday before January 1
    odd  D D D D D
    even M . M D

    [weekend] Month's end
    every 5th, last Saturday of each month until 2027
    odd D
    """
  with_tool(() => {
    expect run_command("", input: seasons) == CommandResult { exit_code: 0, stdout: seasons_2027 }
  })
}

test "one schedule of holidays serves an odd year and an even one" with scenarios {
  with_tool(() => {
    expect run_command("", input: holidays) == CommandResult {
      exit_code: 0,
      stdout: holidays_2027,
      stderr: "nights: warning: [holiday] Memorial Day (line 26) marks no night of 2027\n",
    }

    expect run_command("--year 2028", input: holidays)
      == CommandResult { exit_code: 0, stdout: holidays_2028 }
  })
}

test "the holidays example gives what a week of M's does, and needs no date to start from"
    with scenarios {
  with_tool(() => {
    (option, with_week) = each(("", holidays_2027), ("--year 2028", holidays_2028))
    result = run_command(option, input: holidays_example)
    expect result.exit_code == 0
    expect counted_part(result.stdout)
      == counted_part(with_week).replace("Home", "At all other times")
    expect run_command("--through 2057", input: holidays_example)
      == run_command("--through 2057", input: holidays)
    expect run_command("--year 2020", input: holidays_example).exit_code == 0
  })
}
