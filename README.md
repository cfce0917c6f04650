# Parenting Calendar Night Counter

`nights` reads a parenting schedule that's drawn as small text calendars, layers its grids in the stated priority, and prints the year's calendar, the overnight totals, any unresolved nights and the handovers. A last table shows how many of each grid's nights were overridden.

    stet build -o tmp/nights
    tmp/nights examples/family.txt
    tmp/nights examples/family.txt --year 2028

With no file, it reads standard input. It exits with:
- 0 if every night has a parent.
- 1 if some nights are unresolved. The whole report is still printed.
- 2 if the schedule can't be read or has a mistake. It reports the first one, and counts nothing.
- 3 if the report couldn't be written, or 141 if it was piped to a program that stopped reading.

## Writing a schedule

A schedule is a UTF-8 text file. [examples/family.txt](examples/family.txt) is a fuller one than this:

```
year 2027
parent M Maria
parent D David
priority holiday > break > regular

[regular] Alternating weekends
repeat 2 weeks starting 2026-12-28
Mon Tue Wed Thu Fri Sat Sun
M   M   M   M   D   D   M
M   M   D   M   M   M   M

[holiday] Thanksgiving
month November 2027
Sun Mon Tue Wed Thu Fri Sat
     1   2   3   4   5   6
 7   8   9  10  11  12  13
14  15  16  17  18  19  20
21  22  23  24D 25D 26M 27M
28  29  30
```

**The top** gives the year, each parent's initial and name, and the kinds of grid from the highest priority to the lowest. The kinds are your own words, and `=` makes two equal, as in `birthday = holiday > regular`. A line that begins with `#` is a comment.

**A title**, `[kind] Name`, has one or more grids under it. A grid is one of these lines, then the seven weekdays starting from any of them, then a row for each week:
- `month November 2027` needs every week of that month, and the first row holds the 1st.
- `repeat 2 weeks starting 2026-12-28` is a rotating pattern, and the date is that of its first cell. It runs from then on. To limit it, add `from 2027-01-01`, `through 2027-08-19` or both, in that order. Both of those nights are included.

**A cell** has the initial of the parent with whom the children sleep that night (`D`), a day number (`24`), both (`24D`), or neither (blank, `.` or `-`). Its position gives its date, and a number is only checked against that. In a pattern, numbers are those of the first cycle. A blank line ends a grid, so put a dot in a week that has nothing else.

Line each cell up under its weekday with spaces, in a fixed-width font. Or divide the heading and every row with `|`, or with tabs as a spreadsheet does.

**A night** goes to the parent named by the highest grid that has an initial there. It's unresolved if no grid has one, or if the highest ones disagree. A handover is dated on the day of the first night in the new home. One that borders an unresolved night is listed, but counted apart as not yet settled.

## What's proved, and what's tested

Proved, for every input to the step concerned:
- The year has each of its 365 or 366 nights once. Each is counted for one parent or as unresolved, and the counts add up.
- A parent gets a night exactly when a grid names them and outranks every grid that names the other. So a tie at the top goes to neither, and reordering or repeating grids changes nothing.
- If a grid's cells are accepted, each one's date falls on its column's weekday, each printed number is that date's, and each mark counts for that date while the grid is in force. A pattern's marks return after each whole cycle.
- From January 2 on, the handovers are exactly the days when the parent differs from the night before, or the nights pass into or out of being unresolved.

Only tested:
- Reading the text, which includes the priority line and finding which weekday a cell is under, and that a correct month grid is accepted.
- The handover on January 1, and which grids are named for a conflict or a handover.
- Printing the report from the proved results. Its totals, unresolved nights and handovers are compared with an independent model on generated schedules, and its months are read back.
