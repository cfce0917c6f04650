# Parenting Calendar Night Counter

`nights` reads a parenting schedule that's drawn as small text calendars, layers its grids in the stated priority, and prints the year's calendar, the overnight totals, any unresolved nights and the handovers. A last table shows how many of each grid's nights were overridden.

    stet build -o tmp/nights
    tmp/nights examples/family.txt
    tmp/nights examples/family.txt --year 2028
    tmp/nights examples/holidays.txt --through 2030

With no file, it reads standard input. `--year` takes exactly four digits, from 0001 to 9999. It exits with:
- 0 if every night has a parent.
- 1 if some nights are unresolved. The whole report is still printed.
- 2 if the command line is wrong, or the schedule can't be read or has a mistake. It reports the first one that it finds, and counts nothing. If that line holds a byte-order mark or a zero-width space, the message says to retype it.
- 3 if the report couldn't be written, or 141 if it was piped to a program that stopped reading.

After the report, each grid that marks no night of the counted year gets a warning on standard error, which doesn't change the exit code:

    nights: warning: [holiday] Easter (line 29) marks no night of 2028

In a report or a warning, each initial, parent's name, kind and grid's name that has a right-to-left letter is printed between two left-to-right marks (U+200E). They're invisible and take up no column, and they keep each total under its parent and each date under its weekday in a word processor or a browser. Above the overnights, the parents' names also get them if Arabic digits or punctuation could make them change places.

## Several years

`--through YEAR` takes four digits, from the counted year to 30 years after it. In place of the report, it prints each year's overnights and their total, average and shares, and then the unresolved nights of all those years:

```
Overnights for 2027 through 2030

Overnights  Maria  David  Unresolved  Nights
2027          276     89           0     365
2028          277     89           0     366
2029          278     87           0     365
2030          274     91           0     365
Total        1105    356           0    1461
Average     276.3   89.0         0.0   365.3
Share       75.6%  24.4%        0.0%

Unresolved nights: 0
```

Each year's row is the Total of that year's own report. Averages are rounded to a tenth, with halves going up. It exits with 1 if any of the years has an unresolved night.

A grid that marks no night in any of the years gets a warning, which ends "marks no night of 2027 through 2030". After those come the warnings about drawn grids that miss some years. Grids are taken together if they have the same kind, in any case, and the same name. If any of them is drawn, and together they mark nights in some of the years but not in others, there's one warning, with the first grid's title and line:

    nights: warning: [regular] Alternating weeks (line 8) marks no night of 2028, 2029, 2030

An overridden night counts as marked. **Only whole years are noticed.** A pattern that begins or ends within a year leaves the rest of that year to lower grids or `otherwise`, with no warning.

## Writing a schedule

A schedule is a UTF-8 text file, with Windows or Unix line endings. [examples/family.txt](examples/family.txt) is a fuller one than this:

```
year 2027
parent M Maria
parent D David
priority holiday > break > regular

[regular] Alternating weekends
repeat 2 weeks starting 2026-12-28
Mon Tue Wed Thu Fri Sat Sun
M   M   M   M   D   D   M
M   M   D   M   M   M   M

[holiday] Thanksgiving
month November 2027
Sun Mon Tue Wed Thu Fri Sat
     1   2   3   4   5   6
 7   8   9  10  11  12  13
14  15  16  17  18  19  20
21  22  23  24D 25D 26M 27M
28  29  30
```

**The top** gives the year, each parent's initial and name, and the kinds of grid from the highest priority to the lowest. The kinds are your own words, and `=` makes two equal, as in `birthday = holiday > regular`. A line that begins with `#` is a comment. A comment needs its own line, so a `#` in a `parent` or `priority` line is a mistake, though a title such as `Visit #2` may have one. To leave a grid out, put `#` before its title and each of its lines. The top may also say who has the children [at all other times](#at-all-other-times).

The invisible direction marks that come with pasted Hebrew and Arabic (U+200E, U+200F and U+061C) are dropped from kinds, parents' names and grids' names, before they're compared or printed.

**A title**, `[kind] Name`, goes above each grid, and a grid without its own is a mistake. Titles may repeat, so a break that crosses months gives the same title twice. A grid either [comes back every year](#holidays-that-come-back-every-year), or is drawn. A drawn grid is one of these lines, then the seven weekdays starting from any of them, then a row for each week:
- `month November 2027` needs every week of that month, and the first row holds the 1st.
- `repeat 2 weeks starting 2026-12-28` is a rotating pattern, and the date is that of its first cell. It runs from then on. To limit it, add `from 2027-01-01`, `through 2027-08-19` or both, in that order. Both of those nights are included.

**A cell** has the initial of the parent with whom the children sleep that night (`D`), a day number (`24`), both (`24D`), or neither (blank or `.`). Its position gives its date, and a number is only checked against that. In a pattern, numbers are those of the first cycle, and a cell that has both is a mistake if `from` and `through` cut it off in every cycle. A bare initial that's cut off is ignored. A blank line ends a grid, so put a dot in a week that has nothing else. A dash is a mistake anywhere in any grid's row, since `24D - - 27D` looks like a range. Use a dot, or mark each night.

Line each cell up under its weekday with spaces, in a fixed-width font. Or divide the heading and every row with `|`, or with tabs as a spreadsheet does. Between bars or tabs, `24 D` is one cell. In a row that's lined up with spaces it's a mistake, since the `D` can fall under the next weekday, so write `24D`. With two blanks or more, they're two cells.

Hebrew and Arabic initials count in the order they were typed, though an editor may show their row from right to left. Give such cells day numbers, so that one under the wrong weekday is caught.

**A night** goes to the parent named by the highest grid that has an initial there. It's unresolved if the highest ones disagree, or if no grid has one and there's no `otherwise` line. A handover is dated on the day of the first night in the new home. One that borders an unresolved night is listed, but counted apart as not yet settled.

## At all other times

One more line may go anywhere before the first title, as in [examples/holidays.txt](examples/holidays.txt):

```
otherwise M
```

Each night that no grid marks then goes to that parent, in any year. It's theirs in the calendar, the overnights, the shares and the handovers, and under `--through`. That includes the December 31 before the counted year, so January 1 can be a handover. A night on which grids conflict stays unresolved. A schedule may have this line and no grid, though it still needs its `priority` line.

A handover into such a night gives `At all other times` in place of a grid's name. The last table ends with a row of that name, which has the line's number and, under Marked, how many of the year's nights it gave. If it gave none, the row still shows, with no remark or warning.

The word may be in any case, but the initial must match as a cell's does. A missing or unknown initial, more text after it, a second `otherwise` line, or one after the first title is a mistake.

## Holidays that come back every year

An `every` grid has its own title and no weekday heading. [examples/holidays.txt](examples/holidays.txt) has several.

```
[holiday] Thanksgiving
every Wednesday before 4th Thursday of November
odd  M M M M
even D D D D

[break] Winter break
every December 26 through Sunday after January 1 since 2027 until 2035
odd  D
even M

[regular] First, third and fifth weekends
every 1st, 3rd, 5th Friday of each month
all D D
```

**The day** after `every` is one of:
- `December 24`
- `4th Thursday of November`, with `1st` to `5th` or `last`
- `1st, 3rd, 5th Friday of each month`, the only form that allows a list. A day that's listed twice, as by `5th, last`, counts once.
- `Easter`, by the Western calendar

One `Friday before` or `Monday after`, with any weekday, may go in front. It moves the day by one to seven days, so `Sunday after Easter` is a week after Easter. Words are in any case, and months and weekdays may be cut to three letters. A year or month that lacks the day, such as February 29 or a 5th Friday, is skipped. A day that never exists, such as April 31, is a mistake.

**School dates and other movable feasts need drawing.** A break that the school sets each year, Passover, Ramadan, Diwali or Orthodox Easter takes a `month` or `repeat` grid for each year, including each year that `--through` counts. Give them all the same title, and `--through` warns of just the years that were left out.

**A stay** begins on each such day. Its year is that of the day named, ignoring any `before` or `after`, so the stay of `Thursday before January 1` that begins in December 2027 is that of 2028.

**The rows** are either `all`, or one or both of `odd` and `even`. The row for the stay's year gives all of its nights in order, even across New Year, and without such a row there's no stay. Cells are divided by blanks. Each is an initial, or a dot to leave that night to other grids. Any other mix of rows, an empty or repeated row, or a day number is a mistake.

**The end.** A stay has one night for each cell. But with `through DAY`, its last night is the first such day on or after its first night, and the row repeats or is cut short to fit. `each month` can't go on either side of `through`, and allows seven cells at most. Any other stay may have 180 nights, and a longer one in any year, counted or not, is a mistake. That catches `every last Friday of May through May 28`, which sometimes runs until the next May, and `every February 1 through February 29`, which runs until the next leap year. The limit ignores years that have no stay.

**The years.** The line may end with `since YEAR`, `until YEAR` or both, in that order, to keep only the stays of those years, inclusive. An `until` earlier than its `since` is a mistake.

Priority, conflicts, handovers, the last table and the warnings treat all the stays as one grid, at its `every` line. Printed weeks follow the first grid that has a weekday heading, or else begin on Sunday.

## What's proved, and what's tested

The program reads a schedule, dates its cells, counts the nights and writes the report. Each proof covers one of those steps, for any input, unless the program crashes. No proof covers the whole way from the file to the printed page.

**Reading.** Proved:
- A kind's rank is its place in the priority line, kinds joined by `=` are equal, and each grid has the rank of the kind in its title. The parents' initials differ.
- An `otherwise` line at the top is accepted only if it has just a parent's initial, and it stands for that parent. Without such a line, nobody gets the nights that no grid marks.
- Each grid that's counted has the kind and name of its own title, with only blank lines and comments between the two.
- A heading is accepted only if it names the seven weekdays in order.
- In a row that's lined up with spaces, each word goes to the one weekday that it's under. The row is refused if it has a tab, or a word doesn't have one weekday to itself.
- In a row that's divided by bars or tabs, each field goes to the weekday in the same place. Neither kind of row loses a word or a field.
- In a drawn grid, each row is the next week, and each cell has the number and the parent that its text gives. One without an initial has at most a day number and a dot.
- The dates after `starting`, `from` and `through` are read as a pattern's first cell, first night and last night.

Only tested:
- That correct text is accepted, and how a mistake is worded.
- That nothing is lost in reading the file and splitting it into lines, titles, grids, words and fields, and that each grid goes on to be dated as it was read.
- Pairing each initial with its parent's name, splitting a title into its kind and name, ignoring case in a kind, and dropping direction marks from kinds and names.
- Refusing `24 D` in a row that's lined up with spaces, a `#` in a `parent` or `priority` line, a dash anywhere in a row, and `otherwise` after the first title.
- Measuring the columns that a word takes up.
- Reading a year, whether in the file or on the command line, a month's name and a number of weeks.
- Reading an `every` line and its rows, and turning `each month` into its days.

**Dating and counting.** Proved:
- Once they're read, a drawn grid's cells are accepted exactly when there's a row for each week and each day number matches its cell's date. A month must also have no mark outside it. A pattern must also start on the weekday of its first column, and have no numbered mark that's cut off in every cycle.
- A cell with a day number and an initial marks at least one night for that parent. That night may be in another year, under a higher grid, or in a later cycle and so on another day of the month.
- Each cell's date falls on its column's weekday, and its mark counts for that date while the grid is in force. A pattern's marks return after each whole cycle, and it marks nothing outside its first and last nights.
- The year has each of its 365 or 366 nights once. Each is counted for one parent or as unresolved, and the counts add up.
- A parent gets a night exactly when a grid names them and outranks every grid that names the other, or when no grid marks it and `otherwise` names them. So a tie at the top goes to neither, and reordering or repeating grids never changes who has a night.
- `otherwise` changes no night that a grid marks, so it never takes one from the other parent or settles a conflict. With it, only a conflict leaves a night unresolved.
- The grids that are picked to explain a night are exactly the highest that mark it, so both sides of a conflict are among them.
- The handovers are exactly the days when the parent differs from the night before, or the nights pass into or out of being unresolved. That includes January 1, if a grid marks the night before it or there's an `otherwise` line.

**Stays.** Proved, of an `every` grid once it has been read:
- A date, or a weekday such as the 4th Thursday or the last, is found in just the months that have it. `before` and `after` move it by one to seven days, to their weekday. Easter is a Sunday from March 22 to April 25.
- A stay begins on each such day whose year has a row and is within `since` and `until`, and it has that year's row alone. It has a night for each cell, or ends on the first `through` day on or after its first night.
- No grid is accepted that has a stay of over 180 nights in any year up to 10000, and that check refuses no other grid.
- Each night of the counted year, and the night before it, has the cell of the stay that it's in, or no mark if it's in none.
- No two stays of a grid share a night. For `each month`, that relies on there being one weekday and at most seven cells, which is checked whenever a grid is read.

Only tested: which Sunday is Easter, which is compared with another algorithm for every year, and the dates of a stay that belongs to the year 10000.

**Reporting.** Proved:
- The calendar, the Total row and the handovers are worked out from the same nights: those of the schedule that was read, in the year that was asked for.
- Under `--through`, there's a row for each year that was asked for, and its numbers are those of the Total in that year's own report.
- If a mistake is found in the schedule, or `--through` is out of range, the program exits with 2 and prints no report. Otherwise, a schedule that was read gives 3 if its report can't be written, 1 if a night is unresolved, and 0 if none is. A closed pipe is the exception, since it ends the program at once with 141.
- Once the command line is accepted, the exit code is 0 or 1 only if a report was written.

Only tested:
- Turning those results into text. That includes putting each number under the right parent's name, listing every unresolved night, and naming the grids, or `At all other times`, beside a handover or a conflict.
- Working out the monthly rows, the shares, the Total and Average under `--through`, the count of settled handovers, the last table and the warnings.
- That a schedule without `otherwise` gets the same report as before that line existed.

The tests compare every line of the report, and every warning, with an independent model. They use generated schedules for the years 2 to 9998, with any order of priority and all three forms of grid, with and without `otherwise`. Some whole reports are also saved and compared. What `--through` prints is compared with the years' own reports, added up, and so are the years that its warnings call missing.

Generated schedules are also respelled in ten other alphabets, to test that every column stays in place and just the right-to-left words get their marks. How a screen then lays them out is neither proved nor tested.
