# Parenting Calendar Night Counter

`nights` counts the nights that children spend with each parent. You write the parenting schedule as small text calendars, called grids, with a parent's initial in each day. The program lays the holidays over the regular weeks, and prints the year's calendar, the overnight totals and the handovers.

This schedule is [examples/weekends.txt](examples/weekends.txt). David has every other weekend, and the parents share Christmas.

```
year 2027
parent M Maria
parent D David
priority holiday > regular

[regular] Alternating weekends
repeat 2 weeks starting 2026-12-28
Mon Tue Wed Thu Fri Sat Sun
M   M   M   M   D   D   M
M   M   M   M   M   M   M

[holiday] Christmas
every December 24
odd  D M
even M D
```

Build the program, and give it that file:

```
stet build -o tmp/nights
tmp/nights examples/weekends.txt
```

Here is part of its answer, with `...` where lines are left out:

```
Parenting calendar for 2027
M = Maria, D = David, ? = unresolved

January 2027                          February 2027
Mon  Tue  Wed  Thu  Fri  Sat  Sun     Mon  Tue  Wed  Thu  Fri  Sat  Sun
                     1D   2D   3M      1M   2M   3M   4M   5M   6M   7M
 4M   5M   6M   7M   8M   9M  10M      8M   9M  10M  11M  12D  13D  14M
...
Overnights  Maria  David  Unresolved  Nights
January        25      6           0      31
...
Total         311     54           0     365
Share       85.2%  14.8%        0.0%

Unresolved nights: 0

Handovers: 55
Fri 2027-01-01  Maria to David  Alternating weekends
Sun 2027-01-03  David to Maria  Alternating weekends
...
Grids by priority               Line  Marked  Overridden
[holiday] Christmas               13       2           0
[regular] Alternating weekends     7     365           2
```

A night is unresolved if the schedule gives it to nobody, or if its highest grids disagree. The program lists such nights, and never guesses. The last table shows how many nights each grid marks, and how many of those a higher grid overrides.

Read the [limits](#limits) before you rely on a count. [What's proved, and what's tested](#whats-proved-and-whats-tested) comes after them.

## Running it

The command is `nights [FILE] [--year YEAR] [--through YEAR]`. With no file, it reads standard input. `--year` counts another year than the schedule's own, and takes exactly four digits, from 0001 to 9999.

- It exits with 0 if every night has a parent.
- It exits with 1 if some nights are unresolved. The whole report is still printed.
- It exits with 2 if the command line is wrong, or the schedule can't be read or has a mistake. It reports the first mistake that it finds, and counts nothing. If that line holds a byte-order mark or a zero-width space, the message says to retype it.
- It exits with 3 if the report couldn't be written, or with 141 if it was piped to a program that stopped reading.

After the report, each grid that marks no night of the counted year gets a warning on standard error, which doesn't change the exit code. `tmp/nights examples/holidays.txt` gives this one:

```
nights: warning: [holiday] Memorial Day (line 22) marks no night of 2027
```

### Several years

`--through` takes a year of four digits, from the counted year to 30 years after it. In place of the report, the program then prints each year's overnights and their total, average and shares, and the unresolved nights of all those years. `tmp/nights examples/holidays.txt --through 2030` prints:

```
Overnights for 2027 through 2030

Overnights  Maria  David  Unresolved  Nights
2027          276     89           0     365
2028          277     89           0     366
2029          278     87           0     365
2030          274     91           0     365
Total        1105    356           0    1461
Average     276.3   89.0         0.0   365.3
Share       75.6%  24.4%        0.0%

Unresolved nights: 0
```

Each year's row is the Total of that year's own report. Averages are rounded to a tenth, with halves going up. It exits with 1 if any of the years has an unresolved night.

A grid that marks no night in any of the years gets a warning, which ends "marks no night of 2027 through 2030". After those come the warnings about drawn grids that miss some years. Grids are taken together if they have the same kind, in any case, and the same name. If any of them is drawn, and together they mark nights in some of the years but not in others, there's one warning, with the first grid's title and line. `tmp/nights examples/family.txt --through 2030` gives four of them, and this is the first:

```
nights: warning: [break] Spring break (line 14) marks no night of 2028, 2029, 2030
```

An overridden night counts as marked.

## Writing a schedule

A schedule is a UTF-8 text file, with Windows or Unix line endings. It has a few lines at the top, and then its grids, each under a title. [examples/family.txt](examples/family.txt) shows several ways to draw them, and this is one of its grids:

```
[break] Spring break
month March 2027
Sun Mon Tue Wed Thu Fri Sat
     1   2   3   4   5   6
 7   8   9  10  11  12  13
14  15  16  17  18  19D 20D
21D 22D 23D 24D 25D 26D 27D
28D 29  30  31
```

**The top** gives the year, each parent's initial and name, and the kinds of grid from the highest priority to the lowest. The kinds are your own words, and `=` makes two equal, as in `birthday = holiday > regular`. A line that begins with `#` is a comment. A comment needs its own line, so a `#` in a `parent` or `priority` line is a mistake, though a title such as `Visit #2` may have one. To leave a grid out, put `#` before its title and each of its lines. The top may also say who has the children [at all other times](#at-all-other-times).

**A title**, `[kind] Name`, goes above each grid, and a grid without its own is a mistake. Titles may repeat, so a break that crosses months gives the same title twice. A grid either [comes back every year](#holidays-that-come-back-every-year), or is drawn. A drawn grid is one of these lines, then the seven weekdays starting from any of them, then a row for each week:
- `month November 2027` needs every week of that month, and the first row holds the 1st.
- `repeat 2 weeks starting 2026-12-28` is a rotating pattern, and the date is that of its first cell. It runs from then on. To limit it, add `from 2027-01-01`, `through 2027-08-19` or both, in that order. Both of those nights are included.

**A cell** has the initial of the parent with whom the children sleep that night (`D`), a day number (`24`), both (`24D`), or neither (blank or `.`). Its position gives its date, and a number is only checked against that. In a pattern, numbers are those of the first cycle, and a cell that has both is a mistake if `from` and `through` cut it off in every cycle. A bare initial that's cut off is ignored. A blank line ends a grid, so put a dot in a week that has nothing else. A dash is a mistake anywhere in any grid's row, since `24D - - 27D` looks like a range. Use a dot, or mark each night.

Line each cell up under its weekday with spaces, in a fixed-width font. Or divide the heading and every row with `|`, or with tabs as a spreadsheet does. Between bars or tabs, `24 D` is one cell. In a row that's lined up with spaces it's a mistake, since the `D` can fall under the next weekday, so write `24D`. With two blanks or more, they're two cells.

**A night** goes to the parent named by the highest grid that has an initial there. It's unresolved if the highest ones disagree, or if no grid has one and there's no `otherwise` line. A handover is dated on the day of the first night in the new home. One that borders an unresolved night is listed, but counted apart as not yet settled.

### At all other times

One more line may go anywhere before the first title, as in [examples/holidays.txt](examples/holidays.txt):

```
otherwise M
```

Each night that no grid marks then goes to that parent, in any year. It's theirs in the calendar, the overnights, the shares and the handovers, and under `--through`. That includes the December 31 before the counted year, so January 1 can be a handover. A night on which grids conflict stays unresolved. A schedule may have this line and no grid, though it still needs its `priority` line.

A handover into such a night gives `At all other times` in place of a grid's name. The last table ends with a row of that name, which has the line's number and, under Marked, how many of the year's nights it gave. If it gave none, the row still shows, with no remark or warning.

The word may be in any case, but the initial must match as a cell's does. A missing or unknown initial, more text after it, a second `otherwise` line, or one after the first title is a mistake.

### Holidays that come back every year

An `every` grid has its own title and no weekday heading. It gives a day, and then a row of nights, as these three do. [examples/holidays.txt](examples/holidays.txt) has more.

```
[holiday] Thanksgiving
every Wednesday before 4th Thursday of November
odd  M M M M
even D D D D

[break] Winter break
every December 26 through Sunday after January 1 since 2027 until 2035
odd  D
even M

[weekend] First, third and fifth weekends
every 1st, 3rd, 5th Friday of each month
all D D
```

**The day** after `every` has one of four forms:
- It can be a date, such as `December 24`.
- It can be a weekday of a month, such as `4th Thursday of November`, with `1st` to `5th` or `last`.
- It can come in each month, as in `1st, 3rd, 5th Friday of each month`. Only this form allows a list. A day that's listed twice, as by `5th, last`, counts once.
- It can be `Easter`, by the Western calendar.

One `Friday before` or `Monday after`, with any weekday, may go in front. It moves the day by one to seven days, so `Sunday after Easter` is a week after Easter. Words are in any case, and months and weekdays may be cut to three letters. A year or month that lacks the day, such as February 29 or a 5th Friday, is skipped. A day that never exists, such as April 31, is a mistake.

**A stay** begins on each such day. Its year is that of the day named, ignoring any `before` or `after`, so the stay of `Thursday before January 1` that begins in December 2027 is that of 2028.

**The rows** are either `all`, or one or both of `odd` and `even`. The row for the stay's year gives all of its nights in order, even across New Year, and without such a row there's no stay. Cells are divided by blanks. Each is an initial, or a dot to leave that night to other grids. Any other mix of rows, an empty or repeated row, or a day number is a mistake.

**The end** of a stay depends on its row, since it has one night for each cell. But with `through DAY`, its last night is the first such day on or after its first night, and the row repeats or is cut short to fit. `each month` can't go on either side of `through`, and allows seven cells at most. Any other stay may have 180 nights, and a longer one in any year, counted or not, is a mistake. That catches `every last Friday of May through May 28`, which sometimes runs until the next May. The limit ignores years that have no stay.

**The years** can be limited. The line may end with `since YEAR`, `until YEAR` or both, in that order, to keep only the stays of those years, inclusive. An `until` earlier than its `since` is a mistake.

Priority, conflicts, handovers, the last table and the warnings treat all the stays as one grid, at its `every` line. Printed weeks follow the first grid that has a weekday heading, or else begin on Sunday.

### Hebrew, Arabic and other right-to-left text

The invisible direction marks that come with pasted Hebrew and Arabic (U+200E, U+200F and U+061C) are dropped from kinds, parents' names and grids' names, before they're compared or printed.

In a report or a warning, each initial, parent's name, kind and grid's name that has a right-to-left letter is printed between two left-to-right marks (U+200E). They're invisible and take up no column, and they keep each total under its parent and each date under its weekday in a word processor or a browser. Above the overnights, the parents' names also get them if Arabic digits or punctuation could make them change places, as with parents named `١` and `٢`.

## Limits

**These can give a count that you didn't mean, with no warning.**
- A holiday that's drawn with `repeat` and no `through` comes back in every cycle, so a one-week Thanksgiving returns each week. Give it a `through`, or use a `month` or `every` grid.
- A numbered mark in a pattern may count only in a later cycle. In `repeat 1 week starting 2027-06-07 from 2027-06-10 through 2027-06-16`, `7D` gives David June 14. Draw exact dates in a `month` grid.
- With `through`, an `every` row begins again or is cut short to fit its stay, so a break whose length varies can't be split in halves that way. Give each part its own grid if it changes hands on a named day, or else draw the break for each year.
- A file that's cut short can still be a schedule. After you copy or paste one, check that its last line is whole.
- With `otherwise`, an order that begins in the middle of a year gives that parent all the earlier nights. Draw the earlier arrangement too. Or replace `otherwise` with a lowest grid that starts with the order, and the earlier nights are listed as unresolved.
- Warnings only notice whole years. A pattern that begins or ends within a year leaves the rest of that year to lower grids or `otherwise`, so check that year's calendar.

**A report can leave something out.**
- Only a year's own report shows that the priority line is backwards, since `--through` has no last table. Run one year by itself, and see whether the holidays are overridden.
- A conflict on the December 31 before the counted year is listed only in that earlier year's report. The counted year shows at most an unsettled handover on January 1. Use `--year` to see which grids conflict.

**Some things can't be written directly.**
- A file is one schedule, for two parents. Siblings whose schedules differ each need a file.
- School dates and movable feasts other than Western Easter need drawing. A break that the school sets each year, Passover, Ramadan, Diwali or Orthodox Easter takes a `month` or `repeat` grid for each year that's counted. Give them all the same title, and `--through` warns of just the years that were left out.
- `every February 1 through February 29` runs on until the next leap year, and is refused as longer than 180 nights. Write `through February 28`, and add a grid for `every February 29`.
- A tab in a heading that's lined up with spaces gets the complaint "expected the seven weekdays in order", even if they are. Delete the tab, which may be at either end of the line.

**Some letters and scripts need care.**
- A few letters, such as the Punjabi U+0A36, can't be an initial, because Unicode's standard form writes them as two characters. Choose another initial. The parent's name can still have the letter.
- The Turkish İ and ı don't match in another case, so `[TATİL]` isn't found in `priority tatil`. Type the kind the same way in both places. For the same reason, two parents named `İpek` and `ipek` aren't refused as alike.
- Hebrew and Arabic initials count in the order they were typed, though an editor may show their row from right to left. Give such cells day numbers, so that one under the wrong weekday is caught.
- A printed calendar with right-to-left initials holds direction marks, so it can't be pasted back as a grid. Retype its rows.
- A grid's name whose only Arabic is punctuation, such as `Eid؟`, can reverse its numbers in the last table. Use `?` in its place, or write the name in Arabic letters.

## What's proved, and what's tested

What's proved holds for every schedule, while what's only tested has been tried on many. In short, it's proved that each night is counted once and goes to the parent whom the highest grid names, that a tie goes to neither, and that a date under the wrong weekday is refused. Splitting the file into grids and turning the results into text are only tested. `stet prove` checks the proofs, and `stet test --scripts` runs the tests.

The program reads a schedule, dates its cells, counts the nights and writes the report. Each proof covers one of those steps, for any input, unless the program crashes. No proof covers the whole way from the file to the printed page.

### Reading

These rules are proved:
- A kind's rank is its place in the priority line, kinds joined by `=` are equal, and each grid has the rank of the kind in its title. The parents' initials differ.
- An `otherwise` line at the top is accepted only if it has just a parent's initial, and it stands for that parent. Without such a line, nobody gets the nights that no grid marks.
- Each grid that's counted has the kind and name of its own title, with only blank lines and comments between the two.
- A heading is accepted only if it names the seven weekdays in order.
- In a row that's lined up with spaces, each word goes to the one weekday that it's under. The row is refused if it has a tab, or a word doesn't have one weekday to itself.
- In a row that's divided by bars or tabs, each field goes to the weekday in the same place. Neither kind of row loses a word or a field.
- In a drawn grid, each row is the next week, and each cell has the number and the parent that its text gives. One without an initial has at most a day number and a dot.
- The dates after `starting`, `from` and `through` are read as a pattern's first cell, first night and last night.

These jobs are only tested:
- Accepting correct text, and wording each mistake.
- Reading the file and splitting it into lines, titles, grids, words and fields with nothing lost, and passing each grid on to be dated as it was read.
- Pairing each initial with its parent's name, splitting a title into its kind and name, ignoring case in a kind, and dropping direction marks from kinds and names.
- Refusing `24 D` in a row that's lined up with spaces, a `#` in a `parent` or `priority` line, a dash anywhere in a row, and `otherwise` after the first title.
- Measuring the columns that a word takes up.
- Reading a year, whether in the file or on the command line, a month's name and a number of weeks.
- Reading an `every` line and its rows, and turning `each month` into its days.

### Dating and counting

These rules are proved:
- Once they're read, a drawn grid's cells are accepted exactly when there's a row for each week and each day number matches its cell's date. A month must also have no mark outside it. A pattern must also start on the weekday of its first column, and have no numbered mark that's cut off in every cycle.
- A cell with a day number and an initial marks at least one night for that parent. That night may be in another year, under a higher grid, or in a later cycle and so on another day of the month.
- Each cell's date falls on its column's weekday, and its mark counts for that date while the grid is in force. A pattern's marks return after each whole cycle, and it marks nothing outside its first and last nights.
- The year has each of its 365 or 366 nights once. Each is counted for one parent or as unresolved, and the counts add up.
- A parent gets a night exactly when a grid names them and outranks every grid that names the other, or when no grid marks it and `otherwise` names them. So a tie at the top goes to neither, and reordering or repeating grids never changes who has a night.
- `otherwise` changes no night that a grid marks, so it never takes one from the other parent or settles a conflict. With it, only a conflict leaves a night unresolved.
- The grids that are picked to explain a night are exactly the highest that mark it, so both sides of a conflict are among them.
- The handovers are exactly the days when the parent differs from the night before, or the nights pass into or out of being unresolved. That includes January 1, if a grid marks the night before it or there's an `otherwise` line.

### Stays

These rules are proved of an `every` grid, once it has been read:
- A date, or a weekday such as the 4th Thursday or the last, is found in just the months that have it. `before` and `after` move it by one to seven days, to their weekday. Easter is a Sunday from March 22 to April 25.
- A stay begins on each such day whose year has a row and is within `since` and `until`, and it has that year's row alone. It has a night for each cell, or ends on the first `through` day on or after its first night.
- No grid is accepted that has a stay of over 180 nights in any year up to 10000, and that check refuses no other grid.
- Each night of the counted year, and the night before it, has the cell of the stay that it's in, or no mark if it's in none.
- No two stays of a grid share a night. For `each month`, that relies on there being one weekday and at most seven cells, which is checked whenever a grid is read.

Which Sunday is Easter is only tested, by comparing it with another algorithm for every year. The dates of a stay that belongs to the year 10000 are only tested too.

### Reporting

These rules are proved:
- The calendar, the Total row and the handovers are worked out from the same nights: those of the schedule that was read, in the year that was asked for.
- Under `--through`, there's a row for each year that was asked for, and its numbers are those of the Total in that year's own report.
- If a mistake is found in the schedule, or `--through` is out of range, the program exits with 2 and prints no report. Otherwise, a schedule that was read gives 3 if its report can't be written, 1 if a night is unresolved, and 0 if none is. A closed pipe is the exception, since it ends the program at once with 141.
- Once the command line is accepted, the exit code is 0 or 1 only if a report was written.

These jobs are only tested:
- Turning those results into text. That includes putting each number under the right parent's name, listing every unresolved night, and naming the grids, or `At all other times`, beside a handover or a conflict.
- Working out the monthly rows, the shares, the Total and Average under `--through`, the count of settled handovers, the last table and the warnings.

### How it's tested

The tests compare every line of the report, and every warning, with an independent model. They use generated schedules for the years 2 to 9998, with any order of priority and all three forms of grid, with and without `otherwise`. Some whole reports are also saved and compared. What `--through` prints is compared with the years' own reports, added up, and so are the years that its warnings call missing.

Generated schedules are also respelled in ten other alphabets, to test that every column stays in place and just the right-to-left words get their marks. How a screen then lays them out is neither proved nor tested.

A module's tests are beside it in src/. The tests of the whole command are in src/main.tests and src/scenes/, with a file for each subject, and src/drafts.tests generates their schedules. The scripts in test/ run the built program.
