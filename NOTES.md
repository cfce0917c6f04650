# Notes

## Rules that must always hold
1. Every night of the year is with exactly one parent or is listed as unresolved, and the counts add up to the days in the year.
2. A night goes to the parent whom the grid of highest priority names, wherever that grid is in the file.
3. When grids of equal priority disagree and nothing outranks them, neither parent gets the night: not by order, not by majority, not from a lower grid, and not by `otherwise`.
4. A mark counts for the date at which it's drawn. A date under the wrong weekday is an error, and nothing is counted.
5. A handover is listed on each day when the children change homes, and on no other day.
6. A grid counts only with the name and priority of its own title.
7. A cell with a day number and an initial marks at least one night, or the schedule is refused.
8. An `every` grid assigns each night just as drawing its stays by hand would, and a stay never mixes the odd and even rows, even across New Year.
9. Each year's row under `--through` equals the Total in that year's own report.
10. `otherwise` gives its parent every night that no grid marks, in any year, and never takes a night that the grids give to the other parent.
11. A schedule without an `otherwise` line gets exactly the report that its grids alone give, with no trace of `At all other times`.
12. In any script, each total of overnights shows under its own parent, and each date under its own weekday.
13. Under `--through`, no year in which a drawn schedule or holiday marks nothing goes unmentioned.

## Other rules
- A file is one schedule, for two parents. Siblings who differ each get a file.
- The year is January to December. A night belongs to the date of its evening, so New Year's Eve counts in the old year.
- A conflict under a higher grid is settled by that grid, and isn't listed.
- A pattern marks nothing before its first cell, and a `from` date earlier than that is an error. It needs no `through`, even for a holiday, and then recurs until 9999-12-31.
- A month's grid may show the day numbers of the months beside it, which are checked, but an initial there is an error. A break that crosses months needs a grid for each.
- A cell that's between two weekdays, under two, or beside another under the same one is an error, and is never given to the nearest.
- In a row that's lined up with spaces, `24 D` is refused wherever its two parts fall, even under a heading as narrow as `S M T W T F S`. A no-break or a wide space is one blank.
- Grids for other years are checked like the rest. One that marks no night of the counted year is flagged in the last table as well as by its warning. A grid whose nights are all overridden gets neither.
- Under `--through`, grids whose names differ in case aren't taken together. The first grid that a warning names may be an `every` grid, or one that has a warning of its own.
- Warnings come before the line that counts the unresolved nights, and there are none if the report couldn't be written.
- January 1 is a handover if its night differs from December 31 before it, unless no grid marks that earlier night and there's no `otherwise` line to give it a parent.
- An initial is a letter that Unicode's composed form (NFC) writes as one character, and cells and `otherwise` must match its case.
- The parents' initials and names must differ by more than case. Keywords, kinds, months and weekdays are in any case. Neither rule pairs the Turkish İ with i, or ı with I.
- A grid's night counts as overridden when a higher grid marks it, even for the same parent.
- The row `At all other times` counts only the nights that `otherwise` gave, and not those that a grid gives to the same parent.
- Shares are of the whole year, or of all the years under `--through`, unresolved nights included. Each is rounded to a tenth by itself, so they may not add up to exactly 100%.
- The printed weeks begin on the same weekday as the first grid that has a weekday heading, or else on Sunday.
- A dash of any length, or a minus sign, is refused in a row. So is a Markdown table's rule.
- A list such as `1st, 3rd` needs its commas. A month or a weekday may be cut to any length from three letters, as in `Sept` or `Thurs`.
- A day that exists but never gets a stay, such as February 29 with only an `odd` row, isn't a mistake. Its grid gets the usual warning.
- The limit of 180 nights ignores years that have no stay, whether `since` and `until` leave them out or they have no row.
- `through February 29` doesn't skip the years that lack that day. So `every February 1 through February 29` runs on to the next leap year, and is refused as longer than 180 nights. `through February 28`, with another grid for `every February 29`, covers the month.
- A stay that's too long is reported at its `every` line, with the first such year from the schedule's own on, or else the latest one before it.
- Today's calendar and its rule for Easter are used for all years. A stay of the year 0 or 10000 counts where it reaches into 0001 or 9999.
- `--through` may name the counted year itself. Its range is checked after the schedule is read, so a mistake in the schedule is reported first.
- Only LF and CR LF end a line. Text after another kind of break, such as a lone CR or a word processor's soft break, is an error, even in a comment. A line may begin with a page break.
- A zero-width space, or a byte-order mark that doesn't open the file, isn't a blank. It's refused in a row, before a title or on an otherwise empty line.
- A name whose only right-to-left text is digits or punctuation gets no left-to-right marks, unless two parents' names such as `١` and `٢` could change places over their totals.
- A message about a mistake has no left-to-right marks.
- Control characters and direction overrides in a name or a kind are replaced by U+FFFD, before it's compared or printed.
- A name or a kind that has nothing but direction marks is missing, and two that differ only by them are the same. A direction mark beside an initial or a keyword is a mistake, so a printed calendar with right-to-left initials can't be pasted back as a grid.
