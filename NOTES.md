# Notes

## Rules that must always hold
1. Every night of the year is with exactly one parent or is listed as unresolved, and the counts add up to the days in the year.
2. The highest grids that mark a night decide it, wherever they are in the file. If they disagree, neither parent gets it: not by order, not by majority, not from a lower grid, and not by `otherwise`. The `otherwise` parent gets just the nights that no grid marks, in any year.
3. A mark counts for the date at which it's drawn. A date under the wrong weekday is an error, and nothing is counted.
4. A handover is listed on each day when the children change homes, and on no other day.
5. A grid counts only with the name and priority of its own title.
6. A cell with a day number and an initial marks at least one night, or the schedule is refused.
7. An `every` grid assigns each night just as drawing its stays by hand would, and a stay never mixes the odd and even rows, even across New Year.
8. Each year's row under `--through` equals the Total in that year's own report.
9. In any script, each total of overnights shows under its own parent, and each date under its own weekday.
10. Under `--through`, no year in which a drawn schedule or holiday marks nothing goes unmentioned.

## Other rules
- The year is January to December. A night belongs to the date of its evening, so New Year's Eve counts in the old year.
- Today's calendar and its rule for Easter are used for all years. A stay of the year 0 or 10000 counts where it reaches into 0001 or 9999.
- Only LF and CR LF end a line. Text after another kind of break, such as a lone CR or a word processor's soft break, is an error, even in a comment. A line may begin with a page break.
- A no-break or a wide space is one blank. A zero-width space, or a byte-order mark that doesn't open the file, isn't a blank, and is refused in a row, before a title or on an otherwise empty line.
- An initial is a letter that Unicode's composed form (NFC) writes as one character, and cells must match its case.
- The parents' initials and names must differ by more than case. Keywords, kinds, months and weekdays are in any case. The Turkish İ and ı are exceptions to both rules, as README.md says.
- Control characters and direction overrides in a name or a kind are replaced by U+FFFD, before it's compared or printed.
- A name or a kind that has nothing but direction marks is missing. A direction mark beside an initial or a keyword is a mistake.
- A `from` date that's earlier than its pattern's first cell is an error.
- A month's grid may show the day numbers of the months beside it, which are checked, but an initial there is an error.
- In a row that's lined up with spaces, `24 D` is refused wherever its two parts fall, even under a heading as narrow as `S M T W T F S`.
- A dash of any length, or a minus sign, is refused in a row. So is a Markdown table's rule.
- A list such as `1st, 3rd` needs its commas. A month or a weekday may be cut to any length from three letters, as in `Sept` or `Thurs`.
- A day that exists but never gets a stay, such as February 29 with only an `odd` row, isn't a mistake. Its grid gets the usual warning.
- A stay that's too long is reported at its `every` line, with the first such year from the schedule's own on, or else the latest one before it.
- A mistake in the schedule is reported before a `--through` that's out of range. A message about a mistake has no left-to-right marks.
- A grid's night counts as overridden when a higher grid marks it, even for the same parent.
- Grids for other years are checked like the rest. One that marks no night of the counted year is flagged in the last table as well as by its warning. A grid whose nights are all overridden gets neither.
- Under `--through`, the first grid that a warning names may be an `every` grid, or one that has a warning of its own.
- Warnings come before the line that counts the unresolved nights, and there are none if the report couldn't be written.
- Shares are of the whole year, or of all the years under `--through`, unresolved nights included. Each is rounded to a tenth by itself, so they may not add up to exactly 100%.
