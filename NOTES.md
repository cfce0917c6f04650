# Notes

## Open questions about the spec
- **What do the office's drafts look like?** The spec has no sample, so README.md defines the format. Existing drafts will need their title lines rewritten.
- **Does a conflict matter when a higher grid covers that night?** We say no: the higher grid decides, and the night isn't unresolved.
- **Can siblings have different schedules?** We say that a file is one schedule, for two parents. Siblings who differ each get a file.
- **Is the year always January to December?** We say yes. A night belongs to the date of its evening, so New Year's Eve counts in the old year.

## Rules that must always hold
1. Every night of the year is with exactly one parent or is listed as unresolved, and the counts add up to the days in the year.
2. A night goes to the parent whom the grid of highest priority names, wherever that grid is in the file.
3. When grids of equal priority disagree and nothing outranks them, neither parent gets the night: not by order, not by majority, and not from a lower grid.
4. A mark counts for the date at which it's drawn. A date under the wrong weekday is an error, and nothing is counted.
5. A handover is listed on each day when the children change homes, and on no other day.
