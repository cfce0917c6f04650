# Reviews

## 2027-01-07, at 81269ed

No night was found to be miscounted. There are two bugs, both with Hebrew or Arabic text.

**Tried**
- About 15,000 random schedules against a separate model that was written for this review. They had all three forms of grid, ties, `otherwise`, `--through`, stays across New Year and the years 0001 and 9999. Every calendar, total, handover, last table, warning and exit code agreed.
- About 245,000 damaged copies of the examples. None caused a panic, or printed a report along with a mistake.
- By hand: odd names, titles and blanks, a spreadsheet's tabs, wrong options, a link, a file cut short or given twice, and the report piped back in.
- Up to 20,000 grids over 31 years. No run took over 4 s.

### Bug 1: with two Hebrew or Arabic names, each parent's total shows under the other's name

```
year 2027
parent M שרה
parent D דוד
priority weekend
otherwise M
[weekend] Weekends
every 1st, 3rd Friday of each month
all D D
```

**Right:** Sarah (שרה) has 317 nights and David (דוד) has 48, and the table should read that way. The totals are what the report is for, and README.md allows for Hebrew and Arabic.

**Got:** exit 0 and no warning. The bytes are in the right order, so a terminal that ignores the direction of text shows them rightly. But laid out by Unicode's rules for direction, as a browser or a word processor does, the names change places and the numbers don't. This was seen by passing the report through FriBidi, as left-to-right lines. With the names spelled in English, it shows:

```
Overnights  David  Sarah  Unresolved  Nights
Total         317     48           0     365
Share       86.8%  13.2%        0.0%
```

Arabic names do the same, as does `--through`. With the initials א and ב, the calendar's rows are also reversed across both months, so February 7 to 13 shows under January's heading, backwards. README.md warns only about the rows that a user types.

### Bug 2 (small): a kind with a direction mark is said not to be in the priority line

```
printf 'year 2027\nparent M Maria\nparent D David\npriority חג\342\200\217\notherwise M\n[חג\342\200\217] Passover\nevery April 22\nall D\n' | tmp/main
```

The kind ends with U+200F, an invisible mark that's common in pasted Hebrew and Arabic, and has the same bytes in both places.

**Right:** a report that gives David one night, since "the kinds are your own words". If the mark is to be refused, the message should say so.

**Got:** exit 2, with `line 6: "חג�" isn't in the priority line`, which is untrue. Retyping the title without the mark gets the same complaint.

### For the owner to decide

These follow README.md and NOTES.md, but each could put a wrong number in an order. All of them exit with 0. The schedules begin with `year 2027` and `otherwise M`, unless a file is named.

1. **A pattern that ends gives all later nights to the `otherwise` parent.** Alternating weeks `through 2027-12-31`, counted with `--through 2030`, give David no nights after 2027 and a share of 12.5%, with no warning.
2. **A drawn holiday that's missing from later years isn't pointed out.** `examples/family.txt --through 2030` has no spring break, summer, Easter or Thanksgiving after 2027, and gives no warning. `--year 2028` gives four.
3. **A holiday that's drawn with `repeat` and no `through` comes back every cycle.** One week from 2027-11-21 with `24D 25D` gives David 12 nights in 2027 and 104 in 2028, all as Thanksgiving.
4. **A numbered mark can count only on a date that isn't its number.** In `repeat 1 week starting 2027-06-07 from 2027-06-10 through 2027-06-16`, `7D` gives David June 14.
5. **`24 D` is one cell between bars, but can be two when lined up with spaces.** In November 2027, under `Su Mo Tu We Th Fr Sa` with the 24 under `We`, David gets the 25th.
6. **A file that's cut short can still be a schedule.** Without its last 15 bytes, examples/holidays.txt gives David the whole summer, and 120 nights in place of 89. Without its last grid, he has 64.
7. **A conflict on the December 31 before the counted year isn't listed.** January 1 shows `(unresolved) to Maria` and "1 not yet settled", under `Unresolved nights: 0`. Nothing says which grids conflict.

## 2027-01-07, second review, at dee39c9

Again no night was found to be miscounted. There are two more small bugs, in which a correct schedule is refused. The code hasn't changed since the review above, and the numbers below go on from it.

**Tried**
- 1,500 random schedules, each compared with something that should give the same answer. All agreed:
  - the program as it was before `otherwise` (6580b16), byte for byte.
  - `otherwise`, against a whole week of that parent at the lowest priority.
  - the same schedule with bars, tabs or no-break spaces, Windows line endings, page breaks, a byte-order mark, and wide, Cyrillic or accented initials.
  - for 781 of them, the printed calendar cut into twelve month grids and counted again.
- 945 schedules with one wrong day number. Each was refused at the right line.
- Output that's closed, full, limited in size or slow to be read. Input that's closed, a folder, UTF-16 or slow to arrive. Odd file names and repeated options. A lost report always gave exit 3.
- By hand: names and kinds in a dozen scripts and languages, comments at the end of a line, Markdown tables, unfinished `every` lines and numbers past 64 bits. None caused a panic.

### Bug 3 (small): some single letters are refused as an initial

```
printf 'year 2027\nparent \340\250\266 Sharan\nparent D David\npriority holiday\notherwise D\n' | tmp/main
```

The initial is U+0A36, the Punjabi letter "sha", which is one character and a letter by Unicode's own account.

**Right:** a report that gives David 365 nights, since NOTES.md asks only that "an initial is one letter". The letter "sa" (U+0A38) gets that report.

**Got:** exit 2, with `line 2: expected one letter and a name`, which is what the line has. The Hindi letter "za" (U+095B) and the Yoruba Ọ̀ are refused too.

### Bug 4 (small): a Turkish kind isn't matched in another case

```
year 2027
parent M Maria
parent D David
priority tatil
otherwise M
[TATİL] Bayram
every April 23
all D
```

**Right:** a report that gives David one night, as `[Tatil]` does. NOTES.md says that kinds "are in any case", and TATİL is tatil (holiday) in Turkish capitals.

**Got:** exit 2, with `line 6: "TATİL" isn't in the priority line`. The same goes for `izin` and `İzin`, and for `yarıyıl` and `YARIYIL`.

### For the owner to decide

These follow README.md and NOTES.md. All but the last exit with 0 and give no warning. The schedules begin with `year 2027` and `otherwise M`, unless a file is named.

8. **A row that's shorter than its stay begins again, so a break that's split in halves goes back to the first parent.** `every December 24 through Sunday after January 1` with `all D D D D D M M M M M` fits the winter of 2027 exactly. The next winter is longer, and David gets January 3 to 7, 2029 as well: ten nights to Maria's five.
9. **A row that's longer than every stay loses its end.** With `every December 24 through December 25` and `all M M D D`, David's two marks count in no year.
10. **A dash in a drawn grid looks like a range, and isn't one.** `24D -   -   27D` in November 2027 gives David two nights, and Maria the 25th and 26th. An `every` grid refuses dashes for this very reason.
11. **An order that begins in the middle of the year gives all earlier nights to the `otherwise` parent.** Alternating weeks `starting 2027-07-05` show David's share as 24.9%. This is case 1 at the other end, and needs no `--through`.
12. **`--through` shows no sign of a priority line that's written backwards.** In examples/family.txt, `priority regular > break > holiday` overrides every holiday and break, and Maria's 180 nights to David's 185 become 183 to 182. The year's own report shows that in its last table, but `--through 2027` has no such table.
13. **A Markdown table's rule, `|-|-|-|-|-|-|-|`, counts as a week.** That's usually caught as one row too many. But May 2027 needs six weeks, and if five are drawn with no day numbers, each mark moves a week later: David's May 7 and 8 become the 14th and 15th.
14. **A tab at either end of a heading that's lined up with spaces gets a puzzling message.** Add one to the end of line 9 of examples/family.txt, and it exits with 2 and `expected the seven weekdays in order`. They are in order, and nothing mentions the tab, as it does for a row.
