# Reviews

## 2027-01-07, at 81269ed

No night was found to be miscounted. There are two bugs, both with Hebrew or Arabic text.

**Tried**
- About 15,000 random schedules against a separate model that was written for this review. They had all three forms of grid, ties, `otherwise`, `--through`, stays across New Year and the years 0001 and 9999. Every calendar, total, handover, last table, warning and exit code agreed.
- About 245,000 damaged copies of the examples. None caused a panic, or printed a report along with a mistake.
- By hand: odd names, titles and blanks, a spreadsheet's tabs, wrong options, a link, a file cut short or given twice, and the report piped back in.
- Up to 20,000 grids over 31 years. No run took over 4 s.

### Bug 1: with two Hebrew or Arabic names, each parent's total shows under the other's name

```
year 2027
parent M שרה
parent D דוד
priority weekend
otherwise M
[weekend] Weekends
every 1st, 3rd Friday of each month
all D D
```

**Right:** Sarah (שרה) has 317 nights and David (דוד) has 48, and the table should read that way. The totals are what the report is for, and README.md allows for Hebrew and Arabic.

**Got:** exit 0 and no warning. The bytes are in the right order, so a terminal that ignores the direction of text shows them rightly. But laid out by Unicode's rules for direction, as a browser or a word processor does, the names change places and the numbers don't. This was seen by passing the report through FriBidi, as left-to-right lines. With the names spelled in English, it shows:

```
Overnights  David  Sarah  Unresolved  Nights
Total         317     48           0     365
Share       86.8%  13.2%        0.0%
```

Arabic names do the same, as does `--through`. With the initials א and ב, the calendar's rows are also reversed across both months, so February 7 to 13 shows under January's heading, backwards. README.md warns only about the rows that a user types.

### Bug 2 (small): a kind with a direction mark is said not to be in the priority line

```
printf 'year 2027\nparent M Maria\nparent D David\npriority חג\342\200\217\notherwise M\n[חג\342\200\217] Passover\nevery April 22\nall D\n' | tmp/main
```

The kind ends with U+200F, an invisible mark that's common in pasted Hebrew and Arabic, and has the same bytes in both places.

**Right:** a report that gives David one night, since "the kinds are your own words". If the mark is to be refused, the message should say so.

**Got:** exit 2, with `line 6: "חג�" isn't in the priority line`, which is untrue. Retyping the title without the mark gets the same complaint.

### For the owner to decide

These follow README.md and NOTES.md, but each could put a wrong number in an order. All of them exit with 0. The schedules begin with `year 2027` and `otherwise M`, unless a file is named.

1. **A pattern that ends gives all later nights to the `otherwise` parent.** Alternating weeks `through 2027-12-31`, counted with `--through 2030`, give David no nights after 2027 and a share of 12.5%, with no warning.
2. **A drawn holiday that's missing from later years isn't pointed out.** `examples/family.txt --through 2030` has no spring break, summer, Easter or Thanksgiving after 2027, and gives no warning. `--year 2028` gives four.
3. **A holiday that's drawn with `repeat` and no `through` comes back every cycle.** One week from 2027-11-21 with `24D 25D` gives David 12 nights in 2027 and 104 in 2028, all as Thanksgiving.
4. **A numbered mark can count only on a date that isn't its number.** In `repeat 1 week starting 2027-06-07 from 2027-06-10 through 2027-06-16`, `7D` gives David June 14.
5. **`24 D` is one cell between bars, but can be two when lined up with spaces.** In November 2027, under `Su Mo Tu We Th Fr Sa` with the 24 under `We`, David gets the 25th.
6. **A file that's cut short can still be a schedule.** Without its last 15 bytes, examples/holidays.txt gives David the whole summer, and 120 nights in place of 89. Without its last grid, he has 64.
7. **A conflict on the December 31 before the counted year isn't listed.** January 1 shows `(unresolved) to Maria` and "1 not yet settled", under `Unresolved nights: 0`. Nothing says which grids conflict.
