# Reviews

## 2027-01-08, at ca9d739
**No bug found.**

### What I tried
I used the demo, and a separate program that adds the package as README.md says.
- A million generated timestamps, durations and intervals, some of them damaged, each under a random profile and then moved to another offset. A model in Python with exact fractions, which I wrote after reading the code, agreed on every value, printed text, moment, length and problem. It counts a malformed date, time and offset as one problem.
- All six spellings of every day from 0001 to 9999, and the printing of every week, against Python's calendar.
- Printing some 60,000 intervals and their lengths, and reading them back.
- Runs of 1 and 30 million digits or marks, at seven places in an interval. The time grows in line with the size, and the slowest took 0.9 s to read, move and print.
- Texts that only resemble a timestamp, `24:00` and the second 60 at the calendar's edges, and both of README.md's examples.
- Forging a reversed interval or a second 60 from outside the package, which doesn't compile.

### For the owner to decide
Each of these follows a rule in README.md or NOTES.md, so none is a bug, but each could hurt a user. The worst come first.

1. **Moving an interval with a bare date at one end changes it without warning.** `2024-03-05T12:00-05:00/2024-03-06` is 12 hours long, and 7 once it's moved to 0. If it starts at `T23:00-05:00`, the move fails with `ends_before_start`, which is NOTES.md's open question. Should the first be refused too?
2. **After a start with a time, a day of the month can be read as a time.** `2024-03-05/12` ends on March 12, but `2024-03-05T09/12` ends at noon on March 5. Under `iso_8601`, `2024-03-05T09:00/17` is 17 minutes long.
3. **Some other ends that look like dates still become times.** `2024-03-05T09Z/12-2024` ends at noon with the offset -20:24, and `20240305T0900/202404` at 20:24:04. Neither end is a date in ISO 8601. The limits that the owner has already accepted are still there too: `2024-03-05T09-05/12-20` ends at noon with the offset -20:00, and `20240305T0900/1231` at 12:31.
4. **Storing a timestamp as its printed text can change its precision.** `2024-03-05T09.5Z` prints as `2024-03-05T09:30:00.0Z`. That's read back as the same instant, but to a tenth of a second and not of an hour, so the two aren't `==`.
5. **An unchecked offset beyond 23:59 panics in the caller,** as `stamp.at_offset(minutes)` does for 1440, so `catch` doesn't handle it.

## 2027-01-08, second review, at cebbf11
**No bug found.**

### What I tried
The first review's model was written from the code, so I took my answers from elsewhere. I used a separate program that adds the package.
- 300,000 timestamps, moves, intervals and worked-out ends that Java's `java.time` wrote and answered, many at the ends of months, the year 0000 and the year 9999. Every value, length and refusal agreed.
- 280,000 known intervals, with the end's leading fields dropped in each way, under the default and `iso_8601`. Every end that kept its T came back right. The only ends that were refused or read another way were digits with no T, such as `/15`, `/02-21` and `/2130`, where the text is ambiguous and NOTES.md picks the reading.
- What `date`, git, SQLite, Go, Node and Python print. Each was read correctly, or refused where it's outside the grammar, as `2027-01-08 07:11:47 +0000` is.
- Sorting 500,000 timestamps around a leap second by `is_before`, with many ties, at any offset. The order was exact, and it took 0.6 s. A fraction of a million digits among short ones didn't slow a sort.
- 300,000 texts, a third of them damaged, in the optimized, development, JavaScript and WebAssembly builds, and from many tasks at once. All five gave the same answers, and none panicked.
- Taking each form out of a profile in turn, for 22 texts. Each needed just the forms that it should.
- Timestamps, durations and intervals as keys of a Set. `stet release` passes, and so does `stet prove deps` in the caller.

### For the owner to decide
None of these is a bug, and the first review doesn't list them. The worst come first.

1. **A range of hours with a hyphen is read as one timestamp.** The default profile reads `2024-03-05 09:00-17:00` as 09:00 at the offset -17:00, which is `2024-03-06T02:00Z`. The text is valid, and an offset may be up to 23:59, but no place keeps one beyond -12:00 or +14:00. Should a profile be able to refuse those? That would also catch `2025-01-27T17-05/02-21`, whose end is read as 02:00-21:00.
2. **After a start with no time, four digits can be a year.** `2024W102/2130` and `2024-03-05/2130` end in the year 2130, though `2024W102/21:30` and `2024W102T09/2130` end that evening.
3. **`moment()` can be outside the years 0000 to 9999.** A feed may write "never" as `9999-12-31T23:59:59-05:00`. Moving that to 0 fails with `out_of_range(year)`, but `moment()` gives the right instant, in the year 10000. Stet's `time.format` and `time.date` then clamp it without warning, five hours early. README.md doesn't mention this.
