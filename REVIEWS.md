# Reviews

## 2027-01-08, at ca9d739
**No bug found.**

### What I tried
I used the demo, and a separate program that adds the package as README.md says.
- A million generated timestamps, durations and intervals, some of them damaged, each under a random profile and then moved to another offset. A model in Python with exact fractions, which I wrote after reading the code, agreed on every value, printed text, moment, length and problem. It counts a malformed date, time and offset as one problem.
- All six spellings of every day from 0001 to 9999, and the printing of every week, against Python's calendar.
- Printing some 60,000 intervals and their lengths, and reading them back.
- Runs of 1 and 30 million digits or marks, at seven places in an interval. The time grows in line with the size, and the slowest took 0.9 s to read, move and print.
- Texts that only resemble a timestamp, `24:00` and the second 60 at the calendar's edges, and both of README.md's examples.
- Forging a reversed interval or a second 60 from outside the package, which doesn't compile.

### For the owner to decide
Each of these follows a rule in README.md or NOTES.md, so none is a bug, but each could hurt a user. The worst come first.

1. **Moving an interval with a bare date at one end changes it without warning.** `2024-03-05T12:00-05:00/2024-03-06` is 12 hours long, and 7 once it's moved to 0. If it starts at `T23:00-05:00`, the move fails with `ends_before_start`, which is NOTES.md's open question. Should the first be refused too?
2. **After a start with a time, a day of the month can be read as a time.** `2024-03-05/12` ends on March 12, but `2024-03-05T09/12` ends at noon on March 5. Under `iso_8601`, `2024-03-05T09:00/17` is 17 minutes long.
3. **Some other ends that look like dates still become times.** `2024-03-05T09Z/12-2024` ends at noon with the offset -20:24, and `20240305T0900/202404` at 20:24:04. Neither end is a date in ISO 8601. The limits that the owner has already accepted are still there too: `2024-03-05T09-05/12-20` ends at noon with the offset -20:00, and `20240305T0900/1231` at 12:31.
4. **Storing a timestamp as its printed text can change its precision.** `2024-03-05T09.5Z` prints as `2024-03-05T09:30:00.0Z`. That's read back as the same instant, but to a tenth of a second and not of an hour, so the two aren't `==`.
5. **An unchecked offset beyond 23:59 panics in the caller,** as `stamp.at_offset(minutes)` does for 1440, so `catch` doesn't handle it.
