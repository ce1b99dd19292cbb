# Notes

## Rules that must always hold
1. However I spell a day, I get the same date, even when its week belongs to the neighboring year. A day that doesn't exist is refused, and never rolled over. Taking a month's last day for a worked-out end isn't rolling over.
2. If my text gives no offset, the result has none, and is never treated as universal time.
3. A fraction of an hour or a minute, in a time or a duration, comes to exactly the time that I wrote, with no digit rounded or dropped.
4. I never get an interval that ends before it starts, or whose length is negative.
5. A shortened end takes what it leaves out from its start, and keeps what it gives.
6. I never get a value from a form that my profile doesn't permit, even in a worked-out end. So without `mixed_styles`, no interval has both compact and punctuated form. Without `unusual_offset`, no text gives me a timestamp or an end with an offset below -12:00 or above +14:00.
7. No text, however odd or long, crashes or hangs my program.
8. An end written as `NN-NN` or `NNNN-NN`, where N is a digit, never comes back with a time, unless my start's offset is written like `-05`.
9. I never get the second 60 on a day that is neither the first nor the last of its month.
10. If my duration has no years or months, my interval is exactly that long, to the last digit.
11. A timestamp that I move to another offset names the same instant, to the last digit. If I move it back, I get the date and the time that I began with.
12. An interval that I move to another offset is exactly as long as before, or the move is refused.

## Other rules
### Timestamps
- Nothing is trimmed, so a space before or after a text is refused.
- A month is always written with its hyphen. `202403` is refused, since six digits could also be a date with a short year.
- A date with no time can't have an offset.
- `24:00` is read as 00:00 on the next day. A day after 9999-12-31 is refused, however it's spelled.
- The second 60 is kept as written. With an offset, it has to end a month in universal time. With none, it may end any minute of a month's first or last day. Anywhere else it fails with `out_of_range(second)`. No list of real leap seconds is consulted.
- `Z`, `+00:00` and `-00:00` are all the offset 0, and print as `Z`.
- A timestamp prints in punctuated form, with a calendar date for any day.
- An hour that a move has made a minute stays a minute. So `T09Z` moved to 330 and back is `T09:00Z`, which isn't `==` to it.

### Intervals
- An interval's ends are compared by where they begin, and may be equal. So `2024-03-05T09:00/2024-03-05` is refused as reversed.
- An end borrows from the start as that was written: a week's year and not its day's, and the day before a `24:00`. It never rolls over, so `T22:00/02:00` is refused as reversed.
- An end borrows nothing on the right. The end of `2024-03-05T09:00Z/2024-03-06` is a day, with no time and no offset.
- If the start has a time but no offset, an end with an offset is refused.
- If both sides begin with `P`, the left one is the duration, and the right one is read as a timestamp.

### Whether an end is a date or a time
- A shortened date is spelled like the start's date without its leading fields, and is tried before a whole date. After `20240305`, `1231` is December 31.
- After a start with a time, the ends with no T that look like times include `11`, `11:30` and `11+01`. Four digits, such as `1130` or `2025`, are a time if that start is compact, and otherwise fail with `ambiguous_end`. The same goes for `NNNN-NN` after a start whose offset is written like `-05`.
- An end with no T and fewer time fields than its start has left out the hour. A profile with `end_without_hour`, such as `iso_8601`, reads `T09:00:00/11:30` as ending at 09:11:30. `/T11:30` is always half past eleven.
- A space straight after the `/` stands for a T only if what follows would be the same time without it. So `2024-03-05/ 11:30` is read, and `2024-03-05/ 07`, `T09Z/ 12-20`, `T09:00/ 15` and `T09:00:00/ 11:30` fail with `malformed_date`.

### Profiles
- The profile is asked about an interval only once both ends are known to exist. It's asked about the left side, then the right side, and then a worked-out end or a mix of styles between the ends. All of that comes before `offset_on_one_end` and `ends_before_start`.
- Each written end is judged by itself, after it has been filled in. Borrowing only the offset counts as a shortened end. A clock that leaves out the hour has the style of the fields that it gives, or the start's if it gives just one.
- An interval also uses `mixed_styles` if one end has compact form and the other has punctuated form. `2024`, `2024-03`, `T09`, `Z` and `+01` go with both styles.
- Of a duration's own forms, `duration` is reported first. Its units need no forms of their own, so `P2W` doesn't need `week_date`, and `PT1H` alone doesn't need `hour_precision`.
