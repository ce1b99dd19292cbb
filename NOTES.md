# Notes

## Open questions
None.

## Rules that must always hold
1. However I spell a day, I get the same date, even when its week belongs to the neighboring year. A day that doesn't exist is refused, and never rolled over.
2. If my text gives no offset, the result has none, and is never treated as universal time.
3. A fraction of an hour or a minute comes to exactly the time that I wrote, with no digit rounded or dropped.
4. I never get an interval that ends before it starts.
5. A shortened end takes what it leaves out from its start, and keeps what it gives.
6. I never get a value from a form that my profile doesn't permit.
7. No text, however odd or long, crashes or hangs my program.
8. An end written as `NN-NN` or `NNNN-NN`, where N is a digit, never comes back with a time, unless my start's offset is written like `-05`.
9. If my profile lacks `mixed_styles`, I never get an interval that has both compact and punctuated form.
10. I never get the second 60 on a day that is neither the first nor the last of its month.
11. If my duration has no years or months, my interval is exactly that long, to the last digit.
12. An interval's length is never negative.
13. A timestamp that I move to another offset names the same instant, to the last digit.
14. If I move a timestamp back to its first offset, I get the date and the time that I began with.
15. An interval that I move to another offset is exactly as long as before, or the move is refused.
16. If my profile lacks `unusual_offset`, no text gives me a timestamp or an end with an offset below -12:00 or above +14:00.

Rules 1 to 10 also hold for durations and worked-out ends. Taking a month's last day isn't rolling over.

## Other rules
- Nothing is trimmed, so a space before or after a text is refused.
- A month is always written with its hyphen. `202403` is refused, since six digits could also be a date with a short year.
- A date with no time can't have an offset.
- `24:00` is read as 00:00 on the next day. A day after 9999-12-31 is refused, however it's spelled.
- The second 60 is kept as written. With an offset, it has to end a month in universal time. With none, it may end any minute of a month's first or last day. Anywhere else it fails with `out_of_range(second)`. No list of real leap seconds is consulted. Its `Moment` is the last microsecond of its minute.
- An offset is at most 23:59 either way. `Z`, `+00:00` and `-00:00` are all the offset 0, and print as `Z`.
- A timestamp prints in punctuated form, with a calendar date for any day. A fraction of an hour or a minute prints as the seconds that it comes to.
- A value that doesn't exist is reported before a form that isn't permitted, whichever end of an interval each is in.
- An interval's ends are compared by where they begin, and may be equal. So `2024-03-05T09:00/2024-03-05` is refused as reversed.
- An end inherits nothing on the right. The end of `2024-03-05T09:00Z/2024-03-06` is a day, with no time and no offset.
- A shortened end never rolls over, so `T22:00/02:00` is refused as reversed.
- An end borrows from the start as that was written: a week's year and not its day's, and the day before a `24:00`.
- A shortened date is spelled like the start's date without its leading fields, and that reading comes first. After `20240305`, `1231` is December 31.
- After a start with a time, an end with no T is a time if it looks like one: `11`, `11:30`, `11+01`, or `1130` if the start is compact. To give a day of the month there, add its time, as in `/07T17:00`. A year there fails with `ambiguous_end`, unless the start is compact, which makes it a time.
- After a start whose offset is written like `-05`, `NN-NN` is a time. So is `NNNN-NN` if that start is compact, and otherwise it fails with `ambiguous_end`.
- An end with no T and fewer time fields than its start has left out the hour. A profile with `end_without_hour`, such as `iso_8601`, reads `T09:00:00/11:30` as ending at 09:11:30. `/T11:30` is always half past eleven.
- A space straight after the `/` stands for a T only if what follows would be the same time without it. So `2024-03-05/ 11:30` is read, and `2024-03-05/ 07`, `T09Z/ 12-20`, `T09:00/ 15` and `T09:00:00/ 11:30` fail with `malformed_date`.
- An end with a time gets the start's offset unless it has its own. If the start has a time but no offset, an end with an offset is refused.
- If one end has no time, the two are compared as they were written, and the other's offset isn't applied.
- The profile judges each written end by itself, after the end has been filled in. Borrowing only the offset counts as a shortened end. A clock that leaves out the hour has the style of the fields that it gives, or the start's if it gives just one.
- An interval also uses `mixed_styles` if one end has compact form and the other has punctuated form. That's reported after any problem that either end has by itself, and before `offset_on_one_end` and `ends_before_start`. `2024`, `2024-03`, `T09`, `Z` and `+01` go with both styles.
- If both sides of an interval begin with `P`, the left one is the duration, and the right one is read as a timestamp.
- In an interval with a duration, the profile is asked about the left side, then the right side, and then the worked-out end. Of a duration's own forms, `duration` is reported first.
- A duration's units need no forms of their own. So `P2W` doesn't need `week_date`, and `PT1H` alone doesn't need `hour_precision`.
- The limit of 999999999999 is on each number as it's written, and not on their total. So `P999999999999W` is accepted, and prints with more days than can be read back.
- An hour that a move has made a minute stays a minute. So `T09Z` moved to 330 and back is `T09:00Z`, which has the same date and time, but isn't `==` to it.
