# timestamps

Data feeds write the same day as `2024-03-05`, `20240305`, `2024-W10-2` or `2024-065`. This Stet package reads all of those ISO 8601 timestamps, with or without a time and an offset from universal time. It also reads durations such as `PT1H30M`, and intervals such as `2024-03-05T09:00/11:30`.

You get a typed value that remembers how precise the text was, and whether it had an offset. Fractions are exact, a missing offset is never taken for universal time, and an interval that ends before it starts is refused.

## Getting started
Add the package to your program with `stet add PATH/TO/THIS/FOLDER feeds/timestamps`. Then call `parse` for a timestamp, or `parse_interval` for an interval.

```stet
import feeds/timestamps

fn main() {
  stamp = timestamps.parse("2024-03-05T09:30+01:00")
  Console.print("{stamp.date}")  // 2024-03-05
  Console.print("{stamp.at_offset(0)}")  // 2024-03-05T08:30Z

  // This has no offset, so it has no moment until you say which offset it was written in.
  local = timestamps.parse("2024-W10-2T09:30")
  Console.print("{local.moment() is none}")  // true
  Console.print("{local.moment_assuming(60)}")  // 2024-03-05T08:30:00.000Z

  // The end borrows what it leaves out from the start, which here is the date and the offset.
  meeting = timestamps.parse_interval("2024-03-05T09:00+01:00/11:30")
  Console.print("{meeting.end}")  // 2024-03-05T11:30+01:00
  Console.print("{meeting.length()}")  // PT2H30M

  _ = timestamps.parse("2023-02-29") catch problem {
    Console.print("{problem}")  // the day is out of range
  }
}
```

A refused text fails with a `Problem`, which you can print or match on. src/problem.stet lists them. A few texts don't mean what they seem to, so read the [limits](#limits) before you rely on a feed.

To see what any text means, build the demo with `stet build demo/main.stet -o tmp/demo`, and run `tmp/demo 2024-W10-2 2024-03-05/07`.

## What it reads
A text may be in either of two styles, punctuated or compact. This page gives the main rules, and NOTES.md has the finer ones.

| | Punctuated | Compact |
|-|-|-|
| Calendar date | `2024-03-05`, `2024-03`, `2024` | `20240305` |
| Week date | `2024-W10-2`, `2024-W10` | `2024W102`, `2024W10` |
| Day of the year | `2024-065` | `2024065` |
| Time, after a day | `T09:30:15`, `T09:30`, `T09` | `T093015`, `T0930` |
| Fraction of the last unit, of any length | `T09.5`, `T09:30,25`, `T09:30:15.125` | `T0930.25` |
| Offset, after a time | `Z`, `+01:00`, `-05` | `+0100` |
| Interval | `2024-03-05/2024-04-01`, `2024-03-05/07`, `2024-03-05T09:00/11:30`, `2024-03-05T09:00/07T17:00` | `20240305/0401`, `20240305T0900/1130` |
| Duration | `P1Y2M3DT4H5M6.5S`, `PT90M`, `P2W` | The same |
| Interval with a duration | `2024-03-05T09:00Z/PT1H30M`, `P1M/2024-04-01` | `20240305T0900Z/PT1H` |

## Timestamps
A `Timestamp` has these fields and methods.

| | |
|-|-|
| `date` | A `time.Date`. For a year, a month or a week, it's the first day |
| `time` | The `hour`, `minute`, `second` and the exact `fraction` of a second, or none |
| `offset` | The minutes ahead of universal time, or none |
| `precision`, `decimal_places()` | The smallest unit that was written, and the number of digits in its fraction |
| `moment()` | The `Moment`, rounded down to a microsecond, or none if there's no offset |
| `moment_assuming(offset)` | The same, with your offset if the text had none |
| `at_offset(offset)` | The same instant at another offset, as described [below](#moving-to-another-offset) |
| `is_before(other)` | Whether this starts before the other, or none if only one of the two has an offset. If neither has, they're taken to be on one clock |

`==` compares all four fields, so `2024-065` equals `2024-03-05`, but `T09:30` differs from `T09:30:00`.

## Intervals
An interval is a start and an end with a `/` between them. The end may be shortened. It keeps the fields that it gives, and borrows from the start the leading ones that it leaves out. If it has a time but no offset, it borrows the start's offset too.

| Text | Its end |
|-|-|
| `2024-03-05/07` | `2024-03-07` |
| `2024-03-05/04-01` | `2024-04-01` |
| `2024-03-05T09:00Z/11:30` | `2024-03-05T11:30Z` |
| `2024-03-05T09:00Z/07T17:00` | `2024-03-07T17:00Z` |

An `Interval` has a `start` and an `end`, which are timestamps, and the methods `length()` and `at_offset(offset)`.

`length()` is a duration of seconds and a fraction alone, from where the start begins to where the end begins. So the length of `2024-03-05/07` is `PT48H`. Offsets count only if both ends have one. All of a leap second, which is written as the second 60, counts as the start of the next minute.

## Durations
`parse_duration` reads a text such as `P1Y2M3D` or `PT1H30M`. A duration is `P`, then numbers marked `Y`, `M` and `D`, then optionally `T` and numbers marked `H`, `M` and `S`. The parts come in that order, each once at most. There's at least one, and at least one after a `T`. Weeks stand alone, as in `P2W`. Only a last part after the `T` may have a fraction. Anything else, including signs, spaces and lower case, fails with `malformed_duration`.

The result is a `timestamps.Duration`, which isn't Stet's own `Duration`. It has whole `months` (12 to a year), `days` (7 to a week) and `seconds`, and the exact `fraction` of a second, without trailing zeros. `==` compares those four, so `PT1,5H` equals `PT90M`, but `PT24H` differs from `P1D`. It prints without its zero parts, or as `PT0S`, and hours never become days. So `P18M` prints as `P1Y6M`, and `P2W` as `P14D`.

In an interval, a side that begins with `P` is a duration, and the other has to be a whole timestamp. The result is an ordinary `Interval`, so `P1M/2024-04-01` gives `2024-03-01/2024-04-01`. The missing end is worked out by these rules.

| Rule | Text | Worked-out end |
|-|-|-|
| It's counted forwards from a start, or backwards from an end, from where that begins. `24:00` is already the next day | `2024-02-29T24:00/P1M` | `2024-04-01T00:00` |
| All the months come first, in both directions. If the month that's reached lacks the day, its last day is taken | `2024-01-31/P1M` | `2024-02-29` |
| Then comes the rest, with 24 hours to a day and 60 seconds to a minute | `P1M1D/2024-03-01` | `2024-01-31` |
| It has the timestamp's offset, or none if that has none | `2024-03-05/PT36H` | `2024-03-06T12` |
| Its precision is the finer of the timestamp's and the duration's last unit | `2024/P12M` | `2025-01` |
| But a week with a year or a month gives a day | `2024-03/P1W` | `2024-03-08` |
| Its decimal places are the greater of the two counts that were written | `2024-03-05T09.5/PT0.25M` | `2024-03-05T09:30:15.00` |

A duration with a `T` beside a year, a month or a week fails with `time_without_day`. Counting from a second 60 fails with `out_of_range(second)`. Otherwise, a result outside 0000 to 9999 fails with `out_of_range(year)`. These come after each side's own problems, left side first.

## Choosing what to accept
A *form* is one feature that a text can have, such as a week date, a decimal comma or a time with no offset. src/form.stet lists them all. A *profile* is the set of forms that you permit. A text that uses any other form fails with `not_permitted`, which names it. A text that's malformed, or that names or works out a value that doesn't exist, fails for that reason instead.

`parse`, `parse_duration` and `parse_interval` take a profile as an optional second argument. The package comes with three.

| Profile | It permits |
|-|-|
| `unambiguous`, the default | Every form but two: an end that leaves out the hour, as in `T09:00:00/11:30`, and an offset beyond -12:00 or +14:00 |
| `iso_8601` | The standard's forms. It refuses a space for the T, lower case, `-00:00`, and a mix of the two styles in a timestamp or a whole interval |
| `rfc_3339` | Only the likes of `2024-03-05T09:30:15.25+01:00`, and so no durations |

Change one of those by calling `allowing` or `without`, or list your own forms with `Profile.of`.

```stet
import feeds/timestamps

fn main() {
  feed = timestamps.rfc_3339.allowing([:space_separator])
  Console.print("{timestamps.parse("2024-03-05 09:30:00Z", feed)}")  // 2024-03-05T09:30:00Z

  _ = timestamps.parse("2024-03-05 09:30:00", feed) catch problem {
    Console.print("{problem}")  // the profile doesn't permit a time with no offset
  }
}
```

No place keeps an offset below -12:00 or above +14:00, so those need the form `unusual_offset`. The default profile lacks it, `iso_8601` and `rfc_3339` have it, and a profile that you list has it only if you name it. Of one timestamp's forms, it's reported last.

Every duration needs the form `duration`, and goes with both styles. Its fraction and its comma need the same forms as a time's. A worked-out end needs only the forms for its precision, its fraction and a time with no offset, as if those were written.

## Moving to another offset
To show several feeds on one clock, call `at_offset` on a timestamp or an interval. The result is an ordinary one, and no profile is involved.

```stet
import feeds/timestamps

fn main() {
  stamp = timestamps.parse("2024-03-01T00:30:15.250+01:00")
  Console.print("{stamp.at_offset(0)}")  // 2024-02-29T23:30:15.250Z
  Console.print("{stamp.at_offset(-480)}")  // 2024-02-29T15:30:15.250-08:00

  flight = timestamps.parse_interval("2024-03-06T00:30+09:00/2024-03-05T17:10-08:00")
  Console.print("{flight.at_offset(0)}")  // 2024-03-05T15:30Z/2024-03-06T01:10Z
}
```

The offset is the number of minutes ahead of universal time.

- The date, the hour and the minute move. The second, the fraction and the decimal places stay.
- The precision stays too, except that an hour becomes a minute unless the two offsets differ by whole hours. So `2024-03-05T09Z` moved to 330 is `2024-03-05T14:30+05:30`.
- A timestamp with no offset comes back as it is.
- A result outside the years 0000 to 9999 fails with `out_of_range(year)`.
- Each end of an interval moves as it would by itself, and the length stays.
- But if just one end has an offset, as in `2024-03-05T12:00-05:00/2024-03-06`, a move would change the length. So it fails with `offset_on_one_end`, which comes before `out_of_range(year)`. At the offset that it already has, such an interval comes back as it is. You can still move either end by itself.

## Limits
### What can't be read
- Years run from 0000 to 9999, and an offset may be up to 23:59 either way.
- Repeating or open-ended intervals, times with no date and names of time zones are refused.
- In a well-formed duration, a whole number above 999999999999 fails with `out_of_range(duration)`. That limit is on each number as it's written, and not on their total. So `P999999999999W` is accepted, and prints with more days than can be read back.

### Texts that may not mean what you expect
- **A range of hours that ends by 12:00 is read as one time with an offset.** So `2024-03-05 22:00-06:00` is 22:00 at the offset -06:00, and the same goes for `09:00-11:00` and `09:00-12:00`. Nothing in the text tells the two readings apart. The default profile does refuse a range that ends later, so `2024-03-05 09:00-17:00` fails with `not_permitted(unusual_offset)`.
- **After a start with a time, an end with no T is a time if it looks like one.** So `2024-03-05T09/12` ends at noon and not on March 12, and the compact `20240305T0900/1231` ends at 12:31. To give a day there, add its time, as in `/12T09`.
- **After a start with a time, an end that's exactly `NN-NN` or `NNNN-NN` is refused,** where N is a digit. The end of `2024-03-05T09Z/12-20` could be a date or a time with an offset, so it fails with `ambiguous_end` under every profile. Writing the T removes the doubt: `/T12-10` is a time, and `/12-10T09` is on December 10.
- **That refusal doesn't apply if the start's own offset is a minus sign and just two digits,** as in `2024-03-05T09-05/11-05`. After such a start, `/12-10` is the time 12:00-10:00. `/12-20` is a time too, though the default profile refuses its offset.
- **After a start with no time, four digits that aren't a shortened date are a year.** So `2024W102/2130` ends in 2130. Write `/T2130` for the time.

### Using the results
- Printing a fraction of an hour or a minute keeps the instant, but the text is read back with the precision of a second. So `2024-03-05T09.5Z` prints as `2024-03-05T09:30:00.0Z`, which isn't `==` to it once it's read.
- If you move a value beyond -12:00 or +14:00, reading its printed text back takes a profile with `unusual_offset`.
- A moment can fall outside the years 0000 to 9999, as that of `9999-12-31T23:59:59-05:00` does. The standard functions that format it or take its date, such as `time.format` and `time.date`, then clamp it without warning.
- An end with no time has no offset, and is compared on the other end's clock. If you give it a different offset with `moment_assuming`, the difference between the moments can come out negative.
- An offset that you pass is a `time.Offset`, from -1439 to 1439 minutes, and your call panics if it's beyond that. Check a number from outside with `time.Offset.of(minutes)`, which is none beyond that range.

## What's proved
Stet's prover has shown that these rules hold for every text, and `stet prove` checks them again. The readers are proved against a grammar that says how fields are written, in src/spelling.stet, src/end_spelling.stet and src/duration_spelling.stet. The laws about the whole package are in proved.stet.

- **What's accepted.** `parse` accepts a text exactly when it fits the grammar, its day, time and offset exist, and the profile permits the forms that are found in it. That covers where `24:00` and a leap second may fall.
- **Which intervals are accepted.** One with no duration is accepted exactly when both ends pass those checks, it keeps to one style or the profile has `mixed_styles`, it doesn't end before it starts, and it doesn't have two times of which just one has an offset.
- **Dates.** All six spellings of a day are accepted by the default profile, and give that day. With the same time after them, any that are accepted give equal timestamps. The first two days of the year 0000 have no week date.
- **Times.** The time, the offset, the precision and the number of decimal places are exactly those that were written, however long the fraction is.
- **The second 60.** No timestamp, and neither end of an interval, has it on a day that's neither the first nor the last of its month, even after a move.
- **Missing offsets.** A result of `parse` has an offset exactly when a Z or a sign follows the start of its time, and `moment()` is none without one.
- **Moments.** `moment()` and `moment_assuming` give the timestamp's instant, rounded down to a microsecond. A leap second gives the last microsecond of its minute. Your offset is used only if the text had none.
- **Shortened ends.** An end keeps the fields that it gives, and has the start's for the leading ones that it leaves out. If it has a time but gives no offset, it has the start's offset, or none if the start has none. A stray space straight after the `/` may get a text refused, but never changes its answer.
- **Ambiguous ends.** An end written as `NN-NN` or `NNNN-NN` never comes back with a time, even with a space before it, unless the start's offset is written like `-05`. After any other valid start with a time, such an end with no space fails with `ambiguous_end` under every profile.
- **Order.** `is_before` gives the true order, to the last digit, or none if just one of the two has an offset. No `Interval` ends before it starts, and if both ends have a `moment()`, the end's is never the earlier.
- **Durations.** `parse_duration` accepts a text exactly when it fits the grammar, no whole number is above the limit, and the profile permits its forms. The result is exactly as long as was written, and its fraction has no trailing zeros.
- **Worked-out ends.** An interval with a duration is accepted exactly when each side is accepted alone, the missing end can be worked out by the rules under [Durations](#durations), and the profile permits that end. The timestamp is kept as it's read alone. The other end has the date, time, offset, precision and decimal places that the rules above give, and never has the second 60.
- **Lengths.** `length()` is exactly the time between the ends, as it's described above, and is never negative. If an interval's duration has no years or months, the interval is exactly that long, to the last digit.
- **Moves.** A moved timestamp names the same instant, to the last digit, and has the offset, the precision and the decimal places that the rules above give. Moving it back always succeeds, and gives the date and the time that it began with. A move of a timestamp or an interval fails exactly when those rules say, and with the problem that they name. A moved interval is exactly as long as before. Unless just one end has an offset, an interval can be moved whenever both ends can.
- **Profiles.** The three ready profiles hold exactly the forms that proved.stet lists. In a timestamp or either end of an interval, none of these gets past a profile that lacks its form: a precision, a fraction, a leap second, a time with no offset, an offset below -12:00 or above +14:00, or a `W`, `:`, space, comma, `+`, `Z`, `t` or `z`. Nor does a duration, or its fraction or comma. A text fails with `not_permitted` only if it's well formed and its days and times exist, including a worked-out end.
- **One style.** If the profile lacks `mixed_styles`, no interval has both compact and punctuated form among the dates, clocks and offsets of its two ends. That's proved for an interval with no duration. Beside a duration, finding a mix within the timestamp, as in `2024-03-05T09:30+0100/PT1H`, is only tested.
- **Safety.** `parse`, `parse_duration` and `parse_interval` always finish, and nothing in the package panics. That doesn't cover an offset beyond 23:59 in your own call, as the [limits](#using-the-results) say.

## What's only tested
The tests, which `stet test` runs, check these on examples and generated inputs.

- The grammar and the ready profiles agree with ISO 8601 and RFC 3339. The proofs take them as they're written here.
- A profile keeps out the forms that aren't named above: calendar dates, days of the year, compact form, hyphens, `24:00`, the two kinds of shortened end, and offsets that are negative, have no minutes or are a `z`. The same goes for a mix of styles in a timestamp that's alone or beside a duration.
- A text is never refused for a form that it doesn't use.
- A refused text fails with the right `Problem`. Only the rules above about `ambiguous_end` and `not_permitted` are proved.
- A timestamp, a duration, an interval or a problem prints as it should.
- A long text is read promptly. The tests go up to a million characters.

None of the rules relies on a check of the answer at run time, except that an interval's ends are compared as it's read, so that a reversed one can be refused.
