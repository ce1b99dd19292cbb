# timestamps

A Stet package that reads ISO 8601 timestamps and intervals: calendar, week and day-of-year dates, compact or punctuated, with optional times, fractions and offsets. A result remembers its precision, and whether it had an offset.

Add it to a program with `stet add PATH/TO/THIS/FOLDER feeds/timestamps`, and then:

```stet
import feeds/timestamps

fn main() {
  day = timestamps.parse("2025-W01-1")
  Console.print("{day.date}")  // 2024-12-30

  // This has no offset, so it has no moment until you say which offset it was written in.
  local = timestamps.parse("2024065T09.5")
  Console.print("{local.moment() is none}")  // true
  Console.print("{local.moment_assuming(60)}")  // 2024-03-05T08:30:00.000Z

  meeting = timestamps.parse_interval("2024-03-05T09:00+01:00/11:30")
  Console.print("{meeting.end}")  // 2024-03-05T11:30+01:00

  feed = timestamps.rfc_3339.allowing([:space_separator])
  _ = timestamps.parse("2024-03-05 09:30:00", feed) catch problem {
    Console.print("{problem}")  // the profile doesn't permit a time with no offset
  }
}
```

demo/main.stet says what any text means. Build it with `stet build demo/main.stet -o tmp/demo`, and run `tmp/demo 2024-W10-2 2024-03-05/07`.

## What it reads
| | Punctuated | Compact |
|-|-|-|
| Calendar date | `2024-03-05`, `2024-03`, `2024` | `20240305` |
| Week date | `2024-W10-2`, `2024-W10` | `2024W102`, `2024W10` |
| Day of the year | `2024-065` | `2024065` |
| Time, after a day | `T09:30:15`, `T09:30`, `T09` | `T093015`, `T0930` |
| Fraction of the last unit, of any length | `T09.5`, `T09:30,25`, `T09:30:15.125` | `T0930.25` |
| Offset, after a time | `Z`, `+01:00`, `-05` | `+0100` |
| Interval | `2024-03-05/2024-04-01`, `2024-03-05/07`, `2024-03-05T09:00/11:30`, `2024-03-05T09:00/07T17:00` | `20240305/0401`, `20240305T0900/1130` |

Years run from 0000 to 9999. Durations such as `P1D`, repeating or open-ended intervals, times with no date and names of time zones are refused. NOTES.md has the finer rules.

## Profiles
`parse` and `parse_interval` take a profile, which is a set of the forms in src/form.stet. Start from one of these and call `allowing` or `without`, or list your own with `Profile.of`.

| Profile | It permits |
|-|-|
| `unambiguous`, the default | Every form but an end that leaves out the hour, as in `T09:00:00/11:30` |
| `iso_8601` | The standard's forms. So no space for the T, lower case, `-00:00` or mix of compact and punctuated form |
| `rfc_3339` | Only the likes of `2024-03-05T09:30:15.25+01:00` |

## Results
An `Interval` has a `start` and an `end`. A refused text fails with a `Problem` (src/problem.stet), which you can match on or print. A `Timestamp` has:

| | |
|-|-|
| `date` | A `time.Date`. For a year, a month or a week, it's the first day |
| `time` | The `hour`, `minute`, `second` and the exact `fraction` of a second, or none |
| `offset` | The minutes ahead of universal time, or none |
| `precision`, `decimal_places()` | The smallest unit that was written, and the number of digits in its fraction |
| `moment()` | The `Moment`, rounded down to a microsecond, or none if there's no offset |
| `moment_assuming(offset)` | The same, with your offset if the text had none |
| `is_before(other)` | The exact order, or none if only one of the two has an offset |

`==` compares all four fields, so `2024-065` equals `2024-03-05`, but `T09:30` differs from `T09:30:00`.

## What's proved
Taking a text apart into its numbers and marks is only tested. From there on, these hold for every input:
- Calendar, week and day-of-year numbers give the day that they name, and are refused only if the years 0000 to 9999 have no such day. A year's nth week is the one with its nth Thursday.
- The time and the offset are exactly those that were written, however long the fraction is.
- `is_before` gives the true order, to the last digit.
- No `Interval` ends before it starts, or has two times of which just one has an offset.
- Every form that's found in an accepted text is one that the profile permits. Finding the forms is only tested.

These are proved of the text itself:
- A result of `parse` has an offset exactly when a Z or a sign follows the start of its time, and `moment()` is none without one.
- `parse` and `parse_interval` always finish, and nothing in the package panics.

## What's only tested
- Which texts are well formed, what the three profiles hold, and where a leap second may fall.
- What a shortened end borrows. Generated intervals are read in full, and again with each shared field left out.
- A timestamp's precision, its printed text and the value of its `Moment`.
