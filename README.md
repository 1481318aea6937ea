# hour_periods

A Stet package for periods that are stated in hours, such as a notice due 72 hours after service. It counts every hour, including nights and weekends. A deadline that lands on a closed day carries to the same time on the next open day, and comes with the days that it skipped.

Add it to a project, under a scope of your choice:

    stet add path/to/hour_periods court/hour_periods

```stet
import court/hour_periods { OfficeTime, deadline }
import time { Date, TimeOfDay }

fn main() {
  holidays = Set.of([Date { year: 2027, month: 1, day: 18 }])
  served = OfficeTime {
    date: Date { year: 2027, month: 1, day: 13 },
    clock: TimeOfDay { hour: 16, minute: 30, second: 0, ms: 0 },
  }

  found = deadline(served, hours: 72, carry_limit: 7, date => {
    date.weekday() >= 6 or holidays.has(date)
  })

  Console.print("due {found.due}")  // due 2027-01-19 16:30:00
  for date in found.skipped { Console.print("{date} is closed") }  // January 16, 17 and 18
}
```

demo/main.stet also shows why each day was closed, and handles a failure. Run it with `stet run demo/main.stet`.

## The call
`deadline(start, hours, carry_limit, is_closed)` takes:

| | |
|-|-|
| `start` | A date and a clock time in the office's standard time. It may be on a closed day. Daylight saving isn't applied, so convert a summer time first, and convert the answer back. |
| `hours` | Whole hours, 0 or more. Check a number from outside with `Hours.of(n)`, since passing a negative one panics. |
| `carry_limit` | How many days the deadline may move, 0 or more. Saturday to Monday is 2. `CarryLimit.of(n)` checks one. |
| `is_closed` | Says whether a date is closed. It may read your data and call `readonly` operations. It's asked once about each day, in order, from the day that the hours end until one is open or the limit is reached. |

It returns a `Deadline`, which has `due`, the `plain_sum` of the start and the hours, and the `skipped` dates in order. A time of 00:00 belongs to the day that it begins (see NOTES.md). `start.plus_hours(hours)` gives the plain sum alone.

| It fails with | When |
|-|-|
| `NoDeadline.no_open_day(first, last)` | Every day is closed from `first`, when the hours end, to `last`, at the limit. |
| `NoDeadline.past_last_date` | The sum or the carry runs past 9999-12-31, the last day that a `Date` can hold. |
| Your lookup's own failure | The lookup fails, as it might for a year whose holidays it doesn't know. |

## What's proved
For any start, length and limit, whatever the lookup answers:
- The plain sum is exactly the start plus the hours, to the millisecond.
- The deadline is the plain sum if the lookup said that its day is open. Otherwise it's the same clock time on the first later day that the lookup said is open. So it's never on a day reported closed, and never earlier than the plain sum.
- `skipped` is exactly the days from the plain sum's up to the deadline's, in order, and the lookup reported each as closed.
- A deadline never moves more days than the limit.
- The call fails only if the lookup failed, or if no date within the limit was open.

For any fixed set of closed days, the call also ends, doesn't panic, and succeeds exactly when some date within the limit is open. The claims are in hour_periods.stet and proved.stet, and they assume the standard library's claims about dates.

The compiler refuses a lookup that would change your calendar, because the parameter is a `readonly fn`.

## What's only tested
How times and failures are printed, and the demo. The tests also compare the package with a model that counts one hour at a time, with its own month lengths and leap years.
