# hour_periods

A Stet package for periods that are stated in hours, such as a notice due 72 hours after service. It counts every hour, including nights and weekends. A deadline that lands on a closed day carries to the same time on the next open day, and comes with the days that it skipped.

Add it to a project, under a scope of your choice:

    stet add path/to/hour_periods court/hour_periods

```stet
import court/hour_periods { OfficeTime, deadline }
import time { Date, TimeOfDay }

fn main() {
  holidays = Set.of([Date { year: 2027, month: 1, day: 18 }])
  served = OfficeTime {
    date: Date { year: 2027, month: 1, day: 13 },
    clock: TimeOfDay { hour: 16, minute: 30, second: 0, ms: 0 },
  }

  found = deadline(served, hours: 72, carry_limit: 7, date => {
    date.weekday() >= 6 or holidays.has(date)
  })

  Console.print("due {found.due}")  // due 2027-01-19 16:30:00
  for date in found.skipped { Console.print("{date} is closed") }  // January 16, 17 and 18
}
```

demo/main.stet also shows why each day was closed, and handles a failure. Run it with `stet run demo/main.stet`.

## The call
`deadline(start, hours, carry_limit, is_closed)` takes:

| | |
|-|-|
| `start` | A date and a clock time in the office's standard time. It may be on a closed day. Daylight saving isn't applied, so convert a summer time first, and convert the answer back. |
| `hours` | Whole hours, 0 or more. Check a number from outside with `Hours.of(n)`, since passing a negative one panics. |
| `carry_limit` | How many days the deadline may move, 0 or more. Saturday to Monday is 2. `CarryLimit.of(n)` checks one. |
| `is_closed` | Says whether a date is closed. It may read your data and files, and call operations that only read. It can't send an HTTP request, even a GET, so fetch a remote calendar before the call. It's asked once about each day, in order, from the day that the hours end until one is open or the limit is reached. |

It returns a `Deadline`, which has `due`, the `plain_sum` of the start and the hours, and the `skipped` dates in order. A time of 00:00 belongs to the day that it begins (see NOTES.md). `start.plus_hours(hours)` gives the plain sum alone.

| It fails with | When |
|-|-|
| `NoDeadline.no_open_day(first, last)` | Every day is closed from `first`, when the hours end, to `last`, at the limit. |
| `NoDeadline.past_last_date` | The sum or the carry runs past 9999-12-31, the last day that a `Date` can hold. |
| Your lookup's own failure | The lookup fails, as it might for a year whose holidays it doesn't know. |

If your lookup calls `deadline` itself, catch that call's `NoDeadline` inside the lookup, and fail with a type of your own. Otherwise it's passed on as it is, and looks like a refusal of the deadline that you asked for, though it's about other dates.

## What's proved
**For any start and length,** the plain sum is exactly the start plus the hours, to the millisecond. `plus_hours` returns none only if that's after 9999-12-31. Every date and clock time is accepted as a start, and so is every length and limit of 0 or more.

**The rest depends on the lookup,** and Stet proves a function that takes one only for the lookups that it's given. So proved.stet gives `deadline` two that stand in for yours, with any start, length and limit.

Each time that it's asked, the first may wait for any length of time, and then give any answer or fail. For that one:
- The deadline is the plain sum if the lookup said that its day is open. Otherwise it's the same clock time on the first later day that the lookup said is open. So it's never on a day reported closed, and never earlier than the plain sum.
- `skipped` is exactly the days from the plain sum's up to the deadline's, in order, and the lookup reported each as closed.
- A deadline never moves more days than the limit.
- The lookup is asked about each day once, in order, and never beyond the limit, after an open day or after it has failed.
- If the lookup fails, so does the call, with that same failure. Otherwise the call fails only if the lookup said that every date within the limit is closed, or if the plain sum is after 9999-12-31.
- The call doesn't panic, as long as the lookup doesn't. It ends, as long as the lookup ends and doesn't wait.

The second is any fixed set of closed days. For that one, the deadline is never on a day in the set, and every day that it passed over is in the set. The call ends, doesn't panic, and succeeds exactly when some date within the limit is open.

### Where the proofs stop
- **Your own lookup isn't in them.** `deadline` sees only a lookup's answers and failures, which is why the first stand-in is a good guide to yours. But that step is our reasoning, and not the prover's. Adding the package to your project proves nothing about your calls.
- **They don't say that your lookup is right,** or that it ends or doesn't panic. If it forgets a holiday, a deadline can fall on that day.
- **A day is open or closed as of when the lookup was asked.** A closure that's announced later needs a new call.
- **Neither stand-in calls `deadline` itself.** Lookups that do are only tested.
- **They assume** the standard library's claims, such as those about dates, that memory and time don't run out, and that nothing is canceled.

### Proving it for your lookup
Put claims on your own function that calls `deadline`. Your `stet prove` then proves them for that lookup, or refuses them, as it would here if the lookup left out the holidays.

```stet
import court/hour_periods { Deadline, OfficeTime, deadline }
import time { Date }

pub fn notice_due(served: OfficeTime, holidays: Set<Date>) -> Deadline {
  claim if succeeds { result.due.date.weekday() <= 5 and not holidays.has(result.due.date) }
  claim if succeeds {
    every date in result.skipped { date.weekday() >= 6 or holidays.has(date) }
  }

  deadline(served, hours: 72, carry_limit: 7, date => date.weekday() >= 6 or holidays.has(date))
}
```

### Reading what `stet prove` prints here
It proves hour_periods.stet, proved.stet and the demo as separate programs, and prints their caveats together. `stet prove proved.stet` shows just the proofs that are described above.

| It says | That means |
|-|-|
| "Not proved, since this program doesn't build their code", of five lines | These are the loop's invariants. Nothing in hour_periods.stet calls `deadline`, so that program has no lookup to prove them for. They're proved with proved.stet, and a false one fails the run. |
| "only for the closures and arguments that this program passes" | The demo's proof of the ten claims on `deadline` covers just the demo's calls. proved.stet proves the same ten for the two stand-ins. |
| "if the code that importers hand over keeps to it" | These claims count or look back at the questions that `deadline` asks. A lookup that called `deadline` would add questions of its own. |
| "Assumed" | The first stand-in returns, and doesn't panic or deadlock. The functions that two of the claims call, such as `Set.has`, return. |

## What the compiler checks
Computing a deadline never alters your calendar. That holds for every lookup, yours too, because the parameter is a `readonly fn` and the package itself uses no port. A lookup doesn't compile if it edits a variable that it captures, calls an operation whose provider changes anything (itself or through another port), or writes a file. The compiler goes by what your provider does, so one that only reads is allowed even if the operation doesn't say `readonly`. It may still log, print, and use the clock and random numbers. If code outside Stet provides a `readonly` operation, the compiler takes its word.

No claim states this rule, so test/calendar_is_unchanged.sh checks that those lookups are still refused.

## What's checked at run time
That `hours` and `carry_limit` aren't negative, where the compiler can't tell from your code. A negative one panics.

## What's only tested
- Lookups that call `deadline`, and that a call ends when its lookup waits.
- How times and failures are printed, the demo, and the two examples on this page.
- That the date arithmetic agrees with a model that counts one hour at a time, with its own month lengths and leap years.

`stet test --scripts` runs all the tests.
