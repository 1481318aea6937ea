# hour_periods

A Stet package for periods that are stated in hours, such as a notice due 72 hours after service. It counts every hour, including nights and weekends. A deadline that lands on a closed day carries to the same time on the next open day, and comes with the days that it skipped. `deadline` counts in standard time, and `wall_clock_deadline` counts [by the office's clock](#by-the-offices-clock), through summer time. Either can [round up to the whole hour](#rounding-up-to-the-whole-hour).

Add it to a project, under a scope of your choice:

    stet add path/to/hour_periods court/hour_periods

```stet file=standard_time.stet
import court/hour_periods { OfficeTime, deadline }
import time { Date, TimeOfDay }

fn main() {
  holidays = Set.of([Date { year: 2027, month: 1, day: 18 }])
  served = OfficeTime {
    date: Date { year: 2027, month: 1, day: 13 },
    clock: TimeOfDay { hour: 16, minute: 30, second: 0, ms: 0 },
  }

  found = deadline(served, hours: 72, carry_limit: 7, date => {
    date.weekday() >= 6 or holidays.has(date)
  })

  Console.print("due {found.due}")  // due 2027-01-19 16:30:00
  for date in found.skipped { Console.print("{date} is closed") }  // January 16, 17 and 18
}
```

demo/main.stet also shows why each day was closed, handles a failure, and explains deadlines that cross a clock change. Run it with `stet run demo/main.stet`.

## The call
`deadline(start, hours, carry_limit, is_closed, round_up)` takes:

| | |
|-|-|
| `start` | A date and a clock time in the office's standard time. It may be on a closed day. Daylight saving isn't applied, so if your clocks change, use `wall_clock_deadline`. |
| `hours` | Whole hours, 0 or more. Check a number from outside with `Hours.of(n)`, since passing a negative one panics. |
| `carry_limit` | How many closed days the deadline may pass over, 0 or more. Saturday to Monday is 2. `CarryLimit.of(n)` checks one. |
| `is_closed` | Says whether a date is closed. It may read your data, [read files in some ways](#a-calendar-in-a-file), and call operations that only read. Outside a web page it can't change your calendar or send an HTTP request, even a GET, so fetch a remote calendar before the call. **In a web page it can do both,** unless you [ask from a live value](#in-a-web-page). It's asked once about each day, in order, from the day that the hours end until one is open or the limit is reached. |
| `round_up` | Whether to [round the deadline up](#rounding-up-to-the-whole-hour). It's off if you leave it out. |

It returns a `Deadline`, which has `due`, the `plain_sum` of the start and the hours, and the `skipped` dates in order. `start.plus_hours(hours)` gives the plain sum alone.

**00:00 belongs to the day that it begins,** in both ways of asking. So 24 hours from Friday 00:00 end on Saturday, and carry to Monday 00:00. If your office reads 00:00 as 24:00 of the day before, don't rely on this package for a period that ends at midnight. Your deadline would be Friday 24:00, and you'd be 48 hours late.

| It fails with | When |
|-|-|
| `NoDeadline.no_open_day(first, last)` | Every day is closed from `first`, when the hours end or where rounding lands, to `last`, at the limit. [With rounding](#rounding-up-to-the-whole-hour), earlier days may have used some of the limit. |
| `NoDeadline.past_last_date` | The sum, the carry or the rounding runs past 9999-12-31, the last day that a `Date` can hold. |
| Your lookup's own failure | The lookup fails, as it might for a year whose holidays it doesn't know. |

If your lookup calls `deadline` itself, catch that call's `NoDeadline` inside the lookup, and fail with a type of your own. Otherwise it's passed on as it is, and looks like a refusal of the deadline that you asked for, though it's about other dates.

### A calendar in a file
| A lookup may read a file | By |
|-|-|
| Whole | `io.read_text(path)`, `io.read(path)` or `io.open(path).read_all()` |
| Line by line | `io.open(path).each_line(line => …)` |

It can't read through an `io.Reader`, which is what `io.reader(path)` and a file's `reader()` and `into_reader()` give. A Reader could be of standard input, which reading uses up, so the compiler refuses it with an error about `Stdin.open_file`. If you need one, read the calendar before the call.

## By the office's clock
```stet file=office_clock.stet
import court/hour_periods { OfficeTime, wall_clock_deadline }
import time { Date, TimeOfDay }
import tzdata

fn main() {
  new_york = tzdata.load("America/New_York") else panic("that's a zone")
  served = OfficeTime {
    date: Date { year: 2027, month: 11, day: 5 },
    clock: TimeOfDay { hour: 10, minute: 23, second: 0, ms: 0 },
  }

  found = wall_clock_deadline(served, 72, 7, new_york, date => date.weekday() >= 6)

  Console.print("due {found.due}")  // due 2027-11-08 09:23:00 -05:00
  for change in found.changes {
    // 2027-11-07 02:00:00 -04:00 became 2027-11-07 01:00:00 -05:00
    Console.print("{change.from} became {change.to}")
  }
}
```

`wall_clock_deadline(start, hours, carry_limit, time_zone, is_closed, showing, round_up)` takes the hours, the limit, the lookup and `round_up` as `deadline` does, and:

| | |
|-|-|
| `start` | A date and a time as the office's clock shows them. |
| `time_zone` | A `zone.Zone`. `tzdata.load(name)` gives a named one, and `Zone.from_changes(first_offset, changes)` makes one from your own changes, which may be of any number of seconds. |
| `showing` | `:first` or `:second`, for a start that the clock shows twice. It may be left out, and is ignored for any other start. |

**Keeping the zone up to date is your job.** Governments change their clocks, and an old zone gives a wrong deadline with no error. `tzdata` is a copy that's built into your program (`tzdata.version` says which), so rebuild with a newer one when the rules change. The last of your own changes stays in force forever, so list them as far ahead as any deadline can fall.

The plain sum is exactly the hours of elapsed time after the start. If its date on the clock is open, it's the deadline. Otherwise the deadline carries to the same time on the clock, and the limit counts dates, however long they are.

| If on the open day the clock | The deadline is |
|-|-|
| Shows that time twice | The first. |
| Skips that time | The moment of the jump, so 02:30 becomes 03:00. |
| Skips that time, and lands on a later date | The last millisecond before the jump. |

It returns a `WallClockDeadline`, which has `due`, `plain_sum` and `skipped`, and `changes`. Those are the changes of offset after the start, up to and including the deadline's moment, in order, each with the time that the clock went `from` and `to`. Every time is a `ZonedTime`, with a `date`, a `clock`, its `offset_seconds` from UTC and its exact `moment`. Times compare in their real order. One moment at two offsets is two unequal times, so compare `moment`s across zones.

It fails as `deadline` does, going by the dates on the office's clock, and also:

| It fails with | When |
|-|-|
| `ClockProblem.no_such_time(at)` | The clock skips the start, or the whole of the open day that the deadline carries to. |
| `ClockProblem.shown_twice(at)` | The clock shows the start twice, and there's no `showing`. Ask which is meant, and call again. |
| `ClockProblem.before_first_date` | A change of your own takes the clock back to before 0000-01-01. |

A start is refused before the lookup is asked anything. NOTES.md has the rules for stranger clocks, such as one that goes back by more than a day.

## Rounding up to the whole hour
If your office counts a part of an hour as a whole one, pass `round_up: true` to either call.

```stet file=rounding.stet
import court/hour_periods { OfficeTime, deadline, wall_clock_deadline }
import time { Date, TimeOfDay }
import tzdata

fn is_weekend(date: Date) -> Bool { date.weekday() >= 6 }

fn main() {
  served = OfficeTime {
    date: Date { year: 2027, month: 1, day: 11 },
    clock: TimeOfDay { hour: 10, minute: 23, second: 0, ms: 0 },
  }

  found = deadline(served, 72, 7, is_weekend, round_up: true)
  Console.print("the hours end {found.plain_sum}")  // the hours end 2027-01-14 10:23:00
  Console.print("due {found.due}")  // due 2027-01-14 11:00:00

  kolkata = tzdata.load("Asia/Kolkata") else panic("that's a zone")
  by_clock = wall_clock_deadline(served, 48, 7, kolkata, is_weekend, round_up: true)
  Console.print("due {by_clock.due}")  // due 2027-01-13 11:00:00 +05:30
}
```

The deadline is found as above, and then moves to the first moment at which the office's clock shows a whole hour, even if the clock changes in the meantime. One that's on the hour stays, and one that's a millisecond past goes to the next. `plain_sum` isn't rounded, and `changes` runs up to and including the rounded deadline. A call that fails without rounding fails in the same way with it.

**A deadline after 23:00 rounds into the next day, and carries again if that's closed.** The lookup is asked about that day too. So with weekends closed, Thursday 23:30 becomes Friday 00:00, and Friday 23:30 becomes Monday 00:00, with Saturday and Sunday in `skipped`. If your office would read that as Friday 24:00, see the warning about 00:00 above. The limit counts all the days in `skipped`, and not the step over midnight. So a call that succeeds without rounding can fail with it, if no day is open within the limit, the lookup fails or the dates run out. NOTES.md has the rules for a clock that goes back over midnight or skips a date.

**Days that were skipped before rounding use up the limit too, though a refusal doesn't name them.** To see them, ask again without rounding, and look at `skipped`. Say that weekends and Tuesday 2027-01-19 are closed, and you ask either call for 72 hours from Wednesday 2027-01-13 23:30.

| Limit | Rounding | Answer | Skipped |
|-|-|-|-|
| 2 | No | Due Monday 2027-01-18 23:30 | January 16 and 17 |
| 2 | Yes | Fails: "no day is open within the carry limit, from 2027-01-19 to 2027-01-19" | |
| 3 | Yes | Due Wednesday 2027-01-20 00:00 | January 16, 17 and 19 |

The refusal names only Tuesday, where rounding landed. The weekend had already used both days of the limit, so none was left to pass over Tuesday.

## In a web page
**In a web page, keeping your calendar unchanged is up to you, unless you ask as this example does.** If you ask from a handler, an action or a task, the compiler accepts a lookup that edits a `var`, starts an action, changes the document or sends any request by `web.send`, even a DELETE. If that removes a closure, your next deadline can fall on the closed day. The package can't refuse those lookups without also refusing the ones that only read a `var` or send a GET.

So make the call from a `live` value. The compiler then refuses a lookup that changes anything, itself or through other Stet code. If it does, mend the lookup, and don't follow the error's advice to use a `var` or a handler, which would drop the check.

```stet file=app.stet
import court/hour_periods { Hours, OfficeTime, deadline }
import time { Date, TimeOfDay }

const served = OfficeTime {
  date: Date { year: 2027, month: 1, day: 11 },
  clock: TimeOfDay { hour: 10, minute: 0, second: 0, ms: 0 },
}

var closed: List<Date> = [Date { year: 2027, month: 1, day: 14 }]
var hours: Hours = 72

fn is_closed(date: Date) -> Bool { @closed.has(date) }

fn explain() -> Text {
  found = deadline(served, @hours, 7, is_closed) catch why { return "no deadline: {why}" }
  "due {found.due}, skipping {found.skipped}"
}

// Because this is `live`, nothing that it calls can alter the calendar.
live answer = explain()  // due 2027-01-15 10:00:00, skipping [2027-01-14]

view Page() {
  <main>
    <label>"Hours " <input inputmode="numeric" value={edit @hours}/></label>
    <p role="status">{@answer}</p>
    <ul>
      for date in @closed { <li>"{date} is closed"</li> }
    </ul>
  </main>
}
```

It's the same for `wall_clock_deadline`. A handler may read `@answer`, which follows the hours and the calendar as they change. A live value can't wait or send a request, so fetch a remote calendar into a `var` first.

## What's proved
**For any start and length,** the plain sum is exactly the start plus the hours, to the millisecond. `plus_hours` returns none only if that's after 9999-12-31. Every date and clock time is accepted as a start, and so is every length and limit of 0 or more.

**The rest depends on the lookup,** and Stet proves a function that takes one only for the lookups that it's given. So proved.stet gives `deadline` two that stand in for yours, with any start, length and limit.

Each time that it's asked, the first may wait for any length of time, and then give any answer or fail. For that one, without rounding:
- The deadline is the plain sum if the lookup said that its day is open. Otherwise it's the same clock time on the first later day that the lookup said is open. So it's never on a day reported closed, and never earlier than the plain sum.
- `skipped` is exactly the days from the plain sum's up to the deadline's, in order, and the lookup reported each as closed.
- A deadline never moves more days than the limit.
- The lookup is asked about each day once, in order, and never beyond the limit, after an open day or after it has failed.
- If the lookup fails, so does the call, with that same failure. Otherwise the call fails only if the lookup said that every date within the limit is closed, or if the plain sum is after 9999-12-31.
- The call doesn't panic, as long as the lookup doesn't. It ends, as long as the lookup ends and doesn't wait.

The second is any fixed set of closed days. For that one, without rounding, the deadline is never on a day in the set, and every day that it passed over is in the set. The call ends, doesn't panic, and succeeds exactly when some date within the limit is open.

### On the office's clock
These are proved for any zone, start, length and limit, without rounding, and with the same two stand-ins:
- The start is the moment at which the clock shows it, or the showing that you chose. If the clock skips it, or shows it twice and `showing` is `none`, the call fails and says which, and the lookup is asked nothing. A start that's shown twice is refused in that way if you leave `showing` out too, with or without rounding, for a lookup that doesn't wait.
- The plain sum is exactly the hours after that moment. Its date, clock and offset are the zone's at its moment, and so are the deadline's.
- The deadline is on the first date from the plain sum's that the lookup said is open, within the limit, and is never earlier than the plain sum. It's the plain sum if nothing was skipped. Otherwise it's the first showing of the same time after the plain sum, or if there's none, the jump or the millisecond before it, as in the table above.
- For the first stand-in, these are as in standard time: what's in `skipped`, which days the lookup is asked about, that its failure is passed on, and that the call ends and doesn't panic.
- `changes` has every change of offset after the start and up to the deadline, in order, with the right times, and nothing else.
- Once it has a start, the call fails only if the lookup does, every date within the limit is closed, the clock jumps over the whole of the open day, or the plain sum or a later change of the zone is outside the years 0 to 9999.
- In a zone whose clock never changes, both ways give the same dates, times and refusals, for a lookup that doesn't wait, fail or change its answer about a day.

### With rounding
These are proved in standard time and on the office's clock, for any zone, start, length and limit. The lookup may give any answer or fail, but doesn't wait.
- The deadline is on a whole hour of the office's clock, on a day that the lookup said is open and never said is closed.
- It's never earlier than the deadline without rounding, and the plain sum is the same, as long as the lookup doesn't change its answer about a day.
- It's the first whole hour at or after the unrounded deadline, if that hour's day is open. Otherwise it's the next whole hour on an open day, though it may pass over a date that the clock has gone back to.
- `skipped` lists, in order, the days that the lookup said are closed, apart from any before the plain sum's. There are no more of them than the limit, and no day is asked about twice.
- `changes` has every change of offset after the start and up to the rounded deadline, and nothing else.
- The call fails if the lookup does. It ends and doesn't panic, as long as that's true of the lookup.
- In standard time, it otherwise fails only if closed days use up the limit, or the dates run out.
- For any fixed set of closed days, the deadline is never on a day in the set, and every day in `skipped` is in it.

**On the office's clock, it's only tested that a call which rounds gets your whole limit.** The proofs say that the days in a `no_open_day` failure are closed. They don't rule out giving up at the first closed day.

### Where the proofs stop
- **Your own lookup isn't in them.** `deadline` sees only a lookup's answers and failures, which is why the first stand-in is a good guide to yours. But that step is our reasoning, and not the prover's. Adding the package to your project proves nothing about your calls.
- **They don't say that your lookup is right,** or that it ends or doesn't panic. If it forgets a holiday, a deadline can fall on that day.
- **They don't say that your zone is right,** or up to date. They take its offsets as given.
- **A day is open or closed as of when the lookup was asked.** A closure that's announced later needs a new call.
- **With rounding on the office's clock,** the proofs of what your lookup is asked see it only through a helper, `ask`. It's only tested that rounding never calls your lookup directly.
- **Neither stand-in calls `deadline` itself.** Lookups that do are only tested.
- **They assume** the standard library's claims, such as those about dates and zones, that memory and time don't run out, and that nothing is canceled.

### Proving it for your lookup
Put claims on your own function that calls `deadline`. Your `stet prove` then proves them for that lookup, or refuses them, as it would here if the lookup left out the holidays.

```stet file=notice.stet
import court/hour_periods { Deadline, OfficeTime, deadline }
import time { Date }

pub fn notice_due(served: OfficeTime, holidays: Set<Date>) -> Deadline {
  claim if succeeds { result.due.date.weekday() <= 5 and not holidays.has(result.due.date) }
  claim if succeeds {
    every date in result.skipped { date.weekday() >= 6 or holidays.has(date) }
  }

  deadline(served, hours: 72, carry_limit: 7, date => date.weekday() >= 6 or holidays.has(date))
}
```

The same two claims prove for `wall_clock_deadline` in any zone, with or without rounding, and need no extra lines. That can take a minute or two the first time. They also prove for `deadline` with rounding, by the longer search of `stet prove --thorough`.

### Reading what `stet prove` prints here
It proves hour_periods.stet, proved.stet and the demo as separate programs, and prints their caveats together. `stet prove proved.stet` shows just the proofs that are described above.

| It says | That means |
|-|-|
| "Not proved, since this program doesn't build their code", of some lines | These are the invariants and steps in the functions that take a lookup. The package alone has no lookup to prove them for. They're proved with proved.stet, and a false one fails the run. |
| "only for the closures and arguments that this program passes" | The demo's proof of the claims on `deadline` and `wall_clock_deadline` covers just the demo's calls. proved.stet proves the same claims for the two stand-ins. |
| "if the code that importers hand over keeps to it" | These claims count or look back at the questions that `deadline` asks. A lookup that called `deadline` would add questions of its own. |
| "Assumed" | The first stand-in returns, and doesn't panic or deadlock. The functions that two of the claims call, such as `Set.has`, return. |

## What the compiler checks
Outside a web page, computing a deadline never alters your calendar. That holds for every lookup there, yours too, because the parameter is a `readonly fn` and the package itself uses no port. A lookup doesn't compile if it edits a variable that it captures, calls an operation whose provider changes anything (itself or through another port), or writes a file. The compiler goes by what your provider does, so one that only reads is allowed even if the operation doesn't say `readonly`. It may still log, print, and use the clock and random numbers. If code outside Stet provides a `readonly` operation, the compiler takes its word.

**In a web page, that's only checked if you [ask from a live value](#in-a-web-page).** Otherwise the package itself still changes nothing, but your lookup can, and it's up to you that it doesn't.

No claim states this rule, so test/calendar_is_unchanged.sh and test/calendar_in_a_page.sh check that those lookups are still refused.

## What's checked at run time
That `hours` and `carry_limit` aren't negative, where the compiler can't tell from your code. A negative one panics.

## What's only tested
- Lookups that call `deadline`, and that a call ends when its lookup waits.
- That a lookup can read a file in the ways listed above.
- How times and failures are printed, that a `ZonedTime` compares by its moment, the demo, and the five examples on this page.
- With rounding, that a call which fails without it fails in the same way, and that both ways agree in a zone whose clock never changes.
- With rounding on the office's clock, that a call gets your whole limit, and that a lookup's failure arrives unchanged.
- The answers in named zones, such as America/New_York, and that the answers in made-up zones agree with a model that looks at the clock every half hour.
- That the date arithmetic agrees with a model that counts one hour at a time, with its own month lengths and leap years.

`stet test --scripts` runs all the tests but slow/callers_proof.sh, which takes minutes. That proves the last example in the other ways of asking, as an importer would, so run it after any change to the code or its claims.
