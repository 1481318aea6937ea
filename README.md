# hour_periods

This Stet package works out deadlines that are stated in hours, such as a notice due 72 hours after service. It counts every hour, including nights and weekends. If the hours end on a day when your office is closed, the deadline carries to the same time on the next open day. You also get the days that it skipped, so that a clerk can show the reasoning.

There are two calls:
- Choose `deadline` if you count in standard time, where every day has 24 hours.
- Choose [`wall_clock_deadline`](#by-the-offices-clock) if you go by a clock that changes, as it does for daylight saving time.

## Working out a deadline
Add the package to your project, under a scope of your choice:

    stet add path/to/hour_periods court/hour_periods

Then give it a start, the hours, a limit on the carry, and a *lookup*, which is your function that says whether a date is closed.

```stet file=standard_time.stet
import court/hour_periods { OfficeTime, deadline }
import time { Date, TimeOfDay }

fn main() {
  holidays = Set.of([Date { year: 2027, month: 1, day: 18 }])
  served = OfficeTime {
    date: Date { year: 2027, month: 1, day: 13 },
    clock: TimeOfDay { hour: 16, minute: 30, second: 0, ms: 0 },
  }

  found = deadline(served, hours: 72, carry_limit: 7, date => {
    date.weekday() >= 6 or holidays.has(date)
  })

  Console.print("due {found.due}")  // due 2027-01-19 16:30:00
  for date in found.skipped { Console.print("{date} is closed") }  // January 16, 17 and 18
}
```

The start may be on a closed day. `carry_limit` is how many closed days the deadline may pass over, so Saturday to Monday needs 2. A negative number of hours or a negative limit panics, so check numbers from outside with `Hours.of(n)` and `CarryLimit.of(n)`.

The answer has the time that's `due`, the `skipped` dates in order, and the `plain_sum`, which is the start plus the hours. `start.plus_hours(hours)` gives that sum alone.

**00:00 belongs to the day that it begins,** in both calls. So with weekends closed, 24 hours from Friday 00:00 end on Saturday, and carry to Monday 00:00. If your office reads 00:00 as 24:00 of the day before, don't rely on this package for a period that ends at midnight. Your deadline would be Friday 24:00, and you'd be 48 hours late.

| The call fails with | When |
|-|-|
| `NoDeadline.no_open_day(first, last)` | Every day is closed from `first` to `last`, where the limit ran out. |
| `NoDeadline.past_last_date` | The deadline would be after 9999-12-31. |
| Your lookup's own failure | The lookup fails, as it might for a year whose holidays it doesn't know. |

For a longer example, which handles a failure and says why each day was closed, run `stet run demo/main.stet`.

## By the office's clock
`wall_clock_deadline` also takes a time zone. The start and the answer are as the office's clock shows them, and the hours are elapsed time, whatever the clock does.

```stet file=office_clock.stet
import court/hour_periods { OfficeTime, wall_clock_deadline }
import time { Date, TimeOfDay }
import tzdata

fn main() {
  new_york = tzdata.load("America/New_York") else panic("that's a zone")
  served = OfficeTime {
    date: Date { year: 2027, month: 11, day: 5 },
    clock: TimeOfDay { hour: 10, minute: 23, second: 0, ms: 0 },
  }

  found = wall_clock_deadline(served, 72, 7, new_york, date => date.weekday() >= 6)

  Console.print("due {found.due}")  // due 2027-11-08 09:23:00 -05:00
  for change in found.changes {
    // 2027-11-07 02:00:00 -04:00 became 2027-11-07 01:00:00 -05:00
    Console.print("{change.from} became {change.to}")
  }
}
```

`tzdata.load(name)` gives a named zone, and `Zone.from_changes(first_offset, changes)` makes one from your own changes.

**Keeping the zone up to date is your job.** Governments change their clocks, and an old zone gives a wrong deadline with no error. `tzdata` is a copy that's built into your program (`tzdata.version` says which), so rebuild with a newer one when the rules change. The last of your own changes stays in force forever, so list them as far ahead as any deadline can fall.

Each time in the answer has a `date`, a `clock`, its `offset_seconds` from UTC and its exact `moment`. Times compare in their real order, but one moment at two offsets is two unequal times, so compare `moment`s across zones. The answer also lists the clock's `changes` after the start, up to and including the deadline.

A deadline carries to the same time on the clock, and the limit counts dates, however long they are. If the clock shows that time twice on the open day, the deadline is the first. If it jumps over that time, the deadline is the moment of the jump, so 02:30 becomes 03:00. If that jump lands on a later date, the deadline is the last millisecond before it. NOTES.md has the rules for stranger clocks.

This call fails as `deadline` does, and in three more ways.

| The call fails with | When |
|-|-|
| `ClockProblem.shown_twice(at)` | The clock shows the start twice. Ask which is meant, and call again with `showing: :first` or `showing: :second`. Any other start ignores `showing`. |
| `ClockProblem.no_such_time(at)` | The clock jumps over the start, or over the whole of the open day that the deadline carries to. |
| `ClockProblem.before_first_date` | A change of your own takes the clock back to before 0000-01-01. |

## Rounding up to the whole hour
If your office counts a part of an hour as a whole one, pass `round_up: true` to either call. The deadline is found as above, and then moves to the next whole hour that the office's clock shows, unless it's already on one.

```stet file=rounding.stet
import court/hour_periods { OfficeTime, deadline, wall_clock_deadline }
import time { Date, TimeOfDay }
import tzdata

fn is_weekend(date: Date) -> Bool { date.weekday() >= 6 }

fn main() {
  served = OfficeTime {
    date: Date { year: 2027, month: 1, day: 11 },
    clock: TimeOfDay { hour: 10, minute: 23, second: 0, ms: 0 },
  }

  found = deadline(served, 72, 7, is_weekend, round_up: true)
  Console.print("the hours end {found.plain_sum}")  // the hours end 2027-01-14 10:23:00
  Console.print("due {found.due}")  // due 2027-01-14 11:00:00

  kolkata = tzdata.load("Asia/Kolkata") else panic("that's a zone")
  by_clock = wall_clock_deadline(served, 48, 7, kolkata, is_weekend, round_up: true)
  Console.print("due {by_clock.due}")  // due 2027-01-13 11:00:00 +05:30
}
```

**A deadline after 23:00 rounds into the next day, and carries again if that's closed.** So with weekends closed, Thursday 23:30 becomes Friday 00:00, and Friday 23:30 becomes Monday 00:00. If your office would read that as Friday 24:00, the warning about 00:00 applies. The step over midnight uses none of the limit, but the closed days after it do, so a call that succeeds without rounding can fail with it.

**Days that were skipped before rounding use up the limit too, though a refusal doesn't name them.** To see them, ask again without rounding, and look at `skipped`. Say that weekends and Tuesday 2027-01-19 are closed, and you ask either call for 72 hours from Wednesday 2027-01-13 23:30.

| Limit | Rounding | Answer | Skipped |
|-|-|-|-|
| 2 | No | Due Monday 2027-01-18 23:30 | January 16 and 17 |
| 2 | Yes | Fails: "no day is open within the carry limit, from 2027-01-19 to 2027-01-19" | |
| 3 | Yes | Due Wednesday 2027-01-20 00:00 | January 16, 17 and 19 |

The refusal names only Tuesday, where rounding landed. The weekend had already used both days of the limit, so none was left to pass over Tuesday.

## Writing a lookup
Your lookup is asked once about each day, in order, from the day that the hours end until one is open or the limit is reached. Rounding may ask about other days, but about none twice. A closure that's announced after the call needs a new call.

A lookup may read your data and call operations that only read. It may also log, print, and use the clock and random numbers. Outside a web page, the compiler refuses one that edits a variable that it captures, writes a file, or calls an operation that changes anything. It refuses any HTTP request too, even a GET, so fetch a remote calendar before the call. If code outside Stet provides a `readonly` operation, the compiler takes its word, and it's up to you that it only reads.

If your lookup works out a deadline of its own, catch that call's `NoDeadline`, and fail with a type of your own. Otherwise it looks like a refusal of the deadline that you asked for.

### A calendar in a file
A lookup can read a whole file by `io.read_text(path)`, `io.read(path)` or `io.open(path).read_all()`. It can read one line by line with `io.open(path).each_line(line => …)`.

It can't read through an `io.Reader`, which is what `io.reader(path)` and a file's `reader()` and `into_reader()` give. A Reader could be of standard input, which reading uses up, so the compiler refuses it with an error about `Stdin.open_file`. If you need one, read the calendar before the call.

### In a web page
**In a web page, keeping your calendar unchanged is up to you, unless you ask as this example does.** If you ask from a handler, an action or a task, the compiler accepts a lookup that edits a `var`, starts an action, changes the document or sends any request by `web.send`, even a DELETE. If that removes a closure, your next deadline can fall on the closed day. The package can't refuse those lookups without also refusing the ones that only read a `var` or send a GET.

So make the call from a `live` value. The compiler then refuses a lookup that changes anything, itself or through other Stet code. If it does, mend the lookup, and don't follow the error's advice to use a `var` or a handler, which would drop the check.

```stet file=app.stet
import court/hour_periods { Hours, OfficeTime, deadline }
import time { Date, TimeOfDay }

const served = OfficeTime {
  date: Date { year: 2027, month: 1, day: 11 },
  clock: TimeOfDay { hour: 10, minute: 0, second: 0, ms: 0 },
}

var closed: List<Date> = [Date { year: 2027, month: 1, day: 14 }]
var hours: Hours = 72

fn is_closed(date: Date) -> Bool { @closed.has(date) }

fn explain() -> Text {
  found = deadline(served, @hours, 7, is_closed) catch why { return "no deadline: {why}" }
  "due {found.due}, skipping {found.skipped}"
}

// Because this is `live`, nothing that it calls can alter the calendar.
live answer = explain()  // due 2027-01-15 10:00:00, skipping [2027-01-14]

view Page() {
  <main>
    <label>"Hours " <input inputmode="numeric" value={edit @hours}/></label>
    <p role="status">{@answer}</p>
    <ul>
      for date in @closed { <li>"{date} is closed"</li> }
    </ul>
  </main>
}
```

It's the same for `wall_clock_deadline`. A handler may read `@answer`, which follows the hours and the calendar as they change. A live value can't wait or send a request, so fetch a remote calendar into a `var` first.

## What's proved and what's only tested
The proofs cover any start, hours, limit and zone. Your own lookup isn't in them. They use one that may give any answer or fail, and it's our reasoning, not the prover's, that this covers yours. With rounding, they cover only a lookup that doesn't wait. They assume that Stet's standard library is right, and that the call isn't canceled and has enough memory. They can't tell you that your calendar or your zone is right.

**These are proved** for both calls:
- The plain sum is exactly the hours after the start, and the deadline is never earlier than that.
- The lookup said that the deadline's day is open, and that each skipped day is closed. No more days are skipped than the limit allows.
- Without rounding, the deadline is the plain sum if that's on an open day. Otherwise it carries to the first open day as described above, and every day that it passed over is listed.
- With rounding, the deadline is the first whole hour from the unrounded one on, if that hour's day is open. Otherwise it's the next whole hour on an open day, though it may pass over a date that the clock has gone back to.
- If the lookup fails, so does the call. In standard time, or without rounding, you get that same failure.
- Without rounding, the call otherwise fails only if every date within the limit is closed, the clock jumps over the start or the whole of the open day, the start is unclear, or the plain sum or a later change of the zone is outside the years 0 to 9999.
- The call doesn't panic unless your lookup does, or you pass a negative number. It ends if your lookup ends without waiting.
- On the office's clock, the start is never guessed, and `changes` has every change up to the deadline and nothing else.
- Without rounding, the two calls agree in a zone whose clock never changes, if the lookup doesn't wait, fail or change its answer about a day.

**These are only tested:**
- With rounding on the office's clock, a call gets your whole limit, your lookup's failure arrives unchanged, and your lookup is asked nothing that the proofs don't see.
- With rounding, a call that fails without it fails in the same way, and the two calls agree in a zone whose clock never changes.
- A lookup can work out a deadline of its own, or read a file in the ways above. A call ends if its lookup waits.
- The answers are right in named zones, such as America/New_York, and agree with slow models that count by hand.
- Times and failures print as shown, times on the office's clock compare in their real order, and the demo and the examples on this page work.

It's the compiler, and not a proof, that keeps your calendar unchanged, within the limits under [Writing a lookup](#writing-a-lookup). Tests check that it refuses the lookups that would change it.

## Proving your own rules
Adding the package proves nothing about your own calls. To do that, put claims on your function that makes the call. `stet prove` then proves them for your lookup, or refuses them, as it would here if the lookup left out the holidays.

```stet file=notice.stet
import court/hour_periods { Deadline, OfficeTime, deadline }
import time { Date }

pub fn notice_due(served: OfficeTime, holidays: Set<Date>) -> Deadline {
  claim if succeeds { result.due.date.weekday() <= 5 and not holidays.has(result.due.date) }
  claim if succeeds {
    every date in result.skipped { date.weekday() >= 6 or holidays.has(date) }
  }

  deadline(served, hours: 72, carry_limit: 7, date => date.weekday() >= 6 or holidays.has(date))
}
```

The same two claims prove for `wall_clock_deadline` in any zone, with or without rounding, and need no extra lines. That can take a minute or two the first time. They also prove for `deadline` with rounding, by the longer search of `stet prove --thorough`.

## Changing the package
NOTES.md has the rules that must always hold. proofs/README.md says where things are, how to run the checks, and how to read the prover's output.
