// This file is only here for its proofs, and the package's users can't import it. The claims on
// `deadline` are proved for the lookups that it's given here.

must be proved

import time { Date, TimeOfDay }
import zone { Zone }
import ./hour_periods {
  CarryLimit, Deadline, Hours, NoDeadline, OfficeTime, Showing, WallClockDeadline, deadline,
  wall_clock_deadline,
}

// The other claims take their inputs in the package's own types, so they'd stay true if one of
// those types came to turn away a real start, length or limit.
pub fn from_plain_values(date: Date, clock: TimeOfDay, hours: Int, carry_limit: Int) -> Deadline {
  require hours >= 0 and carry_limit >= 0
  claim never panics

  by_any_answers(OfficeTime { date, clock }, hours, carry_limit)
}

// States the rules for any fixed calendar, in terms of its closed days and not of the lookup's
// calls.
pub fn by_calendar(
  start: OfficeTime,
  hours: Hours,
  carry_limit: CarryLimit,
  closed: Set<Date>,
) -> Deadline {
  claim never panics
  claim terminates

  // Nobody is told to file on a closed day, or before their hours are up.
  claim if succeeds { not closed.has(result.due.date) }
  claim if succeeds {
    result.due.date.at(result.due.clock).ms() - start.date.at(start.clock).ms() >= hours * 3_600_000
  }

  // Nobody is told that they have longer than they do.
  claim if succeeds {
    every date: Date {
      if result.plain_sum.date <= date < result.due.date {
        closed.has(date) and result.skipped.has(date)
      }
    }
  }

  // This ties what `deadline` claims about the lookup's answers to the calendar.
  claim every hour_periods.ask(date) returned answer { answer == closed.has(date) }

  // Nobody is refused a deadline that exists.
  claim succeeds
    == (start.plus_hours(hours) is some(sum) and any date: Date {
      0 <= time.days_between(sum.date, date) <= carry_limit and not closed.has(date)
    })

  deadline(start, hours, carry_limit, date => closed.has(date))
}

pub data Unavailable { reason: Int }

// Stands for a lookup that may wait, and may give any answer at any time, or fail.
pub port Closures {
  wait() readonly within forever
  is_closed(date: Date) readonly -> Bool fails Unavailable
}

// States the rules in terms of what the caller's own lookup was asked and what it said. The claims
// on `deadline` only see `ask`, so they'd miss a call that went round it, or an answer it changed.
pub fn by_any_answers(start: OfficeTime, hours: Hours, carry_limit: CarryLimit) -> Deadline {
  spec first_day = start.date.day_number() + (start.clock.hour + hours) / 24

  claim never panics

  // It's asked about each day once, in order, and about none beyond the limit.
  claim before Closures.is_closed(asked) {
    asked.day_number() == first_day + Closures.is_closed.calls.size
      and Closures.is_closed.calls.size <= carry_limit
  }

  // It isn't asked again once it has found an open day, or has failed.
  claim before Closures.is_closed(_) {
    Closures.is_closed never returned false and Closures.is_closed never failed
  }

  claim if succeeds { Closures.is_closed(result.due.date) returned false }
  claim if succeeds {
    every date in result.skipped { Closures.is_closed(date) returned true }
  }

  // This ties what `deadline` claims about `ask` to the lookup.
  claim every date: Date {
    hour_periods.ask(date) never returned true or Closures.is_closed(date) returned true
  }

  // Nobody is refused a deadline unless their lookup said that every date in reach was closed.
  claim if fails NoDeadline(_) {
    every date: Date {
      if first_day <= date.day_number() <= first_day + carry_limit {
        Closures.is_closed(date) returned true
      }
    }
  }

  // A failure of the lookup is never taken for an answer, and reaches the caller as it was.
  claim (fails Unavailable) == (Closures.is_closed failed _)
  claim if fails Unavailable(why) { Closures.is_closed failed why }

  deadline(start, hours, carry_limit, date => {
    _ = Closures.wait()
    Closures.is_closed(date)
  })
}

// A call whose waits have no limit can't be proved to end, so this leaves out the wait.
pub fn without_waiting(start: OfficeTime, hours: Hours, carry_limit: CarryLimit) -> Deadline {
  claim never panics
  claim terminates

  deadline(start, hours, carry_limit, date => Closures.is_closed(date))
}

// The rest do the same for the office's wall clock, in any zone.

pub fn wall_clock_by_any_answers(
  start: OfficeTime,
  hours: Hours,
  carry_limit: CarryLimit,
  time_zone: Zone,
  showing: Showing?,
) -> WallClockDeadline {
  claim never panics

  // It isn't asked again once it has found an open day, or has failed.
  claim before Closures.is_closed(_) {
    Closures.is_closed never returned false and Closures.is_closed never failed
  }

  claim if succeeds { Closures.is_closed(result.due.date) returned false }
  claim if succeeds {
    every date in result.skipped { Closures.is_closed(date) returned true }
  }

  // These tie what `wall_clock_deadline` claims about `ask` to the lookup.
  claim Closures.is_closed.calls.size == hour_periods.ask.calls.size
  claim every date: Date {
    hour_periods.ask(date) never returned true or Closures.is_closed(date) returned true
  }

  claim (fails Unavailable) == (Closures.is_closed failed _)
  claim if fails Unavailable(why) { Closures.is_closed failed why }

  wall_clock_deadline(start, hours, carry_limit, time_zone, date => {
    _ = Closures.wait()
    Closures.is_closed(date)
  }, showing)
}

pub fn wall_clock_without_waiting(
  start: OfficeTime,
  hours: Hours,
  carry_limit: CarryLimit,
  time_zone: Zone,
  showing: Showing?,
) -> WallClockDeadline {
  claim never panics
  claim terminates

  wall_clock_deadline(
    start,
    hours,
    carry_limit,
    time_zone,
    date => Closures.is_closed(date),
    showing,
  )
}
