// This file is only here for its proofs, and the package's users can't import it. The claims on
// `deadline` are proved for the lookups that it's given here.

must be proved

import time { Date }
import ./hour_periods { CarryLimit, Deadline, Hours, OfficeTime, deadline }

// States the rules for any fixed calendar, in terms of its closed days and not of the lookup's
// calls.
pub fn by_calendar(
  start: OfficeTime,
  hours: Hours,
  carry_limit: CarryLimit,
  closed: Set<Date>,
) -> Deadline {
  claim never panics
  claim terminates

  // Nobody is told to file on a closed day, or before their hours are up.
  claim if succeeds { not closed.has(result.due.date) }
  claim if succeeds {
    result.due.date.at(result.due.clock).ms() - start.date.at(start.clock).ms() >= hours * 3_600_000
  }

  // Nobody is told that they have longer than they do.
  claim if succeeds {
    every date: Date {
      if result.plain_sum.date <= date < result.due.date {
        closed.has(date) and result.skipped.has(date)
      }
    }
  }

  // This ties what `deadline` claims about the lookup's answers to the calendar.
  claim every hour_periods.ask(date) returned answer { answer == closed.has(date) }

  // Nobody is refused a deadline that exists.
  claim succeeds
    == (start.plus_hours(hours) is some(sum) and any date: Date {
      0 <= time.days_between(sum.date, date) <= carry_limit and not closed.has(date)
    })

  deadline(start, hours, carry_limit, date => closed.has(date))
}

pub data Unavailable {}

// Stands for a lookup that may give any answer at any time, or fail.
pub port Closures {
  is_closed(date: Date) readonly -> Bool fails Unavailable
}

pub fn by_any_answers(start: OfficeTime, hours: Hours, carry_limit: CarryLimit) -> Deadline {
  claim if succeeds { Closures.is_closed(result.due.date) returned false }
  claim if succeeds {
    every date in result.skipped { Closures.is_closed(date) returned true }
  }

  claim (fails Unavailable) == (Closures.is_closed failed _)

  deadline(start, hours, carry_limit, date => Closures.is_closed(date))
}
