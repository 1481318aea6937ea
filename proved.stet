// This file is only here for its proofs, and the package's users can't import it. Stet proves a
// function that takes a lookup only for the lookups that it's given. So the functions here give
// `deadline` and `wall_clock_deadline` lookups that stand in for a caller's, and add claims of
// their own. After the terms that they share, they come in three sections:
//
// 1. One call, with a lookup that may give any answer.
// 2. One call, with any fixed calendar.
// 3. Two calls, compared.

must be proved

import time { Date, TimeOfDay }
import zone { LocalTime, Zone }
import ./hour_periods {
  CarryLimit, ClockProblem, Deadline, Hours, NoDeadline, OfficeTime, Showing, WallClockDeadline,
  deadline, wall_clock_deadline,
}

// These aren't the package's own constants, so that a slip in those would show here.
const hour_ms = 3_600_000
const hour_us = 3_600_000_000

pub data Unavailable { reason: Int }

// Stands for a lookup that may wait, and may give any answer at any time, or fail.
pub port Closures {
  wait() readonly within forever
  is_closed(date: Date) readonly -> Bool fails Unavailable
}

// What `both_ways` makes of either call.
pub type Outcome = found(Deadline) | refused(NoDeadline) | clock_problem

spec fn is_on_the_hour(clock: TimeOfDay) -> Bool { clock.ms_since_midnight() % hour_ms == 0 }

// Whether the lookup has given only one answer about each day.
spec fn keeps_its_answers() -> Bool {
  every date: Date {
    hour_periods.ask(date) never returned true or hour_periods.ask(date) never returned false
  }
}

// 1. One call, with a lookup that may give any answer, or fail.

// States the rules in terms of what the caller's own lookup was asked and what it said. The claims
// on `deadline` only see `ask`, so they'd miss a call that went round it, or an answer it changed.
pub fn by_any_answers(
  start: OfficeTime,
  hours: Hours,
  carry_limit: CarryLimit,
  round_up: Bool = false,
) -> Deadline {
  spec first_day = start.date.day_number() + (start.clock.hour + hours) / 24

  // Rounding looks at one more day if the hours end after 23:00.
  spec extra_day = if round_up
      and (start.clock.hour + hours) % 24 == 23
      and not is_on_the_hour(start.clock) {
    1
  } else {
    0
  }

  claim never panics

  // It's asked about each day once, in order, and about none beyond the limit.
  claim before Closures.is_closed(asked) {
    asked.day_number() == first_day + Closures.is_closed.calls.size
      and Closures.is_closed.calls.size <= carry_limit + extra_day
  }

  // It isn't asked again once it has failed, or has found an open day that rounding doesn't leave.
  claim before Closures.is_closed(_) {
    (extra_day == 1 or Closures.is_closed never returned false) and Closures.is_closed never failed
  }

  claim if succeeds { Closures.is_closed(result.due.date) returned false }
  claim if succeeds {
    every date in result.skipped { Closures.is_closed(date) returned true }
  }

  // This ties what `deadline` claims about `ask` to the lookup.
  claim every date: Date {
    hour_periods.ask(date) never returned true or Closures.is_closed(date) returned true
  }

  // Nobody is refused a deadline unless their lookup said that every date in reach was closed.
  claim if extra_day == 0 and fails NoDeadline(_) {
    every date: Date {
      if first_day <= date.day_number() <= first_day + carry_limit {
        Closures.is_closed(date) returned true
      }
    }
  }

  // A failure of the lookup is never taken for an answer, and reaches the caller as it was.
  claim (fails Unavailable) == (Closures.is_closed failed _)
  claim if fails Unavailable(why) { Closures.is_closed failed why }

  deadline(start, hours, carry_limit, date => {
    _ = Closures.wait()
    Closures.is_closed(date)
  }, round_up)
}

// A call whose waits have no limit can't be proved to end, so this leaves out the wait.
pub fn without_waiting(
  start: OfficeTime,
  hours: Hours,
  carry_limit: CarryLimit,
  round_up: Bool,
) -> Deadline {
  claim never panics
  claim terminates

  deadline(start, hours, carry_limit, date => Closures.is_closed(date), round_up)
}

// The other claims take their inputs in the package's own types, so they'd stay true if one of
// those types came to turn away a real start, length or limit.
pub fn from_plain_values(date: Date, clock: TimeOfDay, hours: Int, carry_limit: Int) -> Deadline {
  require hours >= 0 and carry_limit >= 0
  claim never panics

  by_any_answers(OfficeTime { date, clock }, hours, carry_limit)
}

// Does what `by_any_answers` does, on the office's clock and without rounding.
pub fn wall_clock_by_any_answers(
  start: OfficeTime,
  hours: Hours,
  carry_limit: CarryLimit,
  time_zone: Zone,
  showing: Showing?,
) -> WallClockDeadline {
  claim never panics

  // It isn't asked again once it has found an open day, or has failed.
  claim before Closures.is_closed(_) {
    Closures.is_closed never returned false and Closures.is_closed never failed
  }

  claim if succeeds { Closures.is_closed(result.due.date) returned false }
  claim if succeeds {
    every date in result.skipped { Closures.is_closed(date) returned true }
  }

  // These tie what `wall_clock_deadline` claims about `ask` to the lookup.
  claim Closures.is_closed.calls.size == hour_periods.ask.calls.size
  claim every date: Date {
    hour_periods.ask(date) never returned true or Closures.is_closed(date) returned true
  }

  claim (fails Unavailable) == (Closures.is_closed failed _)
  claim if fails Unavailable(why) { Closures.is_closed failed why }

  wall_clock_deadline(start, hours, carry_limit, time_zone, date => {
    _ = Closures.wait()
    Closures.is_closed(date)
  }, showing)
}

// Does what `without_waiting` does. It's also how the claims on `wall_clock_deadline` come to be
// proved for any answers with rounding.
pub fn wall_clock_without_waiting(
  start: OfficeTime,
  hours: Hours,
  carry_limit: CarryLimit,
  time_zone: Zone,
  showing: Showing?,
  round_up: Bool,
) -> WallClockDeadline {
  claim never panics
  claim terminates

  wall_clock_deadline(
    start,
    hours,
    carry_limit,
    time_zone,
    date => Closures.is_closed(date),
    showing,
    round_up,
  )
}

// The others pass `showing` on, so they'd stay true if leaving it out came to mean a guess.
pub fn wall_clock_without_showing(
  start: OfficeTime,
  hours: Hours,
  carry_limit: CarryLimit,
  time_zone: Zone,
  round_up: Bool,
) -> WallClockDeadline {
  spec served = LocalTime { date: start.date, time: start.clock }
  spec is_shown_twice = any first: Moment {
    time_zone.shows(first, served)
      and any second: Moment { first < second and time_zone.shows(second, served) }
  }

  // A caller who doesn't say which start they mean is refused, just when there's more than one.
  claim (fails ClockProblem.shown_twice(start)) == is_shown_twice
  claim if is_shown_twice { Closures.is_closed never called }

  wall_clock_deadline(
    start,
    hours,
    carry_limit,
    time_zone,
    date => Closures.is_closed(date),
    round_up: round_up,
  )
}

// 2. One call, with any fixed calendar.

// States the rules for any fixed calendar, in terms of its closed days and not of the lookup's
// calls.
pub fn by_calendar(
  start: OfficeTime,
  hours: Hours,
  carry_limit: CarryLimit,
  closed: Set<Date>,
) -> Deadline {
  claim never panics
  claim terminates

  // Nobody is told to file on a closed day, or before their hours are up.
  claim if succeeds { not closed.has(result.due.date) }
  claim if succeeds {
    result.due.date.at(result.due.clock).micros() - start.date.at(start.clock).micros()
      >= hours * hour_us
  }

  // Nobody is told that they have longer than they do.
  claim if succeeds {
    every date: Date {
      if result.plain_sum.date <= date < result.due.date {
        closed.has(date) and result.skipped.has(date)
      }
    }
  }

  // This ties what `deadline` claims about the lookup's answers to the calendar.
  claim every hour_periods.ask(date) returned answer { answer == closed.has(date) }

  // Nobody is refused a deadline that exists.
  claim succeeds
    == (start.plus_hours(hours) is some(sum) and any date: Date {
      0 <= time.days_between(sum.date, date) <= carry_limit and not closed.has(date)
    })

  deadline(start, hours, carry_limit, date => closed.has(date))
}

// States a calendar's rules as an importer has to, without naming the private `ask`.
pub fn rounded_by_calendar(
  start: OfficeTime,
  hours: Hours,
  carry_limit: CarryLimit,
  closed: Set<Date>,
) -> Deadline {
  claim if succeeds { not closed.has(result.due.date) }
  claim if succeeds {
    every date in result.skipped { closed.has(date) }
  }

  deadline(start, hours, carry_limit, date => closed.has(date), round_up: true)
}

// States what must never happen to a clerk, in the zone library's terms and not the package's.
pub fn wall_clock_by_calendar(
  start: OfficeTime,
  hours: Hours,
  carry_limit: CarryLimit,
  time_zone: Zone,
  showing: Showing?,
  closed: Set<Date>,
) -> WallClockDeadline {
  // Nobody is told to file on a closed day, or before their hours are up.
  claim if succeeds { not closed.has(result.due.date) }
  claim if succeeds {
    any began: Moment {
      time_zone.shows(began, LocalTime { date: start.date, time: start.clock })
        and result.due.moment.micros() - began.micros() >= hours * hour_us
    }
  }

  // Nobody is given longer than the first time that their clock shows the hour that's due.
  claim if succeeds {
    every t: Moment {
      if result.plain_sum.moment <= t < result.due.moment {
        not time_zone.shows(t, LocalTime { date: result.due.date, time: result.plain_sum.clock })
      }
    }
  }

  claim every hour_periods.ask(date) returned answer { answer == closed.has(date) }

  wall_clock_deadline(start, hours, carry_limit, time_zone, date => closed.has(date), showing)
}

// Does what `rounded_by_calendar` does. It stops proving if `rounded_on_clock` takes a shape that
// an importer's proof can't follow.
pub fn wall_clock_rounded_by_calendar(
  start: OfficeTime,
  hours: Hours,
  carry_limit: CarryLimit,
  time_zone: Zone,
  showing: Showing?,
  closed: Set<Date>,
) -> WallClockDeadline {
  claim if succeeds { not closed.has(result.due.date) }
  claim if succeeds {
    every date in result.skipped { closed.has(date) }
  }

  wall_clock_deadline(
    start,
    hours,
    carry_limit,
    time_zone,
    date => closed.has(date),
    showing,
    round_up: true,
  )
}

// 3. Two calls, compared.

// Asks both ways. In a zone whose clock never changes, they give the same dates, times and
// failures, unless the lookup fails or changes its answer.
pub fn both_ways(
  start: OfficeTime,
  hours: Hours,
  carry_limit: CarryLimit,
  time_zone: Zone,
  showing: Showing?,
) -> (Outcome, Outcome) {
  spec offset = time_zone.offset_at(Moment.epoch()).seconds
  spec never_changes = every t: Moment { time_zone.offset_at(t).seconds == offset }

  claim if succeeds and never_changes and keeps_its_answers() { result.0 == result.1 }

  // A clock that never changes shows the start, so the call on it can't refuse that.
  spec began = start.date.at(start.clock) - offset * 1s
  prove if never_changes {
    time_zone.shows(began, LocalTime { date: start.date, time: start.clock })
  }

  standard = Outcome.found(
    deadline(start, hours, carry_limit, date => Closures.is_closed(date))
  ) catch NoDeadline(why) {
    :refused(why)
  }

  found = wall_clock_deadline(
    start,
    hours,
    carry_limit,
    time_zone,
    date => Closures.is_closed(date),
    showing,
  ) catch why {
    match why {
      NoDeadline(refusal) => return (standard, :refused(refusal))
      ClockProblem(_) => return (standard, :clock_problem)
      Unavailable(failure) => fail failure
    }
  }

  // On that clock, the hours end on the day that plain arithmetic gives.
  prove if never_changes {
    found.plain_sum.moment.micros() == began.micros() + hours * hour_us
  }

  prove if never_changes {
    found.plain_sum.date.day_number() == start.date.day_number() + (start.clock.hour + hours) / 24
  }

  // The clock shows the plain sum's time on the open day, so no jump moves the deadline.
  spec would_show = found.due.date.at(found.plain_sum.clock) - offset * 1s
  prove if never_changes {
    found.plain_sum.moment <= would_show and time_zone.shows(would_show, LocalTime {
      date: found.due.date,
      time: found.plain_sum.clock,
    })
  }

  prove if never_changes { found.due.moment == would_show }
  prove if never_changes { found.due.clock == found.plain_sum.clock }

  // Both calls have the same plain sum.
  spec is_steady = never_changes and keeps_its_answers()
  prove if is_steady and standard is :found(other) { other.plain_sum.date == found.plain_sum.date }
  prove if is_steady and standard is :found(other) {
    other.plain_sum.clock == found.plain_sum.clock
  }

  // They skip as many days. Otherwise one would have skipped the day that the other found open.
  prove if is_steady and standard is :found(other) and other.skipped.size < found.skipped.size {
    found.skipped[other.skipped.size] == other.due.date
  }

  prove if is_steady and standard is :found(other) and other.skipped.size > found.skipped.size {
    other.skipped[found.skipped.size] == found.due.date
  }

  (
    standard,
    :found(Deadline {
      due: OfficeTime { date: found.due.date, clock: found.due.clock },
      plain_sum: OfficeTime { date: found.plain_sum.date, clock: found.plain_sum.clock },
      skipped: found.skipped,
    }),
  )
}

// Asks without rounding and then with it, and compares the deadlines as a clerk would.
pub fn with_and_without_rounding(
  start: OfficeTime,
  hours: Hours,
  carry_limit: CarryLimit,
) -> (Deadline, Deadline) {
  claim if succeeds and keeps_its_answers() {
    result.1.due >= result.0.due
      and is_on_the_hour(result.1.due.clock)
      and result.1.plain_sum == result.0.plain_sum
  }

  claim if succeeds and keeps_its_answers() and is_on_the_hour(result.0.due.clock) {
    result.1.due == result.0.due
  }

  (
    deadline(start, hours, carry_limit, date => Closures.is_closed(date)),
    deadline(start, hours, carry_limit, date => Closures.is_closed(date), round_up: true),
  )
}

// Does the same on the office's clock.
pub fn wall_clock_with_and_without_rounding(
  start: OfficeTime,
  hours: Hours,
  carry_limit: CarryLimit,
  time_zone: Zone,
  showing: Showing?,
) -> (WallClockDeadline, WallClockDeadline) {
  claim if succeeds and keeps_its_answers() {
    result.1.due.moment >= result.0.due.moment
      and is_on_the_hour(result.1.due.clock)
      and result.1.plain_sum == result.0.plain_sum
  }

  plain = wall_clock_deadline(
    start,
    hours,
    carry_limit,
    time_zone,
    date => Closures.is_closed(date),
    showing,
  )
  rounded = wall_clock_deadline(
    start,
    hours,
    carry_limit,
    time_zone,
    date => Closures.is_closed(date),
    showing,
    round_up: true,
  )

  // Both calls have the same plain sum, which the prover has to see a field at a time.
  prove rounded.plain_sum.moment == plain.plain_sum.moment
  prove rounded.plain_sum.date == plain.plain_sum.date
  prove rounded.plain_sum.clock == plain.plain_sum.clock
  prove rounded.plain_sum == plain.plain_sum

  // The first call's open day is the first that the lookup said is open. So if the lookup keeps its
  // answers, the second call carries to that day too, before it rounds.
  prove every date: Date {
    if plain.plain_sum.date <= date < plain.due.date {
      plain.skipped[time.days_between(plain.plain_sum.date, date)] == date
    }
  }

  prove every date: Date {
    hour_periods.ask(date) returned true or not (plain.plain_sum.date <= date < plain.due.date)
  }

  prove hour_periods.ask(plain.due.date) returned false

  // So it rounds up from the first call's deadline. That's a showing of the carried time, or else
  // it's at a jump over that time, and the prover needs those cases apart.
  spec carried = LocalTime { date: plain.due.date, time: plain.plain_sum.clock }
  prove if keeps_its_answers() and time_zone.shows(plain.due.moment, carried) {
    rounded.due.moment >= plain.due.moment
  }

  prove if keeps_its_answers() and not time_zone.shows(plain.due.moment, carried) {
    rounded.due.moment >= plain.due.moment
  }

  (plain, rounded)
}
