// Counts periods that are stated in hours, such as a notice that's due 72 hours after service.

pub module

must be proved
must not panic

import time { Date, TimeOfDay }
import zone { OffsetSeconds, Zone }

part wall_clock, wall_clock/types, wall_clock/rounding, wall_clock/arithmetic, wall_clock/specs

// The length of a period. Use `Hours.of(n)` to check a number that someone typed.
pub type Hours = Int where it >= 0

// How many closed days a deadline may pass over. Saturday to Monday is 2, and 0 means that it can't
// carry.
pub type CarryLimit = Int where it >= 0

// What the office's calendar and clock show. `deadline` takes it as standard time, where every day
// has 24 hours, and `wall_clock_deadline` as a time in the office's zone.
pub data OfficeTime { date: Date, clock: TimeOfDay }

OfficeTime is Ordered

OfficeTime is Shown {
  fn text(self) -> Text { "{@date} {@clock}" }
}

pub data Deadline {
  due: OfficeTime,
  // The start plus the hours, which is the same as `due` unless that was carried or rounded.
  plain_sum: OfficeTime,
  // The closed days that were passed over, in order from the day of the plain sum.
  skipped: List<Date>,
}

pub type NoDeadline =
  // The plain sum, or the rounded deadline, fell on `first`, and every day was closed up to the
  // carry limit, at `last`.
  | no_open_day(first: Date, last: Date)
  // The deadline would be after 9999-12-31, the last day that a Date can hold.
  | past_last_date

NoDeadline is Shown {
  fn text(self) -> Text {
    match self {
      :no_open_day(first, last) => "no day is open within the carry limit, from {first} to {last}"
      :past_last_date => "the deadline would be after 9999-12-31"
    }
  }
}

// Returns the deadline that's `hours` after `start`. If that falls on a closed day, it carries to
// the same time on the first open day, which can be at most `carry_limit` days later.
//
// `is_closed` is asked once about each day, in order, from the day of the plain sum until one is
// open. If it fails, as it might for a year whose holidays it doesn't know, so does this.
//
// In a web page, `readonly` doesn't stop `is_closed` from editing a var or sending a request that
// writes. To have the compiler refuse that, call this from a live value.
//
// With `round_up`, the deadline then moves on to the next whole hour, unless it's on one. If that's
// midnight, the lookup is asked about the new day, and the deadline carries again if it's closed.
pub fn deadline<E>(
  start: OfficeTime,
  hours: Hours,
  carry_limit: CarryLimit,
  is_closed: readonly fn(Date) -> Bool fails E,
  round_up: Bool = false,
) -> Deadline fails NoDeadline | E {
  spec sum = timeline(start) + hours * hour_us
  spec first_day = sum.floor_div(day_us)
  spec rounded = if round_up { sum.ceil_div(hour_us) * hour_us } else { sum }

  // This is 1 if rounding reaches midnight, and otherwise 0.
  spec extra_day = rounded.floor_div(day_us) - first_day

  // The deadline is the plain sum, rounded if asked, and one whole day for each that was skipped.
  claim if succeeds {
    timeline(result.plain_sum) == sum
      and timeline(result.due) == rounded + result.skipped.size * day_us
  }

  // The skipped days leave none out but the open one that rounding left, and the lookup said that
  // each was closed.
  claim if succeeds and extra_day == 0 {
    every i, skip in result.skipped {
      skip.day_number() == first_day + i and ask(skip) returned true
    }
  }

  claim if succeeds and extra_day == 1 {
    any left: Date {
      ask(left) returned false and left < result.due.date and every i, skip in result.skipped {
        skip.day_number() == first_day + i + (if first_day + i < left.day_number() { 0 } else { 1 })
          and ask(skip) returned true
      }
    }
  }

  claim if succeeds {
    ask(result.due.date) returned false and ask(result.due.date) never returned true
  }

  claim if succeeds {
    result.due >= result.plain_sum
      and if round_up {
        is_whole_hour(result.due.clock)
      } else {
        result.due.clock == result.plain_sum.clock
      }
  }

  claim if succeeds {
    time.days_between(result.plain_sum.date, result.due.date) <= carry_limit + extra_day
  }

  // It gives up only when the lookup said that every date within the limit was closed.
  claim (succeeds or fails NoDeadline) == (ask never failed)
  claim if fails NoDeadline(_) {
    were_closed(first_day, first_day + carry_limit)
      or (extra_day == 1 and any left: Date {
        ask(left) returned false
          and were_closed(first_day, left.day_number() - 1)
          and were_closed(left.day_number() + 1, first_day + carry_limit + 1)
      })
  }

  claim if fails NoDeadline.past_last_date { rounded + carry_limit * day_us >= end_of_timeline() }
  claim if fails NoDeadline.no_open_day(first, last) {
    were_closed(first.day_number(), last.day_number())
      and if first.day_number() == first_day {
        last.day_number() == first_day + carry_limit
      } else {
        extra_day == 1 and first <= last and last.day_number() == first_day + carry_limit + 1
      }
  }

  // It asks about each day once, in order, and about none beyond the limit.
  claim before ask(asked) {
    asked.day_number() == first_day + ask.calls.size and ask.calls.size <= carry_limit + extra_day
  }

  plain_sum = start.plus_hours(hours) else fail NoDeadline.past_last_date
  (date, skipped) = first_open_day(plain_sum.date, carry_limit, is_closed)
  var due = OfficeTime { date, clock: plain_sum.clock }
  if round_up { due = due.rounded_up() else fail NoDeadline.past_last_date }
  prove timeline(due) == rounded + skipped.size * day_us
  prove due.date.day_number() == date.day_number() + extra_day
  if due.date == date { return Deadline { due, plain_sum, skipped } }

  // Rounding has reached the midnight that begins another day, which may be closed.
  (open_day, also_skipped) = first_open_day(due.date, carry_limit - skipped.size, is_closed)
  Deadline { due: OfficeTime { ..due, date: open_day }, plain_sum, skipped: skipped + also_skipped }
}

// Returns the first whole hour from this time on, or none if that's after 9999-12-31.
fn OfficeTime.rounded_up(self) -> OfficeTime? {
  spec hour = timeline(self).ceil_div(hour_us) * hour_us

  claim (result is not none) == (hour < end_of_timeline())
  claim if result is some(at) { timeline(at) == hour and is_whole_hour(at.clock) }

  on_the_hour = OfficeTime { ..self, clock: TimeOfDay { ..@clock, minute: 0, second: 0, ms: 0 } }
  on_the_hour.plus_hours(if on_the_hour == self { 0 } else { 1 })
}

// Returns the first open day from `from` on, and the closed days before it.
fn first_open_day<E>(
  from: Date,
  carry_limit: Int,
  is_closed: readonly fn(Date) -> Bool fails E,
) -> (Date, List<Date>) fails NoDeadline | E {
  proved require carry_limit >= 0
  spec first_day = from.day_number()

  claim if succeeds {
    result.0.day_number() == first_day + result.1.size and result.1.size <= carry_limit
  }

  claim if succeeds {
    every i, skip in result.1 {
      skip.day_number() == first_day + i and ask(skip) returned true
    }
  }

  claim if succeeds {
    every date: Date { result.1.has(date) == (from <= date < result.0) }
  }

  claim if succeeds {
    were_closed(first_day, result.0.day_number() - 1)
      and ask(result.0) returned false
      and ask.calls.size == result.1.size + 1
      and every ask(asked) returned answer {
        from <= asked <= result.0 and answer == (asked != result.0)
      }
  }

  claim (succeeds or fails NoDeadline) == (ask never failed)
  claim if fails NoDeadline(_) { were_closed(first_day, first_day + carry_limit) }
  claim if fails NoDeadline.past_last_date {
    (first_day + carry_limit + 1) * day_us > end_of_timeline()
  }

  claim if fails NoDeadline.no_open_day(first, last) {
    first == from and last.day_number() == first_day + carry_limit
  }

  claim before ask(asked) {
    asked.day_number() == first_day + ask.calls.size and ask.calls.size <= carry_limit
  }

  var date = from, skipped = List<Date>()
  while ask(date, is_closed) {
    invariant date.day_number() == first_day + skipped.size and skipped.size <= carry_limit

    // So far, the lookup has been asked about the skipped days and nothing else.
    invariant ask.calls.size == skipped.size

    // Every day before `date` has been reported closed, and is in the list.
    invariant every i, skip in skipped {
      skip.day_number() == first_day + i and ask(skip) returned true
    }

    invariant every ask(asked) returned answer { answer and from <= asked < date }
    invariant ask never failed and were_closed(first_day, date.day_number() - 1)
    decreases carry_limit - skipped.size

    if skipped.size == carry_limit { fail NoDeadline.no_open_day(first: from, last: date) }

    skipped.push(date)
    date = date.plus_days(1) else fail NoDeadline.past_last_date
  }

  prove every closed: Date {
    if from <= closed < date { skipped[time.days_between(from, closed)] == closed }
  }

  (date, skipped)
}

// A claim can't name the calls of a function parameter, so the lookup is only called through this.
fn ask<E>(date: Date, is_closed: readonly fn(Date) -> Bool fails E) -> Bool fails E {
  is_closed(date)
}

// Returns the plain sum, which counts every hour whether or not the office is open. Returns none if
// that's after 9999-12-31, the last day that a Date can hold.
pub fn OfficeTime.plus_hours(self, hours: Hours) -> OfficeTime? {
  claim (result is not none) == (timeline(self) + hours * hour_us < end_of_timeline())
  claim if result is some(sum) { timeline(sum) == timeline(self) + hours * hour_us }

  // Whole days are split off first, so that no length can overflow.
  hour = @clock.hour + hours % 24
  date = try @date.plus_days(hours / 24 + hour / 24)
  OfficeTime { date, clock: TimeOfDay { ..@clock, hour: hour % 24 } }
}

// The claims measure time along one line, which has no dates or hours to carry. All of them count
// in microseconds since 1970, as a Moment does.

const millisecond_us = 1000
const second_us = 1000 * millisecond_us
const hour_us = 3600 * second_us
const day_us = 24 * hour_us
const first_date = Date { year: 0, month: 1, day: 1 }
const last_date = Date { year: 9999, month: 12, day: 31 }

spec fn timeline(at: OfficeTime) -> Int {
  at.date.day_number() * day_us + at.clock.ms_since_midnight() * millisecond_us
}

spec fn is_whole_hour(clock: TimeOfDay) -> Bool {
  clock.minute == 0 and clock.second == 0 and clock.ms == 0
}

// The midnight that begins the first date.
spec fn start_of_timeline() -> Int { first_date.day_number() * day_us }

// The midnight that ends the last date.
spec fn end_of_timeline() -> Int { (last_date.day_number() + 1) * day_us }

// Whether the lookup has said that each date is closed, from one day number to another, including
// both.
spec fn were_closed(first_day: Int, last_day: Int) -> Bool {
  every date: Date {
    if first_day <= date.day_number() <= last_day { ask(date) returned true }
  }
}
