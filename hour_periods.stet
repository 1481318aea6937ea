// Counts periods that are stated in hours, such as a notice that's due 72 hours after service.

pub module

must be proved
must not panic

import time { Date, TimeOfDay }

// The length of a period. Use `Hours.of(n)` to check a number that someone typed.
pub type Hours = Int where it >= 0

// How many days a deadline may move. Saturday to Monday is 2, and 0 means that it can't move.
pub type CarryLimit = Int where it >= 0

// What the office's calendar and clock show in standard time, where every day has 24 hours.
pub data OfficeTime { date: Date, clock: TimeOfDay }

OfficeTime is Ordered

OfficeTime is Shown {
  fn text(self) -> Text { "{@date} {@clock}" }
}

pub data Deadline {
  due: OfficeTime,
  // The start plus the hours, which is the same as `due` unless the deadline moved.
  plain_sum: OfficeTime,
  // The closed days that were passed over, in order from the day of the plain sum.
  skipped: List<Date>,
}

pub type NoDeadline =
  // The plain sum fell on `first`, and every day was closed up to the carry limit, at `last`.
  | no_open_day(first: Date, last: Date)
  // The deadline would be after 9999-12-31, the last day that a Date can hold.
  | past_last_date

NoDeadline is Shown {
  fn text(self) -> Text {
    match self {
      :no_open_day(first, last) => "no day is open within the carry limit, from {first} to {last}"
      :past_last_date => "the deadline would be after 9999-12-31"
    }
  }
}

// Returns the deadline that's `hours` after `start`. If that falls on a closed day, it carries to
// the same time on the first open day, which can be at most `carry_limit` days later.
//
// `is_closed` is asked once about each day, in order, from the day of the plain sum until one is
// open. If it fails, as it might for a year whose holidays it doesn't know, so does this.
pub fn deadline<E>(
  start: OfficeTime,
  hours: Hours,
  carry_limit: CarryLimit,
  is_closed: readonly fn(Date) -> Bool fails E,
) -> Deadline fails NoDeadline | E {
  plain_sum = start.plus_hours(hours) else fail NoDeadline.past_last_date
  var date = plain_sum.date, skipped = List<Date>()
  while is_closed(date) {
    if skipped.size == carry_limit {
      fail NoDeadline.no_open_day(first: plain_sum.date, last: date)
    }

    skipped.push(date)
    date = date.plus_days(1) else fail NoDeadline.past_last_date
  }

  Deadline { due: OfficeTime { date, clock: plain_sum.clock }, plain_sum, skipped }
}

// Returns the plain sum, which counts every hour whether or not the office is open. Returns none if
// that's after 9999-12-31, the last day that a Date can hold.
pub fn OfficeTime.plus_hours(self, hours: Hours) -> OfficeTime? {
  claim (result is not none) == (timeline(self) + hours * hour_ms < end_of_timeline())
  claim if result is some(sum) { timeline(sum) == timeline(self) + hours * hour_ms }

  // Whole days are split off first, so that no length can overflow.
  hour = @clock.hour + hours % 24
  date = try @date.plus_days(hours / 24 + hour / 24)
  OfficeTime { date, clock: TimeOfDay { ..@clock, hour: hour % 24 } }
}

// The claims measure time in milliseconds along one line, which has no dates or hours to carry.

const hour_ms = 3_600_000
const day_ms = 24 * hour_ms

spec fn timeline(at: OfficeTime) -> Int {
  at.date.day_number() * day_ms + at.clock.ms_since_midnight()
}

// The midnight that ends 9999-12-31.
spec fn end_of_timeline() -> Int {
  (Date { year: 9999, month: 12, day: 31 }.day_number() + 1) * day_ms
}
