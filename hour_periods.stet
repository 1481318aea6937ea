// Counts periods that are stated in hours, such as a notice that's due 72 hours after service.

pub module

must be proved
must not panic

import time { Date, TimeOfDay }

// The length of a period. Use `Hours.of(n)` to check a number that someone typed.
pub type Hours = Int where it >= 0

// What the office's calendar and clock show in standard time, where every day has 24 hours.
pub data OfficeTime { date: Date, clock: TimeOfDay }

OfficeTime is Ordered

OfficeTime is Shown {
  fn text(self) -> Text { "{@date} {@clock}" }
}

// Returns the plain sum, which counts every hour whether or not the office is open. Returns none if
// that's after 9999-12-31, the last day that a Date can hold.
pub fn OfficeTime.plus_hours(self, hours: Hours) -> OfficeTime? {
  claim (result is not none) == (timeline(self) + hours * hour_ms < end_of_timeline())
  claim if result is some(sum) { timeline(sum) == timeline(self) + hours * hour_ms }

  // Whole days are split off first, so that no length can overflow.
  hour = @clock.hour + hours % 24
  date = try @date.plus_days(hours / 24 + hour / 24)
  OfficeTime { date, clock: TimeOfDay { ..@clock, hour: hour % 24 } }
}

// The claims measure time in milliseconds along one line, which has no dates or hours to carry.

const hour_ms = 3_600_000
const day_ms = 24 * hour_ms

spec fn timeline(at: OfficeTime) -> Int {
  at.date.day_number() * day_ms + at.clock.ms_since_midnight()
}

// The midnight that ends 9999-12-31.
spec fn end_of_timeline() -> Int {
  (Date { year: 9999, month: 12, day: 31 }.day_number() + 1) * day_ms
}
