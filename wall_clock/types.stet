// What `wall_clock_deadline` takes, returns and fails with, beyond what `deadline` does.

part of hour_periods

// A moment, and what the office's clock shows then.
pub data ZonedTime {
  // This comes first, so that times compare in their real order.
  moment: Moment,
  date: Date,
  clock: TimeOfDay,
  // How far the clock is ahead of UTC, which is negative in New York.
  offset_seconds: OffsetSeconds,
}

ZonedTime is Ordered

ZonedTime is Shown {
  fn text(self) -> Text { "{@date} {@clock} {offset_text(@offset_seconds)}" }
}

fn offset_text(offset: OffsetSeconds) -> Text {
  sign = if offset < 0 { "-" } else { "+" }
  seconds = offset.abs()
  text = "{sign}{(seconds / 3600).zero_pad(2)}:{(seconds / 60 % 60).zero_pad(2)}"
  if seconds % 60 == 0 { text } else { "{text}:{(seconds % 60).zero_pad(2)}" }
}

pub data WallClockDeadline {
  due: ZonedTime,
  // The start plus the hours, which is the same as `due` unless that was carried or rounded.
  plain_sum: ZonedTime,
  // The closed days that were passed over, in order from the day of the plain sum.
  skipped: List<Date>,
  // Each change of offset after the start, up to and including the moment that's due, in order.
  changes: List<ClockChange>,
}

// `from` and `to` are the same moment, at the old offset and at the new one.
pub data ClockChange { from: ZonedTime, to: ZonedTime }

// Which is meant, of a time that the clock shows twice.
pub type Showing = first | second

pub type ClockProblem =
  // The clock skips the start, or the whole of the date that the deadline carries to.
  | no_such_time(OfficeTime)
  // The clock shows the start twice, and the caller hasn't said which is meant.
  | shown_twice(OfficeTime)
  // The clock goes back to before 0000-01-01, the first day that a Date can hold.
  | before_first_date

ClockProblem is Shown {
  fn text(self) -> Text {
    match self {
      :no_such_time(at) => "there's no such time as {at} on the office's clock"
      :shown_twice(at) => "the office's clock shows {at} twice: is the first or the second meant?"
      :before_first_date => "the office's clock goes back to before 0000-01-01"
    }
  }
}
