// Counts by the clock on the office's wall, which may jump forward or go back.

part of hour_periods

// A moment, and what the office's clock shows then.
pub data ZonedTime {
  // This comes first, so that times compare in their real order.
  moment: Moment,
  date: Date,
  clock: TimeOfDay,
  // How far the clock is ahead of UTC, which is negative in New York.
  offset_seconds: OffsetSeconds,
}

ZonedTime is Ordered

ZonedTime is Shown {
  fn text(self) -> Text { "{@date} {@clock} {offset_text(@offset_seconds)}" }
}

fn offset_text(offset: OffsetSeconds) -> Text {
  sign = if offset < 0 { "-" } else { "+" }
  seconds = offset.abs()
  text = "{sign}{(seconds / 3600).zero_pad(2)}:{(seconds / 60 % 60).zero_pad(2)}"
  if seconds % 60 == 0 { text } else { "{text}:{(seconds % 60).zero_pad(2)}" }
}

pub data WallClockDeadline {
  due: ZonedTime,
  // The start plus the hours, which is the same as `due` unless the deadline moved.
  plain_sum: ZonedTime,
  // The closed days that were passed over, in order from the day of the plain sum.
  skipped: List<Date>,
  // Each change of offset after the start, up to and including the moment that's due, in order.
  changes: List<ClockChange>,
}

// `from` and `to` are the same moment, at the old offset and at the new one.
pub data ClockChange { from: ZonedTime, to: ZonedTime }

// Which is meant, of a time that the clock shows twice.
pub type Showing = first | second

pub type ClockProblem =
  // The clock skips the start, or the whole of the date that the deadline carries to.
  | no_such_time(OfficeTime)
  // The clock shows the start twice, and the caller hasn't said which is meant.
  | shown_twice(OfficeTime)
  // The clock goes back to before 0000-01-01, the first day that a Date can hold.
  | before_first_date

ClockProblem is Shown {
  fn text(self) -> Text {
    match self {
      :no_such_time(at) => "there's no such time as {at} on the office's clock"
      :shown_twice(at) => "the office's clock shows {at} twice: is the first or the second meant?"
      :before_first_date => "the office's clock goes back to before 0000-01-01"
    }
  }
}

// Like `deadline`, but `start` and the answer are on the clock of `time_zone`. The hours are
// elapsed time, whatever the clock does, and a deadline carries to the same time on the clock.
//
// If the clock shows `start` twice, `showing` has to say which is meant. Otherwise it's ignored.
pub fn wall_clock_deadline<E>(
  start: OfficeTime,
  hours: Hours,
  carry_limit: CarryLimit,
  time_zone: Zone,
  is_closed: readonly fn(Date) -> Bool fails E,
  showing: Showing? = none,
) -> WallClockDeadline fails NoDeadline | ClockProblem | E {
  began = start_moment(time_zone, start, showing)
  plain_sum = plain_sum_in(time_zone, began, hours)

  // Carrying counts dates, so it finds the same open day as it would in standard time.
  carried = deadline(plain_sum.office_time(), hours: 0, carry_limit, is_closed)
  due = due_at(time_zone, carried.due, from: plain_sum.moment)
  changes = changes_between(time_zone, after: began, through: due.moment)
  WallClockDeadline { due, plain_sum, skipped: carried.skipped, changes }
}

fn plain_sum_in(time_zone: Zone, start: Moment, hours: Hours) -> ZonedTime {
  // A Moment stops some 10,000 years after the last date, so a sum that's cut short still fails.
  on_clock(time_zone, start + hours * 1h)
}

// Returns the moment that the caller means by `start`.
fn start_moment(time_zone: Zone, start: OfficeTime, showing: Showing?) -> Moment {
  first = next_showing(time_zone, start, from: start.in_utc() - max_offset)
    else fail ClockProblem.no_such_time(start)

  second = next_showing(time_zone, start, from: first + 1us) else return first
  match showing else fail ClockProblem.shown_twice(start) {
    :first => first
    :second => second
  }
}

// Returns the deadline for the time `at` on an open day. It looks no earlier than `from`, the plain
// sum, which may itself be the second showing of `at`.
fn due_at(time_zone: Zone, at: OfficeTime, from: Moment) -> ZonedTime {
  if next_showing(time_zone, at, from) is some(moment) { return on_clock(time_zone, moment) }

  jump = jump_over(time_zone, at, from)
  if is_on(time_zone, jump, at.date) { return on_clock(time_zone, jump) }
  if is_on(time_zone, jump - 1ms, at.date) { return on_clock(time_zone, jump - 1ms) }
  fail ClockProblem.no_such_time(at)
}

// Returns the first moment, from `from` on, at which the clock is past a time that it skips.
fn jump_over(time_zone: Zone, at: OfficeTime, from: Moment) -> Moment {
  var moment = from
  while reading(time_zone, moment) < at.in_utc() {
    moment = time_zone.next_change(moment) else panic("a clock only skips a time by changing")
  }

  moment
}

// Returns the first moment at which the clock shows `at`, leaving out any before `from`.
// `Zone.to_moment` won't do, since it only gives the first showing and the last.
fn next_showing(time_zone: Zone, at: OfficeTime, from: Moment) -> Moment? {
  var since = from
  while since <= at.in_utc() + max_offset {
    moment = at.in_utc() - time_zone.offset_at(since).seconds * 1s
    change = time_zone.next_change(since)
    if since <= moment and (change is not some(until) or moment < until) { return moment }
    since = try change
  }

  none
}

fn changes_between(time_zone: Zone, after: Moment, through: Moment) -> List<ClockChange> {
  var changes = List<ClockChange>(), since = after
  while time_zone.next_change(since) is some(moment) and moment <= through {
    // A zone also changes when it's only renamed, which does nothing to the clock.
    before = time_zone.offset_at(since).seconds
    if time_zone.offset_at(moment).seconds != before {
      changes.push(ClockChange { from: zoned(moment, before), to: on_clock(time_zone, moment) })
    }

    since = moment
  }

  changes
}

// No zone's clock is further than this from UTC, since it's the limit of OffsetSeconds.
const max_offset = 611_999s

fn OfficeTime.in_utc(self) -> Moment { @date.at(@clock) }

fn ZonedTime.office_time(self) -> OfficeTime { OfficeTime { date: @date, clock: @clock } }

// What the clock shows at `moment`, as the moment at which UTC shows the same.
fn reading(time_zone: Zone, moment: Moment) -> Moment {
  moment + time_zone.offset_at(moment).seconds * 1s
}

fn is_on(time_zone: Zone, moment: Moment, date: Date) -> Bool {
  date.start_of_day() <= reading(time_zone, moment) < date.start_of_day() + 24h
}

fn on_clock(time_zone: Zone, moment: Moment) -> ZonedTime {
  zoned(moment, time_zone.offset_at(moment).seconds)
}

// Reads a clock that has this offset. `Zone.to_local` won't do, since it gives the nearest date in
// place of one that a Date can't hold.
fn zoned(moment: Moment, offset_seconds: OffsetSeconds) -> ZonedTime {
  shown = moment + offset_seconds * 1s
  if shown.ms() < time.min_millis { fail ClockProblem.before_first_date }
  if shown.ms() > time.max_millis { fail NoDeadline.past_last_date }
  ZonedTime { moment, date: time.date(shown), clock: time.time_of_day(shown), offset_seconds }
}
