// Counts by the clock on the office's wall, which may jump forward or go back.

part of hour_periods

// A moment, and what the office's clock shows then.
pub data ZonedTime {
  // This comes first, so that times compare in their real order.
  moment: Moment,
  date: Date,
  clock: TimeOfDay,
  // How far the clock is ahead of UTC, which is negative in New York.
  offset_seconds: OffsetSeconds,
}

ZonedTime is Ordered

ZonedTime is Shown {
  fn text(self) -> Text { "{@date} {@clock} {offset_text(@offset_seconds)}" }
}

fn offset_text(offset: OffsetSeconds) -> Text {
  sign = if offset < 0 { "-" } else { "+" }
  seconds = offset.abs()
  text = "{sign}{(seconds / 3600).zero_pad(2)}:{(seconds / 60 % 60).zero_pad(2)}"
  if seconds % 60 == 0 { text } else { "{text}:{(seconds % 60).zero_pad(2)}" }
}

pub data WallClockDeadline {
  due: ZonedTime,
  // The start plus the hours, which is the same as `due` unless that was carried or rounded.
  plain_sum: ZonedTime,
  // The closed days that were passed over, in order from the day of the plain sum.
  skipped: List<Date>,
  // Each change of offset after the start, up to and including the moment that's due, in order.
  changes: List<ClockChange>,
}

// `from` and `to` are the same moment, at the old offset and at the new one.
pub data ClockChange { from: ZonedTime, to: ZonedTime }

// Which is meant, of a time that the clock shows twice.
pub type Showing = first | second

pub type ClockProblem =
  // The clock skips the start, or the whole of the date that the deadline carries to.
  | no_such_time(OfficeTime)
  // The clock shows the start twice, and the caller hasn't said which is meant.
  | shown_twice(OfficeTime)
  // The clock goes back to before 0000-01-01, the first day that a Date can hold.
  | before_first_date

ClockProblem is Shown {
  fn text(self) -> Text {
    match self {
      :no_such_time(at) => "there's no such time as {at} on the office's clock"
      :shown_twice(at) => "the office's clock shows {at} twice: is the first or the second meant?"
      :before_first_date => "the office's clock goes back to before 0000-01-01"
    }
  }
}

// Like `deadline`, but `start` and the answer are on the clock of `time_zone`. The hours are
// elapsed time, whatever the clock does, and a deadline carries to the same time on the clock.
//
// If the clock shows `start` twice, `showing` has to say which is meant. Otherwise it's ignored.
// `round_up` goes by the whole hours that the clock shows.
pub fn wall_clock_deadline<E>(
  start: OfficeTime,
  hours: Hours,
  carry_limit: CarryLimit,
  time_zone: Zone,
  is_closed: readonly fn(Date) -> Bool fails E,
  showing: Showing? = none,
  round_up: Bool = false,
) -> WallClockDeadline fails NoDeadline | ClockProblem | E {
  // `start_moment` has claims of its own, which say what these mean.
  spec is_known = start_moment(time_zone, start, showing) succeeds
  spec meant = start_moment(time_zone, start, showing) catch _ { start.in_utc() }
  spec end = meant + hours * 1h
  spec first_day = shown_day(time_zone, end)

  // The plain sum is exactly the hours after the start, and each time is what the clock shows.
  claim if succeeds {
    result.plain_sum.moment.micros() == meant.micros() + hours * hour_ms * 1000
  }

  claim if succeeds {
    is_true(time_zone, result.plain_sum) and is_true(time_zone, result.due)
  }

  claim if succeeds {
    are_the_changes(time_zone, meant, result.due.moment, result.changes)
  }

  // The lookup said that each skipped day was closed, and without rounding they leave none out.
  claim if succeeds {
    result.skipped.size <= carry_limit and every skip in result.skipped { ask(skip) returned true }
  }

  claim if succeeds and not round_up {
    time.days_between(result.plain_sum.date, result.due.date) == result.skipped.size
      and every i, skip in result.skipped { skip.day_number() == first_day + i }
  }

  claim if succeeds {
    ask(result.due.date) returned false and ask(result.due.date) never returned true
  }

  claim if succeeds { result.due.moment >= result.plain_sum.moment }
  claim if succeeds and round_up { is_whole_hour(result.due.clock) }
  claim if succeeds and not round_up and result.skipped.is_empty() {
    result.due == result.plain_sum
  }

  claim if succeeds and not round_up {
    is_due(
      time_zone,
      OfficeTime { date: result.due.date, clock: result.plain_sum.clock },
      result.plain_sum.moment,
      result.due.moment,
    )
  }

  // It asks nothing unless it knows the start. Then it asks about each day once, in order.
  claim if not is_known {
    ask never called
      and (fails ClockProblem.no_such_time(start) or fails ClockProblem.shown_twice(start))
  }

  claim before ask(asked) {
    round_up or (asked.day_number() == first_day + ask.calls.size and ask.calls.size <= carry_limit)
  }

  // Each of its own failures has the cause that it names.
  claim (succeeds or fails NoDeadline or fails ClockProblem) == (ask never failed)
  claim (fails ClockProblem.shown_twice(_)) == (showing is none and is_repeated(time_zone, start))
  claim if fails ClockProblem.no_such_time(at) {
    is_skipped(time_zone, start)
      or (were_closed(first_day, at.date.day_number() - 1)
        and ask(at.date) returned false
        and shown(time_zone, end) == (first_day * day_ms + at.clock.ms_since_midnight()) * 1000
        and skips_date(time_zone, at, end))
  }

  claim if fails NoDeadline.no_open_day(first, last) {
    were_closed(first.day_number(), last.day_number())
      and (round_up
        or (first.day_number() == first_day and last.day_number() == first_day + carry_limit))
  }

  claim if not round_up and fails NoDeadline.past_last_date {
    changes_outside_dates(time_zone, meant)
      or (were_closed(first_day, first_day + carry_limit)
        and (first_day + carry_limit) * day_ms >= end_of_timeline())
  }

  claim if fails ClockProblem.before_first_date {
    changes_outside_dates(time_zone, meant) or first_day * day_ms < time.min_millis
  }

  began = start_moment(time_zone, start, showing)
  plain_sum = plain_sum_in(time_zone, began, hours)

  // Carrying counts dates, so it finds the same open day as it would in standard time.
  carried = deadline(plain_sum.office_time(), hours: 0, carry_limit, is_closed)
  prove plain_sum.date.day_number() == first_day
  prove were_closed(first_day, carried.due.date.day_number() - 1)
  due = due_at(time_zone, carried.due, from: plain_sum.moment)
  changes = changes_between(time_zone, after: began, through: due.moment)
  found = WallClockDeadline { due, plain_sum, skipped: carried.skipped, changes }

  // This comes last, so that it can't get ahead of a failure that the call would have without it.
  if round_up { rounded_on_clock(time_zone, found, carry_limit, is_closed) } else { found }
}

// Moves a deadline on to the first whole hour that the clock shows on an open day.
fn rounded_on_clock<E>(
  time_zone: Zone,
  take found: WallClockDeadline,
  carry_limit: CarryLimit,
  is_closed: readonly fn(Date) -> Bool fails E,
) -> WallClockDeadline fails NoDeadline | ClockProblem | E {
  proved require found.skipped.size <= carry_limit

  var open_day = found.due.date, skipped = take found.skipped
  var due = on_clock(time_zone, next_whole_hour(time_zone, found.due.moment))

  // The clock may have gone back over midnight.
  if due.date < open_day and (skipped.has(due.date) or ask(due.date, is_closed)) {
    due = on_clock(time_zone, next_whole_hour(time_zone, due.moment, not_before: open_day))
  }

  // This repeats only if the clock shows no whole hour on the open day.
  while due.date > open_day {
    (date, also_skipped) = first_open_day(due.date, carry_limit - skipped.size, is_closed)
    open_day = date
    skipped.append(also_skipped)
    due = on_clock(time_zone, next_whole_hour(time_zone, due.moment, not_before: open_day))
  }

  changes = found.changes + changes_between(time_zone, after: found.due.moment, through: due.moment)
  WallClockDeadline { due, plain_sum: found.plain_sum, skipped, changes }
}

// Returns the first moment, from `from` on, at which the clock shows a whole hour. It leaves out
// those on any date before `not_before`.
fn next_whole_hour(time_zone: Zone, from: Moment, not_before: Date? = none) -> Moment {
  var since = from
  loop {
    decreases (1 << 59) - since.micros()

    var hour = reading(time_zone, since).round_up(1h)
    if not_before is some(date) { hour = max(hour, date.start_of_day()) }
    moment = hour - time_zone.offset_at(since).seconds * 1s
    change = time_zone.next_change(since) else return moment
    if moment < change { return moment }
    since = change
  }
}

fn plain_sum_in(time_zone: Zone, start: Moment, hours: Hours) -> ZonedTime {
  claim if succeeds {
    result.moment.micros() == start.micros() + hours * hour_ms * 1000 and is_true(time_zone, result)
  }

  // A Moment stops some 10,000 years after the last date, so a sum that's cut short still fails.
  on_clock(time_zone, start + hours * 1h)
}

// Returns the moment that the caller means by `start`.
fn start_moment(time_zone: Zone, start: OfficeTime, showing: Showing?) -> Moment {
  claim fails
    == (is_skipped(time_zone, start) or (showing is none and is_repeated(time_zone, start)))
  claim if succeeds { is_meant(time_zone, start, showing, result) }
  claim (fails ClockProblem.no_such_time(start)) == is_skipped(time_zone, start)
  claim (fails ClockProblem.shown_twice(start))
    == (showing is none and is_repeated(time_zone, start))

  first = next_showing(time_zone, start, from: start.in_utc() - max_offset)
    else fail ClockProblem.no_such_time(start)

  second = next_showing(time_zone, start, from: first + 1us) else return first
  match showing else fail ClockProblem.shown_twice(start) {
    :first => first
    :second => second
  }
}

// Returns the deadline for the time `at` on an open day. It looks no earlier than `from`, the plain
// sum, which may itself be the second showing of `at`.
fn due_at(time_zone: Zone, at: OfficeTime, from: Moment) -> ZonedTime {
  proved require shown(time_zone, from) <= timeline(at) * 1000 and from.micros() % 1000 == 0
  claim if succeeds {
    is_true(time_zone, result) and result.date == at.date and from <= result.moment
  }

  claim if succeeds { is_due(time_zone, at, from, result.moment) }
  claim if fails {
    fails ClockProblem.no_such_time(at) and skips_date(time_zone, at, from)
  }

  if next_showing(time_zone, at, from) is some(moment) { return on_clock(time_zone, moment) }

  jump = jump_over(time_zone, at, from)
  if is_on(time_zone, jump, at.date) { return on_clock(time_zone, jump) }

  just_before = (jump - 1us).round_down(1ms)
  if is_on(time_zone, just_before, at.date) { return on_clock(time_zone, just_before) }
  fail ClockProblem.no_such_time(at)
}

// Returns the first moment, from `from` on, at which the clock is past a time that it skips.
fn jump_over(time_zone: Zone, at: OfficeTime, from: Moment) -> Moment {
  proved require never_shows(time_zone, at, from)
  claim is_jump(time_zone, at, from, result)

  var moment = from
  while reading(time_zone, moment) < at.in_utc() and time_zone.next_change(moment) is some(change) {
    invariant from <= moment and every t: Moment {
      if from <= t < moment { shown(time_zone, t) < timeline(at) * 1000 }
    }

    decreases (1 << 59) - moment.micros()

    // At this offset the clock would come to show `at`, so the change must come first.
    prove not shows(time_zone, at.in_utc() - time_zone.offset_at(moment).seconds * 1s, at)
    moment = change
  }

  // For the same reason, the changes can't have run out before the clock was past `at`.
  spec would_show = at.in_utc() - time_zone.offset_at(moment).seconds * 1s
  prove would_show < moment or not shows(time_zone, would_show, at)
  moment
}

// Returns the first moment at which the clock shows `at`, leaving out any before `from`.
// `Zone.to_moment` won't do, since it only gives the first showing and the last.
fn next_showing(time_zone: Zone, at: OfficeTime, from: Moment) -> Moment? {
  claim match result {
    some(moment) => is_first_showing(time_zone, at, from, moment)
    none => never_shows(time_zone, at, from)
  }

  var since = from
  while since <= at.in_utc() + max_offset {
    invariant from <= since and every t: Moment {
      if from <= t < since { not shows(time_zone, t, at) }
    }

    decreases (1 << 59) - since.micros()

    moment = at.in_utc() - time_zone.offset_at(since).seconds * 1s
    change = time_zone.next_change(since)
    if since <= moment and (change is not some(until) or moment < until) { return moment }
    since = try change
  }

  none
}

fn changes_between(time_zone: Zone, after: Moment, through: Moment) -> List<ClockChange> {
  claim if succeeds { are_the_changes(time_zone, after, through, result) }
  claim if fails {
    (fails NoDeadline.past_last_date or fails ClockProblem.before_first_date)
      and changes_outside_dates(time_zone, after)
  }

  var changes = List<ClockChange>(), since = after
  while time_zone.next_change(since) is some(moment) and moment <= through {
    invariant since == after or after < since <= through
    invariant are_the_changes(time_zone, after, since, changes)
    decreases (1 << 59) - since.micros()

    // A zone also changes when it's only renamed, which does nothing to the clock.
    before = time_zone.offset_at(since).seconds
    if time_zone.offset_at(moment).seconds != before {
      changes.push(ClockChange { from: zoned(moment, before), to: on_clock(time_zone, moment) })
    }

    since = moment
  }

  changes
}

// No zone's clock is further than this from UTC, since it's the limit of OffsetSeconds.
const max_offset = 611_999s

fn OfficeTime.in_utc(self) -> Moment { @date.at(@clock) }

fn ZonedTime.office_time(self) -> OfficeTime { OfficeTime { date: @date, clock: @clock } }

// What the clock shows at `moment`, as the moment at which UTC shows the same.
fn reading(time_zone: Zone, moment: Moment) -> Moment {
  moment + time_zone.offset_at(moment).seconds * 1s
}

fn is_on(time_zone: Zone, moment: Moment, date: Date) -> Bool {
  date.start_of_day() <= reading(time_zone, moment) < date.start_of_day() + 24h
}

fn on_clock(time_zone: Zone, moment: Moment) -> ZonedTime {
  zoned(moment, time_zone.offset_at(moment).seconds)
}

// Reads a clock that has this offset. `Zone.to_local` won't do, since it gives the nearest date in
// place of one that a Date can't hold.
fn zoned(moment: Moment, offset_seconds: OffsetSeconds) -> ZonedTime {
  spec ms = moment.ms() + offset_seconds * 1000

  claim if succeeds {
    result.moment == moment and result.offset_seconds == offset_seconds and adds_up(result)
  }

  claim (fails ClockProblem.before_first_date) == (ms < time.min_millis)
  claim (fails NoDeadline.past_last_date) == (ms >= end_of_timeline())

  in_utc = moment + offset_seconds * 1s
  if in_utc.ms() < time.min_millis { fail ClockProblem.before_first_date }
  if in_utc.ms() > time.max_millis { fail NoDeadline.past_last_date }
  ZonedTime { moment, date: time.date(in_utc), clock: time.time_of_day(in_utc), offset_seconds }
}

// The claims know a zone only by its offset at each moment.

spec fn offset(time_zone: Zone, moment: Moment) -> Int { time_zone.offset_at(moment).seconds }

// What the clock shows, in microseconds along the timeline.
spec fn shown(time_zone: Zone, moment: Moment) -> Int {
  moment.micros() + offset(time_zone, moment) * 1_000_000
}

spec fn shows(time_zone: Zone, moment: Moment, at: OfficeTime) -> Bool {
  shown(time_zone, moment) == timeline(at) * 1000
}

// Whether the date and the clock are the moment plus the offset.
spec fn adds_up(at: ZonedTime) -> Bool {
  at.date.day_number() * day_ms + at.clock.ms_since_midnight()
    == at.moment.ms() + at.offset_seconds * 1000
}

// Whether this is what the zone's clock shows at that moment.
spec fn is_true(time_zone: Zone, at: ZonedTime) -> Bool {
  adds_up(at) and at.offset_seconds == offset(time_zone, at.moment)
}

spec fn is_skipped(time_zone: Zone, at: OfficeTime) -> Bool {
  every t: Moment { not shows(time_zone, t, at) }
}

spec fn is_repeated(time_zone: Zone, at: OfficeTime) -> Bool {
  any first: Moment {
    shows(time_zone, first, at)
      and any second: Moment { first < second and shows(time_zone, second, at) }
  }
}

spec fn is_meant(time_zone: Zone, start: OfficeTime, showing: Showing?, moment: Moment) -> Bool {
  shows(time_zone, moment, start) and match showing {
    none => every t: Moment {
      if shows(time_zone, t, start) { t == moment }
    }
    some(:first) => every t: Moment {
      if shows(time_zone, t, start) { moment <= t }
    }
    some(:second) => (every t: Moment {
      if shows(time_zone, t, start) { t == moment }
    })
      or any first: Moment {
        first < moment and shows(time_zone, first, start) and every t: Moment {
          if t < moment and shows(time_zone, t, start) { t == first }
        }
      }
  }
}

spec fn never_shows(time_zone: Zone, at: OfficeTime, from: Moment) -> Bool {
  every t: Moment {
    if from <= t { not shows(time_zone, t, at) }
  }
}

spec fn is_first_showing(time_zone: Zone, at: OfficeTime, from: Moment, moment: Moment) -> Bool {
  from <= moment and shows(time_zone, moment, at) and every t: Moment {
    if from <= t < moment { not shows(time_zone, t, at) }
  }
}

// Whether the clock is first past `at` at this moment.
spec fn is_jump(time_zone: Zone, at: OfficeTime, from: Moment, moment: Moment) -> Bool {
  from <= moment and shown(time_zone, moment) > timeline(at) * 1000 and every t: Moment {
    if from <= t < moment { shown(time_zone, t) < timeline(at) * 1000 }
  }
}

spec fn shown_day(time_zone: Zone, moment: Moment) -> Int {
  shown(time_zone, moment).floor_div(day_ms * 1000)
}

// Rule 2: whether a deadline that carries to `at`, from a plain sum at `from`, is due at `due`.
spec fn is_due(time_zone: Zone, at: OfficeTime, from: Moment, due: Moment) -> Bool {
  is_first_showing(time_zone, at, from, due)
    or (never_shows(time_zone, at, from) and any jump: Moment {
      is_jump(time_zone, at, from, jump)
        and if shown_day(time_zone, jump) == at.date.day_number() {
          due == jump
        } else {
          due.micros() % 1000 == 0 and 0 < jump.micros() - due.micros() <= 1000
        }
    })
}

// Whether the clock passes `at` by a jump from an earlier date to a later one.
spec fn skips_date(time_zone: Zone, at: OfficeTime, from: Moment) -> Bool {
  never_shows(time_zone, at, from) and any jump: Moment {
    is_jump(time_zone, at, from, jump)
      and shown_day(time_zone, (jump - 1us).round_down(1ms))
        < at.date.day_number()
        < shown_day(time_zone, jump)
  }
}

spec fn changes_at(time_zone: Zone, moment: Moment) -> Bool {
  offset(time_zone, moment) != offset(time_zone, moment - 1us)
}

// Whether a later change takes the clock from or to a date that a Date can't hold.
spec fn changes_outside_dates(time_zone: Zone, after: Moment) -> Bool {
  any t: Moment {
    after < t
      and changes_at(time_zone, t)
      and not (has_date(t.ms() + offset(time_zone, t) * 1000)
        and has_date(t.ms() + offset(time_zone, t - 1us) * 1000))
  }
}

spec fn has_date(ms: Int) -> Bool { time.min_millis <= ms < end_of_timeline() }

spec fn are_the_changes(
  time_zone: Zone,
  after: Moment,
  through: Moment,
  changes: [ClockChange],
) -> Bool {
  (every change in changes {
    after < change.to.moment <= through
      and changes_at(time_zone, change.to.moment)
      and is_true(time_zone, change.to)
      and adds_up(change.from)
      and change.from.moment == change.to.moment
      and change.from.offset_seconds == offset(time_zone, change.to.moment - 1us)
  })
    and (every i in 1..changes.size { changes[i - 1].to.moment < changes[i].to.moment })
    and every t: Moment {
      if after < t <= through and changes_at(time_zone, t) {
        any change in changes { change.to.moment == t }
      }
    }
}
