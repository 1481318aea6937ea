// Counts by the clock on the office's wall, which may jump forward or go back.

part of hour_periods

// A moment, and what the office's clock shows then.
pub data ZonedTime {
  // This comes first, so that times compare in their real order.
  moment: Moment,
  date: Date,
  clock: TimeOfDay,
  // How far the clock is ahead of UTC, which is negative in New York.
  offset_seconds: OffsetSeconds,
}

ZonedTime is Ordered

ZonedTime is Shown {
  fn text(self) -> Text { "{@date} {@clock} {offset_text(@offset_seconds)}" }
}

fn offset_text(offset: OffsetSeconds) -> Text {
  sign = if offset < 0 { "-" } else { "+" }
  seconds = offset.abs()
  text = "{sign}{(seconds / 3600).zero_pad(2)}:{(seconds / 60 % 60).zero_pad(2)}"
  if seconds % 60 == 0 { text } else { "{text}:{(seconds % 60).zero_pad(2)}" }
}

pub data WallClockDeadline {
  due: ZonedTime,
  // The start plus the hours, which is the same as `due` unless that was carried or rounded.
  plain_sum: ZonedTime,
  // The closed days that were passed over, in order from the day of the plain sum.
  skipped: List<Date>,
  // Each change of offset after the start, up to and including the moment that's due, in order.
  changes: List<ClockChange>,
}

// `from` and `to` are the same moment, at the old offset and at the new one.
pub data ClockChange { from: ZonedTime, to: ZonedTime }

// Which is meant, of a time that the clock shows twice.
pub type Showing = first | second

pub type ClockProblem =
  // The clock skips the start, or the whole of the date that the deadline carries to.
  | no_such_time(OfficeTime)
  // The clock shows the start twice, and the caller hasn't said which is meant.
  | shown_twice(OfficeTime)
  // The clock goes back to before 0000-01-01, the first day that a Date can hold.
  | before_first_date

ClockProblem is Shown {
  fn text(self) -> Text {
    match self {
      :no_such_time(at) => "there's no such time as {at} on the office's clock"
      :shown_twice(at) => "the office's clock shows {at} twice: is the first or the second meant?"
      :before_first_date => "the office's clock goes back to before 0000-01-01"
    }
  }
}

// Like `deadline`, but `start` and the answer are on the clock of `time_zone`. The hours are
// elapsed time, whatever the clock does, and a deadline carries to the same time on the clock.
//
// If the clock shows `start` twice, `showing` has to say which is meant. Otherwise it's ignored.
// `round_up` goes by the whole hours that the clock shows.
pub fn wall_clock_deadline<E>(
  start: OfficeTime,
  hours: Hours,
  carry_limit: CarryLimit,
  time_zone: Zone,
  is_closed: readonly fn(Date) -> Bool fails E,
  showing: Showing? = none,
  round_up: Bool = false,
) -> WallClockDeadline fails NoDeadline | ClockProblem | E {
  // `start_moment` has claims of its own, which say what these mean.
  spec is_known = start_moment(time_zone, start, showing) succeeds
  spec meant = start_moment(time_zone, start, showing) catch _ { start.in_utc() }
  spec end = meant + hours * 1h
  spec first_day = shown_day(time_zone, end)

  // The plain sum is exactly the hours after the start, and each time is what the clock shows.
  claim if succeeds {
    result.plain_sum.moment.micros() == meant.micros() + hours * hour_ms * 1000
  }

  claim if succeeds {
    is_true(time_zone, result.plain_sum) and is_true(time_zone, result.due)
  }

  claim if succeeds {
    are_the_changes(time_zone, meant, result.due.moment, result.changes)
  }

  // The skipped days are those that the lookup said were closed. Only rounding leaves gaps.
  claim if succeeds {
    result.skipped.size <= carry_limit and are_the_closed_days(first_day, result.skipped)
  }

  claim if succeeds and not round_up {
    time.days_between(result.plain_sum.date, result.due.date) == result.skipped.size
      and every i, skip in result.skipped { skip.day_number() == first_day + i }
  }

  claim if succeeds {
    ask(result.due.date) returned false and ask(result.due.date) never returned true
  }

  claim if succeeds { result.due.moment >= result.plain_sum.moment }
  claim if succeeds and not round_up and result.skipped.is_empty() {
    result.due == result.plain_sum
  }

  claim if succeeds and not round_up {
    is_due(
      time_zone,
      OfficeTime { date: result.due.date, clock: result.plain_sum.clock },
      result.plain_sum.moment,
      result.due.moment,
    )
  }

  // Rounding starts from the deadline that the claims above describe.
  claim if succeeds and round_up { is_whole_hour(result.due.clock) }
  claim if succeeds and round_up {
    any unrounded: ZonedTime {
      is_true(time_zone, unrounded)
        and first_day <= unrounded.date.day_number()
        and were_closed(first_day, unrounded.date.day_number() - 1)
        and ask(unrounded.date) returned false
        and is_due(
          time_zone,
          OfficeTime { date: unrounded.date, clock: result.plain_sum.clock },
          result.plain_sum.moment,
          unrounded.moment,
        )
        and is_rounded(time_zone, unrounded.moment, result.due.moment)
    }
  }

  // It asks nothing unless it knows the start. Then it asks about no day twice, and without
  // rounding it goes in order.
  claim if not is_known {
    ask never called
      and (fails ClockProblem.no_such_time(start) or fails ClockProblem.shown_twice(start))
  }

  claim before ask(asked) { ask(asked) never returned _ }
  claim before ask(asked) {
    round_up or (asked.day_number() == first_day + ask.calls.size and ask.calls.size <= carry_limit)
  }

  // Each of its own failures has the cause that it names.
  claim (succeeds or fails NoDeadline or fails ClockProblem) == (ask never failed)
  claim (fails ClockProblem.shown_twice(_)) == (showing is none and is_repeated(time_zone, start))
  claim if fails ClockProblem.no_such_time(at) {
    is_skipped(time_zone, start)
      or (were_closed(first_day, at.date.day_number() - 1)
        and ask(at.date) returned false
        and shown(time_zone, end) == (first_day * day_ms + at.clock.ms_since_midnight()) * 1000
        and skips_date(time_zone, at, end))
  }

  claim if fails NoDeadline.no_open_day(first, last) {
    first <= last
      and were_closed(first.day_number(), last.day_number())
      and (round_up
        or (first.day_number() == first_day and last.day_number() == first_day + carry_limit))
  }

  claim if fails NoDeadline.past_last_date {
    changes_outside_dates(time_zone, meant)
      or (were_closed(first_day, first_day + carry_limit)
        and (first_day + carry_limit) * day_ms >= end_of_timeline())
      or (round_up and rounded_on_clock failed _)  // Its own claims say when that is.
  }

  claim if fails ClockProblem.before_first_date {
    changes_outside_dates(time_zone, meant) or first_day * day_ms < time.min_millis
  }

  began = start_moment(time_zone, start, showing)
  plain_sum = plain_sum_in(time_zone, began, hours)

  // Carrying counts dates, so it finds the same open day as it would in standard time.
  (open_day, carried) = first_open_day(plain_sum.date, carry_limit, is_closed)
  prove plain_sum.date.day_number() == first_day
  prove were_closed(first_day, open_day.day_number() - 1)
  due = due_at(
    time_zone,
    OfficeTime { date: open_day, clock: plain_sum.clock },
    from: plain_sum.moment,
  )
  changes = changes_between(time_zone, after: began, through: due.moment)
  if not round_up {
    return WallClockDeadline { due, plain_sum, skipped: carried, changes }
  }

  // Rounding comes last, so that it can't get ahead of a failure that the call has without it.
  spec already_skipped = carried
  var skipped = carried
  rounded = rounded_on_clock(time_zone, due, edit skipped, carry_limit, is_closed)
  spec also_skipped = skipped[already_skipped.size..]
  prove every date: Date {
    if plain_sum.date <= date < due.date { already_skipped.has(date) }
  }

  prove ask(due.date) never returned true
  prove every date: Date {
    ask(date) never returned true
      or date.day_number() <= due.date.day_number()
      or also_skipped.has(date)
  }

  prove is_rounded(time_zone, due.moment, rounded.moment)
  WallClockDeadline {
    due: rounded,
    plain_sum,
    skipped,
    changes: changes_between(time_zone, after: began, through: rounded.moment),
  }
}

// Moves a deadline on to the first whole hour that the clock shows on an open day. Adds the days
// that it passes over to `skipped`.
//
// An importer's proofs read this code, with no invariants about their own lookup. They can follow
// it because it adds to one list, and leaves straight after it has found the open day.
fn rounded_on_clock<E>(
  time_zone: Zone,
  unrounded: ZonedTime,
  edit skipped: List<Date>,
  carry_limit: CarryLimit,
  is_closed: readonly fn(Date) -> Bool fails E,
) -> ZonedTime fails NoDeadline | ClockProblem | E {
  proved require is_true(time_zone, unrounded) and skipped.size <= carry_limit
  proved require every skip in skipped { skip < unrounded.date }
  spec already_skipped = old skipped

  claim if succeeds {
    is_true(time_zone, result) and is_whole_hour(result.clock) and unrounded.moment <= result.moment
  }

  claim if succeeds { may_pass_all(time_zone, unrounded.moment, result.moment) }

  // It's the very first whole hour, unless that's on a closed day.
  claim if succeeds {
    any first: ZonedTime {
      first.date.day_number() == shown_day(time_zone, first.moment)
        and is_next_hour(time_zone, unrounded.moment, none, first.moment)
        and (result == first or already_skipped.has(first.date) or ask(first.date) returned true)
    }
  }

  claim if succeeds {
    (result.date == unrounded.date or ask(result.date) returned false)
      and ask(result.date) never returned true
      and not already_skipped.has(result.date)
  }

  claim if succeeds {
    every ask(asked) returned _ { asked != unrounded.date and not already_skipped.has(asked) }
  }

  // The days that it adds are the later ones that the lookup said were closed, in order.
  claim if succeeds {
    already_skipped.size <= skipped.size <= carry_limit
      and skipped == already_skipped + skipped[already_skipped.size..]
      and are_the_closed_days(unrounded.date.day_number() + 1, skipped[already_skipped.size..])
  }

  claim before ask(asked) {
    ask(asked) never returned _ and asked != unrounded.date and not already_skipped.has(asked)
  }

  claim (succeeds or fails NoDeadline or fails ClockProblem) == (ask never failed)
  claim if fails ClockProblem(_) {
    fails ClockProblem.before_first_date and changes_outside_dates(time_zone, unrounded.moment)
  }

  claim if fails NoDeadline.no_open_day(first, last) {
    first <= last and were_closed(first.day_number(), last.day_number())
  }

  claim if fails NoDeadline.past_last_date {
    every t: Moment {
      if unrounded.moment <= t { may_pass(time_zone, unrounded.moment, t) }
    }
  }

  var due = next_whole_hour(time_zone, unrounded)

  // The clock may have gone back over midnight.
  spec first = due
  if due.date < unrounded.date {
    if not skipped.has(due.date) and not ask(due.date, is_closed) { return due }
    due = next_whole_hour(time_zone, due, not_before: unrounded.date)
  }

  if due.date == unrounded.date { return due }

  // This repeats only if the clock shows no whole hour on the open day.
  spec var added = List<Date>()
  loop {
    invariant is_true(time_zone, due)
      and is_whole_hour(due.clock)
      and unrounded.moment <= due.moment
    invariant may_pass_all(time_zone, unrounded.moment, due.moment)
    invariant due == first or already_skipped.has(first.date) or ask(first.date) returned true
    invariant unrounded.date < due.date
    invariant ask never failed and every ask(asked) returned _ {
      asked < due.date and asked != unrounded.date and not already_skipped.has(asked)
    }

    invariant skipped == already_skipped + added and skipped.size <= carry_limit
    invariant are_the_closed_days(unrounded.date.day_number() + 1, added)
    decreases 3_000_000 - due.date.day_number()

    (open_day, also_skipped) = first_open_day(due.date, carry_limit - skipped.size, is_closed)
    spec added = added + also_skipped
    skipped.append(also_skipped)
    due = next_whole_hour(time_zone, due, not_before: open_day)
    if due.date == open_day { break }
  }

  prove skipped[already_skipped.size..] == added
  due
}

// Returns the first whole hour that the clock shows from `from` on, leaving out those on any date
// before `not_before`.
fn next_whole_hour(time_zone: Zone, from: ZonedTime, not_before: Date? = none) -> ZonedTime {
  proved require is_true(time_zone, from)
  claim if succeeds {
    is_true(time_zone, result)
      and is_whole_hour(result.clock)
      and is_next_hour(time_zone, from.moment, not_before, result.moment)
  }

  claim if succeeds {
    result.date.day_number() == shown_day(time_zone, result.moment)
  }

  claim if fails ClockProblem(_) {
    fails ClockProblem.before_first_date and changes_outside_dates(time_zone, from.moment)
  }

  claim if fails NoDeadline(_) {
    fails NoDeadline.past_last_date and every t: Moment {
      if from.moment <= t and is_hour_on(time_zone, t, not_before) {
        shown(time_zone, t) >= end_of_timeline() * 1000 or has_gone_back(time_zone, from.moment, t)
      }
    }
  }

  var since = from.moment
  loop {
    // A Moment stops some 10,000 years after the last date, so one that's cut short still fails.
    invariant from.moment <= since and every t: Moment {
      if from.moment <= t < since and t.micros() < 1 << 58 {
        not is_hour_on(time_zone, t, not_before)
      }
    }

    invariant shown(time_zone, since) >= time.min_millis * 1000
      or changes_outside_dates(time_zone, from.moment)
    decreases (1 << 59) - since.micros()

    var hour = reading(time_zone, since).round_up(1h)
    if not_before is some(date) { hour = max(hour, date.start_of_day()) }
    moment = hour - time_zone.offset_at(since).seconds * 1s
    if time_zone.next_change(since) is some(change) and change <= moment {
      since = change
    } else {
      return on_clock(time_zone, moment)
    }
  }
}

fn plain_sum_in(time_zone: Zone, start: Moment, hours: Hours) -> ZonedTime {
  claim if succeeds {
    result.moment.micros() == start.micros() + hours * hour_ms * 1000 and is_true(time_zone, result)
  }

  // A Moment stops some 10,000 years after the last date, so a sum that's cut short still fails.
  on_clock(time_zone, start + hours * 1h)
}

// Returns the moment that the caller means by `start`.
fn start_moment(time_zone: Zone, start: OfficeTime, showing: Showing?) -> Moment {
  claim fails
    == (is_skipped(time_zone, start) or (showing is none and is_repeated(time_zone, start)))
  claim if succeeds { is_meant(time_zone, start, showing, result) }
  claim (fails ClockProblem.no_such_time(start)) == is_skipped(time_zone, start)
  claim (fails ClockProblem.shown_twice(start))
    == (showing is none and is_repeated(time_zone, start))

  first = next_showing(time_zone, start, from: start.in_utc() - max_offset)
    else fail ClockProblem.no_such_time(start)

  second = next_showing(time_zone, start, from: first + 1us) else return first
  match showing else fail ClockProblem.shown_twice(start) {
    :first => first
    :second => second
  }
}

// Returns the deadline for the time `at` on an open day. It looks no earlier than `from`, the plain
// sum, which may itself be the second showing of `at`.
fn due_at(time_zone: Zone, at: OfficeTime, from: Moment) -> ZonedTime {
  proved require shown(time_zone, from) <= timeline(at) * 1000 and from.micros() % 1000 == 0
  claim if succeeds {
    is_true(time_zone, result) and result.date == at.date and from <= result.moment
  }

  claim if succeeds { is_due(time_zone, at, from, result.moment) }
  claim if fails {
    fails ClockProblem.no_such_time(at) and skips_date(time_zone, at, from)
  }

  if next_showing(time_zone, at, from) is some(moment) { return on_clock(time_zone, moment) }

  jump = jump_over(time_zone, at, from)
  if is_on(time_zone, jump, at.date) { return on_clock(time_zone, jump) }

  just_before = (jump - 1us).round_down(1ms)
  if is_on(time_zone, just_before, at.date) { return on_clock(time_zone, just_before) }
  fail ClockProblem.no_such_time(at)
}

// Returns the first moment, from `from` on, at which the clock is past a time that it skips.
fn jump_over(time_zone: Zone, at: OfficeTime, from: Moment) -> Moment {
  proved require never_shows(time_zone, at, from)
  claim is_jump(time_zone, at, from, result)

  var moment = from
  while reading(time_zone, moment) < at.in_utc() and time_zone.next_change(moment) is some(change) {
    invariant from <= moment and every t: Moment {
      if from <= t < moment { shown(time_zone, t) < timeline(at) * 1000 }
    }

    decreases (1 << 59) - moment.micros()

    // At this offset the clock would come to show `at`, so the change must come first.
    prove not shows(time_zone, at.in_utc() - time_zone.offset_at(moment).seconds * 1s, at)
    moment = change
  }

  // For the same reason, the changes can't have run out before the clock was past `at`.
  spec would_show = at.in_utc() - time_zone.offset_at(moment).seconds * 1s
  prove would_show < moment or not shows(time_zone, would_show, at)
  moment
}

// Returns the first moment at which the clock shows `at`, leaving out any before `from`.
// `Zone.to_moment` won't do, since it only gives the first showing and the last.
fn next_showing(time_zone: Zone, at: OfficeTime, from: Moment) -> Moment? {
  claim match result {
    some(moment) => is_first_showing(time_zone, at, from, moment)
    none => never_shows(time_zone, at, from)
  }

  var since = from
  while since <= at.in_utc() + max_offset {
    invariant from <= since and every t: Moment {
      if from <= t < since { not shows(time_zone, t, at) }
    }

    decreases (1 << 59) - since.micros()

    moment = at.in_utc() - time_zone.offset_at(since).seconds * 1s
    change = time_zone.next_change(since)
    if since <= moment and (change is not some(until) or moment < until) { return moment }
    since = try change
  }

  none
}

fn changes_between(time_zone: Zone, after: Moment, through: Moment) -> List<ClockChange> {
  claim if succeeds { are_the_changes(time_zone, after, through, result) }
  claim if fails {
    (fails NoDeadline.past_last_date or fails ClockProblem.before_first_date)
      and changes_outside_dates(time_zone, after)
  }

  var changes = List<ClockChange>(), since = after
  while time_zone.next_change(since) is some(moment) and moment <= through {
    invariant since == after or after < since <= through
    invariant are_the_changes(time_zone, after, since, changes)
    decreases (1 << 59) - since.micros()

    // A zone also changes when it's only renamed, which does nothing to the clock.
    before = time_zone.offset_at(since).seconds
    if time_zone.offset_at(moment).seconds != before {
      changes.push(ClockChange { from: zoned(moment, before), to: on_clock(time_zone, moment) })
    }

    since = moment
  }

  changes
}

// No zone's clock is further than this from UTC, since it's the limit of OffsetSeconds.
const max_offset = 611_999s

fn OfficeTime.in_utc(self) -> Moment { @date.at(@clock) }

// What the clock shows at `moment`, as the moment at which UTC shows the same.
fn reading(time_zone: Zone, moment: Moment) -> Moment {
  moment + time_zone.offset_at(moment).seconds * 1s
}

fn is_on(time_zone: Zone, moment: Moment, date: Date) -> Bool {
  date.start_of_day() <= reading(time_zone, moment) < date.start_of_day() + 24h
}

fn on_clock(time_zone: Zone, moment: Moment) -> ZonedTime {
  zoned(moment, time_zone.offset_at(moment).seconds)
}

// Reads a clock that has this offset. `Zone.to_local` won't do, since it gives the nearest date in
// place of one that a Date can't hold.
fn zoned(moment: Moment, offset_seconds: OffsetSeconds) -> ZonedTime {
  spec ms = moment.ms() + offset_seconds * 1000

  claim if succeeds {
    result.moment == moment and result.offset_seconds == offset_seconds and adds_up(result)
  }

  claim (fails ClockProblem.before_first_date) == (ms < time.min_millis)
  claim (fails NoDeadline.past_last_date) == (ms >= end_of_timeline())

  in_utc = moment + offset_seconds * 1s
  if in_utc.ms() < time.min_millis { fail ClockProblem.before_first_date }
  if in_utc.ms() > time.max_millis { fail NoDeadline.past_last_date }
  ZonedTime { moment, date: time.date(in_utc), clock: time.time_of_day(in_utc), offset_seconds }
}

// The claims know a zone only by its offset at each moment.

spec fn offset(time_zone: Zone, moment: Moment) -> Int { time_zone.offset_at(moment).seconds }

// What the clock shows, in microseconds along the timeline.
spec fn shown(time_zone: Zone, moment: Moment) -> Int {
  moment.micros() + offset(time_zone, moment) * 1_000_000
}

spec fn shows(time_zone: Zone, moment: Moment, at: OfficeTime) -> Bool {
  shown(time_zone, moment) == timeline(at) * 1000
}

// Whether the date and the clock are the moment plus the offset.
spec fn adds_up(at: ZonedTime) -> Bool {
  at.date.day_number() * day_ms + at.clock.ms_since_midnight()
    == at.moment.ms() + at.offset_seconds * 1000
}

// Whether this is what the zone's clock shows at that moment.
spec fn is_true(time_zone: Zone, at: ZonedTime) -> Bool {
  adds_up(at) and at.offset_seconds == offset(time_zone, at.moment)
}

spec fn is_skipped(time_zone: Zone, at: OfficeTime) -> Bool {
  every t: Moment { not shows(time_zone, t, at) }
}

spec fn is_repeated(time_zone: Zone, at: OfficeTime) -> Bool {
  any first: Moment {
    shows(time_zone, first, at)
      and any second: Moment { first < second and shows(time_zone, second, at) }
  }
}

spec fn is_meant(time_zone: Zone, start: OfficeTime, showing: Showing?, moment: Moment) -> Bool {
  shows(time_zone, moment, start) and match showing {
    none => every t: Moment {
      if shows(time_zone, t, start) { t == moment }
    }
    some(:first) => every t: Moment {
      if shows(time_zone, t, start) { moment <= t }
    }
    some(:second) => (every t: Moment {
      if shows(time_zone, t, start) { t == moment }
    })
      or any first: Moment {
        first < moment and shows(time_zone, first, start) and every t: Moment {
          if t < moment and shows(time_zone, t, start) { t == first }
        }
      }
  }
}

spec fn never_shows(time_zone: Zone, at: OfficeTime, from: Moment) -> Bool {
  every t: Moment {
    if from <= t { not shows(time_zone, t, at) }
  }
}

spec fn is_first_showing(time_zone: Zone, at: OfficeTime, from: Moment, moment: Moment) -> Bool {
  from <= moment and shows(time_zone, moment, at) and every t: Moment {
    if from <= t < moment { not shows(time_zone, t, at) }
  }
}

// Whether the clock is first past `at` at this moment.
spec fn is_jump(time_zone: Zone, at: OfficeTime, from: Moment, moment: Moment) -> Bool {
  from <= moment and shown(time_zone, moment) > timeline(at) * 1000 and every t: Moment {
    if from <= t < moment { shown(time_zone, t) < timeline(at) * 1000 }
  }
}

spec fn shown_day(time_zone: Zone, moment: Moment) -> Int {
  shown(time_zone, moment).floor_div(day_ms * 1000)
}

// Rule 2 in NOTES.md: whether a deadline that carries to `at`, from a plain sum at `from`, is due
// at `due`.
spec fn is_due(time_zone: Zone, at: OfficeTime, from: Moment, due: Moment) -> Bool {
  is_first_showing(time_zone, at, from, due)
    or (never_shows(time_zone, at, from) and any jump: Moment {
      is_jump(time_zone, at, from, jump)
        and if shown_day(time_zone, jump) == at.date.day_number() {
          due == jump
        } else {
          due.micros() % 1000 == 0 and 0 < jump.micros() - due.micros() <= 1000
        }
    })
}

// Whether the clock passes `at` by a jump from an earlier date to a later one.
spec fn skips_date(time_zone: Zone, at: OfficeTime, from: Moment) -> Bool {
  never_shows(time_zone, at, from) and any jump: Moment {
    is_jump(time_zone, at, from, jump)
      and shown_day(time_zone, (jump - 1us).round_down(1ms))
        < at.date.day_number()
        < shown_day(time_zone, jump)
  }
}

spec fn is_hour_on(time_zone: Zone, moment: Moment, not_before: Date?) -> Bool {
  shown(time_zone, moment).floor_mod(hour_ms * 1000) == 0
    and if not_before is some(date) {
      shown_day(time_zone, moment) >= date.day_number()
    } else {
      true
    }
}

spec fn is_next_hour(time_zone: Zone, from: Moment, not_before: Date?, moment: Moment) -> Bool {
  from <= moment and is_hour_on(time_zone, moment, not_before) and every t: Moment {
    if from <= t < moment { not is_hour_on(time_zone, t, not_before) }
  }
}

// Whether the clock has shown a later date since `from`.
spec fn has_gone_back(time_zone: Zone, from: Moment, moment: Moment) -> Bool {
  any t: Moment {
    from <= t < moment and shown_day(time_zone, t) > shown_day(time_zone, moment)
  }
}

// Whether rounding from `from` may pass this moment. If it's a whole hour, the lookup has to have
// said that its day is closed, unless the clock has gone back to that day.
spec fn may_pass(time_zone: Zone, from: Moment, moment: Moment) -> Bool {
  not is_hour_on(time_zone, moment, none)
    or were_closed(shown_day(time_zone, moment), shown_day(time_zone, moment))
    or has_gone_back(time_zone, from, moment)
}

spec fn may_pass_all(time_zone: Zone, from: Moment, until: Moment) -> Bool {
  every t: Moment {
    if from <= t < until { may_pass(time_zone, from, t) }
  }
}

// Rule 12 in NOTES.md: whether a deadline at `from` rounds to `due`.
spec fn is_rounded(time_zone: Zone, from: Moment, due: Moment) -> Bool {
  from <= due and may_pass_all(time_zone, from, due) and any first: Moment {
    is_next_hour(time_zone, from, none, first)
      and (due == first or were_closed(shown_day(time_zone, first), shown_day(time_zone, first)))
  }
}

// Whether these are just the days from `first_day` on that the lookup said are closed, in order.
spec fn are_the_closed_days(first_day: Int, skipped: [Date]) -> Bool {
  (every skip in skipped { first_day <= skip.day_number() and ask(skip) returned true })
    and (every i in 1..skipped.size { skipped[i - 1] < skipped[i] })
    and every date: Date {
      ask(date) never returned true or date.day_number() < first_day or skipped.has(date)
    }
}

spec fn changes_at(time_zone: Zone, moment: Moment) -> Bool {
  offset(time_zone, moment) != offset(time_zone, moment - 1us)
}

// Whether a later change takes the clock from or to a date that a Date can't hold.
spec fn changes_outside_dates(time_zone: Zone, after: Moment) -> Bool {
  any t: Moment {
    after < t
      and changes_at(time_zone, t)
      and not (has_date(t.ms() + offset(time_zone, t) * 1000)
        and has_date(t.ms() + offset(time_zone, t - 1us) * 1000))
  }
}

spec fn has_date(ms: Int) -> Bool { time.min_millis <= ms < end_of_timeline() }

spec fn are_the_changes(
  time_zone: Zone,
  after: Moment,
  through: Moment,
  changes: [ClockChange],
) -> Bool {
  (every change in changes {
    after < change.to.moment <= through
      and changes_at(time_zone, change.to.moment)
      and is_true(time_zone, change.to)
      and adds_up(change.from)
      and change.from.moment == change.to.moment
      and change.from.offset_seconds == offset(time_zone, change.to.moment - 1us)
  })
    and (every i in 1..changes.size { changes[i - 1].to.moment < changes[i].to.moment })
    and every t: Moment {
      if after < t <= through and changes_at(time_zone, t) {
        any change in changes { change.to.moment == t }
      }
    }
}
