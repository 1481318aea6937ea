// Reads a zone's clock: what it shows at a moment, when it shows a time, and how it changes.
// Nothing here knows about closed days.

part of hour_periods

// No zone's clock is further than this from UTC, since it's the limit of OffsetSeconds.
const max_offset = 611_999s

// Returns the first moment, from `from` on, at which the clock is past a time that it skips.
fn jump_over(time_zone: Zone, at: OfficeTime, from: Moment) -> Moment {
  proved require never_shows(time_zone, at, from)
  claim is_jump(time_zone, at, from, result)

  var moment = from
  while reading(time_zone, moment) < at.in_utc() and time_zone.next_change(moment) is some(change) {
    invariant from <= moment and every t: Moment {
      if from <= t < moment { shown(time_zone, t) < timeline(at) }
    }

    decreases last_moment_us - moment.micros()

    // At this offset the clock would come to show `at`, so the change must come first.
    prove not shows(time_zone, would_show(time_zone, at.in_utc(), as_of: moment), at)
    moment = change
  }

  // For the same reason, the changes can't have run out before the clock was past `at`.
  spec showing = would_show(time_zone, at.in_utc(), as_of: moment)
  prove showing < moment or not shows(time_zone, showing, at)
  moment
}

// Returns the first moment at which the clock shows `at`, leaving out any before `from`.
// `Zone.to_moment` won't do, since it only gives the first showing and the last.
fn next_showing(time_zone: Zone, at: OfficeTime, from: Moment) -> Moment? {
  claim match result {
    some(moment) => is_first_showing(time_zone, at, from, moment)
    none => never_shows(time_zone, at, from)
  }

  var since = from
  while since <= at.in_utc() + max_offset {
    invariant from <= since and every t: Moment {
      if from <= t < since { not shows(time_zone, t, at) }
    }

    decreases last_moment_us - since.micros()

    moment = would_show(time_zone, at.in_utc(), as_of: since)
    change = time_zone.next_change(since)
    if since <= moment and (change is not some(until) or moment < until) { return moment }
    since = try change
  }

  none
}

fn changes_between(time_zone: Zone, after: Moment, through: Moment) -> List<ClockChange> {
  claim if succeeds { are_the_changes(time_zone, after, through, result) }
  claim if fails {
    (fails NoDeadline.past_last_date or fails ClockProblem.before_first_date)
      and changes_outside_dates(time_zone, after)
  }

  var changes = List<ClockChange>(), since = after
  while time_zone.next_change(since) is some(moment) and moment <= through {
    invariant since == after or after < since <= through
    invariant are_the_changes(time_zone, after, since, changes)
    decreases last_moment_us - since.micros()

    // A zone also changes when it's only renamed, which does nothing to the clock.
    before = time_zone.offset_at(since).seconds
    if time_zone.offset_at(moment).seconds != before {
      changes.push(ClockChange { from: zoned(moment, before), to: on_clock(time_zone, moment) })
    }

    since = moment
  }

  changes
}

fn OfficeTime.in_utc(self) -> Moment { @date.at(@clock) }

// What the clock shows at `moment`, as the moment at which UTC shows the same.
fn reading(time_zone: Zone, moment: Moment) -> Moment {
  moment + time_zone.offset_at(moment).seconds * 1s
}

// The moment at which the clock would read `wanted`, if it kept the offset that it has `as_of`.
fn would_show(time_zone: Zone, wanted: Moment, as_of: Moment) -> Moment {
  wanted - time_zone.offset_at(as_of).seconds * 1s
}

fn is_on(time_zone: Zone, moment: Moment, date: Date) -> Bool {
  date.start_of_day() <= reading(time_zone, moment) < date.start_of_day() + 24h
}

fn on_clock(time_zone: Zone, moment: Moment) -> ZonedTime {
  zoned(moment, time_zone.offset_at(moment).seconds)
}

// Reads a clock that has this offset. `Zone.to_local` won't do, since it gives the nearest date in
// place of one that a Date can't hold.
fn zoned(moment: Moment, offset_seconds: OffsetSeconds) -> ZonedTime {
  spec shown_us = moment.micros() + offset_seconds * second_us

  claim if succeeds {
    result.moment == moment and result.offset_seconds == offset_seconds and adds_up(result)
  }

  claim (fails ClockProblem.before_first_date) == (shown_us < start_of_timeline())
  claim (fails NoDeadline.past_last_date) == (shown_us >= end_of_timeline())

  in_utc = moment + offset_seconds * 1s
  if in_utc.ms() < time.min_millis { fail ClockProblem.before_first_date }
  if in_utc.ms() > time.max_millis { fail NoDeadline.past_last_date }
  ZonedTime { moment, date: time.date(in_utc), clock: time.time_of_day(in_utc), offset_seconds }
}
