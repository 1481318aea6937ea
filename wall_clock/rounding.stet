// Rounds a deadline up to a whole hour of the office's clock.

part of hour_periods

// Moves a deadline on to the first whole hour that the clock shows on an open day. Adds the days
// that it passes over to `skipped`.
//
// An importer's proofs read this code, with no invariants about their own lookup. They can follow
// it because it adds to one list, and leaves straight after it has found the open day. Run
// slow/callers_proof.sh after any change to it.
fn rounded_on_clock<E>(
  time_zone: Zone,
  unrounded: ZonedTime,
  edit skipped: List<Date>,
  carry_limit: CarryLimit,
  is_closed: readonly fn(Date) -> Bool fails E,
) -> ZonedTime fails NoDeadline | ClockProblem | E {
  proved require matches_zone(time_zone, unrounded) and skipped.size <= carry_limit
  proved require every skip in skipped { skip < unrounded.date }
  spec already_skipped = old skipped

  claim if succeeds {
    matches_zone(time_zone, result)
      and is_whole_hour(result.clock)
      and unrounded.moment <= result.moment
  }

  claim if succeeds { may_pass_all(time_zone, unrounded.moment, result.moment) }

  // It's the very first whole hour, unless that's on a closed day.
  claim if succeeds {
    any first: ZonedTime {
      first.date.day_number() == shown_day(time_zone, first.moment)
        and is_next_hour(time_zone, unrounded.moment, none, first.moment)
        and (result == first or already_skipped.has(first.date) or ask(first.date) returned true)
    }
  }

  claim if succeeds {
    (result.date == unrounded.date or ask(result.date) returned false)
      and ask(result.date) never returned true
      and not already_skipped.has(result.date)
  }

  claim if succeeds {
    every ask(asked) returned _ { asked != unrounded.date and not already_skipped.has(asked) }
  }

  // The days that it adds are the later ones that the lookup said were closed, in order.
  claim if succeeds {
    already_skipped.size <= skipped.size <= carry_limit
      and skipped == already_skipped + skipped[already_skipped.size..]
      and are_the_closed_days(unrounded.date.day_number() + 1, skipped[already_skipped.size..])
  }

  claim before ask(asked) {
    ask(asked) never returned _ and asked != unrounded.date and not already_skipped.has(asked)
  }

  claim (succeeds or fails NoDeadline or fails ClockProblem) == (ask never failed)
  claim if fails ClockProblem(_) {
    fails ClockProblem.before_first_date and changes_outside_dates(time_zone, unrounded.moment)
  }

  claim if fails NoDeadline.no_open_day(first, last) {
    first <= last and were_closed(first.day_number(), last.day_number())
  }

  claim if fails NoDeadline.past_last_date {
    every t: Moment {
      if unrounded.moment <= t { may_pass(time_zone, unrounded.moment, t) }
    }
  }

  var due = next_whole_hour(time_zone, unrounded)

  // The clock may have gone back over midnight.
  spec first = due
  if due.date < unrounded.date {
    if not skipped.has(due.date) and not ask(due.date, is_closed) { return due }
    due = next_whole_hour(time_zone, due, not_before: unrounded.date)
  }

  if due.date == unrounded.date { return due }

  // This repeats only if the clock shows no whole hour on the open day.
  spec var added = List<Date>()
  loop {
    invariant matches_zone(time_zone, due)
      and is_whole_hour(due.clock)
      and unrounded.moment <= due.moment
    invariant may_pass_all(time_zone, unrounded.moment, due.moment)
    invariant due == first or already_skipped.has(first.date) or ask(first.date) returned true
    invariant unrounded.date < due.date
    invariant ask never failed and every ask(asked) returned _ {
      asked < due.date and asked != unrounded.date and not already_skipped.has(asked)
    }

    invariant skipped == already_skipped + added and skipped.size <= carry_limit
    invariant are_the_closed_days(unrounded.date.day_number() + 1, added)
    decreases last_date.day_number() - due.date.day_number()

    (open_day, also_skipped) = first_open_day(due.date, carry_limit - skipped.size, is_closed)
    spec added = added + also_skipped
    skipped.append(also_skipped)
    due = next_whole_hour(time_zone, due, not_before: open_day)
    if due.date == open_day { break }
  }

  // The invariants speak of `added`, and the claims of the end of `skipped`.
  prove skipped[already_skipped.size..] == added
  due
}

// Returns the first whole hour that the clock shows from `from` on, leaving out those on any date
// before `not_before`.
fn next_whole_hour(time_zone: Zone, from: ZonedTime, not_before: Date? = none) -> ZonedTime {
  proved require matches_zone(time_zone, from)
  claim if succeeds {
    matches_zone(time_zone, result)
      and is_whole_hour(result.clock)
      and is_next_hour(time_zone, from.moment, not_before, result.moment)
  }

  claim if succeeds {
    result.date.day_number() == shown_day(time_zone, result.moment)
  }

  claim if fails ClockProblem(_) {
    fails ClockProblem.before_first_date and changes_outside_dates(time_zone, from.moment)
  }

  claim if fails NoDeadline(_) {
    fails NoDeadline.past_last_date and every t: Moment {
      if from.moment <= t and is_hour_on(time_zone, t, not_before) {
        shown(time_zone, t) >= end_of_timeline() or has_gone_back(time_zone, from.moment, t)
      }
    }
  }

  var since = from.moment
  loop {
    // No whole hour has been passed, except perhaps one so late that the call fails anyway.
    invariant from.moment <= since and every t: Moment {
      if from.moment <= t < since and t.micros() < safe_moment_us {
        not is_hour_on(time_zone, t, not_before)
      }
    }

    invariant shown(time_zone, since) >= start_of_timeline()
      or changes_outside_dates(time_zone, from.moment)
    decreases last_moment_us - since.micros()

    var hour = reading(time_zone, since).round_up(1h)
    if not_before is some(date) { hour = max(hour, date.start_of_day()) }
    moment = would_show(time_zone, hour, as_of: since)
    if time_zone.next_change(since) is some(change) and change <= moment {
      since = change
    } else {
      return on_clock(time_zone, moment)
    }
  }
}
