// Counts by the clock on the office's wall, which may jump forward or go back.

part of hour_periods

// Like `deadline`, but `start` and the answer are on the clock of `time_zone`. The hours are
// elapsed time, whatever the clock does, and a deadline carries to the same time on the clock.
//
// If the clock shows `start` twice, `showing` has to say which is meant. Otherwise it's ignored.
// `round_up` goes by the whole hours that the clock shows.
pub fn wall_clock_deadline<E>(
  start: OfficeTime,
  hours: Hours,
  carry_limit: CarryLimit,
  time_zone: Zone,
  is_closed: readonly fn(Date) -> Bool fails E,
  showing: Showing? = none,
  round_up: Bool = false,
) -> WallClockDeadline fails NoDeadline | ClockProblem | E {
  // `start_moment` has claims of its own, which say what these mean.
  spec is_known = start_moment(time_zone, start, showing) succeeds
  spec meant = start_moment(time_zone, start, showing) catch _ { start.in_utc() }
  spec end = meant + hours * 1h
  spec first_day = shown_day(time_zone, end)

  // The plain sum is exactly the hours after the start, and each time is what the clock shows.
  claim if succeeds {
    result.plain_sum.moment.micros() == meant.micros() + hours * hour_us
  }

  claim if succeeds {
    matches_zone(time_zone, result.plain_sum) and matches_zone(time_zone, result.due)
  }

  claim if succeeds {
    are_the_changes(time_zone, meant, result.due.moment, result.changes)
  }

  // The skipped days are those that the lookup said were closed. Only rounding leaves gaps.
  claim if succeeds {
    result.skipped.size <= carry_limit and are_the_closed_days(first_day, result.skipped)
  }

  claim if succeeds and not round_up {
    time.days_between(result.plain_sum.date, result.due.date) == result.skipped.size
      and every i, skip in result.skipped { skip.day_number() == first_day + i }
  }

  claim if succeeds {
    ask(result.due.date) returned false and ask(result.due.date) never returned true
  }

  claim if succeeds { result.due.moment >= result.plain_sum.moment }
  claim if succeeds and not round_up and result.skipped.is_empty() {
    result.due == result.plain_sum
  }

  claim if succeeds and not round_up {
    is_due(
      time_zone,
      OfficeTime { date: result.due.date, clock: result.plain_sum.clock },
      result.plain_sum.moment,
      result.due.moment,
    )
  }

  // Rounding starts from the deadline that the claims above describe.
  claim if succeeds and round_up { is_whole_hour(result.due.clock) }
  claim if succeeds and round_up {
    any unrounded: ZonedTime {
      matches_zone(time_zone, unrounded)
        and first_day <= unrounded.date.day_number()
        and were_closed(first_day, unrounded.date.day_number() - 1)
        and ask(unrounded.date) returned false
        and is_due(
          time_zone,
          OfficeTime { date: unrounded.date, clock: result.plain_sum.clock },
          result.plain_sum.moment,
          unrounded.moment,
        )
        and is_rounded(time_zone, unrounded.moment, result.due.moment)
    }
  }

  // It asks nothing unless it knows the start. Then it asks about no day twice, and without
  // rounding it goes in order.
  claim if not is_known {
    ask never called
      and (fails ClockProblem.no_such_time(start) or fails ClockProblem.shown_twice(start))
  }

  claim before ask(asked) { ask(asked) never returned _ }
  claim before ask(asked) {
    round_up or (asked.day_number() == first_day + ask.calls.size and ask.calls.size <= carry_limit)
  }

  // Each of its own failures has the cause that it names.
  claim (succeeds or fails NoDeadline or fails ClockProblem) == (ask never failed)
  claim (fails ClockProblem.shown_twice(_)) == (showing is none and is_repeated(time_zone, start))
  claim if fails ClockProblem.no_such_time(at) {
    is_never_shown(time_zone, start)
      or (were_closed(first_day, at.date.day_number() - 1)
        and ask(at.date) returned false
        and shown(time_zone, end)
          == first_day * day_us + at.clock.ms_since_midnight() * millisecond_us
        and jumps_over_date(time_zone, at, end))
  }

  claim if fails NoDeadline.no_open_day(first, last) {
    first <= last
      and were_closed(first.day_number(), last.day_number())
      and (round_up
        or (first.day_number() == first_day and last.day_number() == first_day + carry_limit))
  }

  claim if fails NoDeadline.past_last_date {
    changes_outside_dates(time_zone, meant)
      or (were_closed(first_day, first_day + carry_limit)
        and (first_day + carry_limit) * day_us >= end_of_timeline())
      or (round_up and rounded_on_clock failed _)  // Its own claims say when that is.
  }

  claim if fails ClockProblem.before_first_date {
    changes_outside_dates(time_zone, meant) or first_day * day_us < start_of_timeline()
  }

  began = start_moment(time_zone, start, showing)
  plain_sum = plain_sum_in(time_zone, began, hours)

  // Carrying counts dates, so it finds the same open day as it would in standard time.
  var (open_day, skipped) = first_open_day(plain_sum.date, carry_limit, is_closed)

  // `first_open_day` speaks of the plain sum's date, and the claims above of `first_day`.
  prove plain_sum.date.day_number() == first_day
  prove were_closed(first_day, open_day.day_number() - 1)

  unrounded =
    due_at(time_zone, OfficeTime { date: open_day, clock: plain_sum.clock }, from: plain_sum.moment)

  // Listing the changes can fail. That comes before rounding, so that a call which fails without
  // rounding fails in the same way with it.
  var due = unrounded, changes = changes_between(time_zone, after: began, through: unrounded.moment)
  if round_up {
    due = rounded_on_clock(time_zone, unrounded, edit skipped, carry_limit, is_closed)
    changes = changes_between(time_zone, after: began, through: due.moment)

    // `skipped` has every day that the lookup said is closed. The carry listed those before the
    // open day, rounding didn't ask about that day again, and it listed those after it.
    prove every date: Date {
      if plain_sum.date <= date < open_day { skipped.has(date) }
    }

    prove ask(open_day) never returned true
    prove every date: Date {
      ask(date) never returned true or date <= open_day or skipped.has(date)
    }

    // This shows the prover which time is the `unrounded` that the claim on rounding asks for.
    prove is_rounded(time_zone, unrounded.moment, due.moment)
  }

  WallClockDeadline { due, plain_sum, skipped, changes }
}

fn plain_sum_in(time_zone: Zone, start: Moment, hours: Hours) -> ZonedTime {
  claim if succeeds {
    result.moment.micros() == start.micros() + hours * hour_us and matches_zone(time_zone, result)
  }

  // A Moment stops some 10,000 years after the last date, so a sum that's cut short still fails.
  on_clock(time_zone, start + hours * 1h)
}

// Returns the moment that the caller means by `start`.
fn start_moment(time_zone: Zone, start: OfficeTime, showing: Showing?) -> Moment {
  claim fails
    == (is_never_shown(time_zone, start) or (showing is none and is_repeated(time_zone, start)))
  claim if succeeds { is_meant(time_zone, start, showing, result) }
  claim (fails ClockProblem.no_such_time(start)) == is_never_shown(time_zone, start)
  claim (fails ClockProblem.shown_twice(start))
    == (showing is none and is_repeated(time_zone, start))

  first = next_showing(time_zone, start, from: start.in_utc() - max_offset)
    else fail ClockProblem.no_such_time(start)

  second = next_showing(time_zone, start, from: first + 1us) else return first
  match showing else fail ClockProblem.shown_twice(start) {
    :first => first
    :second => second
  }
}

// Returns the deadline for the time `at` on an open day. It looks no earlier than `from`, the plain
// sum, which may itself be the second showing of `at`.
fn due_at(time_zone: Zone, at: OfficeTime, from: Moment) -> ZonedTime {
  proved require shown(time_zone, from) <= timeline(at) and from.micros() % millisecond_us == 0
  claim if succeeds {
    matches_zone(time_zone, result) and result.date == at.date and from <= result.moment
  }

  claim if succeeds { is_due(time_zone, at, from, result.moment) }
  claim if fails {
    fails ClockProblem.no_such_time(at) and jumps_over_date(time_zone, at, from)
  }

  if next_showing(time_zone, at, from) is some(moment) { return on_clock(time_zone, moment) }

  jump = jump_over(time_zone, at, from)
  if is_on(time_zone, jump, at.date) { return on_clock(time_zone, jump) }

  just_before = (jump - 1us).round_down(1ms)
  if is_on(time_zone, just_before, at.date) { return on_clock(time_zone, just_before) }
  fail ClockProblem.no_such_time(at)
}
