// The terms that the claims about the office's clock are written in. They know a zone only by its
// offset at each moment. They check the code, so they mustn't call it, even where they look alike.

part of hour_periods

// The latest that a Moment can be, in about the year 20,000. Arithmetic stops there, so each loop
// that steps through a zone's changes has to end by then.
const last_moment_us = 1 << 59

// A moment in about the year 11,000. It's too late for any offset to give it a Date, and too early
// for an offset or an hour to take it to `last_moment_us`. Any such moment would do.
const safe_moment_us = last_moment_us / 2

spec fn offset(time_zone: Zone, moment: Moment) -> Int { time_zone.offset_at(moment).seconds }

// What the clock shows, in microseconds along the timeline.
spec fn shown(time_zone: Zone, moment: Moment) -> Int {
  moment.micros() + offset(time_zone, moment) * second_us
}

spec fn shows(time_zone: Zone, moment: Moment, at: OfficeTime) -> Bool {
  shown(time_zone, moment) == timeline(at)
}

// Whether the date and the clock are the moment plus the offset, to the clock's whole millisecond.
spec fn adds_up(at: ZonedTime) -> Bool {
  timeline(OfficeTime { date: at.date, clock: at.clock })
    == at.moment.ms() * millisecond_us + at.offset_seconds * second_us
}

// Whether this is what the zone's clock shows at that moment.
spec fn matches_zone(time_zone: Zone, at: ZonedTime) -> Bool {
  adds_up(at) and at.offset_seconds == offset(time_zone, at.moment)
}

spec fn is_never_shown(time_zone: Zone, at: OfficeTime) -> Bool {
  every t: Moment { not shows(time_zone, t, at) }
}

spec fn is_repeated(time_zone: Zone, at: OfficeTime) -> Bool {
  any first: Moment {
    shows(time_zone, first, at)
      and any second: Moment { first < second and shows(time_zone, second, at) }
  }
}

spec fn is_meant(time_zone: Zone, start: OfficeTime, showing: Showing?, moment: Moment) -> Bool {
  shows(time_zone, moment, start) and match showing {
    none => every t: Moment {
      if shows(time_zone, t, start) { t == moment }
    }
    some(:first) => every t: Moment {
      if shows(time_zone, t, start) { moment <= t }
    }
    some(:second) => (every t: Moment {
      if shows(time_zone, t, start) { t == moment }
    })
      or any first: Moment {
        first < moment and shows(time_zone, first, start) and every t: Moment {
          if t < moment and shows(time_zone, t, start) { t == first }
        }
      }
  }
}

spec fn never_shows(time_zone: Zone, at: OfficeTime, from: Moment) -> Bool {
  every t: Moment {
    if from <= t { not shows(time_zone, t, at) }
  }
}

spec fn is_first_showing(time_zone: Zone, at: OfficeTime, from: Moment, moment: Moment) -> Bool {
  from <= moment and shows(time_zone, moment, at) and every t: Moment {
    if from <= t < moment { not shows(time_zone, t, at) }
  }
}

// Whether the clock is first past `at` at this moment.
spec fn is_jump(time_zone: Zone, at: OfficeTime, from: Moment, moment: Moment) -> Bool {
  from <= moment and shown(time_zone, moment) > timeline(at) and every t: Moment {
    if from <= t < moment { shown(time_zone, t) < timeline(at) }
  }
}

spec fn shown_day(time_zone: Zone, moment: Moment) -> Int {
  shown(time_zone, moment).floor_div(day_us)
}

// Rule 2 in NOTES.md: whether a deadline that carries to `at`, from a plain sum at `from`, is due
// at `due`.
spec fn is_due(time_zone: Zone, at: OfficeTime, from: Moment, due: Moment) -> Bool {
  is_first_showing(time_zone, at, from, due)
    or (never_shows(time_zone, at, from) and any jump: Moment {
      is_jump(time_zone, at, from, jump)
        and if shown_day(time_zone, jump) == at.date.day_number() {
          due == jump
        } else {
          due.micros() % millisecond_us == 0 and 0 < jump.micros() - due.micros() <= millisecond_us
        }
    })
}

// Whether the clock passes `at` by a jump from an earlier date to a later one.
spec fn jumps_over_date(time_zone: Zone, at: OfficeTime, from: Moment) -> Bool {
  never_shows(time_zone, at, from) and any jump: Moment {
    is_jump(time_zone, at, from, jump)
      and shown_day(time_zone, (jump - 1us).round_down(1ms))
        < at.date.day_number()
        < shown_day(time_zone, jump)
  }
}

spec fn is_hour_on(time_zone: Zone, moment: Moment, not_before: Date?) -> Bool {
  shown(time_zone, moment).floor_mod(hour_us) == 0
    and if not_before is some(date) {
      shown_day(time_zone, moment) >= date.day_number()
    } else {
      true
    }
}

spec fn is_next_hour(time_zone: Zone, from: Moment, not_before: Date?, moment: Moment) -> Bool {
  from <= moment and is_hour_on(time_zone, moment, not_before) and every t: Moment {
    if from <= t < moment { not is_hour_on(time_zone, t, not_before) }
  }
}

// Whether the clock has shown a later date since `from`.
spec fn has_gone_back(time_zone: Zone, from: Moment, moment: Moment) -> Bool {
  any t: Moment {
    from <= t < moment and shown_day(time_zone, t) > shown_day(time_zone, moment)
  }
}

// Whether rounding from `from` may pass this moment. If it's a whole hour, the lookup has to have
// said that its day is closed, unless the clock has gone back to that day.
spec fn may_pass(time_zone: Zone, from: Moment, moment: Moment) -> Bool {
  not is_hour_on(time_zone, moment, none)
    or were_closed(shown_day(time_zone, moment), shown_day(time_zone, moment))
    or has_gone_back(time_zone, from, moment)
}

spec fn may_pass_all(time_zone: Zone, from: Moment, until: Moment) -> Bool {
  every t: Moment {
    if from <= t < until { may_pass(time_zone, from, t) }
  }
}

// Rule 12 in NOTES.md: whether a deadline at `from` rounds to `due`.
spec fn is_rounded(time_zone: Zone, from: Moment, due: Moment) -> Bool {
  from <= due and may_pass_all(time_zone, from, due) and any first: Moment {
    is_next_hour(time_zone, from, none, first)
      and (due == first or were_closed(shown_day(time_zone, first), shown_day(time_zone, first)))
  }
}

// Whether these are just the days from `first_day` on that the lookup said are closed, in order.
spec fn are_the_closed_days(first_day: Int, skipped: [Date]) -> Bool {
  (every skip in skipped { first_day <= skip.day_number() and ask(skip) returned true })
    and (every i in 1..skipped.size { skipped[i - 1] < skipped[i] })
    and every date: Date {
      ask(date) never returned true or date.day_number() < first_day or skipped.has(date)
    }
}

spec fn changes_at(time_zone: Zone, moment: Moment) -> Bool {
  offset(time_zone, moment) != offset(time_zone, moment - 1us)
}

// Whether a later change takes the clock from or to a date that a Date can't hold.
spec fn changes_outside_dates(time_zone: Zone, after: Moment) -> Bool {
  any t: Moment {
    after < t
      and changes_at(time_zone, t)
      and not (has_date(shown(time_zone, t))
        and has_date(t.micros() + offset(time_zone, t - 1us) * second_us))
  }
}

spec fn has_date(shown_us: Int) -> Bool { start_of_timeline() <= shown_us < end_of_timeline() }

spec fn are_the_changes(
  time_zone: Zone,
  after: Moment,
  through: Moment,
  changes: [ClockChange],
) -> Bool {
  (every change in changes {
    after < change.to.moment <= through
      and changes_at(time_zone, change.to.moment)
      and matches_zone(time_zone, change.to)
      and adds_up(change.from)
      and change.from.moment == change.to.moment
      and change.from.offset_seconds == offset(time_zone, change.to.moment - 1us)
  })
    and (every i in 1..changes.size { changes[i - 1].to.moment < changes[i].to.moment })
    and every t: Moment {
      if after < t <= through and changes_at(time_zone, t) {
        any change in changes { change.to.moment == t }
      }
    }
}
