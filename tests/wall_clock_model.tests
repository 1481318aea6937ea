// Compares the package with a clerk who looks at the office's clock every half hour. The clerk
// keeps their own list of its changes, and counts in ticks, which are half hours since 2027-01-01.

import hour_periods {
  ClockChange, ClockProblem, NoDeadline, OfficeTime, Showing, WallClockDeadline, ZonedTime,
  deadline, wall_clock_deadline,
}
import random
import time { Date, TimeOfDay }
import zone { Offset, OffsetSeconds, Zone }
import ./outcomes { ShortLimit, outcome }

const ticks_a_day = 48
const max_offset = 60

// The clock begins at UTC, and takes each offset from its tick on.
type Clockwork { changes: List<(Int, Int)> }

fn Clockwork.offset(self, tick: Int) -> Int {
  @changes.last_where(((at, _)) => at <= tick)?.1 else 0
}

fn Clockwork.shows(self, tick: Int) -> Int { tick + @offset(tick) }

fn Clockwork.showings(self, shown: Int) -> List<Int> {
  var ticks = List<Int>()
  for tick in shown - max_offset..=shown + max_offset {
    if @shows(tick) == shown { ticks.push(tick) }
  }

  ticks
}

fn Clockwork.as_zone(self) -> Zone {
  Zone.from_changes(
    Offset { seconds: 0, name: "" },
    @changes.map(
      ((at, offset)) => (moment_of(at), Offset { seconds: offset * 1800, name: "{at}" })
    ),
  )
}

fn moment_of(tick: Int) -> Moment {
  Date { year: 2027, month: 1, day: 1 }.start_of_day() + tick * 30m
}

fn date_of(tick: Int) -> Date { time.date(moment_of(tick)) }

fn office_time(tick: Int) -> OfficeTime {
  OfficeTime { date: date_of(tick), clock: time.time_of_day(moment_of(tick)) }
}

fn written(tick: Int, offset: Int, less: Duration = 0s) -> ZonedTime {
  shown = moment_of(tick + offset) - less
  ZonedTime {
    moment: moment_of(tick) - less,
    date: time.date(shown),
    clock: time.time_of_day(shown),
    offset_seconds: offset * 1800,
  }
}

fn carry_by_hand(clock: Clockwork, sum: Int, wanted: Int) -> ZonedTime {
  if clock.showings(wanted).first_where(tick => tick >= sum) is some(tick) {
    return written(tick, clock.offset(tick))
  }

  var jump = sum
  while clock.shows(jump) < wanted { jump += 1 }
  if date_of(clock.shows(jump)) == date_of(wanted) { return written(jump, clock.offset(jump)) }
  if date_of(clock.shows(jump - 1)) != date_of(wanted) {
    fail ClockProblem.no_such_time(office_time(wanted))
  }

  written(jump, clock.offset(jump - 1), less: 1ms)
}

data Question {
  start: Int,
  showing: Showing?,
  hours: Int,
  carry_limit: Int,
  closed: Set<Date>,
  round_up: Bool,
}

// Watches the clock from the unrounded deadline on, until it shows a whole hour on an open day.
fn round_by_hand(
  clock: Clockwork,
  asked: Question,
  unrounded: ZonedTime,
  edit skipped: List<Date>,
) -> ZonedTime {
  var tick = (unrounded.moment - moment_of(0)).ms().ceil_div(1_800_000)
  var open_day = unrounded.date, is_first = true
  loop {
    date = date_of(clock.shows(tick))
    if clock.shows(tick) % 2 == 0 {
      if date > open_day {
        open_day = date
        while asked.closed.has(open_day) {
          if skipped.size == asked.carry_limit {
            fail NoDeadline.no_open_day(first: date, last: open_day)
          }

          skipped.push(open_day)
          open_day = open_day.plus_days(1) else panic("the clerk's dates are near 2027")
        }
      }

      if date == open_day or (is_first and not asked.closed.has(date)) {
        return written(tick, clock.offset(tick))
      }

      is_first = false
    }

    tick += 1
  }
}

fn count_by_hand(clock: Clockwork, asked: Question) -> WallClockDeadline {
  showings = clock.showings(asked.start)
  if showings.is_empty() { fail ClockProblem.no_such_time(office_time(asked.start)) }
  if showings.size > 1 and asked.showing is none {
    fail ClockProblem.shown_twice(office_time(asked.start))
  }

  began = showings[if showings.size > 1 and asked.showing == :second { 1 } else { 0 }]
  sum = began + 2 * asked.hours
  plain_sum = written(sum, clock.offset(sum))

  var wanted = clock.shows(sum), skipped = List<Date>()
  while asked.closed.has(date_of(wanted)) {
    if skipped.size == asked.carry_limit {
      fail NoDeadline.no_open_day(first: plain_sum.date, last: date_of(wanted))
    }

    skipped.push(date_of(wanted))
    wanted += ticks_a_day
  }

  var due = if skipped.is_empty() { plain_sum } else { carry_by_hand(clock, sum, wanted) }
  if asked.round_up {
    due = round_by_hand(clock, asked, unrounded: copy due, edit skipped)
  }

  var changes = List<ClockChange>(), tick = began + 1
  while moment_of(tick) <= due.moment {
    from = written(tick, clock.offset(tick - 1))
    to = written(tick, clock.offset(tick))
    if from != to { changes.push(ClockChange { from, to }) }
    tick += 1
  }

  WallClockDeadline { due, plain_sum, skipped, changes }
}

test "it agrees with the clerk, however the clock changes" (seed: u64) {
  // Changes come close together, and some are of more than two days.
  var rng = random.new(seed), clock = Clockwork { changes: [] }, tick = 0
  for _ in 0..rng.below(6) {
    tick += 1 + rng.below(if rng.below(2) == 0 { 4 } else { 150 })
    reach = if rng.below(2) == 0 { 4 } else { max_offset }
    clock.changes.push((tick, rng.below(2 * reach + 1) - reach))
  }

  var closed = Set<Date>()
  for day in -5..15 {
    if rng.below(2) == 0 { closed.add(date_of(day * ticks_a_day)) }
  }

  time_zone = clock.as_zone()
  round_up = each(false, true)
  showings: List<Showing?> = [none, :first, :second]
  for start in -ticks_a_day..5 * ticks_a_day {
    showing = showings[rng.below(3)]
    asked = Question {
      start,
      showing,
      hours: rng.below(60),
      carry_limit: rng.below(5),
      closed,
      round_up,
    }

    actual = outcome(
      () => wall_clock_deadline(
        office_time(start),
        asked.hours,
        asked.carry_limit,
        time_zone,
        date => closed.has(date),
        showing,
        round_up,
      )
    )

    expect actual == outcome(() => count_by_hand(clock, asked))
  }
}

fn compare_both_ways(
  start: OfficeTime,
  hours: Int,
  carry_limit: Int,
  seconds: OffsetSeconds,
  is_closed: readonly fn(Date) -> Bool,
) {
  fixed = Zone.from_changes(Offset { seconds, name: "" }, [])
  for round_up in [false, true] {
    by_wall_clock = outcome(() => {
      found = wall_clock_deadline(start, hours, carry_limit, fixed, is_closed, none, round_up)
      expect found.changes.is_empty()
      hour_periods.Deadline {
        due: OfficeTime { date: found.due.date, clock: found.due.clock },
        plain_sum: OfficeTime { date: found.plain_sum.date, clock: found.plain_sum.clock },
        skipped: found.skipped,
      }
    })

    expect by_wall_clock == outcome(() => deadline(start, hours, carry_limit, is_closed, round_up))
  }
}

test "both ways agree in a zone whose clock never changes" (
  start: OfficeTime,
  hours: u32,
  carry_limit: ShortLimit,
  seconds: OffsetSeconds,
  is_closed_on: [Bool; 31],
) {
  compare_both_ways(start, hours, carry_limit, seconds, date => is_closed_on[date.day - 1])
}

test "both ways agree at the first and last dates, however far the clock is from UTC" {
  seconds: OffsetSeconds = each(-611_999, -18_000, 0, 50_400, 611_999)
  start = OfficeTime {
    date: each(Date { year: 0, month: 1, day: 1 }, Date { year: 9999, month: 12, day: 30 }),
    clock: TimeOfDay.from_ms_since_midnight(each(0, 86_399_999)),
  }

  for hours in [0, 1, 24, 25, 47, 48, 87_658_199, 87_658_200, 200_000_000, Int.max_value()] {
    for carry_limit in 0..=2 {
      compare_both_ways(start, hours, carry_limit, seconds, date => date.day != 2)
    }
  }
}
