// Compares the package with a clerk who counts one hour at a time on a paper calendar. The clerk
// uses none of the package's arithmetic, nor std's, which the proofs take on trust.

import hour_periods { Deadline, NoDeadline, OfficeTime, deadline }
import time { Date, TimeOfDay }
import ./outcomes { ShortLimit, outcome }

fn next_day(date: Date) -> Date {
  is_leap_year = date.year % 4 == 0 and (date.year % 100 != 0 or date.year % 400 == 0)
  month_length = match date.month {
    2 => if is_leap_year { 29 } else { 28 }
    4 | 6 | 9 | 11 => 30
    else => 31
  }

  if date.day < month_length { return Date { ..date, day: date.day + 1 } }
  if date.month < 12 {
    return Date { year: date.year, month: date.month + 1, day: 1 }
  }

  if date.year == 9999 { fail NoDeadline.past_last_date }
  Date { year: date.year + 1, month: 1, day: 1 }
}

fn count_by_hand(
  start: OfficeTime,
  hours: Int,
  carry_limit: Int,
  is_closed: fn(Date) -> Bool,
) -> Deadline {
  var date = start.date, hour: Int = start.clock.hour
  for _ in 0..hours {
    hour += 1
    if hour == 24 {
      hour = 0
      date = next_day(date)
    }
  }

  plain_sum = OfficeTime { date, clock: TimeOfDay { ..start.clock, hour } }
  var skipped = List<Date>()
  for carried in 0..=carry_limit {
    if carried > 0 { date = next_day(date) }
    if not is_closed(date) {
      return Deadline { due: OfficeTime { ..plain_sum, date }, plain_sum, skipped }
    }

    skipped.push(date)
  }

  fail NoDeadline.no_open_day(first: plain_sum.date, last: date)
}

// Walks on from the deadline an hour at a time, until one is on an open day.
fn round_by_hand(found: Deadline, carry_limit: Int, is_closed: fn(Date) -> Bool) -> Deadline {
  clock = found.due.clock
  if clock.minute == 0 and clock.second == 0 and clock.ms == 0 { return found }

  var date = found.due.date, hour: Int = clock.hour, skipped = found.skipped
  loop {
    hour = (hour + 1) % 24
    if hour == 0 { date = next_day(date) }
    if not is_closed(date) {
      due = OfficeTime { date, clock: TimeOfDay { hour, minute: 0, second: 0, ms: 0 } }
      return Deadline { due, plain_sum: found.plain_sum, skipped }
    }

    skipped.push_unique(date)
    if skipped.size > carry_limit {
      fail NoDeadline.no_open_day(first: next_day(found.due.date), last: date)
    }
  }
}

fn compare(start: OfficeTime, hours: Int, carry_limit: Int, is_closed: readonly fn(Date) -> Bool) {
  for round_up in [false, true] {
    by_hand = outcome(() => {
      found = count_by_hand(start, hours, carry_limit, is_closed)
      if round_up { round_by_hand(found, carry_limit, is_closed) } else { found }
    })

    expect outcome(() => deadline(start, hours, carry_limit, is_closed, round_up)) == by_hand
  }
}

test "it agrees with the clerk on any calendar" (
  start: OfficeTime,
  hours: u16,
  carry_limit: ShortLimit,
  is_closed_on: [Bool; 31],
) {
  compare(start, hours, carry_limit, date => is_closed_on[date.day - 1])
}

test "it agrees with the clerk at the ends of February, of a year and of all dates" {
  year = each(0, 1969, 2000, 2027, 2028, 2100, 9999)
  date = each(Date { year, month: 2, day: 27 }, Date { year, month: 12, day: 28 })
  start = OfficeTime {
    date,
    clock: TimeOfDay { hour: each(0, 13, 23), minute: 59, second: 1, ms: 7 },
  }

  for hours in 0..=100 {
    for carry_limit in 0..=4 {
      compare(start, hours, carry_limit, asked => asked.day != 3 and asked.day != 28)
    }
  }
}
