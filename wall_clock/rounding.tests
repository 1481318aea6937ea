// Tests rounding by the office's clock. The headings give the rules' numbers in NOTES.md.

import /tests/helpers {
  Closures, UnknownYear, Weekends, at, autumn_change, day, is_closed_in_2027, is_friday_or_saturday,
  is_weekend, is_weekend_or_january_19, listed, named, new_york, own_zone, spring_change, utc,
}

type Sundays {}

Sundays is Closures {
  fn is_closed(self, date: Date) -> Bool { date.weekday() == 7 }
}

data UnknownDay { date: Date }

fn fails_for_march_4(date: Date) -> Bool {
  if date == day("2010-03-04") { fail UnknownDay { date } }
  false
}

// Rule 12: the deadline is the clock's next whole hour.

test "the hour is the office's, though its clock is half an hour off from UTC" {
  start = at("2027-01-11", "10:23")
  found = wall_clock_deadline(start, 48, 7, named("Asia/Kolkata"), is_weekend, round_up: true)
  expect "{found.due}" == "2027-01-13 11:00:00 +05:30"
  expect found.skipped.is_empty() and found.changes.is_empty()
}

test "the deadline is rounded after a clock change, and the plain sum isn't" {
  start = at("2027-11-05", "10:23")
  found = wall_clock_deadline(start, 72, 7, new_york(), is_weekend, round_up: true)
  expect "{found.plain_sum}" == "2027-11-08 09:23:00 -05:00"
  expect "{found.due}" == "2027-11-08 10:00:00 -05:00"
  expect found.skipped.is_empty() and listed(found) == [autumn_change]
}

test "a change that lands on a whole hour ends the rounding, and is listed" {
  march = at("2027-03-13", "01:20")
  spring = wall_clock_deadline(march, 24, 7, new_york(), is_friday_or_saturday, round_up: true)
  expect "{spring.plain_sum}" == "2027-03-14 01:20:00 -05:00"
  expect "{spring.due}" == "2027-03-14 03:00:00 -04:00"
  expect spring.due.moment - spring.plain_sum.moment == 40m
  expect spring.skipped.is_empty() and listed(spring) == [spring_change]

  november = at("2027-11-06", "01:20")
  autumn = wall_clock_deadline(november, 24, 7, new_york(), is_friday_or_saturday, round_up: true)
  expect "{autumn.plain_sum}" == "2027-11-07 01:20:00 -04:00"
  expect "{autumn.due}" == "2027-11-07 01:00:00 -05:00"
  expect autumn.due.moment - autumn.plain_sum.moment == 40m
  expect autumn.skipped.is_empty() and listed(autumn) == [autumn_change]
}

test "rounding goes on past a change that lands on a half hour" {
  lord_howe = named("Australia/Lord_Howe")
  start = at("2027-10-02", "01:45")
  found = wall_clock_deadline(start, 24, 7, lord_howe, is_friday_or_saturday, round_up: true)
  expect "{found.plain_sum}" == "2027-10-03 01:45:00 +10:30"
  expect "{found.due}" == "2027-10-03 03:00:00 +11:00"
  expect found.skipped.is_empty()
  expect listed(found) == ["2027-10-03 02:00:00 +10:30 to 2027-10-03 02:30:00 +11:00"]
}

test "a repeated start is rounded from the showing that's meant" {
  repeated = at("2027-11-07", "01:30")
  first = wall_clock_deadline(repeated, 0, 7, new_york(), _ => false, :first, round_up: true)
  expect "{first.due}" == "2027-11-07 01:00:00 -05:00" and listed(first) == [autumn_change]

  second = wall_clock_deadline(repeated, 0, 7, new_york(), _ => false, :second, round_up: true)
  expect "{second.due}" == "2027-11-07 02:00:00 -05:00" and second.changes.is_empty()
}

test "a deadline that's carried to a jump of half an hour is rounded from there" {
  start = at("2027-09-30", "02:15")
  lord_howe = named("Australia/Lord_Howe")
  (round_up, clock) = each((false, "02:30:00"), (true, "03:00:00"))
  found = wall_clock_deadline(start, 24, 7, lord_howe, is_friday_or_saturday, round_up: round_up)
  expect "{found.due}" == "2027-10-03 {clock} +11:00"
  expect found.skipped == [day("2027-10-01"), day("2027-10-02")]
  expect listed(found) == ["2027-10-03 02:00:00 +10:30 to 2027-10-03 02:30:00 +11:00"]
}

test "rounding stays on its day if the clock goes back at midnight" with Closures = Sundays {} {
  start = at("2027-04-02", "23:30")
  santiago = named("America/Santiago")
  found =
    wall_clock_deadline(start, 24, 0, santiago, date => Closures.is_closed(date), round_up: true)
  expect "{found.plain_sum}" == "2027-04-03 23:30:00 -03:00"
  expect "{found.due}" == "2027-04-03 23:00:00 -04:00"
  expect found.due.moment - found.plain_sum.moment == 30m and found.skipped.is_empty()
  expect listed(found) == ["2027-04-04 00:00:00 -03:00 to 2027-04-03 23:00:00 -04:00"]
  expect Closures.is_closed.calls.map(call => call.args.date) == [day("2027-04-03")]
}

// Rules 3 and 12: if that's on a closed day, it carries.

test "on the office's clock, rounding into a closed day carries" with Closures = Weekends {} {
  start = at("2027-03-12", "23:30")
  found =
    wall_clock_deadline(start, 0, 7, new_york(), date => Closures.is_closed(date), round_up: true)
  expect "{found.due}" == "2027-03-15 00:00:00 -04:00"
  expect found.skipped == [day("2027-03-13"), day("2027-03-14")]
  expect listed(found) == [spring_change]
  expect Closures.is_closed.calls.map(call => call.args.date)
    == [start.date, day("2027-03-13"), day("2027-03-14"), day("2027-03-15")]

  expect wall_clock_deadline(
    start,
    0,
    1,
    new_york(),
    is_weekend,
    round_up: true,
  ) fails NoDeadline.no_open_day(first: day("2027-03-13"), last: day("2027-03-14"))
}

test "a rounded deadline carries to the first whole hour of the open day" {
  // The clock jumps from the end of Thursday to Friday 01:00.
  cairo = named("Africa/Cairo")
  thursday = at("2027-04-29", "23:30")
  found = wall_clock_deadline(thursday, 0, 7, cairo, is_friday_or_saturday, round_up: true)
  expect "{found.due}" == "2027-05-02 00:00:00 +03:00"

  eve = at("2027-04-28", "23:30")
  to_friday = wall_clock_deadline(eve, 0, 7, cairo, date => date.weekday() == 4, round_up: true)
  expect "{to_friday.due}" == "2027-04-30 01:00:00 +03:00"
}

test "the last millisecond before a jump doesn't round into a closed day" {
  nuuk = named("America/Nuuk")
  start = at("2027-03-25", "23:30")
  found = wall_clock_deadline(start, 24, 7, nuuk, date => date.weekday() is 5 | 7, round_up: true)
  expect "{found.due}" == "2027-03-29 00:00:00 -01:00"
  expect found.skipped == [day("2027-03-26"), day("2027-03-28")]
}

test "a rounded deadline can carry from the first date to the last" {
  start = at("0000-01-01", "23:30")
  last = day("9999-12-31")
  found = wall_clock_deadline(
    start,
    0,
    Int.max_value(),
    new_york(),
    date => start.date < date < last,
    round_up: true,
  )

  expect "{found.due}" == "9999-12-31 00:00:00 -05:00"
  expect found.skipped.size == 3_652_423
}

// Rule 5: the carries before and after rounding share the limit.

test "on the office's clock, days skipped before rounding use up the limit" {
  start = at("2027-01-13", "23:30")
  saturday = day("2027-01-16")
  sunday = day("2027-01-17")
  tuesday = day("2027-01-19")
  unrounded = wall_clock_deadline(start, 72, 2, new_york(), is_weekend_or_january_19)
  expect "{unrounded.due}" == "2027-01-18 23:30:00 -05:00"
    and unrounded.skipped == [saturday, sunday]
  expect wall_clock_deadline(
    start,
    72,
    2,
    new_york(),
    is_weekend_or_january_19,
    round_up: true,
  ) fails NoDeadline.no_open_day(first: tuesday, last: tuesday)

  found = wall_clock_deadline(start, 72, 3, new_york(), is_weekend_or_january_19, round_up: true)
  expect "{found.due}" == "2027-01-20 00:00:00 -05:00"
  expect found.skipped == [saturday, sunday, tuesday]
}

test "the carries on each side of a date that the clock skips share the limit" {
  apia = named("Pacific/Apia")
  start = at("2011-12-28", "23:30")
  closed = [day("2011-12-29"), day("2011-12-31")]
  found = wall_clock_deadline(start, 0, 2, apia, date => closed.has(date), round_up: true)
  expect "{found.due}" == "2012-01-01 00:00:00 +14:00" and found.skipped == closed
  expect wall_clock_deadline(
    start,
    0,
    1,
    apia,
    date => closed.has(date),
    round_up: true,
  ) fails NoDeadline.no_open_day(first: day("2011-12-31"), last: day("2011-12-31"))
}

// Rules 8 and 13: failures.

test "on the office's clock, rounding fails if it passes the last date, or the lookup fails" {
  late = at("9999-12-31", "22:30")
  expect "{wall_clock_deadline(late, 0, 7, new_york(), _ => false, round_up: true).due}"
    == "9999-12-31 23:00:00 -05:00"
  expect wall_clock_deadline(
    late,
    1,
    7,
    new_york(),
    _ => false,
    round_up: true,
  ) fails NoDeadline.past_last_date
  expect wall_clock_deadline(
    at("2027-12-30", "23:30"),
    0,
    7,
    new_york(),
    is_closed_in_2027,
    round_up: true,
  ) fails UnknownYear { year: 2028 }
}

test "a lookup's failure about the date that rounding goes back to is passed on unchanged" {
  casey = named("Antarctica/Casey")
  start = at("2010-03-05", "01:30")
  found = wall_clock_deadline(start, 0, 7, casey, fails_for_march_4, :first)
  expect "{found.due}" == "2010-03-05 01:30:00 +11:00"
  expect wall_clock_deadline(
    start,
    0,
    7,
    casey,
    fails_for_march_4,
    :first,
    round_up: true,
  ) fails UnknownDay { date: day("2010-03-04") }
}

test "a change that fails the call does so before rounding can fail in another way" {
  // The clock dips into the year before the first. Rounding would then reach a closed day.
  dip = own_zone([(utc("0000-01-01", "01:00"), -2h), (utc("0000-01-01", "01:10"), 0h)])
  expect wall_clock_deadline(
    at("0000-01-01", "00:30"),
    23,
    0,
    dip,
    date => date.day == 2,
    round_up: each(false, true),
  ) fails ClockProblem.before_first_date
}

// The other rules, for a clock that skips a date or goes back over midnight.

test "rounding passes over a date that the clock skips" {
  // The clock goes from the end of Thursday, December 29 to Saturday.
  apia = named("Pacific/Apia")
  thursday = at("2011-12-29", "23:30")
  found = wall_clock_deadline(thursday, 0, 7, apia, date => date.day == 30, round_up: true)
  expect "{found.due}" == "2011-12-31 00:00:00 +14:00" and found.skipped.is_empty()

  wednesday = at("2011-12-28", "23:30")
  carried = wall_clock_deadline(wednesday, 0, 7, apia, date => date.day == 29, round_up: true)
  expect carried.due == found.due and carried.skipped == [thursday.date]
}

test "rounding follows the clock back to an earlier date, unless that's closed" {
  // The clock goes back from March 5 02:00 to March 4 23:00.
  casey = named("Antarctica/Casey")
  start = at("2010-03-05", "01:30")
  expect "{wall_clock_deadline(start, 0, 7, casey, _ => false, :first, round_up: true).due}"
    == "2010-03-04 23:00:00 +08:00"

  found = wall_clock_deadline(start, 0, 7, casey, date => date.day == 4, :first, round_up: true)
  expect "{found.due}" == "2010-03-05 00:00:00 +08:00" and found.skipped.is_empty()
}

test "a day that's already skipped isn't asked about or listed again" with Closures = Weekends {} {
  back = own_zone([(utc("2027-01-11", "01:00"), -2h)])
  start = at("2027-01-10", "00:30")
  found = wall_clock_deadline(start, 0, 7, back, date => Closures.is_closed(date), round_up: true)
  expect "{found.due}" == "2027-01-11 00:00:00 -02:00" and found.skipped == [day("2027-01-10")]
  expect Closures.is_closed.calls.size == 2
}
