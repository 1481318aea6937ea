// Tests `wall_clock_deadline`, apart from its rounding. The headings give the rules' numbers in
// NOTES.md.

import ./tests/helpers {
  Closures, UnknownYear, Weekends, at, autumn_change, day, is_closed_in_2027, is_friday_or_saturday,
  is_weekend, listed, named, new_york, own_zone, spring_change, utc,
}

// Rule 1: the hours are elapsed time, whatever the clock does.

test "the hours are elapsed time, though the clock goes back" {
  found = wall_clock_deadline(at("2027-11-05", "10:23"), 72, 7, new_york(), is_weekend)
  expect "{found.due}" == "2027-11-08 09:23:00 -05:00"
  expect found.due.moment == utc("2027-11-08", "14:23")
  expect found.plain_sum == found.due and found.skipped.is_empty()
  expect listed(found) == [autumn_change]
}

test "when the clock jumps forward, it shows the deadline an hour later than standard time does" {
  start = at("2027-03-12", "10:00")
  monday = at("2027-03-15", "10:00")
  expect deadline(start, 72, 7, is_weekend)
    == Deadline { due: monday, plain_sum: monday, skipped: [] }

  found = wall_clock_deadline(start, 72, 7, new_york(), is_weekend)
  expect "{found.due}" == "2027-03-15 11:00:00 -04:00"
  expect found.skipped.is_empty() and listed(found) == [spring_change]
}

test "a change needn't be an hour" {
  start = at("2027-10-01", "10:00")
  found = wall_clock_deadline(start, 72, 7, named("Australia/Lord_Howe"), is_weekend)
  expect "{found.due}" == "2027-10-04 10:30:00 +11:00"
  expect found.skipped.is_empty()
  expect listed(found) == ["2027-10-03 02:00:00 +10:30 to 2027-10-03 02:30:00 +11:00"]
}

test "a plain sum on an open day is the deadline, even at a second showing" {
  found = wall_clock_deadline(at("2027-11-06", "02:30"), 24, 7, new_york(), is_friday_or_saturday)
  expect "{found.due}" == "2027-11-07 01:30:00 -05:00"
  expect found.skipped.is_empty()
  expect listed(found) == [autumn_change]
}

// Rules 2 to 5: a deadline carries to the same time on the clock, within the limit.

test "a carry keeps the time on the clock, and its limit counts dates" {
  start = at("2027-03-10", "16:30")
  found = wall_clock_deadline(start, 72, 2, new_york(), is_weekend)
  expect "{found.plain_sum}" == "2027-03-13 16:30:00 -05:00"
  expect "{found.due}" == "2027-03-15 16:30:00 -04:00"
  expect found.due.moment - found.plain_sum.moment == 47h
  expect found.skipped == [day("2027-03-13"), day("2027-03-14")]
  expect listed(found) == [spring_change]
  expect wall_clock_deadline(start, 72, 1, new_york(), is_weekend) fails NoDeadline.no_open_day(
    first: day("2027-03-13"),
    last: day("2027-03-14"),
  )

  // These two dates take 49 hours.
  autumn = wall_clock_deadline(at("2027-11-03", "16:30"), 72, 2, new_york(), is_weekend)
  expect autumn.due.moment - autumn.plain_sum.moment == 49h
}

test "a carried time that the clock skips is due at the jump" {
  found = wall_clock_deadline(at("2027-03-11", "02:30"), 24, 7, new_york(), is_friday_or_saturday)
  expect "{found.due}" == "2027-03-14 03:00:00 -04:00"
  expect found.skipped == [day("2027-03-12"), day("2027-03-13")]
  expect listed(found) == [spring_change]
}

test "a carried time that the clock shows twice is due at the first" {
  found = wall_clock_deadline(at("2027-11-04", "01:30"), 24, 7, new_york(), is_friday_or_saturday)
  expect "{found.due}" == "2027-11-07 01:30:00 -04:00"
  expect found.skipped == [day("2027-11-05"), day("2027-11-06")]
  expect found.changes.is_empty()
}

test "if the jump lands on a later date, the deadline is the last millisecond before it" {
  start = at("2027-03-25", "23:30")
  found = wall_clock_deadline(start, 24, 7, named("America/Nuuk"), date => date.weekday() is 5 | 7)
  expect "{found.due}" == "2027-03-27 22:59:59.999 -02:00"
  expect found.skipped == [day("2027-03-26")]
  expect found.changes.is_empty()
}

test "a date that the clock skips fails the call if it's open, and counts if it's closed" {
  apia = named("Pacific/Apia")
  start = at("2011-12-28", "12:00")
  expect wall_clock_deadline(
    start,
    24,
    7,
    apia,
    date => date == day("2011-12-29"),
  ) fails ClockProblem.no_such_time(at("2011-12-30", "12:00"))

  found = wall_clock_deadline(start, 24, 2, apia, date => date.day < 31)
  expect "{found.due}" == "2011-12-31 12:00:00 +14:00"
  expect found.skipped == [day("2011-12-29"), day("2011-12-30")]
}

test "a carry never goes to a showing that's before the plain sum" {
  // The clock goes back from Monday 12:00 to Saturday 06:00, so Monday 09:00 has been once already.
  far_back = own_zone([(utc("2027-01-11", "12:00"), -54h)])
  found = wall_clock_deadline(at("2027-01-08", "15:00"), 72, 7, far_back, is_weekend)
  expect "{found.plain_sum}" == "2027-01-09 09:00:00 -54:00"
  expect "{found.due}" == "2027-01-11 09:00:00 -54:00"
}

test "on the office's clock, a deadline can carry from the first date to the last" {
  last = day("9999-12-31")
  start = at("0000-01-01", "09:00")
  found = wall_clock_deadline(start, 0, Int.max_value(), new_york(), date => date != last)
  expect "{found.due}" == "9999-12-31 09:00:00 -05:00"
  expect found.skipped.size == 3_652_424
  expect found.changes.count(change => change.to.date.year >= 2027) == 2 * (10_000 - 2027)
}

// Rule 7: midnight.

test "a summer deadline's day is the date on the office's clock, from 00:00 on" {
  clock = each("00:30:00", "00:00:00")
  found = wall_clock_deadline(at("2027-07-07", clock), 72, 7, new_york(), is_weekend)
  expect "{found.plain_sum}" == "2027-07-10 {clock} -04:00"
  expect "{found.due}" == "2027-07-12 {clock} -04:00"
  expect found.skipped == [day("2027-07-10"), day("2027-07-11")]
  expect found.changes.is_empty()
}

// Rule 8: what the lookup is asked, and that its failure is passed on.

test "on the office's clock, the lookup is asked once about each day" with Closures = Weekends {} {
  start = at("2027-03-10", "23:30")
  _ = wall_clock_deadline(start, 72, 7, new_york(), date => Closures.is_closed(date))
  expect Closures.is_closed.calls.map(call => call.args.date)
    == [day("2027-03-13"), day("2027-03-14"), day("2027-03-15")]
}

test "on the office's clock, a lookup's failure is passed on unchanged" {
  expect wall_clock_deadline(
    at("2027-12-29", "09:00"),
    48,
    7,
    new_york(),
    is_closed_in_2027,
  ) fails UnknownYear { year: 2028 }
}

// Rule 9: the start is never guessed.

test "a start is a time that the clock shows once, or one of two that the caller chooses" {
  showing: Showing? = each(none, :first, :second)
  expect start_moment(new_york(), at("2027-03-14", "01:59:59.999"), showing)
    == utc("2027-03-14", "06:59:59.999")

  expect start_moment(new_york(), at("2027-03-14", "03:00"), showing) == utc("2027-03-14", "07:00")
  expect start_moment(new_york(), at("2027-11-07", "02:00"), showing) == utc("2027-11-07", "07:00")
  expect start_moment(new_york(), at("2027-03-14", "02:00"), showing) fails :no_such_time(_)

  repeated = at("2027-11-07", "01:00")
  expect start_moment(new_york(), repeated, none) fails :shown_twice(_)
  expect start_moment(new_york(), repeated, :first) == utc("2027-11-07", "05:00")
  expect start_moment(new_york(), repeated, :second) == utc("2027-11-07", "06:00")
}

test "the caller says which showing of a repeated start is meant" {
  first = wall_clock_deadline(at("2027-11-07", "01:30"), 24, 7, new_york(), is_weekend, :first)
  second = wall_clock_deadline(at("2027-11-07", "01:30"), 24, 7, new_york(), is_weekend, :second)
  expect "{first.due}" == "2027-11-08 00:30:00 -05:00"
  expect "{second.due}" == "2027-11-08 01:30:00 -05:00"
  expect listed(first) == [autumn_change] and second.changes.is_empty()
}

test "a skipped or unclear start fails before the lookup is asked" with Closures = Weekends {} {
  hours = each(24, Int.max_value())
  never_shown = at("2027-03-14", "02:30")
  repeated = at("2027-11-07", "01:30")
  expect wall_clock_deadline(
    never_shown,
    hours,
    7,
    new_york(),
    date => Closures.is_closed(date),
  ) fails ClockProblem.no_such_time(never_shown)

  expect wall_clock_deadline(
    repeated,
    hours,
    7,
    new_york(),
    date => Closures.is_closed(date),
  ) fails ClockProblem.shown_twice(repeated)

  expect Closures.is_closed never called
}

// This has to leave `showing` out of the real call, since passing `none` would hide its default.
test "a repeated start fails if the caller leaves out which is meant" with Closures = Weekends {} {
  repeated = at("2027-11-07", "01:30")
  expect wall_clock_deadline(
    repeated,
    48,
    7,
    new_york(),
    date => Closures.is_closed(date),
    round_up: each(false, true),
  ) fails ClockProblem.shown_twice(repeated)

  expect Closures.is_closed never called
}

test "the second showing of three is the second, and not the last" {
  thrice = own_zone([(utc("2027-01-07", "02:00"), -1h), (utc("2027-01-07", "03:00"), -2h)])
  expect start_moment(thrice, at("2027-01-07", "01:30"), :second) == utc("2027-01-07", "02:30")
}

test "a time that the clock jumps over, and then goes back and shows, is a start" {
  undone = own_zone([(utc("2027-01-07", "02:00"), 1h), (utc("2027-01-07", "02:10"), 0h)])
  expect start_moment(undone, at("2027-01-07", "02:30"), none) == utc("2027-01-07", "02:30")
}

// Rule 10: the clock's changes are listed.

test "a change at the start isn't listed, and one at the deadline is" {
  found = wall_clock_deadline(at("2027-03-14", "03:00"), 5711, 7, new_york(), _ => false)
  expect "{found.due}" == "2027-11-07 01:00:00 -05:00"
  expect listed(found) == [autumn_change]
}

test "changes that cancel out are both listed, in order" {
  found = wall_clock_deadline(at("2027-01-07", "09:00"), 365 * 24, 7, new_york(), is_weekend)
  expect listed(found) == [spring_change, autumn_change]
}

test "a change of the zone's name alone isn't listed" {
  // Eastern War Time became Eastern Peace Time.
  expect new_york().next_change(utc("1945-08-13", "00:00")) == utc("1945-08-14", "23:00")
  start = at("1945-08-13", "09:00")
  expect wall_clock_deadline(start, 72, 7, new_york(), is_weekend).changes.is_empty()
}

// The ends of the dates that a Date can hold.

test "the first and last dates are those on the office's clock" {
  // In UTC, this is in the year 10000.
  late = at("9999-12-31", "22:30")
  expect "{wall_clock_deadline(late, 1, 7, new_york(), _ => false).due}"
    == "9999-12-31 23:30:00 -05:00"
  expect wall_clock_deadline(
    late,
    each(2, Int.max_value()),
    7,
    new_york(),
    _ => false,
  ) fails NoDeadline.past_last_date
  expect wall_clock_deadline(late, 1, 7, new_york(), _ => true) fails NoDeadline.past_last_date

  early = at("0000-01-01", "00:00")
  expect "{wall_clock_deadline(early, 0, 0, named("Asia/Tokyo"), _ => false).due}"
    == "0000-01-01 00:00:00 +09:18:59"

  back = own_zone([(utc("0000-01-01", "00:30"), -2h)])
  expect wall_clock_deadline(
    early,
    1,
    7,
    back,
    _ => false,
    :first,
  ) fails ClockProblem.before_first_date

  // The jump lands in the year 10000, but the deadline is before it.
  forward = own_zone([(utc("9999-12-31", "22:00"), 2h)])
  found = wall_clock_deadline(at("9999-12-30", "23:00"), 0, 1, forward, date => date.day == 30)
  expect "{found.due}" == "9999-12-31 21:59:59.999 +00:00"
}

test "a change that can't be written with dates fails the call" {
  // The clock goes back from the midnight that ends the last date.
  back = own_zone([(utc("9999-12-31", "23:00") + 1h, -1h)])
  expect wall_clock_deadline(
    at("9999-12-31", "22:30"),
    2,
    0,
    back,
    _ => false,
  ) fails NoDeadline.past_last_date
}

// The types: how they compare and print.

test "times compare in their real order, whatever the clock shows" {
  earlier = plain_sum_in(new_york(), utc("2027-11-07", "04:45"), 1)
  later = plain_sum_in(new_york(), utc("2027-11-07", "04:15"), 2)
  expect "{earlier}" == "2027-11-07 01:45:00 -04:00" and "{later}" == "2027-11-07 01:15:00 -05:00"
  expect earlier < later and later.moment - earlier.moment == 30m
}

test offset_text {
  0       => "+00:00"
  -1800   => "-00:30"
  20_700  => "+05:45"
  -17_762 => "-04:56:02"
  611_999 => "+169:59:59"
}

expect "{ClockProblem.no_such_time(at("2027-03-14", "02:30"))}"
  == "there's no such time as 2027-03-14 02:30:00 on the office's clock"

expect "{ClockProblem.shown_twice(at("2027-11-07", "01:30"))}"
  == "the office's clock shows 2027-11-07 01:30:00 twice: is the first or the second meant?"

expect "{ClockProblem.before_first_date}" == "the office's clock goes back to before 0000-01-01"
