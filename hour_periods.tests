import sim
import tasks
import tzdata

fn day(text: Str) -> Date { Date.parse(text) else panic("a test's date is valid") }

fn at(date: Str, clock: Str) -> OfficeTime {
  OfficeTime { date: day(date), clock: TimeOfDay.parse(clock) else panic("a test's time is valid") }
}

// Hours run through midnight, and through the ends of months and years.
expect at("2027-01-07", "09:30").plus_hours(0) == at("2027-01-07", "09:30")
expect at("2027-01-07", "09:30").plus_hours(14) == at("2027-01-07", "23:30")
expect at("2027-01-07", "09:30").plus_hours(15) == at("2027-01-08", "00:30")
expect at("2027-01-07", "23:59:59.999").plus_hours(47) == at("2027-01-09", "22:59:59.999")
expect at("2026-12-30", "17:00").plus_hours(72) == at("2027-01-02", "17:00")
expect at("1969-12-31", "23:15").plus_hours(1) == at("1970-01-01", "00:15")

// February 29 counts only in a leap year.
expect at("2028-02-28", "12:00").plus_hours(48) == at("2028-03-01", "12:00")
expect at("2100-02-28", "12:00").plus_hours(48) == at("2100-03-02", "12:00")

// The sum can reach the last day that a Date can hold, and no further.
expect at("0000-01-01", "00:00").plus_hours(87_658_199) == at("9999-12-31", "23:00")
expect at("0000-01-01", "00:00").plus_hours(87_658_200) is none
expect at("9999-12-31", "23:00").plus_hours(Int.max_value()) is none

expect Hours.of(-1) is none
expect "{at("2027-01-07", "09:30")}" == "2027-01-07 09:30:00"
expect at("2027-01-07", "23:00") < at("2027-01-08", "01:00")

fn is_weekend(date: Date) -> Bool { date.weekday() >= 6 }

// January 4, 2027 is a Monday, and so is the holiday on January 18.
fn is_weekend_or_holiday(date: Date) -> Bool { is_weekend(date) or date == day("2027-01-18") }

test "a period that ends on an open day doesn't move, though it runs through a weekend" {
  found = deadline(at("2027-01-08", "16:30"), 72, 7, is_weekend)
  monday = at("2027-01-11", "16:30")
  expect found == Deadline { due: monday, plain_sum: monday, skipped: [] }
}

test "a period that ends on a closed day carries to the same time on the first open one" {
  expect deadline(at("2027-01-13", "16:30:05.250"), 72, 7, is_weekend_or_holiday) == Deadline {
    due: at("2027-01-19", "16:30:05.250"),
    plain_sum: at("2027-01-16", "16:30:05.250"),
    skipped: [day("2027-01-16"), day("2027-01-17"), day("2027-01-18")],
  }
}

test "a period may start on a closed day, and may have no hours" {
  saturday = at("2027-01-09", "10:00")
  expect deadline(saturday, 48, 0, is_weekend).due == at("2027-01-11", "10:00")
  expect deadline(saturday, 0, 2, is_weekend).due == at("2027-01-11", "10:00")
}

test "midnight belongs to the day that it begins" {
  expect deadline(at("2027-01-08", "00:00"), 24, 7, is_weekend).due == at("2027-01-11", "00:00")
  expect deadline(at("2027-01-10", "00:00"), 24, 7, is_weekend).skipped.is_empty()
  expect deadline(at("2027-01-07", "23:59:59.999"), 24, 7, is_weekend).skipped.is_empty()
}

test "a deadline may move as many days as the limit, and no more" {
  friday = at("2027-01-08", "09:00")
  saturday = day("2027-01-09")
  sunday = day("2027-01-10")
  expect deadline(friday, 24, 2, is_weekend).due == at("2027-01-11", "09:00")
  expect deadline(friday, 24, 1, is_weekend) fails :no_open_day(first: saturday, last: sunday)
  expect deadline(friday, 24, 0, is_weekend) fails :no_open_day(first: saturday, last: saturday)
  expect deadline(friday, 1, 0, is_weekend).due == at("2027-01-08", "10:00")
}

test "neither the sum nor the carry goes past the last date" {
  start = at("9999-12-30", "09:00")
  last = day("9999-12-31")
  expect deadline(start, 0, 7, date => date != last).due == at("9999-12-31", "09:00")
  expect deadline(start, 39, 7, _ => false) fails :past_last_date
  expect deadline(start, Int.max_value(), 7, _ => false) fails :past_last_date
  expect deadline(start, 0, Int.max_value(), _ => true) fails :past_last_date
  expect deadline(start, 0, 1, _ => true) fails :no_open_day(first: start.date, last: last)
}

expect CarryLimit.of(-1) is none
expect "{NoDeadline.past_last_date}" == "the deadline would be after 9999-12-31"

expect "{NoDeadline.no_open_day(first: day("2027-01-09"), last: day("2027-01-10"))}"
  == "no day is open within the carry limit, from 2027-01-09 to 2027-01-10"

data UnknownYear { year: Int }

fn is_closed_in_2027(date: Date) -> Bool {
  if date.year != 2027 { fail UnknownYear { year: date.year } }
  is_weekend(date) or date == day("2027-12-31")
}

data UnknownDay { date: Date }

fn fails_for_march_4(date: Date) -> Bool {
  if date == day("2010-03-04") { fail UnknownDay { date } }
  false
}

test "a lookup that can't answer fails the call with its own failure" {
  start = at("2027-12-29", "09:00")
  expect deadline(start, 24, 7, is_closed_in_2027).due == at("2027-12-30", "09:00")
  expect deadline(start, 48, 7, is_closed_in_2027) fails UnknownYear { year: 2028 }

  // The limit is reached before the lookup would be asked about 2028.
  expect deadline(start, 48, 0, is_closed_in_2027) fails NoDeadline.no_open_day(_, _)
}

port Closures {
  is_closed(date: Date) readonly -> Bool
}

type Weekends {}

Weekends is Closures {
  fn is_closed(self, date: Date) -> Bool { is_weekend(date) }
}

type Sundays {}

Sundays is Closures {
  fn is_closed(self, date: Date) -> Bool { date.weekday() == 7 }
}

test "a lookup may consult a port, and is asked once about each day" with Closures = Weekends {} {
  found = deadline(at("2027-01-06", "09:00"), 72, 7, date => Closures.is_closed(date))
  expect found.due == at("2027-01-11", "09:00")
  expect Closures.is_closed.calls.map(call => call.args.date)
    == [day("2027-01-09"), day("2027-01-10"), day("2027-01-11")]
}

test "rounding moves the deadline to the next whole hour, and leaves the plain sum" {
  expect deadline(at("2027-01-11", "10:23"), 72, 7, is_weekend, round_up: true) == Deadline {
    due: at("2027-01-14", "11:00"),
    plain_sum: at("2027-01-14", "10:23"),
    skipped: [],
  }
}

test "a deadline on the hour stays, and one a millisecond past it goes to the next" {
  expect deadline(at("2027-01-11", "10:00"), 72, 7, is_weekend, round_up: true).due
    == at("2027-01-14", "10:00")

  expect deadline(at("2027-01-11", "10:00:00.001"), 72, 7, is_weekend, round_up: true).due
    == at("2027-01-14", "11:00")
}

test "a carried deadline is rounded, and one that's refused is still refused" {
  start = at("2027-01-13", "16:30")
  expect deadline(start, 72, 7, is_weekend_or_holiday, round_up: true) == Deadline {
    due: at("2027-01-19", "17:00"),
    plain_sum: at("2027-01-16", "16:30"),
    skipped: [day("2027-01-16"), day("2027-01-17"), day("2027-01-18")],
  }

  expect deadline(start, 72, 2, is_weekend_or_holiday, round_up: true) fails :no_open_day(
    first: day("2027-01-16"),
    last: day("2027-01-18"),
  )
}

test "a closed February 29 is carried over, with or without rounding" {
  start = at("2028-02-27", "23:15")
  leap_day = day("2028-02-29")
  (round_up, due) = each((false, at("2028-03-01", "23:15")), (true, at("2028-03-02", "00:00")))
  expect deadline(start, 48, 1, date => is_weekend(date) or date == leap_day, round_up)
    == Deadline { due, plain_sum: at("2028-02-29", "23:15"), skipped: [leap_day] }
}

test "rounding into an open day uses none of the limit" {
  expect deadline(at("2027-01-11", "23:30"), 72, 0, is_weekend, round_up: true) == Deadline {
    due: at("2027-01-15", "00:00"),
    plain_sum: at("2027-01-14", "23:30"),
    skipped: [],
  }
}

test "rounding into a closed day carries to the next open one" with Closures = Weekends {} {
  start = at("2027-01-12", "23:30")
  friday = at("2027-01-15", "23:30")
  saturday = day("2027-01-16")
  sunday = day("2027-01-17")
  monday = at("2027-01-18", "00:00")
  expect deadline(start, 72, each(2, 7), date => Closures.is_closed(date), round_up: true)
    == Deadline { due: monday, plain_sum: friday, skipped: [saturday, sunday] }

  expect Closures.is_closed.calls.map(call => call.args.date)
    == [friday.date, saturday, sunday, monday.date]

  expect deadline(start, 72, 1, is_weekend, round_up: true) fails :no_open_day(
    first: saturday,
    last: sunday,
  )
}

test "days skipped before rounding use up the limit, and asking without it shows them" {
  start = at("2027-01-13", "23:30")
  plain_sum = at("2027-01-16", "23:30")
  saturday = plain_sum.date
  sunday = day("2027-01-17")
  tuesday = day("2027-01-19")
  expect deadline(start, 72, 2, is_weekend_or_january_19)
    == Deadline { due: at("2027-01-18", "23:30"), plain_sum, skipped: [saturday, sunday] }

  expect deadline(start, 72, 2, is_weekend_or_january_19, round_up: true) fails :no_open_day(
    first: tuesday,
    last: tuesday,
  )

  expect deadline(start, 72, 3, is_weekend_or_january_19, round_up: true)
    == Deadline { due: at("2027-01-20", "00:00"), plain_sum, skipped: [saturday, sunday, tuesday] }
}

test "rounding fails if it passes the last date, or the last that the lookup knows" {
  expect deadline(at("9999-12-31", "23:00"), 0, 7, _ => false, round_up: true).due
    == at("9999-12-31", "23:00")

  expect deadline(
    at("9999-12-31", "23:00:00.001"),
    0,
    7,
    _ => false,
    round_up: true,
  ) fails :past_last_date

  expect deadline(
    at("2027-12-30", "23:30"),
    0,
    7,
    is_closed_in_2027,
    round_up: true,
  ) fails UnknownYear { year: 2028 }
}

// No proof covers a lookup that calls `deadline`, or shows that a call ends if its lookup waits.

test "a lookup may work out a deadline of its own" {
  // The office also closes on the day that a Saturday holiday is observed.
  holiday = at("2027-12-25", "00:00")
  found = deadline(at("2027-12-22", "09:00"), 72, 3, date => {
    is_weekend(date) or date == deadline(holiday, 0, 2, is_weekend).due.date
  })

  expect found.due == at("2027-12-28", "09:00")
  expect found.skipped == [day("2027-12-25"), day("2027-12-26"), day("2027-12-27")]
}

test "a lookup's own deadline that's refused fails the call with the lookup's dates" {
  // The hours end on Thursday, December 23, which is open.
  holiday = at("2027-12-25", "00:00")
  expect deadline(at("2027-12-22", "09:00"), 24, 7, date => {
    is_weekend(date) or date == deadline(holiday, 0, 1, is_weekend).due.date
  }) fails NoDeadline.no_open_day(first: holiday.date, last: day("2027-12-26"))
}

port Registry {
  is_closed(date: Date) readonly within 5s -> Bool
}

shared type SlowRegistry {}

SlowRegistry is Registry {
  fn is_closed(self, date: Date) -> Registry.is_closed {
    Sim.delay(100)
    :ok(is_weekend_or_holiday(date))
  }
}

fn ask_registry(date: Date) -> Bool {
  :ok(is_closed) = Registry.is_closed(date) else panic("the registry answers in time")
  is_closed
}

test "a lookup may wait, while other deadlines are worked out" with Registry = SlowRegistry {} {
  starts = [at("2027-01-06", "09:00"), at("2027-01-13", "10:00"), at("2027-01-11", "11:00")]
  found = tasks.map(starts, start => deadline(start, 72, 7, ask_registry))
  expect found.map(one => (one.due, one.skipped.size)) == [
    (at("2027-01-11", "09:00"), 2),
    (at("2027-01-19", "10:00"), 3),
    (at("2027-01-14", "11:00"), 0),
  ]
}

test "a deadline can carry from the first date to the last" {
  last = day("9999-12-31")
  found = deadline(at("0000-01-01", "09:00"), 0, Int.max_value(), date => date != last)
  expect found.due == at("9999-12-31", "09:00")
  expect found.skipped.size == 3_652_424 and found.skipped.last() == day("9999-12-30")
}

// These count by the office's clock.

fn named(name: Str) -> Zone { tzdata.load(name) else panic("a test's zone exists") }
fn new_york() -> Zone { named("America/New_York") }
fn utc(date: Str, clock: Str) -> Moment { at(date, clock).in_utc() }

// Makes a zone that begins at UTC, and takes each offset from the moment beside it.
fn own_zone(changes: [(Moment, Duration)]) -> Zone {
  Zone.from_changes(
    zone.Offset { seconds: 0, name: "" },
    changes.map(
      ((moment, offset)) => (moment, zone.Offset { seconds: offset.seconds(), name: "" })
    ),
  )
}

test "a start is a time that the clock shows once, or one of two that the caller chooses" {
  showing: Showing? = each(none, :first, :second)
  expect start_moment(new_york(), at("2027-03-14", "01:59:59.999"), showing)
    == utc("2027-03-14", "06:59:59.999")

  expect start_moment(new_york(), at("2027-03-14", "03:00"), showing) == utc("2027-03-14", "07:00")
  expect start_moment(new_york(), at("2027-11-07", "02:00"), showing) == utc("2027-11-07", "07:00")
  expect start_moment(new_york(), at("2027-03-14", "02:00"), showing) fails :no_such_time(_)

  repeated = at("2027-11-07", "01:00")
  expect start_moment(new_york(), repeated, none) fails :shown_twice(_)
  expect start_moment(new_york(), repeated, :first) == utc("2027-11-07", "05:00")
  expect start_moment(new_york(), repeated, :second) == utc("2027-11-07", "06:00")
}

test "the second showing of three is the second, and not the last" {
  thrice = own_zone([(utc("2027-01-07", "02:00"), -1h), (utc("2027-01-07", "03:00"), -2h)])
  expect start_moment(thrice, at("2027-01-07", "01:30"), :second) == utc("2027-01-07", "02:30")
}

test "a time that the clock jumps over, and then goes back and shows, is a start" {
  undone = own_zone([(utc("2027-01-07", "02:00"), 1h), (utc("2027-01-07", "02:10"), 0h)])
  expect start_moment(undone, at("2027-01-07", "02:30"), none) == utc("2027-01-07", "02:30")
}

test "times compare in their real order, whatever the clock shows" {
  earlier = plain_sum_in(new_york(), utc("2027-11-07", "04:45"), 1)
  later = plain_sum_in(new_york(), utc("2027-11-07", "04:15"), 2)
  expect "{earlier}" == "2027-11-07 01:45:00 -04:00" and "{later}" == "2027-11-07 01:15:00 -05:00"
  expect earlier < later and later.moment - earlier.moment == 30m
}

test offset_text {
  0       => "+00:00"
  -1800   => "-00:30"
  20_700  => "+05:45"
  -17_762 => "-04:56:02"
  611_999 => "+169:59:59"
}

expect "{ClockProblem.no_such_time(at("2027-03-14", "02:30"))}"
  == "there's no such time as 2027-03-14 02:30:00 on the office's clock"

expect "{ClockProblem.shown_twice(at("2027-11-07", "01:30"))}"
  == "the office's clock shows 2027-11-07 01:30:00 twice: is the first or the second meant?"

expect "{ClockProblem.before_first_date}" == "the office's clock goes back to before 0000-01-01"

fn is_friday_or_saturday(date: Date) -> Bool { date.weekday() is 5 | 6 }

fn listed(found: WallClockDeadline) -> List<Text> {
  found.changes.map(change => "{change.from} to {change.to}")
}

const spring_change = "2027-03-14 02:00:00 -05:00 to 2027-03-14 03:00:00 -04:00"
const autumn_change = "2027-11-07 02:00:00 -04:00 to 2027-11-07 01:00:00 -05:00"

test "the hours are elapsed time, though the clock goes back" {
  found = wall_clock_deadline(at("2027-11-05", "10:23"), 72, 7, new_york(), is_weekend)
  expect "{found.due}" == "2027-11-08 09:23:00 -05:00"
  expect found.due.moment == utc("2027-11-08", "14:23")
  expect found.plain_sum == found.due and found.skipped.is_empty()
  expect listed(found) == [autumn_change]
}

test "when the clock jumps forward, it shows the deadline an hour later than standard time does" {
  start = at("2027-03-12", "10:00")
  monday = at("2027-03-15", "10:00")
  expect deadline(start, 72, 7, is_weekend)
    == Deadline { due: monday, plain_sum: monday, skipped: [] }

  found = wall_clock_deadline(start, 72, 7, new_york(), is_weekend)
  expect "{found.due}" == "2027-03-15 11:00:00 -04:00"
  expect found.skipped.is_empty() and listed(found) == [spring_change]
}

test "a carry keeps the time on the clock, and its limit counts dates" {
  start = at("2027-03-10", "16:30")
  found = wall_clock_deadline(start, 72, 2, new_york(), is_weekend)
  expect "{found.plain_sum}" == "2027-03-13 16:30:00 -05:00"
  expect "{found.due}" == "2027-03-15 16:30:00 -04:00"
  expect found.due.moment - found.plain_sum.moment == 47h
  expect found.skipped == [day("2027-03-13"), day("2027-03-14")]
  expect listed(found) == [spring_change]
  expect wall_clock_deadline(start, 72, 1, new_york(), is_weekend) fails NoDeadline.no_open_day(
    first: day("2027-03-13"),
    last: day("2027-03-14"),
  )

  // These two dates take 49 hours.
  autumn = wall_clock_deadline(at("2027-11-03", "16:30"), 72, 2, new_york(), is_weekend)
  expect autumn.due.moment - autumn.plain_sum.moment == 49h
}

test "a summer deadline's day is the date on the office's clock, from 00:00 on" {
  clock = each("00:30:00", "00:00:00")
  found = wall_clock_deadline(at("2027-07-07", clock), 72, 7, new_york(), is_weekend)
  expect "{found.plain_sum}" == "2027-07-10 {clock} -04:00"
  expect "{found.due}" == "2027-07-12 {clock} -04:00"
  expect found.skipped == [day("2027-07-10"), day("2027-07-11")]
  expect found.changes.is_empty()
}

test "a skipped or unclear start fails before the lookup is asked" with Closures = Weekends {} {
  hours = each(24, Int.max_value())
  never_shown = at("2027-03-14", "02:30")
  repeated = at("2027-11-07", "01:30")
  expect wall_clock_deadline(
    never_shown,
    hours,
    7,
    new_york(),
    date => Closures.is_closed(date),
  ) fails ClockProblem.no_such_time(never_shown)

  expect wall_clock_deadline(
    repeated,
    hours,
    7,
    new_york(),
    date => Closures.is_closed(date),
  ) fails ClockProblem.shown_twice(repeated)

  expect Closures.is_closed never called
}

// This has to leave `showing` out of the real call, since passing `none` would hide its default.
test "a repeated start fails if the caller leaves out which is meant" with Closures = Weekends {} {
  repeated = at("2027-11-07", "01:30")
  expect wall_clock_deadline(
    repeated,
    48,
    7,
    new_york(),
    date => Closures.is_closed(date),
    round_up: each(false, true),
  ) fails ClockProblem.shown_twice(repeated)

  expect Closures.is_closed never called
}

test "the caller says which showing of a repeated start is meant" {
  first = wall_clock_deadline(at("2027-11-07", "01:30"), 24, 7, new_york(), is_weekend, :first)
  second = wall_clock_deadline(at("2027-11-07", "01:30"), 24, 7, new_york(), is_weekend, :second)
  expect "{first.due}" == "2027-11-08 00:30:00 -05:00"
  expect "{second.due}" == "2027-11-08 01:30:00 -05:00"
  expect listed(first) == [autumn_change] and second.changes.is_empty()
}

test "a carried time that the clock skips is due at the jump" {
  found = wall_clock_deadline(at("2027-03-11", "02:30"), 24, 7, new_york(), is_friday_or_saturday)
  expect "{found.due}" == "2027-03-14 03:00:00 -04:00"
  expect found.skipped == [day("2027-03-12"), day("2027-03-13")]
  expect listed(found) == [spring_change]
}

test "a carried time that the clock shows twice is due at the first" {
  found = wall_clock_deadline(at("2027-11-04", "01:30"), 24, 7, new_york(), is_friday_or_saturday)
  expect "{found.due}" == "2027-11-07 01:30:00 -04:00"
  expect found.skipped == [day("2027-11-05"), day("2027-11-06")]
  expect found.changes.is_empty()
}

test "a plain sum on an open day is the deadline, even at a second showing" {
  found = wall_clock_deadline(at("2027-11-06", "02:30"), 24, 7, new_york(), is_friday_or_saturday)
  expect "{found.due}" == "2027-11-07 01:30:00 -05:00"
  expect found.skipped.is_empty()
  expect listed(found) == [autumn_change]
}

test "if the jump lands on a later date, the deadline is the last millisecond before it" {
  start = at("2027-03-25", "23:30")
  found = wall_clock_deadline(start, 24, 7, named("America/Nuuk"), date => date.weekday() is 5 | 7)
  expect "{found.due}" == "2027-03-27 22:59:59.999 -02:00"
  expect found.skipped == [day("2027-03-26")]
  expect found.changes.is_empty()
}

test "a change needn't be an hour" {
  start = at("2027-10-01", "10:00")
  found = wall_clock_deadline(start, 72, 7, named("Australia/Lord_Howe"), is_weekend)
  expect "{found.due}" == "2027-10-04 10:30:00 +11:00"
  expect found.skipped.is_empty()
  expect listed(found) == ["2027-10-03 02:00:00 +10:30 to 2027-10-03 02:30:00 +11:00"]
}

test "a date that the clock skips fails the call if it's open, and counts if it's closed" {
  apia = named("Pacific/Apia")
  start = at("2011-12-28", "12:00")
  expect wall_clock_deadline(
    start,
    24,
    7,
    apia,
    date => date == day("2011-12-29"),
  ) fails ClockProblem.no_such_time(at("2011-12-30", "12:00"))

  found = wall_clock_deadline(start, 24, 2, apia, date => date.day < 31)
  expect "{found.due}" == "2011-12-31 12:00:00 +14:00"
  expect found.skipped == [day("2011-12-29"), day("2011-12-30")]
}

test "a carry never goes to a showing that's before the plain sum" {
  // The clock goes back from Monday 12:00 to Saturday 06:00, so Monday 09:00 has been once already.
  far_back = own_zone([(utc("2027-01-11", "12:00"), -54h)])
  found = wall_clock_deadline(at("2027-01-08", "15:00"), 72, 7, far_back, is_weekend)
  expect "{found.plain_sum}" == "2027-01-09 09:00:00 -54:00"
  expect "{found.due}" == "2027-01-11 09:00:00 -54:00"
}

test "the first and last dates are those on the office's clock" {
  // In UTC, this is in the year 10000.
  late = at("9999-12-31", "22:30")
  expect "{wall_clock_deadline(late, 1, 7, new_york(), _ => false).due}"
    == "9999-12-31 23:30:00 -05:00"
  expect wall_clock_deadline(
    late,
    each(2, Int.max_value()),
    7,
    new_york(),
    _ => false,
  ) fails NoDeadline.past_last_date
  expect wall_clock_deadline(late, 1, 7, new_york(), _ => true) fails NoDeadline.past_last_date

  early = at("0000-01-01", "00:00")
  expect "{wall_clock_deadline(early, 0, 0, named("Asia/Tokyo"), _ => false).due}"
    == "0000-01-01 00:00:00 +09:18:59"

  back = own_zone([(utc("0000-01-01", "00:30"), -2h)])
  expect wall_clock_deadline(
    early,
    1,
    7,
    back,
    _ => false,
    :first,
  ) fails ClockProblem.before_first_date

  // The jump lands in the year 10000, but the deadline is before it.
  forward = own_zone([(utc("9999-12-31", "22:00"), 2h)])
  found = wall_clock_deadline(at("9999-12-30", "23:00"), 0, 1, forward, date => date.day == 30)
  expect "{found.due}" == "9999-12-31 21:59:59.999 +00:00"
}

test "on the office's clock, the lookup is asked once about each day" with Closures = Weekends {} {
  start = at("2027-03-10", "23:30")
  _ = wall_clock_deadline(start, 72, 7, new_york(), date => Closures.is_closed(date))
  expect Closures.is_closed.calls.map(call => call.args.date)
    == [day("2027-03-13"), day("2027-03-14"), day("2027-03-15")]
}

test "on the office's clock, a lookup's failure is passed on unchanged" {
  expect wall_clock_deadline(
    at("2027-12-29", "09:00"),
    48,
    7,
    new_york(),
    is_closed_in_2027,
  ) fails UnknownYear { year: 2028 }
}

test "a change at the start isn't listed, and one at the deadline is" {
  found = wall_clock_deadline(at("2027-03-14", "03:00"), 5711, 7, new_york(), _ => false)
  expect "{found.due}" == "2027-11-07 01:00:00 -05:00"
  expect listed(found) == [autumn_change]
}

test "changes that cancel out are both listed, in order" {
  found = wall_clock_deadline(at("2027-01-07", "09:00"), 365 * 24, 7, new_york(), is_weekend)
  expect listed(found) == [spring_change, autumn_change]
}

test "a change of the zone's name alone isn't listed" {
  // Eastern War Time became Eastern Peace Time.
  expect new_york().next_change(utc("1945-08-13", "00:00")) == utc("1945-08-14", "23:00")
  start = at("1945-08-13", "09:00")
  expect wall_clock_deadline(start, 72, 7, new_york(), is_weekend).changes.is_empty()
}

test "a change that can't be written with dates fails the call" {
  // The clock goes back from the midnight that ends the last date.
  back = own_zone([(utc("9999-12-31", "23:00") + 1h, -1h)])
  expect wall_clock_deadline(
    at("9999-12-31", "22:30"),
    2,
    0,
    back,
    _ => false,
  ) fails NoDeadline.past_last_date
}

test "on the office's clock, a deadline can carry from the first date to the last" {
  last = day("9999-12-31")
  start = at("0000-01-01", "09:00")
  found = wall_clock_deadline(start, 0, Int.max_value(), new_york(), date => date != last)
  expect "{found.due}" == "9999-12-31 09:00:00 -05:00"
  expect found.skipped.size == 3_652_424
  expect found.changes.count(change => change.to.date.year >= 2027) == 2 * (10_000 - 2027)
}

// The rest round up by the office's clock.

test "the hour is the office's, though its clock is half an hour off from UTC" {
  start = at("2027-01-11", "10:23")
  found = wall_clock_deadline(start, 48, 7, named("Asia/Kolkata"), is_weekend, round_up: true)
  expect "{found.due}" == "2027-01-13 11:00:00 +05:30"
  expect found.skipped.is_empty() and found.changes.is_empty()
}

test "the deadline is rounded after a clock change, and the plain sum isn't" {
  start = at("2027-11-05", "10:23")
  found = wall_clock_deadline(start, 72, 7, new_york(), is_weekend, round_up: true)
  expect "{found.plain_sum}" == "2027-11-08 09:23:00 -05:00"
  expect "{found.due}" == "2027-11-08 10:00:00 -05:00"
  expect found.skipped.is_empty() and listed(found) == [autumn_change]
}

test "a change that lands on a whole hour ends the rounding, and is listed" {
  march = at("2027-03-13", "01:20")
  spring = wall_clock_deadline(march, 24, 7, new_york(), is_friday_or_saturday, round_up: true)
  expect "{spring.plain_sum}" == "2027-03-14 01:20:00 -05:00"
  expect "{spring.due}" == "2027-03-14 03:00:00 -04:00"
  expect spring.due.moment - spring.plain_sum.moment == 40m
  expect spring.skipped.is_empty() and listed(spring) == [spring_change]

  november = at("2027-11-06", "01:20")
  autumn = wall_clock_deadline(november, 24, 7, new_york(), is_friday_or_saturday, round_up: true)
  expect "{autumn.plain_sum}" == "2027-11-07 01:20:00 -04:00"
  expect "{autumn.due}" == "2027-11-07 01:00:00 -05:00"
  expect autumn.due.moment - autumn.plain_sum.moment == 40m
  expect autumn.skipped.is_empty() and listed(autumn) == [autumn_change]
}

test "a repeated start is rounded from the showing that's meant" {
  repeated = at("2027-11-07", "01:30")
  first = wall_clock_deadline(repeated, 0, 7, new_york(), _ => false, :first, round_up: true)
  expect "{first.due}" == "2027-11-07 01:00:00 -05:00" and listed(first) == [autumn_change]

  second = wall_clock_deadline(repeated, 0, 7, new_york(), _ => false, :second, round_up: true)
  expect "{second.due}" == "2027-11-07 02:00:00 -05:00" and second.changes.is_empty()
}

test "a deadline that's carried to a jump of half an hour is rounded from there" {
  start = at("2027-09-30", "02:15")
  lord_howe = named("Australia/Lord_Howe")
  (round_up, clock) = each((false, "02:30:00"), (true, "03:00:00"))
  found = wall_clock_deadline(start, 24, 7, lord_howe, is_friday_or_saturday, round_up: round_up)
  expect "{found.due}" == "2027-10-03 {clock} +11:00"
  expect found.skipped == [day("2027-10-01"), day("2027-10-02")]
  expect listed(found) == ["2027-10-03 02:00:00 +10:30 to 2027-10-03 02:30:00 +11:00"]
}

test "rounding goes on past a change that lands on a half hour" {
  lord_howe = named("Australia/Lord_Howe")
  start = at("2027-10-02", "01:45")
  found = wall_clock_deadline(start, 24, 7, lord_howe, is_friday_or_saturday, round_up: true)
  expect "{found.plain_sum}" == "2027-10-03 01:45:00 +10:30"
  expect "{found.due}" == "2027-10-03 03:00:00 +11:00"
  expect found.skipped.is_empty()
  expect listed(found) == ["2027-10-03 02:00:00 +10:30 to 2027-10-03 02:30:00 +11:00"]
}

test "on the office's clock, rounding into a closed day carries" with Closures = Weekends {} {
  start = at("2027-03-12", "23:30")
  found =
    wall_clock_deadline(start, 0, 7, new_york(), date => Closures.is_closed(date), round_up: true)
  expect "{found.due}" == "2027-03-15 00:00:00 -04:00"
  expect found.skipped == [day("2027-03-13"), day("2027-03-14")]
  expect listed(found) == [spring_change]
  expect Closures.is_closed.calls.map(call => call.args.date)
    == [start.date, day("2027-03-13"), day("2027-03-14"), day("2027-03-15")]

  expect wall_clock_deadline(
    start,
    0,
    1,
    new_york(),
    is_weekend,
    round_up: true,
  ) fails NoDeadline.no_open_day(first: day("2027-03-13"), last: day("2027-03-14"))
}

fn is_weekend_or_january_19(date: Date) -> Bool { is_weekend(date) or date == day("2027-01-19") }

test "on the office's clock, days skipped before rounding use up the limit" {
  start = at("2027-01-13", "23:30")
  saturday = day("2027-01-16")
  sunday = day("2027-01-17")
  tuesday = day("2027-01-19")
  unrounded = wall_clock_deadline(start, 72, 2, new_york(), is_weekend_or_january_19)
  expect "{unrounded.due}" == "2027-01-18 23:30:00 -05:00"
    and unrounded.skipped == [saturday, sunday]
  expect wall_clock_deadline(
    start,
    72,
    2,
    new_york(),
    is_weekend_or_january_19,
    round_up: true,
  ) fails NoDeadline.no_open_day(first: tuesday, last: tuesday)

  found = wall_clock_deadline(start, 72, 3, new_york(), is_weekend_or_january_19, round_up: true)
  expect "{found.due}" == "2027-01-20 00:00:00 -05:00"
  expect found.skipped == [saturday, sunday, tuesday]
}

test "a rounded deadline carries to the first whole hour of the open day" {
  // The clock jumps from the end of Thursday to Friday 01:00.
  cairo = named("Africa/Cairo")
  thursday = at("2027-04-29", "23:30")
  found = wall_clock_deadline(thursday, 0, 7, cairo, is_friday_or_saturday, round_up: true)
  expect "{found.due}" == "2027-05-02 00:00:00 +03:00"

  eve = at("2027-04-28", "23:30")
  to_friday = wall_clock_deadline(eve, 0, 7, cairo, date => date.weekday() == 4, round_up: true)
  expect "{to_friday.due}" == "2027-04-30 01:00:00 +03:00"
}

test "the last millisecond before a jump doesn't round into a closed day" {
  nuuk = named("America/Nuuk")
  start = at("2027-03-25", "23:30")
  found = wall_clock_deadline(start, 24, 7, nuuk, date => date.weekday() is 5 | 7, round_up: true)
  expect "{found.due}" == "2027-03-29 00:00:00 -01:00"
  expect found.skipped == [day("2027-03-26"), day("2027-03-28")]
}

test "rounding passes over a date that the clock skips" {
  // The clock goes from the end of Thursday, December 29 to Saturday.
  apia = named("Pacific/Apia")
  thursday = at("2011-12-29", "23:30")
  found = wall_clock_deadline(thursday, 0, 7, apia, date => date.day == 30, round_up: true)
  expect "{found.due}" == "2011-12-31 00:00:00 +14:00" and found.skipped.is_empty()

  wednesday = at("2011-12-28", "23:30")
  carried = wall_clock_deadline(wednesday, 0, 7, apia, date => date.day == 29, round_up: true)
  expect carried.due == found.due and carried.skipped == [thursday.date]
}

test "the carries on each side of a date that the clock skips share the limit" {
  apia = named("Pacific/Apia")
  start = at("2011-12-28", "23:30")
  closed = [day("2011-12-29"), day("2011-12-31")]
  found = wall_clock_deadline(start, 0, 2, apia, date => closed.has(date), round_up: true)
  expect "{found.due}" == "2012-01-01 00:00:00 +14:00" and found.skipped == closed
  expect wall_clock_deadline(
    start,
    0,
    1,
    apia,
    date => closed.has(date),
    round_up: true,
  ) fails NoDeadline.no_open_day(first: day("2011-12-31"), last: day("2011-12-31"))
}

test "rounding stays on its day if the clock goes back at midnight" with Closures = Sundays {} {
  start = at("2027-04-02", "23:30")
  santiago = named("America/Santiago")
  found =
    wall_clock_deadline(start, 24, 0, santiago, date => Closures.is_closed(date), round_up: true)
  expect "{found.plain_sum}" == "2027-04-03 23:30:00 -03:00"
  expect "{found.due}" == "2027-04-03 23:00:00 -04:00"
  expect found.due.moment - found.plain_sum.moment == 30m and found.skipped.is_empty()
  expect listed(found) == ["2027-04-04 00:00:00 -03:00 to 2027-04-03 23:00:00 -04:00"]
  expect Closures.is_closed.calls.map(call => call.args.date) == [day("2027-04-03")]
}

test "rounding follows the clock back to an earlier date, unless that's closed" {
  // The clock goes back from March 5 02:00 to March 4 23:00.
  casey = named("Antarctica/Casey")
  start = at("2010-03-05", "01:30")
  expect "{wall_clock_deadline(start, 0, 7, casey, _ => false, :first, round_up: true).due}"
    == "2010-03-04 23:00:00 +08:00"

  found = wall_clock_deadline(start, 0, 7, casey, date => date.day == 4, :first, round_up: true)
  expect "{found.due}" == "2010-03-05 00:00:00 +08:00" and found.skipped.is_empty()
}

test "a lookup's failure about the date that rounding goes back to is passed on unchanged" {
  casey = named("Antarctica/Casey")
  start = at("2010-03-05", "01:30")
  found = wall_clock_deadline(start, 0, 7, casey, fails_for_march_4, :first)
  expect "{found.due}" == "2010-03-05 01:30:00 +11:00"
  expect wall_clock_deadline(
    start,
    0,
    7,
    casey,
    fails_for_march_4,
    :first,
    round_up: true,
  ) fails UnknownDay { date: day("2010-03-04") }
}

test "a day that's already skipped isn't asked about or listed again" with Closures = Weekends {} {
  back = own_zone([(utc("2027-01-11", "01:00"), -2h)])
  start = at("2027-01-10", "00:30")
  found = wall_clock_deadline(start, 0, 7, back, date => Closures.is_closed(date), round_up: true)
  expect "{found.due}" == "2027-01-11 00:00:00 -02:00" and found.skipped == [day("2027-01-10")]
  expect Closures.is_closed.calls.size == 2
}

test "on the office's clock, rounding fails if it passes the last date, or the lookup fails" {
  late = at("9999-12-31", "22:30")
  expect "{wall_clock_deadline(late, 0, 7, new_york(), _ => false, round_up: true).due}"
    == "9999-12-31 23:00:00 -05:00"
  expect wall_clock_deadline(
    late,
    1,
    7,
    new_york(),
    _ => false,
    round_up: true,
  ) fails NoDeadline.past_last_date
  expect wall_clock_deadline(
    at("2027-12-30", "23:30"),
    0,
    7,
    new_york(),
    is_closed_in_2027,
    round_up: true,
  ) fails UnknownYear { year: 2028 }
}

test "a change that fails the call does so before rounding can fail in another way" {
  // The clock dips into the year before the first. Rounding would then reach a closed day.
  dip = own_zone([(utc("0000-01-01", "01:00"), -2h), (utc("0000-01-01", "01:10"), 0h)])
  expect wall_clock_deadline(
    at("0000-01-01", "00:30"),
    23,
    0,
    dip,
    date => date.day == 2,
    round_up: each(false, true),
  ) fails ClockProblem.before_first_date
}

test "a rounded deadline can carry from the first date to the last" {
  start = at("0000-01-01", "23:30")
  last = day("9999-12-31")
  found = wall_clock_deadline(
    start,
    0,
    Int.max_value(),
    new_york(),
    date => start.date < date < last,
    round_up: true,
  )

  expect "{found.due}" == "9999-12-31 00:00:00 -05:00"
  expect found.skipped.size == 3_652_423
}
