// Tests `deadline`, which counts in standard time. The headings give the rules' numbers in
// NOTES.md.

import sim
import tasks
import ./tests/helpers {
  Closures, UnknownYear, Weekends, at, day, is_closed_in_2027, is_weekend, is_weekend_or_holiday,
  is_weekend_or_january_19,
}

// A calendar that takes a while to answer.
port Registry {
  is_closed(date: Date) readonly within 5s -> Bool
}

shared type SlowRegistry {}

SlowRegistry is Registry {
  fn is_closed(self, date: Date) -> Registry.is_closed {
    Sim.delay(100)
    :ok(is_weekend_or_holiday(date))
  }
}

fn ask_registry(date: Date) -> Bool {
  :ok(is_closed) = Registry.is_closed(date) else panic("the registry answers in time")
  is_closed
}

// Rule 1: every hour counts.

// Hours run through midnight, and through the ends of months and years.
expect at("2027-01-07", "09:30").plus_hours(0) == at("2027-01-07", "09:30")
expect at("2027-01-07", "09:30").plus_hours(14) == at("2027-01-07", "23:30")
expect at("2027-01-07", "09:30").plus_hours(15) == at("2027-01-08", "00:30")
expect at("2027-01-07", "23:59:59.999").plus_hours(47) == at("2027-01-09", "22:59:59.999")
expect at("2026-12-30", "17:00").plus_hours(72) == at("2027-01-02", "17:00")
expect at("1969-12-31", "23:15").plus_hours(1) == at("1970-01-01", "00:15")

// February 29 counts only in a leap year.
expect at("2028-02-28", "12:00").plus_hours(48) == at("2028-03-01", "12:00")
expect at("2100-02-28", "12:00").plus_hours(48) == at("2100-03-02", "12:00")

// The sum can reach the last day that a Date can hold, and no further.
expect at("0000-01-01", "00:00").plus_hours(87_658_199) == at("9999-12-31", "23:00")
expect at("0000-01-01", "00:00").plus_hours(87_658_200) is none
expect at("9999-12-31", "23:00").plus_hours(Int.max_value()) is none

test "a period that ends on an open day doesn't move, though it runs through a weekend" {
  found = deadline(at("2027-01-08", "16:30"), 72, 7, is_weekend)
  monday = at("2027-01-11", "16:30")
  expect found == Deadline { due: monday, plain_sum: monday, skipped: [] }
}

test "a period may start on a closed day, and may have no hours" {
  saturday = at("2027-01-09", "10:00")
  expect deadline(saturday, 48, 0, is_weekend).due == at("2027-01-11", "10:00")
  expect deadline(saturday, 0, 2, is_weekend).due == at("2027-01-11", "10:00")
}

// Rules 2 to 4: a deadline on a closed day carries, and the skipped days are shown.

test "a period that ends on a closed day carries to the same time on the first open one" {
  expect deadline(at("2027-01-13", "16:30:05.250"), 72, 7, is_weekend_or_holiday) == Deadline {
    due: at("2027-01-19", "16:30:05.250"),
    plain_sum: at("2027-01-16", "16:30:05.250"),
    skipped: [day("2027-01-16"), day("2027-01-17"), day("2027-01-18")],
  }
}

test "a closed February 29 is carried over, with or without rounding" {
  start = at("2028-02-27", "23:15")
  leap_day = day("2028-02-29")
  (round_up, due) = each((false, at("2028-03-01", "23:15")), (true, at("2028-03-02", "00:00")))
  expect deadline(start, 48, 1, date => is_weekend(date) or date == leap_day, round_up)
    == Deadline { due, plain_sum: at("2028-02-29", "23:15"), skipped: [leap_day] }
}

test "a deadline can carry from the first date to the last" {
  last = day("9999-12-31")
  found = deadline(at("0000-01-01", "09:00"), 0, Int.max_value(), date => date != last)
  expect found.due == at("9999-12-31", "09:00")
  expect found.skipped.size == 3_652_424 and found.skipped.last() == day("9999-12-30")
}

// Rule 5: the limit.

test "a deadline may move as many days as the limit, and no more" {
  friday = at("2027-01-08", "09:00")
  saturday = day("2027-01-09")
  sunday = day("2027-01-10")
  expect deadline(friday, 24, 2, is_weekend).due == at("2027-01-11", "09:00")
  expect deadline(friday, 24, 1, is_weekend) fails :no_open_day(first: saturday, last: sunday)
  expect deadline(friday, 24, 0, is_weekend) fails :no_open_day(first: saturday, last: saturday)
  expect deadline(friday, 1, 0, is_weekend).due == at("2027-01-08", "10:00")
}

test "neither the sum nor the carry goes past the last date" {
  start = at("9999-12-30", "09:00")
  last = day("9999-12-31")
  expect deadline(start, 0, 7, date => date != last).due == at("9999-12-31", "09:00")
  expect deadline(start, 39, 7, _ => false) fails :past_last_date
  expect deadline(start, Int.max_value(), 7, _ => false) fails :past_last_date
  expect deadline(start, 0, Int.max_value(), _ => true) fails :past_last_date
  expect deadline(start, 0, 1, _ => true) fails :no_open_day(first: start.date, last: last)
}

test "rounding into an open day uses none of the limit" {
  expect deadline(at("2027-01-11", "23:30"), 72, 0, is_weekend, round_up: true) == Deadline {
    due: at("2027-01-15", "00:00"),
    plain_sum: at("2027-01-14", "23:30"),
    skipped: [],
  }
}

test "days skipped before rounding use up the limit, and asking without it shows them" {
  start = at("2027-01-13", "23:30")
  plain_sum = at("2027-01-16", "23:30")
  saturday = plain_sum.date
  sunday = day("2027-01-17")
  tuesday = day("2027-01-19")
  expect deadline(start, 72, 2, is_weekend_or_january_19)
    == Deadline { due: at("2027-01-18", "23:30"), plain_sum, skipped: [saturday, sunday] }

  expect deadline(start, 72, 2, is_weekend_or_january_19, round_up: true) fails :no_open_day(
    first: tuesday,
    last: tuesday,
  )

  expect deadline(start, 72, 3, is_weekend_or_january_19, round_up: true)
    == Deadline { due: at("2027-01-20", "00:00"), plain_sum, skipped: [saturday, sunday, tuesday] }
}

// Rule 7: midnight.

test "midnight belongs to the day that it begins" {
  expect deadline(at("2027-01-08", "00:00"), 24, 7, is_weekend).due == at("2027-01-11", "00:00")
  expect deadline(at("2027-01-10", "00:00"), 24, 7, is_weekend).skipped.is_empty()
  expect deadline(at("2027-01-07", "23:59:59.999"), 24, 7, is_weekend).skipped.is_empty()
}

// Rule 8: a lookup's failure is passed on.

test "a lookup that can't answer fails the call with its own failure" {
  start = at("2027-12-29", "09:00")
  expect deadline(start, 24, 7, is_closed_in_2027).due == at("2027-12-30", "09:00")
  expect deadline(start, 48, 7, is_closed_in_2027) fails UnknownYear { year: 2028 }

  // The limit is reached before the lookup would be asked about 2028.
  expect deadline(start, 48, 0, is_closed_in_2027) fails NoDeadline.no_open_day(_, _)
}

test "a lookup's own deadline that's refused fails the call with the lookup's dates" {
  // The hours end on Thursday, December 23, which is open.
  holiday = at("2027-12-25", "00:00")
  expect deadline(at("2027-12-22", "09:00"), 24, 7, date => {
    is_weekend(date) or date == deadline(holiday, 0, 1, is_weekend).due.date
  }) fails NoDeadline.no_open_day(first: holiday.date, last: day("2027-12-26"))
}

// Rules 12 and 13: rounding.

test "rounding moves the deadline to the next whole hour, and leaves the plain sum" {
  expect deadline(at("2027-01-11", "10:23"), 72, 7, is_weekend, round_up: true) == Deadline {
    due: at("2027-01-14", "11:00"),
    plain_sum: at("2027-01-14", "10:23"),
    skipped: [],
  }
}

test "a deadline on the hour stays, and one a millisecond past it goes to the next" {
  expect deadline(at("2027-01-11", "10:00"), 72, 7, is_weekend, round_up: true).due
    == at("2027-01-14", "10:00")

  expect deadline(at("2027-01-11", "10:00:00.001"), 72, 7, is_weekend, round_up: true).due
    == at("2027-01-14", "11:00")
}

test "a carried deadline is rounded, and one that's refused is still refused" {
  start = at("2027-01-13", "16:30")
  expect deadline(start, 72, 7, is_weekend_or_holiday, round_up: true) == Deadline {
    due: at("2027-01-19", "17:00"),
    plain_sum: at("2027-01-16", "16:30"),
    skipped: [day("2027-01-16"), day("2027-01-17"), day("2027-01-18")],
  }

  expect deadline(start, 72, 2, is_weekend_or_holiday, round_up: true) fails :no_open_day(
    first: day("2027-01-16"),
    last: day("2027-01-18"),
  )
}

test "rounding into a closed day carries to the next open one" with Closures = Weekends {} {
  start = at("2027-01-12", "23:30")
  friday = at("2027-01-15", "23:30")
  saturday = day("2027-01-16")
  sunday = day("2027-01-17")
  monday = at("2027-01-18", "00:00")
  expect deadline(start, 72, each(2, 7), date => Closures.is_closed(date), round_up: true)
    == Deadline { due: monday, plain_sum: friday, skipped: [saturday, sunday] }

  expect Closures.is_closed.calls.map(call => call.args.date)
    == [friday.date, saturday, sunday, monday.date]

  expect deadline(start, 72, 1, is_weekend, round_up: true) fails :no_open_day(
    first: saturday,
    last: sunday,
  )
}

test "rounding fails if it passes the last date, or the last that the lookup knows" {
  expect deadline(at("9999-12-31", "23:00"), 0, 7, _ => false, round_up: true).due
    == at("9999-12-31", "23:00")

  expect deadline(
    at("9999-12-31", "23:00:00.001"),
    0,
    7,
    _ => false,
    round_up: true,
  ) fails :past_last_date

  expect deadline(
    at("2027-12-30", "23:30"),
    0,
    7,
    is_closed_in_2027,
    round_up: true,
  ) fails UnknownYear { year: 2028 }
}

// What a lookup may do. No proof covers one that calls `deadline`, or shows that a call ends if its
// lookup waits.

test "a lookup may consult a port, and is asked once about each day" with Closures = Weekends {} {
  found = deadline(at("2027-01-06", "09:00"), 72, 7, date => Closures.is_closed(date))
  expect found.due == at("2027-01-11", "09:00")
  expect Closures.is_closed.calls.map(call => call.args.date)
    == [day("2027-01-09"), day("2027-01-10"), day("2027-01-11")]
}

test "a lookup may work out a deadline of its own" {
  // The office also closes on the day that a Saturday holiday is observed.
  holiday = at("2027-12-25", "00:00")
  found = deadline(at("2027-12-22", "09:00"), 72, 3, date => {
    is_weekend(date) or date == deadline(holiday, 0, 2, is_weekend).due.date
  })

  expect found.due == at("2027-12-28", "09:00")
  expect found.skipped == [day("2027-12-25"), day("2027-12-26"), day("2027-12-27")]
}

test "a lookup may wait, while other deadlines are worked out" with Registry = SlowRegistry {} {
  starts = [at("2027-01-06", "09:00"), at("2027-01-13", "10:00"), at("2027-01-11", "11:00")]
  found = tasks.map(starts, start => deadline(start, 72, 7, ask_registry))
  expect found.map(one => (one.due, one.skipped.size)) == [
    (at("2027-01-11", "09:00"), 2),
    (at("2027-01-19", "10:00"), 3),
    (at("2027-01-14", "11:00"), 0),
  ]
}

// The types: what they refuse, and how they compare and print.

expect Hours.of(-1) is none
expect CarryLimit.of(-1) is none
expect at("2027-01-07", "23:00") < at("2027-01-08", "01:00")
expect "{at("2027-01-07", "09:30")}" == "2027-01-07 09:30:00"
expect "{NoDeadline.past_last_date}" == "the deadline would be after 9999-12-31"

expect "{NoDeadline.no_open_day(first: day("2027-01-09"), last: day("2027-01-10"))}"
  == "no day is open within the carry limit, from 2027-01-09 to 2027-01-10"
