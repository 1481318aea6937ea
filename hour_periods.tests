fn day(text: Str) -> Date { Date.parse(text) else panic("a test's date is valid") }

fn at(date: Str, clock: Str) -> OfficeTime {
  OfficeTime { date: day(date), clock: TimeOfDay.parse(clock) else panic("a test's time is valid") }
}

// Hours run through midnight, and through the ends of months and years.
expect at("2027-01-07", "09:30").plus_hours(0) == at("2027-01-07", "09:30")
expect at("2027-01-07", "09:30").plus_hours(14) == at("2027-01-07", "23:30")
expect at("2027-01-07", "09:30").plus_hours(15) == at("2027-01-08", "00:30")
expect at("2027-01-07", "23:59:59.999").plus_hours(47) == at("2027-01-09", "22:59:59.999")
expect at("2026-12-30", "17:00").plus_hours(72) == at("2027-01-02", "17:00")
expect at("1969-12-31", "23:15").plus_hours(1) == at("1970-01-01", "00:15")

// February 29 counts only in a leap year.
expect at("2028-02-28", "12:00").plus_hours(48) == at("2028-03-01", "12:00")
expect at("2100-02-28", "12:00").plus_hours(48) == at("2100-03-02", "12:00")

// The sum can reach the last day that a Date can hold, and no further.
expect at("0000-01-01", "00:00").plus_hours(87_658_199) == at("9999-12-31", "23:00")
expect at("0000-01-01", "00:00").plus_hours(87_658_200) is none
expect at("9999-12-31", "23:00").plus_hours(Int.max_value()) is none

expect Hours.of(-1) is none
expect "{at("2027-01-07", "09:30")}" == "2027-01-07 09:30:00"
expect at("2027-01-07", "23:00") < at("2027-01-08", "01:00")
