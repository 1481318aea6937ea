// The times, calendars and zones that the tests of both calls share.

import hour_periods { OfficeTime, WallClockDeadline }
import time { Date, TimeOfDay }
import tzdata
import zone { Offset, Zone }

// Times

pub fn day(text: Str) -> Date { Date.parse(text) else panic("a test's date is valid") }

pub fn at(date: Str, clock: Str) -> OfficeTime {
  OfficeTime { date: day(date), clock: TimeOfDay.parse(clock) else panic("a test's time is valid") }
}

pub fn utc(date: Str, clock: Str) -> Moment { day(date).at(at(date, clock).clock) }

// Calendars. January 4, 2027 is a Monday, and so is the holiday on January 18.

pub fn is_weekend(date: Date) -> Bool { date.weekday() >= 6 }
pub fn is_friday_or_saturday(date: Date) -> Bool { date.weekday() is 5 | 6 }
pub fn is_weekend_or_holiday(date: Date) -> Bool { is_weekend(date) or date == day("2027-01-18") }

pub fn is_weekend_or_january_19(date: Date) -> Bool {
  is_weekend(date) or date == day("2027-01-19")
}

pub data UnknownYear { year: Int }

pub fn is_closed_in_2027(date: Date) -> Bool {
  if date.year != 2027 { fail UnknownYear { year: date.year } }
  is_weekend(date) or date == day("2027-12-31")
}

// A test asks through this port to see which days its lookup was asked about.
pub port Closures {
  is_closed(date: Date) readonly -> Bool
}

pub data Weekends {}

pub Weekends is Closures {
  fn is_closed(self, date: Date) -> Bool { is_weekend(date) }
}

// Zones and their changes

pub fn named(name: Str) -> Zone { tzdata.load(name) else panic("a test's zone exists") }
pub fn new_york() -> Zone { named("America/New_York") }

// Makes a zone that begins at UTC, and takes each offset from the moment beside it.
pub fn own_zone(changes: [(Moment, Duration)]) -> Zone {
  Zone.from_changes(
    Offset { seconds: 0, name: "" },
    changes.map(((moment, offset)) => (moment, Offset { seconds: offset.seconds(), name: "" })),
  )
}

pub fn listed(found: WallClockDeadline) -> List<Text> {
  found.changes.map(change => "{change.from} to {change.to}")
}

// New York's changes in 2027, as `listed` writes them.
pub const spring_change = "2027-03-14 02:00:00 -05:00 to 2027-03-14 03:00:00 -04:00"
pub const autumn_change = "2027-11-07 02:00:00 -04:00 to 2027-11-07 01:00:00 -05:00"
