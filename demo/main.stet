// A small docketing program. It works out a few deadlines, and shows the reasoning for each.

import hour_periods { Hours, OfficeTime, deadline, wall_clock_deadline }
import time { Date, TimeOfDay }
import tzdata
import zone { Zone }

const carry_limit = 7

type Calendar { closures: Map<Date, Text> }

fn Calendar.why_closed(self, date: Date) -> Text? {
  if date.weekday() >= 6 { "weekend" } else { @closures.get(date) }
}

fn explain(calendar: Calendar, served: OfficeTime, hours: Hours) {
  Console.print("{hours} hours from {served}")
  found = deadline(
    served,
    hours,
    carry_limit,
    date => calendar.why_closed(date) is not none,
  ) catch problem {
    Console.print("  no deadline: {problem}")
    return
  }

  if found.due != found.plain_sum { Console.print("  the hours end {found.plain_sum}") }
  explain_skipped(calendar, found.skipped)
  Console.print("  due {found.due}")
}

fn explain_by_wall_clock(calendar: Calendar, time_zone: Zone, served: OfficeTime, hours: Hours) {
  Console.print("{hours} hours from {served} on the office's clock")
  found = wall_clock_deadline(
    served,
    hours,
    carry_limit,
    time_zone,
    date => calendar.why_closed(date) is not none,
  ) catch problem {
    Console.print("  no deadline: {problem}")
    return
  }

  if found.due != found.plain_sum { Console.print("  the hours end {found.plain_sum}") }
  explain_skipped(calendar, found.skipped)
  for change in found.changes {
    Console.print("  the clock goes from {change.from} to {change.to}")
  }

  Console.print("  due {found.due}")
}

fn explain_skipped(calendar: Calendar, skipped: [Date]) {
  for date in skipped {
    reason = calendar.why_closed(date) else panic("a skipped day is closed")
    Console.print("  {date} is closed: {reason}")
  }
}

fn in_2027(month: Int, day: Int) -> Date { Date.of(2027, month, day) else panic("that's a date") }

fn main() {
  var calendar = Calendar { closures: Map() }
  calendar.closures[in_2027(1, 18)] = "Martin Luther King Jr. Day"
  for date in in_2027(2, 1).through(in_2027(2, 12)) { calendar.closures[date] = "flood" }

  clock = TimeOfDay { hour: 16, minute: 30, second: 0, ms: 0 }
  explain(calendar, OfficeTime { date: in_2027(1, 8), clock }, 72)
  explain(calendar, OfficeTime { date: in_2027(1, 13), clock }, 72)
  explain(calendar, OfficeTime { date: in_2027(1, 31), clock }, 24)

  new_york = tzdata.load("America/New_York") else panic("that's a zone")
  morning = TimeOfDay { hour: 10, minute: 23, second: 0, ms: 0 }
  explain_by_wall_clock(calendar, new_york, OfficeTime { date: in_2027(11, 5), clock: morning }, 72)
  explain_by_wall_clock(calendar, new_york, OfficeTime { date: in_2027(3, 10), clock }, 72)
}
