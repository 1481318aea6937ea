#!/bin/sh
# Rule 6: computing a deadline never alters my calendar. The compiler keeps that rule, so a Stet test
# can't try to break it. This imports the package as a user would, and keeps a calendar in each of
# three places. A lookup that reads it has to compile, and one that changes it has to be refused.
# calendar_in_a_page.sh does the same for a web page.
set -eu

. test/support/importer.sh
enter_importer

# Checks a program that makes $call with a lookup that begins with the given statement, and prints
# its errors' codes.
errors_for() {
  cat > main.stet <<END
import court/hour_periods { OfficeTime }
import io
import time { Date }
import web
import zone

port Calendar {
  has(date: Date) readonly -> Bool
  close(date: Date)
}

// Neither operation says `readonly`, and neither method edits its provider.
port Clerk {
  look_up(date: Date) -> Bool
  have_closed(date: Date)
}

type Desk {}

Desk is Clerk {
  fn look_up(self, date: Date) -> Bool { Calendar.has(date) }
  fn have_closed(self, date: Date) { Calendar.close(date) }
}

type Book { closed: Set<Date> }

Book is Calendar {
  fn has(self, date: Date) -> Bool { @closed.has(date) }
  fn close(edit self, date: Date) { @closed.add(date) }
}

fn work_out(served: OfficeTime, edit closed: Set<Date>) {
  with Calendar = Book { closed } {
    with Clerk = Desk {} {
      _ = hour_periods.$call, date => {
        $1
        false
      })
    }
  }
}

// Some calls are only judged once a whole program says who answers them.
fn main() {
  now = Clock.now()
  var closed = Set<Date>()
  work_out(OfficeTime { date: time.date(now), clock: time.time_of_day(now) }, edit closed)
}
END

  if stet check main.stet > report 2>&1; then
    echo none
  else
    sed -n 's/^main\.stet:[0-9:]* error: \([a-z-]*\):.*/\1/p' report | sort -u
  fi
}

expect_errors() {
  for call in 'deadline(served, 72, 7' 'wall_clock_deadline(served, 72, 7, zone.Zone.new_utc()'; do
    if [ "$(errors_for "$2")" != "$1" ]; then
      complain "In \`$call, …)\`, a lookup that runs \`$2\` should have these errors: $1"
    fi
  done
}

expect_errors none               '_ = closed.has(date)'
expect_errors capture-edited     'closed.add(date)'

expect_errors none               '_ = Calendar.has(date)'
expect_errors effect-not-allowed 'Calendar.close(date)'

expect_errors none               '_ = Clerk.look_up(date)'
expect_errors effect-not-allowed 'Clerk.have_closed(date)'

expect_errors none               '_ = io.read("closed.txt")'
expect_errors effect-not-allowed 'io.save("closed.txt", "{date}")'

# A Reader may be of standard input, which reading uses up, so it's refused even for a file.
expect_errors effect-not-allowed '_ = io.reader("closed.txt").read_all()'
expect_errors effect-not-allowed 'io.open("closed.txt").into_reader().each_line(_ => {})'

# The compiler can't tell that a request only reads, so it refuses even this one.
expect_errors effect-not-allowed '_ = web.get_text("https://holidays.example/closed")'

exit $status
