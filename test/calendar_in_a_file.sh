#!/bin/sh
# Each way in which README.md says that a lookup may read a file has to give the right deadline,
# and leave the file as it was.
set -eu

. test/support/importer.sh
enter_importer

cat > main.stet <<'END'
import io
import time { Date, TimeOfDay }
import zone { Zone }
import court/hour_periods { OfficeTime, deadline, wall_clock_deadline }

const path: Path = "closed.txt"

type Way = read_text | read_bytes | read_all | each_line

fn is_closed(date: Date, way: Way) -> Bool {
  match way {
    :read_text => io.read_text(path).lines().has("{date}")
    :read_bytes => io.read(path).contains("{date}")
    :read_all => io.open(path).read_all().contains("{date}")
    :each_line => {
      var is_listed = false
      io.open(path).each_line(line => if line == "{date}".bytes { is_listed = true })
      is_listed
    }
  }
}

fn main() {
  served = OfficeTime {
    date: Date { year: 2027, month: 1, day: 11 },
    clock: TimeOfDay { hour: 10, minute: 0, second: 0, ms: 0 },
  }

  for way in Way.all {
    standard = deadline(served, 72, 7, date => is_closed(date, way))
    by_clock = wall_clock_deadline(served, 72, 7, Zone.new_utc(), date => is_closed(date, way))
    Console.print("{way.name}: {standard.due}, {by_clock.due}")
  }
}
END

echo 2027-01-14 > closed.txt
stet run main.stet > printed
diff - printed <<END
read_text: 2027-01-15 10:00:00, 2027-01-15 10:00:00 +00:00
read_bytes: 2027-01-15 10:00:00, 2027-01-15 10:00:00 +00:00
read_all: 2027-01-15 10:00:00, 2027-01-15 10:00:00 +00:00
each_line: 2027-01-15 10:00:00, 2027-01-15 10:00:00 +00:00
END

echo 2027-01-14 | diff - closed.txt
