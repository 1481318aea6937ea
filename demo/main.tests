import system { FakeLog, FakeStdout }

test "the demo shows deadlines that stay, move, are refused and cross a clock change" {
  var stdout = FakeStdout.new()
  with Console = edit stdout, Log = FakeLog.new() { main() }
  expect stdout.out.utf8_lossy().lines() == [
    "72 hours from 2027-01-08 16:30:00",
    "  due 2027-01-11 16:30:00",
    "72 hours from 2027-01-13 16:30:00",
    "  the hours end 2027-01-16 16:30:00",
    "  2027-01-16 is closed: weekend",
    "  2027-01-17 is closed: weekend",
    "  2027-01-18 is closed: Martin Luther King Jr. Day",
    "  due 2027-01-19 16:30:00",
    "24 hours from 2027-01-31 16:30:00",
    "  no deadline: no day is open within the carry limit, from 2027-02-01 to 2027-02-08",
    "72 hours from 2027-11-05 10:23:00 on the office's clock",
    "  the clock goes from 2027-11-07 02:00:00 -04:00 to 2027-11-07 01:00:00 -05:00",
    "  due 2027-11-08 09:23:00 -05:00",
    "72 hours from 2027-03-10 16:30:00 on the office's clock",
    "  the hours end 2027-03-13 16:30:00 -05:00",
    "  2027-03-13 is closed: weekend",
    "  2027-03-14 is closed: weekend",
    "  the clock goes from 2027-03-14 02:00:00 -05:00 to 2027-03-14 03:00:00 -04:00",
    "  due 2027-03-15 16:30:00 -04:00",
  ]
}
