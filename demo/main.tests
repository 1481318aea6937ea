import system { FakeLog, FakeStdout }

test "the demo shows a deadline that stays, one that moves and one that's refused" {
  var stdout = FakeStdout.new()
  with Console = edit stdout, Log = FakeLog.new() { main() }
  expect stdout.out.utf8_lossy().lines() == [
    "72 hours from 2027-01-08 16:30:00",
    "  due 2027-01-11 16:30:00",
    "72 hours from 2027-01-13 16:30:00",
    "  the hours end 2027-01-16 16:30:00",
    "  2027-01-16 is closed: weekend",
    "  2027-01-17 is closed: weekend",
    "  2027-01-18 is closed: Martin Luther King Jr. Day",
    "  due 2027-01-19 16:30:00",
    "24 hours from 2027-01-31 16:30:00",
    "  no deadline: no day is open within the carry limit, from 2027-02-01 to 2027-02-08",
  ]
}
