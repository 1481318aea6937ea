#!/bin/sh
# Rule 6 in a web page, where the compiler allows a `readonly fn` more than it does elsewhere.
set -eu

package=$PWD
project=$(mktemp -d)
trap 'rm -rf "$project"' EXIT
cd "$project"
stet new . web > /dev/null
stet add "$package" court/hour_periods > /dev/null

# Writes a page whose button makes $call, with a lookup that has the given body.
ask_from_button() {
  cat > site/src/app.stet <<END
import court/hour_periods { OfficeTime }
import time { Date, TimeOfDay }
import web
import zone

const served = OfficeTime {
  date: Date { year: 2027, month: 1, day: 11 },
  clock: TimeOfDay { hour: 10, minute: 0, second: 0, ms: 0 },
}

port Office at "/" {
  is_closed(day: Text) -> Bool at "GET /closed/{day}"
}

var closed: List<Date> = [Date { year: 2027, month: 1, day: 14 }]
var answers: List<Text> = []

fn is_closed(date: Date) -> Bool { $1 }

action ask() {
  queue if running

  found = $(case $1 in *await*) echo await;; esac) hour_periods.$call, is_closed)
  @answers.push("{found.due.date} {found.due.clock} after {found.skipped}")
}

view Page() {
  <main>
    <button on.click={ask()}>"Ask"</button>
    for i, answer in @answers key i { <p>{answer}</p> }
    <ul>
      for date in @closed key date { <li>"{date}"</li> }
    </ul>
  </main>
}
END

  cat > site/src/app.tests <<'END'
import test_server { TestRequest, TestResponse, text_response }
import test_tabs { css, open_tab }

type FakeOffice { closed: Set<Text> = Set.of(["/closed/2027-01-14"]) }

FakeOffice is Server {
  fn handle(edit self, request: TestRequest) -> TestResponse? {
    was_closed = @closed.has(request.path)
    if request.method == "DELETE" { _ = @closed.swap_remove(request.path) }
    text_response(200, "{was_closed}")
  }
}

test "asking twice gives one answer, and keeps the closure" with test_tabs, Server = FakeOffice {} {
  tab = open_tab("/")
  tab.click("Ask")
  tab.click("Ask")
  answer = "2027-01-15 10:00:00 after [2027-01-14]"
  expect tab.texts(css("p")) == [answer, answer]
  expect tab.texts(css("li")) == ["2027-01-14"]
  expect Server.closed.has("/closed/2027-01-14")
}
END
}

status=0
complain() {
  echo "In \`$call, …)\`, $1"
  cat report
  status=1
}

expect_working() {
  ask_from_button "$1"
  stet test > report 2>&1 || complain "a lookup that runs \`$1\` should work"
}

expect_harmless() {
  ask_from_button "$1"
  if stet check > report 2>&1; then
    stet test > report 2>&1 || complain "a lookup that runs \`$1\` should be refused, or harmless"
  fi
}

for call in 'deadline(served, 72, 7' 'wall_clock_deadline(served, 72, 7, zone.Zone.new_utc()'; do
  expect_working '@closed.has(date)'
  expect_working 'await Office.is_closed("{date}")'
  expect_working 'await web.get_text("/closed/{date}") is :ok("true")'

  expect_harmless 'was = @closed.has(date); @closed.retain(other => other != date); was'
  expect_harmless '_ = await web.send("/closed/{date}", web.Request { method: "DELETE" }); date.day == 14'
done

exit $status
