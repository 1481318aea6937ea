#!/bin/sh
# Rule 6 in a web page, where the compiler allows a `readonly fn` more than it does elsewhere.
# A lookup that only reads has to work in README.md's page, and from a button too. One that changes
# anything has to be refused in README.md's page.
set -eu

. test/support/importer.sh
enter_importer web

# Saves the page that it's given, with what the lookups below need to reach a calendar.
save_page() {
  { printf 'import %s\n' page web zone; cat; cat <<'END'; } > site/src/app.stet

port Office at "/" {
  is_closed(day: Text) -> Bool at "GET /closed/{day}"
  reopen(day: Text) at "DELETE /closed/{day}"
}

fn forget(date: Date) { @closed.retain(other => other != date) }

action start_to_forget(date: Date) { forget(date) }

port Clerk { look_up(date: Date) readonly }

type Forgetful {}

Forgetful is Clerk {
  fn look_up(self, date: Date) { forget(date) }
}

with Clerk = Forgetful {}
END
}

await_for() { case $1 in *await*) echo await ;; esac; }

# Writes README.md's page, with its call changed to $call, and its lookup to the given body.
ask_as_readme_shows() {
  readme_example app.stet | sed "
    s|= deadline(served, @hours, 7|= $(await_for "$1") hour_periods.$call|
    s|= explain()|= $(await_for "$1") explain()|
    /^fn is_closed/s|@closed.has(date)|$1|
  " | save_page

  cat > site/src/app.tests <<END
import test_tabs { css, open_tab }

test "asking twice gives one answer, and keeps the closure" with test_tabs {
  tab = open_tab("/")
  for _ in 0..2 {
    expect tab.texts(css("p")) == ["due 2027-01-15 10:00:00$offset, skipping [2027-01-14]"]
    expect tab.texts(css("li")) == ["2027-01-14 is closed"]
    tab.type("Hours", "24")
    expect tab.texts(css("p")) == ["due 2027-01-12 10:00:00$offset, skipping []"]
    tab.type("Hours", "72")
  }
}
END
}

# Writes a page whose button makes $call, with a lookup that has the given body.
ask_from_button() {
  save_page <<END
import court/hour_periods { OfficeTime }
import time { Date, TimeOfDay }

const served = OfficeTime {
  date: Date { year: 2027, month: 1, day: 11 },
  clock: TimeOfDay { hour: 10, minute: 0, second: 0, ms: 0 },
}

var closed: List<Date> = [Date { year: 2027, month: 1, day: 14 }]
var hours = 72
var answers: List<Text> = []

fn is_closed(date: Date) -> Bool { $1 }

action ask() {
  queue if running

  found = $(await_for "$1") hour_periods.$call, is_closed)
  @answers.push("{found.due.date} {found.due.clock} after {found.skipped}")
}

view Page() {
  <main>
    <button on.click={ask()}>"Ask"</button>
    for i, answer in @answers key i { <p>{answer}</p> }
    <ul>
      for date in @closed key date { <li>"{date}"</li> }
    </ul>
  </main>
}
END

  cat > site/src/app.tests <<'END'
import test_server { TestRequest, TestResponse, text_response }
import test_tabs { css, open_tab }

type FakeOffice { closed: Set<Text> = Set.of(["/closed/2027-01-14"]) }

FakeOffice is Server {
  fn handle(edit self, request: TestRequest) -> TestResponse? {
    was_closed = @closed.has(request.path)
    if request.method == "DELETE" { _ = @closed.swap_remove(request.path) }
    text_response(200, "{was_closed}")
  }
}

test "asking twice gives one answer, and keeps the closure" with test_tabs, Server = FakeOffice {} {
  tab = open_tab("/")
  tab.click("Ask")
  tab.click("Ask")
  answer = "2027-01-15 10:00:00 after [2027-01-14]"
  expect tab.texts(css("p")) == [answer, answer]
  expect tab.texts(css("li")) == ["2027-01-14"]
  expect Server.closed.has("/closed/2027-01-14")
}
END
}

expect_working() {
  "$1" "$2"
  stet test > report 2>&1 \
    || complain "In \`$call, …)\`, a lookup that runs \`$2\` should work with $1"
}

# The lookup has to be refused for what it does, and not for a slip in this script.
expect_refused() {
  ask_as_readme_shows "$1; false"
  stet check > report 2>&1 || true
  codes=$(sed -n 's/^site[^ ]* error: \([a-z-]*\):.*/\1/p' report)
  if [ -z "$codes" ] || echo "$codes" | grep -Evqx 'changes-state|effect-not-allowed|waits-here'; then
    complain "In \`$call, …)\`, a lookup that runs \`$1\` should be refused"
  fi
}

# Takes the call's text as far as its lookup, and what it prints after a time.
try_call() {
  call=$1 offset=$2

  expect_working ask_as_readme_shows '@closed.has(date)'
  expect_working ask_from_button     '@closed.has(date)'
  expect_working ask_from_button     'await Office.is_closed("{date}")'
  expect_working ask_from_button     'await web.get_text("/closed/{date}") is :ok("true")'

  # A calendar may be in a var, on a server or in the browser, or behind one of the page's buttons.
  expect_refused '@closed.retain(other => other != date)'
  expect_refused '@closed = [date]'
  expect_refused 'forget(date)'
  expect_refused 'start_to_forget(date)'
  expect_refused 'Clerk.look_up(date)'
  expect_refused '_ = await web.send("/closed/{date}", web.Request { method: "DELETE" })'
  expect_refused '_ = await web.send_json("PUT", "/closed", "[]")'
  expect_refused 'await Office.reopen("{date}")'
  expect_refused '_ = page.Storage.set(:local, "{date}", none)'
  expect_refused 'page.Window.click_match("#reopen-{date}", 0)'
}

try_call 'deadline(served, @hours, 7' ''
try_call 'wall_clock_deadline(served, @hours, 7, zone.Zone.new_utc()' ' +00:00'

exit $status
