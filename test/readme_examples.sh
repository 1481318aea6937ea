#!/bin/sh
# Tries README.md's examples in a project that imports the package. Each program has to print what
# its comments say. notice.stet has to be proved, and refused if its lookup forgets the holidays.
# calendar_in_a_page.sh tries the page.
set -eu

. test/support/importer.sh
enter_importer

# Runs the example with the given name, and compares what it prints with standard input.
expect_printed() {
  readme_example "$1" > main.stet
  stet run main.stet < /dev/null > printed
  diff - printed
}

expect_printed standard_time.stet <<END
due 2027-01-19 16:30:00
2027-01-16 is closed
2027-01-17 is closed
2027-01-18 is closed
END

expect_printed office_clock.stet <<END
due 2027-11-08 09:23:00 -05:00
2027-11-07 02:00:00 -04:00 became 2027-11-07 01:00:00 -05:00
END

expect_printed rounding.stet <<END
the hours end 2027-01-14 10:23:00
due 2027-01-14 11:00:00
due 2027-01-13 11:00:00 +05:30
END

readme_example notice.stet > notice.stet
stet prove notice.stet > report 2>&1 || true
grep -q '^Proved  *2 claims' report && grep -q '^prove: .*passed' report \
  || complain "Both rules should be proved:"

readme_example notice.stet | forgetting_holidays > notice.stet
stet prove notice.stet > report 2>&1 || true
has_verdict result.due.date 'this claim is false' \
  || complain "The rule about the day that's due should be false:"

exit $status
