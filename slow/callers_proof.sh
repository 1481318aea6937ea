#!/bin/sh
# Tries README.md's example of a caller's own proof in the other ways of asking. In each, both of
# its rules have to be proved, and the first refused if the lookup forgets the holidays.
# This takes minutes, so the gate doesn't run it. Run it from the package's folder.
set -eu

package=$PWD
project=$(mktemp -d)
trap 'rm -rf "$project"' EXIT
cd "$project"
head -n 1 "$package/package.stet" > package.stet
stet add "$package" court/hour_periods > /dev/null

example() { awk -v wanted=5 -f "$package/test/readme_example.awk" "$package/README.md"; }

with_rounding() { sed '/date =>/s/)$/, round_up: true)/'; }

by_any_clock() {
  sed '
    s/Deadline/WallClockDeadline/
    s/deadline/wall_clock_deadline/
    s/served: OfficeTime/&, time_zone: zone.Zone/
    s/carry_limit: 7/&, time_zone/
    3s/^$/import zone/
  '
}

status=0
complain() {
  echo "$1"
  cat notice.stet report
  status=1
}

# Tries the function that's in asked.txt, with any flags that its proofs need. Nothing is kept from
# an earlier proof, since a new user wouldn't have that.
try_proofs() {
  cp asked.txt notice.stet
  rm -rf proofs
  stet prove notice.stet --fresh -v "$@" > report 2>&1 || true
  grep -q '^notice.stet:5: proved' report && grep -q '^notice.stet:6: proved' report \
    && grep -q '^prove: .*passed' report || complain "Both rules should be proved:"

  sed '/date =>/s/ or holidays.has(date)//' asked.txt > notice.stet
  stet prove notice.stet > report 2>&1 || true
  grep -q '^notice.stet:5: this claim is false' report || complain "The first rule should be false:"
}

example | with_rounding                > asked.txt; try_proofs --thorough
example | by_any_clock                 > asked.txt; try_proofs
example | by_any_clock | with_rounding > asked.txt; try_proofs

exit $status
