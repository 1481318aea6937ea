#!/bin/sh
# Tries README.md's example of a caller's own proof in the other ways of asking. In each, both of
# its rules have to be proved, and the one about the day that's due has to be refused if the lookup
# forgets the holidays.
# This takes minutes, so the gate doesn't run it. Run it from the package's folder.
set -eu

. test/support/importer.sh
enter_importer

with_rounding() { sed '/date =>/s/)$/, round_up: true)/'; }

by_any_clock() {
  echo 'import zone'
  sed '
    s/Deadline/WallClockDeadline/
    s/deadline/wall_clock_deadline/
    s/served: OfficeTime/&, time_zone: zone.Zone/
    s/carry_limit: 7/&, time_zone/
  '
}

# Tries the function that's in asked.txt, with any flags that its proofs need. Nothing is kept from
# an earlier proof, since a new user wouldn't have that.
try_proofs() {
  cp asked.txt notice.stet
  rm -rf proofs
  stet prove notice.stet --fresh -v "$@" > report 2>&1 || true
  has_verdict result.due.date proved && has_verdict result.skipped proved \
    && grep -q '^prove: .*passed' report \
    || complain "Both rules should be proved of $(cat notice.stet)"

  forgetting_holidays < asked.txt > notice.stet
  stet prove notice.stet > report 2>&1 || true
  has_verdict result.due.date 'this claim is false' \
    || complain "The rule about the day that's due should be false of $(cat notice.stet)"
}

readme_example notice.stet | with_rounding                > asked.txt; try_proofs --thorough
readme_example notice.stet | by_any_clock                 > asked.txt; try_proofs
readme_example notice.stet | by_any_clock | with_rounding > asked.txt; try_proofs

exit $status
