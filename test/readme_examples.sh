#!/bin/sh
# Tries README.md's examples in a project that imports the package. The first three have to print
# what their comments say. The fourth is a page, which calendar_in_a_page.sh tries. The last has to
# be proved, and refused if its lookup forgets the holidays.
set -eu

package=$PWD
project=$(mktemp -d)
trap 'rm -rf "$project"' EXIT
cd "$project"
head -n 1 "$package/package.stet" > package.stet
stet add "$package" court/hour_periods > /dev/null

example() { awk -v wanted="$1" -f "$package/test/readme_example.awk" "$package/README.md"; }

example 1 > main.stet
stet run main.stet > printed
diff - printed <<END
due 2027-01-19 16:30:00
2027-01-16 is closed
2027-01-17 is closed
2027-01-18 is closed
END

example 2 > main.stet
stet run main.stet > printed
diff - printed <<END
due 2027-11-08 09:23:00 -05:00
2027-11-07 02:00:00 -04:00 became 2027-11-07 01:00:00 -05:00
END

example 3 > main.stet
stet run main.stet > printed
diff - printed <<END
the hours end 2027-01-14 10:23:00
due 2027-01-14 11:00:00
due 2027-01-13 11:00:00 +05:30
END

example 5 > notice.stet
stet prove notice.stet > report 2>&1 || true
grep -q '^Proved  *2 claims' report && grep -q '^prove: .*passed' report || { cat report; exit 1; }

example 5 | sed '/date =>/s/ or holidays.has(date)//' > notice.stet
stet prove notice.stet > report 2>&1 || true
grep -q '^notice.stet:5: this claim is false' report || { cat report; exit 1; }
