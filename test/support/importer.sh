# What the scripts in test/ and slow/ share. Each sources this from the package's folder.

package=$PWD

# Moves into a new project that imports the package as a user would, and is removed on exit.
# It's empty, unless this is given one of the starters of `stet new`, such as `web`.
enter_importer() {
  project=$(mktemp -d)
  trap 'rm -rf "$project"' EXIT
  cd "$project"
  if [ $# -eq 0 ]; then
    head -n 1 "$package/package.stet" > package.stet
  else
    stet new . "$1" > /dev/null
  fi

  stet add "$package" court/hour_periods > /dev/null
}

# Prints the example in README.md whose opening fence ends with `file=` and the given name.
readme_example() {
  awk -v fence="\`\`\`stet file=$1" '
    $0 == "```" { inside = 0 }
    inside
    $0 == fence { inside = 1; count++ }
    END { exit count != 1 }
  ' "$package/README.md" || { echo "README.md should have one example named $1" >&2; return 1; }
}

# Turns the example notice.stet into one whose lookup forgets the holidays.
forgetting_holidays() { sed '/date =>/s/ or holidays.has(date)//'; }

# Takes some text from a claim in notice.stet, and a verdict. Succeeds if the file `report` gives
# that claim that verdict.
has_verdict() {
  line=$(awk -v text="$1" '/^ *claim /{ line = NR } index($0, text) { print line; exit }' notice.stet)
  grep -q "^notice.stet:$line: $2" report
}

# Prints a message and the file `report`, and lets the script go on. End it with `exit $status`.
status=0
complain() {
  echo "$1"
  cat report
  status=1
}
