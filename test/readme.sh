#!/bin/sh
# The README's three examples run as shown, each in a caller's project.
set -e
. test/support/callers.sh

# block LANGUAGE NUMBER
block() {
  awk -v fence="\`\`\`$1" -v wanted="$2" '/^```/ { on = $0 == fence && ++seen == wanted; next } on' README.md
}

for number in 1 2 3; do
  block stet $number | new_caller example$number
  (cd "$work/example$number" && stet build && tmp/main > "$work/output")
  block text $number | diff - "$work/output"
done
