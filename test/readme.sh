#!/bin/sh
# The README's three examples run as shown, and a key of five parts is refused.
set -e

mkdir -p tmp
work=$(mktemp -d tmp/readme_XXXXXX)
trap 'rm -rf "$work"' EXIT

# block LANGUAGE NUMBER
block() {
  awk -v fence="\`\`\`$1" -v wanted="$2" '/^```/ { on = $0 == fence && ++seen == wanted; next } on' README.md
}

for number in 1 2 3; do
  block stet $number | sed 's|import data/|import |' > "$work/example.stet"
  stet build "$work/example.stet" -o "$work/example"
  "$work/example" > "$work/output"
  block text $number | diff - "$work/output"
done

block stet 2 | sed 's|import data/|import |; s/order.time\]/order.time, 0, 0, 0]/' > "$work/misuse.stet"
if stet check "$work/misuse.stet" > "$work/output" 2>&1; then exit 1; fi
grep -q 'n <= 4' "$work/output"
