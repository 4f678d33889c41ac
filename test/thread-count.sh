#!/bin/sh
# No script may get fewer threads than it asked for without saying so.
set -e
. test/support/threads.sh

# Each has to ask through `use_threads`.
if grep -n 'STET_[C]ORES' test/*.sh slow/*.sh; then exit 1; fi

use_threads 1 2> "$work/log"
test "$threads" -eq 1
test ! -s "$work/log"

# Stet never starts more than 256.
use_threads 257 2> "$work/log"
grep -q "asked for 257 threads, but got $threads\$" "$work/log"

# `stet test` hides what a script prints if it passes, but shows why one was skipped.
use_threads 32
if [ "$threads" -lt 32 ]; then
  echo "the scripts ask for up to 32 threads, but got at most $threads here" > "${SKIP_FILE:-/dev/null}"
fi
