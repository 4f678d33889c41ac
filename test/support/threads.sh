# Helps a script to choose its threads.

. test/support/work.sh

stet build bench/thread_count.stet -o "$work/thread_count"

# use_threads COUNT
# Asks for that many from now on, and sets $threads to how many a program then gets. The machine's
# cores cap that, so it says if there are fewer.
use_threads() {
  export STET_CORES="$1"
  threads=$("$work/thread_count")
  threads=${threads%% *}
  if [ "$threads" -lt "$1" ]; then echo "$0 asked for $1 threads, but got $threads" >&2; fi
}
