# Helps a script to hold a sort's real peak memory to the README's figures.

work=$(mktemp -d)
trap 'rm -rf "$work"' EXIT
. test/support/threads.sh

mkdir -p "$work/samplesort/peak"
cp -R package.stet samplesort.stet core "$work/samplesort"

# The README's words, as code.
figures() {
  cat <<'END'
fn spare_records(records: Int, common: Int, _limit: Int, _threads: Int) -> Int {
  if records < 2_097_152 { return records * 135 / 100 }
  percent = if records < 10_000_000 { 60 } else if records < 100_000_000 { 30 } else { 11 }
  records * percent / 100 + common
}

fn most_bytes(spare: Int, record_bytes: Int, buckets: Int, bucket_bytes: Int, threads: Int) -> Int {
  spare * record_bytes + buckets * bucket_bytes + threads * 8 * 131_072 + 30_000_000
}
END
}

# build_peak NAME WORD WORD_COUNT RECORD_BYTES PART_COUNT
# Each record has a program of its own, which is made here to keep it out of `stet prove`.
build_peak() {
  {
    sed "s/WORD_COUNT/$3/; s/WORD/$2/; s/RECORD_BYTES/$4/; s/PART_COUNT/$5/" test/support/peak.stet.in
    figures
  } > "$work/samplesort/peak/main.stet"
  (cd "$work/samplesort" && stet build peak/main.stet -o "$work/$1")
}

# peak NAME ARGUMENTS...
peak() {
  name=$1
  shift
  "$work/$name" "$threads" "$@"
}

# draw NAME FIRST_SEED LAST_SEED MOST_BYTES
draw() {
  for seed in $(seq "$2" "$3"); do peak "$1" "$seed" "$4"; done
}
