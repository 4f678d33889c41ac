# Helps a script to hold a sort's real peak memory to the README's figures.

. test/support/threads.sh

copy_package
mkdir "$work/samplesort/peak"

# Prints the README's own code for its figures.
figures() {
  sed -n '/^## Memory$/,/^```$/p' README.md | sed '1,/^```stet$/d; $d'
}

# build_peak NAME WORD WORD_COUNT RECORD_BYTES PART_COUNT
# Each record has a program of its own, which is made here to keep it out of `stet prove`.
build_peak() {
  {
    sed "s/WORD_COUNT/$3/; s/WORD/$2/; s/RECORD_BYTES/$4/; s/PART_COUNT/$5/" test/support/peak.stet.in
    figures
  } > "$work/samplesort/peak/main.stet"
  (cd "$work/samplesort" && stet build peak/main.stet -o "$work/$1")
}

# peak NAME ARGUMENTS...
peak() {
  name=$1
  shift
  "$work/$name" "$threads" "$@"
}

# draw NAME FIRST_SEED LAST_SEED MOST_BYTES
draw() {
  for seed in $(seq "$2" "$3"); do peak "$1" "$seed" "$4"; done
}
