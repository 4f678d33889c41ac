# Helps a script to build and release programs as a caller does, each in a project of its own.

. test/support/work.sh

copy_package
mkdir -p "$work/empty/src"
cp package.stet "$work/empty"
(cd "$work/empty" && stet add "$work/samplesort" data/samplesort)

# new_caller NAME < SOURCE
new_caller() {
  cp -R "$work/empty" "$work/$1"
  cat > "$work/$1/src/main.stet"
}

# release NAME < SOURCE
release() {
  new_caller "$1"
  (cd "$work/$1" && stet release)
}

# refused NAME LINE ERROR_CODE < SOURCE
# The program mustn't build, and its first error has to be at that line of its own.
refused() {
  new_caller "$1"
  if (cd "$work/$1" && stet build) > "$work/log" 2>&1; then return 1; fi
  cat "$work/log"
  grep -m 1 ': error: ' "$work/log" | grep -q "^src/main.stet:$2:[0-9]*: error: $3:"
}

# prints NAME < OUTPUT
prints() {
  "$work/$1/out/main" > "$work/output"
  diff - "$work/output"
}

# stops NAME MESSAGE
# Given an argument, the program spoils one record. It has to panic then, and print nothing.
stops() {
  if "$work/$1/out/main" spoil > "$work/output" 2> "$work/log"; then return 1; fi
  cat "$work/log"
  test ! -s "$work/output"
  grep -qx "stopped: $2" "$work/log"
}
