# Helps a script to release programs as a caller does, each in a project of its own.

work=$(mktemp -d)
trap 'rm -rf "$work"' EXIT

# The package is added from a copy, since other scripts write to tmp/ while this one runs.
mkdir -p "$work/package" "$work/empty/src"
cp -R package.stet samplesort.stet core "$work/package"
cp package.stet "$work/empty"
(cd "$work/empty" && stet add "$work/package" data/samplesort)

# release NAME < SOURCE
release() {
  cp -R "$work/empty" "$work/$1"
  cat > "$work/$1/src/main.stet"
  (cd "$work/$1" && stet release)
}

# prints NAME < OUTPUT
prints() {
  "$work/$1/out/main" > "$work/output"
  diff - "$work/output"
}

# stops NAME MESSAGE
# Given an argument, the program spoils one record. It has to panic then, and print nothing.
stops() {
  if "$work/$1/out/main" spoil > "$work/output" 2> "$work/log"; then return 1; fi
  cat "$work/log"
  test ! -s "$work/output"
  grep -qx "stopped: $2" "$work/log"
}
