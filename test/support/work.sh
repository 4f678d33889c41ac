# Gives a script the folder $work, which is removed when it ends. The other helpers here load this
# one themselves, and loading it twice does no harm.

if [ "${work_owner:-}" != $$ ]; then
  work_owner=$$
  work=$(mktemp -d)
  trap 'rm -rf "$work"' EXIT
fi

# Copies the package and its benchmarks to $work/samplesort. A script may edit that copy, and no other
# script writes to it, as they do to the project's tmp/.
copy_package() {
  mkdir "$work/samplesort"
  cp -R package.stet samplesort.stet core bench "$work/samplesort"
}
