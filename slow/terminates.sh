#!/bin/sh
# These programs say `must terminate`, so a release fails unless every loop and recursion in its sort
# is proved to end. Only a release checks that line. It takes minutes unless `stet prove` has run.
set -e
. test/support/work.sh

stet release --no-tests demo/main.stet -o "$work/demo"
stet release --no-tests bench/parts.stet -o "$work/parts"
