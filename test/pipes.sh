#!/bin/sh
# Runs commands of the built program, $PROGRAM, beside queries whose output isn't being read.
set -eu

cube() { "$PROGRAM" "$@"; }
fail() { echo "$1"; exit 1; }

# The labels take 3 MB, which is more than a pipe holds.
cube create c site week
for batch in $(seq 10); do cube grow c site $(seq -f "cell-site-of-batch-$batch-%06g" 10000); done

# A query's answer can drive changes to the same cube.
cube members c site | sed s/^cell/roof/ | timeout 30 xargs "$PROGRAM" grow c site ||
  fail "members | xargs grow: exit code $?"
[ "$(cube members c site | wc -l)" -eq 200000 ] || fail "some labels weren't added"
