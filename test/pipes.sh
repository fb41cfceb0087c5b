#!/bin/sh
# Runs commands of the built program, $PROGRAM, beside others whose output isn't being read.
. "$(dirname "$0")/helpers.sh"

# The labels take 3 MB, which is more than a pipe holds.
cube create c site week
for batch in $(seq 10); do cube grow c site $(seq -f "cell-site-of-batch-$batch-%06g" 10000); done

# A query's answer can drive changes to the same cube.
cube members c site | sed s/^cell/roof/ | timeout 30 xargs "$PROGRAM" grow c site ||
  fail "members | xargs grow: exit code $?"
[ "$(cube members c site | wc -l)" -eq 200000 ] || fail "some labels weren't added"

# No query keeps a change waiting while it waits to print.
open_full_pipe
cube grow c week w1
blockers=
for query in "info c" "members c week" "plan c" "locate c cell-site-of-batch-1-000001 w1" \
  "total c" "total c --by week" "slice c"; do
  "$PROGRAM" $query >&4 &
  sleep 0.5
  timeout 10 "$PROGRAM" grow c week w1 || blockers="$blockers [$query]"
  kill $! || fail "$query didn't wait to print"
  wait $! 2> /dev/null || true
done
[ -z "$blockers" ] || fail "a change had to wait for the output of$blockers"

# A slice can drive a change to the same cube, and still shows the cube as it was.
{ echo site,week,count; cube members c site | sed 's/$/,w1,1/'; } > ones.csv
cube set c ones.csv
cube slice c | {
  read -r header
  timeout 10 "$PROGRAM" grow c week w2 || fail "grow beside a slice: exit code $?"
  timeout 10 "$PROGRAM" add c ones.csv || fail "add beside a slice: exit code $?"
  { echo "$header"; cat; } | cmp - ones.csv
}

# A slice that first had to roll back has also let go of the cube by the time that it prints.
cube set c ones.csv
plant_empty_journal
cube slice c | {
  read -r header
  total=$(timeout 30 "$PROGRAM" total c) || fail "a total beside a slice: exit code $?"
  timeout 10 "$PROGRAM" grow c week w3 || fail "grow beside that slice: exit code $?"
  [ "$total" -eq "$(wc -l)" ] || fail "the total isn't that of the slice"
}

# A load lets go of the cube before it prints, so its output can drive a change. The labels take
# more than a pipe holds.
cube create d site
{ echo site,count; seq -f 'cell-site-%06g,1' 100000; } > sites
cube load d sites sites --grow site | {
  read -r line
  timeout 10 "$PROGRAM" grow d site roof || fail "grow beside a load's output: exit code $?"
  [ "$(wc -l)" -eq 100000 ] || fail "some of the load's output is missing"
}

# If it takes effect and nobody reads that, its exit code is 5.
sed s/^cell/mast/ sites > masts
{ cube load d masts masts --grow site 2> /dev/null || echo $? > code; } | true
[ "$(cat code)" = 5 ] || fail "a load that couldn't print exited with $(cat code)"
[ "$(cube total d)" = 200000 ] || fail "a load that couldn't print wasn't applied"
