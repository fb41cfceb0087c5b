#!/bin/sh
# Has the built program, $PROGRAM, load 5 million rows, while it's killed, repeated and run twice.
# It also kills a forget.
. "$(dirname "$0")/helpers.sh"

state() { cube loads c; cube info c; cube total c; }
growth="--grow week --grow region --grow plan --grow handset"

# Prints a batch with this many rows, for 20 weeks from this one on.
batch() {
  awk -v rows="$1" -v first="$2" 'function pick(n) { return int(rand() * n) } BEGIN {
    srand(first)
    print "week,region,plan,handset,count"
    for (i = 0; i < rows; i++)
      printf "w%d,r%d,p%d,h%d,%d\n", first + pick(20), pick(50), pick(120), pick(16), pick(1000)
  }'
}

sum() { cat "$@" | awk -F, '{ sum += $5 } END { printf "%.0f", sum }'; }

# Of two loads that run together with one ID, just one is applied.
cube create c week region plan handset
batch 5000000 0 > large.csv
cube load c large large.csv $growth > first &
cube load c large large.csv $growth > second
wait $!
summary="large: 5000000 rows, total $(sum large.csv)"
[ "$(cat first second | grep -v '^new ' | sort)" = "already loaded $summary
loaded $summary" ] || fail "the two loads didn't take turns"
[ "$(cube total c)" = "$(sum large.csv)" ] || fail "the total isn't that of one load"
[ "$(wc -c < c/load-record)" -lt 100 ] || fail "the record grew with the batch"

# A load that's killed while its journal is there leaves the cube as it was, or as it should be.
week=10
for delay in 0 0.01 0.03 0.1; do
  batch 300000 $week > "$week.csv"
  state > before
  kill_during_journal "$delay" load c "from-$week" "$week.csv" $growth

  state > killed
  cube load c "from-$week" "$week.csv" $growth > /dev/null
  state > after
  cmp -s killed before || cmp -s killed after || fail "part of a killed load was applied"
  week=$((week + 10))
done
[ "$(cube total c)" = "$(sum ./*.csv)" ] || fail "a load wasn't counted exactly once"

# After a forget that's killed, the load is on the list or off it, and nothing else has changed.
for id in from-20 large from-40 from-10; do
  state > before
  grep -v "^$id," before > after
  kill_during_journal 0 forget c "$id"

  state > killed
  if cmp -s killed before; then
    cube forget c "$id"
    state > killed
  fi
  cmp -s killed after || fail "forgetting $id did more or less than take it off the list"
done
cube load c large large.csv 2> refusal || echo $? > code
[ "$(cat code)" = 1 ] && grep -q 'then forgotten' refusal || fail "its repeat wasn't refused"
state | cmp -s - after || fail "it was counted again"
rm code

# A load lets go of the cube before it prints, so its output can drive a change. The labels take
# more than a pipe holds.
cube create d site
{ echo site,count; seq -f 'cell-site-%06g,1' 100000; } > sites
cube load d sites sites --grow site | {
  read -r line
  timeout 10 "$PROGRAM" grow d site roof || fail "grow beside a load's output: exit code $?"
  [ "$(wc -l)" -eq 100000 ] || fail "some of the load's output is missing"
}

# If it takes effect and nobody reads that, its exit code is 5.
sed s/^cell/mast/ sites > masts
{ cube load d masts masts --grow site 2> /dev/null || echo $? > code; } | true
[ "$(cat code)" = 5 ] || fail "a load that couldn't print exited with $(cat code)"
[ "$(cube total d)" = 200000 ] || fail "a load that couldn't print wasn't applied"
