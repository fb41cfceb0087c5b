#!/bin/sh
# Has the built program, $PROGRAM, load 5 million rows, while it's killed, repeated and run twice.
. "$(dirname "$0")/helpers.sh"

sum() { cat "$@" | awk -F, '{ sum += $5 } END { printf "%.0f", sum }'; }

# Of two loads that run together with one ID, just one is applied.
cube create c week region plan handset
random_batch 5000000 0 > large.csv
cube load c large large.csv $growth > first &
cube load c large large.csv $growth > second
wait $!
summary="large: 5000000 rows, total $(sum large.csv)"
[ "$(cat first second | grep -v '^new ' | sort)" = "already loaded $summary
loaded $summary" ] || fail "the two loads didn't take turns"
[ "$(cube total c)" = "$(sum large.csv)" ] || fail "the total isn't that of one load"
[ "$(wc -c < c/load-record)" -lt 100 ] || fail "the record grew with the batch"

# A load that's killed while its journal is there leaves the cube as it was, or as it should be.
week=10
for delay in 0 0.01 0.03 0.1; do
  random_batch 300000 $week > "$week.csv"
  state > before
  kill_during_journal "$delay" load c "from-$week" "$week.csv" $growth

  state > killed
  cube load c "from-$week" "$week.csv" $growth > /dev/null
  state > after
  cmp -s killed before || cmp -s killed after || fail "part of a killed load was applied"
  week=$((week + 10))
done
[ "$(cube total c)" = "$(sum ./*.csv)" ] || fail "a load wasn't counted exactly once"
