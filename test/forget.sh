#!/bin/sh
# Kills the built program, $PROGRAM, as it forgets loads, one of which has 5 million rows.
. "$(dirname "$0")/helpers.sh"

cube create c week region plan handset
random_batch 5000000 0 > large.csv
cube load c large large.csv $growth > /dev/null
for week in 10 20 30 40; do
  random_batch 300000 $week | cube load c "from-$week" $growth > /dev/null
done

# After a forget that's killed, the load is on the list or off it, and nothing else has changed.
for id in from-20 large from-40 from-10; do
  state > before
  grep -v "^$id," before > after
  kill_during_journal 0 forget c "$id"

  state > killed
  if cmp -s killed before; then
    cube forget c "$id"
    state > killed
  fi
  cmp -s killed after || fail "forgetting $id did more or less than take it off the list"
done

# A repeat of a forgotten load is refused.
cube load c large large.csv 2> refusal || echo $? > code
[ "$(cat code)" = 1 ] && grep -q 'then forgotten' refusal || fail "its repeat wasn't refused"
state | cmp -s - after || fail "it was counted again"
