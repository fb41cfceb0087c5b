#!/bin/sh
# Has commands of the built program, $PROGRAM, wait for each other with the system's real locks.
. "$(dirname "$0")/helpers.sh"

# Here a fault would leave a command waiting for good.
cube() { timeout 60 "$PROGRAM" "$@"; }

# Returns once a query has to wait, so a change has begun to.
until_queries_wait() {
  for _ in $(seq 100); do
    timeout 1 "$PROGRAM" total c > /dev/null || return 0
    sleep 0.1
  done
  fail "queries still overtake the change"
}

cube create c region
cube grow c region north
printf 'region,count\nnorth,1\n' > batch.csv

# This lock stands for a query that's still reading.
exec 3< c
flock -s 3

# Queries run together, even if one of them first has to roll back a batch that was cut off.
[ "$(cube total c)" = 0 ] || fail "a query waited for another"
plant_empty_journal
[ "$(cube total c)" = 0 ] || fail "a query that had to roll back waited for another"
[ ! -e c/journal ] || fail "the query didn't roll back"

# A change that's killed while it waits holds up nobody.
"$PROGRAM" add c batch.csv 3<&- &
until_queries_wait
kill -KILL $!
wait $! 2> /dev/null || true
[ "$(cube total c)" = 0 ] || fail "a killed change held up a query, or was applied"

# One that isn't goes before the queries that start later.
cube add c batch.csv &
change=$!
until_queries_wait
cube total c > total &
flock -u 3
wait $change
wait $!
[ "$(cat total)" = 1 ] || fail "a later query went first"

# This lock stands for a change that's still writing.
flock -x 3

# A query goes before the changes that start later, even once it has said that it's waiting. One
# that's killed holds up nobody, and nor does one whose notice isn't being read.
open_full_pipe
"$PROGRAM" total c 2>&4 3<&- &
blocked=$!
"$PROGRAM" total c 3<&- &
killed=$!
cube total c > total 2> notice &
query=$!
sleep 2

changes=
for _ in 1 2 3 4; do
  cube add c batch.csv &
  changes="$changes $!"
done

kill -KILL $killed
until [ -s notice ] || ! kill -0 $query; do sleep 0.1; done
sleep 2
flock -u 3
for command in $query $changes; do wait "$command" || fail "a command was held up"; done
kill -KILL $blocked || fail "the query didn't wait to print its notice"
wait $blocked $killed 2> /dev/null || true

[ "$(cat total)" = 1 ] || fail "a later change went first"
[ "$(cat notice)" = "cube: waiting for a change to finish" ] || fail "the query said: $(cat notice)"
[ "$(cube total c)" = 5 ] || fail "a change was lost"
