#!/bin/sh
# Has commands of the built program, $PROGRAM, wait for each other with the system's real locks.
set -eu

cube() { timeout 60 "$PROGRAM" "$@"; }
fail() { echo "$1"; exit 1; }

# Returns once a query has to wait, so a change has begun to.
until_queries_wait() {
  for _ in $(seq 100); do
    timeout 1 "$PROGRAM" total c > /dev/null || return 0
    sleep 0.1
  done
  fail "queries still overtake the change"
}

cube create c region
cube grow c region north
printf 'region,count\nnorth,1\n' > batch.csv

# This lock stands for a query that's still reading.
exec 3< c
flock -s 3

# A change that's killed while it waits holds up nobody.
"$PROGRAM" add c batch.csv 3<&- &
until_queries_wait
kill -KILL $!
wait $! 2> /dev/null || true
[ "$(cube total c)" = 0 ] || fail "a killed change held up a query, or was applied"

# One that isn't goes before the queries that start later.
cube add c batch.csv &
change=$!
until_queries_wait
cube total c > total &
flock -u 3
wait $change
wait $!
[ "$(cat total)" = 1 ] || fail "a later query went first"
