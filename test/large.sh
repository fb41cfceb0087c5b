#!/bin/sh
# Runs the built program, $PROGRAM, on 10 million cells, and kills it as it writes.
. "$(dirname "$0")/helpers.sh"

# Runs a command, and kills it after some seconds unless it has succeeded by then.
kill_after() {
  delay=$1
  shift
  code=0
  timeout -s KILL "$delay" "$PROGRAM" "$@" || code=$?
  [ "$code" = 0 ] || [ "$code" = 137 ] || fail "$*: exit code $code"
}

# Two years of weeks, while the other lists grow too: 104 x 50 x 120 x 16 cells.
cube create c week region plan handset
cube grow c region $(seq -f r%g 0 45)
cube grow c plan $(seq -f p%g 0 115)
cube grow c handset $(seq -f h%g 0 11)
for week in $(seq 0 103); do
  cube grow c week "w$week"
  if [ $((week % 26)) = 0 ]; then
    cube grow c region "r$((46 + week / 26))"
    cube grow c plan "p$((116 + week / 26))"
    cube grow c handset "h$((12 + week / 26))"
  fi
done

awk 'function pick(n) { return int(rand() * n) } BEGIN {
  srand(1)
  print "week,region,plan,handset,count"
  for (i = 0; i < 500000; i++)
    printf "w%d,r%d,p%d,h%d,%d\n", pick(104), pick(50), pick(120), pick(16), 1 + pick(1000)
}' > batch.csv
cube add c batch.csv

# The answers are the ones that awk gets from the batch.
awk -F, 'NR > 1 { sums[$1 "," $2 "," $3 "," $4] += $5 }
  END { for (key in sums) print key "," sums[key] }' batch.csv | sort > expected
cube slice c | tail -n +2 | sort | cmp - expected

awk -F, '$3 == "p7" || $3 == "p118" { sums[$4 "," $2] += $5 }
  END { for (key in sums) print key "," sums[key] }' batch.csv | sort > expected
cube total c --where plan=p7 --where plan=p118 --by handset --by region > subtotals
tail -n +2 subtotals | grep -v ',0$' | sort | cmp - expected

batch_total=$(awk -F, '{ sum += $5 } END { printf "%.0f", sum }' batch.csv)
total=$(cube total c)
[ "$total" = "$batch_total" ] || fail "the total is $total, and not $batch_total"

# A batch that's killed while its journal is there is applied whole or not at all.
for delay in 0 0.01 0.03; do
  kill_during_journal "$delay" add c batch.csv

  before=$total
  total=$(cube total c)
  [ "$total" = "$before" ] || [ "$total" = $((before + batch_total)) ] ||
    fail "a killed batch took the total from $before to $total"
done

# After a kill during growth, the old cells are where they were and the new ones are zero.
location=$(cube locate c w103 r49 p119 h15)
for delay in 0.002 0.005 0.01 0.02; do
  kill_after "$delay" grow c handset "a$delay" "b$delay"
  [ "$(cube total c)" = "$total" ] || fail "killed growth changed the total"
  cube grow c handset "a$delay" "b$delay"
  [ "$(cube total c --from "handset=a$delay")" = 0 ] || fail "new cells aren't zero"
done
[ "$(cube locate c w103 r49 p119 h15)" = "$location" ] || fail "a cell moved"
