#!/bin/sh
# Tries each command of the built program, $PROGRAM. It runs in an empty folder.
. "$(dirname "$0")/helpers.sh"

# Checks that a command prints exactly the given lines.
expect() {
  printf '%s\n' "$1" > expected
  shift
  "$@" > out
  diff expected out
}

cube create usage week region plan handset
cube grow usage week 2027-W01 2027-W02
cube grow usage region north south
cube grow usage plan prepaid contract
cube grow usage handset basic smart
cube grow usage region east

expect 'north
south
east' cube members usage region

cube add usage <<END
week,region,plan,handset,count
2027-W01,north,prepaid,basic,120
2027-W02,north,contract,smart,45
2027-W02,east,prepaid,smart,7
END

expect 172 cube total usage
expect 'region,count
north,45
south,0
east,7' cube total usage --where week=2027-W02 --by region
expect 'pages 0-1
2 of 2 pages' cube plan usage --where week=2027-W02
expect 'slab 4, page 1, slot 5: 7' cube locate usage 2027-W02 east prepaid smart

# A weekly load, on a copy.
cp -R usage weekly
cat > week3.csv <<END
week,region,plan,handset,count
2027-W03,west,prepaid,smart,30
2027-W03,north,contract,basic,12
END

expect 'new week: 2027-W03
new region: west
loaded 2027-W03: 2 rows, total 42' cube load weekly 2027-W03 week3.csv --grow week --grow region
expect 'already loaded 2027-W03: 2 rows, total 42' \
  cube load weekly 2027-W03 week3.csv --grow week --grow region
expect 'id,rows,total
2027-W03,2,42' cube loads weekly

# A correction of that week.
cat > undo.csv <<END
week,region,plan,handset,count
2027-W03,west,prepaid,smart,-30
2027-W03,north,contract,basic,-12
END
cube add weekly undo.csv
cube forget weekly 2027-W03
expect 'id,rows,total' cube loads weekly

cat > week3.csv <<END
week,region,plan,handset,count
2027-W03,west,prepaid,smart,33
2027-W03,north,contract,basic,12
END

expect 'loaded 2027-W03: 2 rows, total 45' \
  cube load weekly 2027-W03 week3.csv --grow week --grow region
expect 'id,rows,total
2027-W03,2,45' cube loads weekly
expect 45 cube total weekly --where week=2027-W03

# A query can be piped into a batch on the same cube.
cube slice usage --where region=east | cube add usage
expect 179 cube total usage

# No batch is lost when many run at once, beside growth.
for n in $(seq 20); do
  printf 'week,region,plan,handset,count\n2027-W01,south,prepaid,basic,1\n' | cube add usage &
  cube grow usage plan "plan$n" &
done
wait
expect 199 cube total usage
[ "$(cube members usage plan | wc -l)" -eq 22 ]

# A cube can have the most dimensions that are allowed.
cube create wide $(seq -f d%g 64)
for n in $(seq 64); do cube grow wide "d$n" a; done
for n in $(seq 1 6 64); do cube grow wide "d$n" b; done
printf '%s,count\n%s9\n' "$(seq -s, -f d%g 64)" "b,$(printf 'a,%.0s' $(seq 63))" | cube set wide
expect 'd1,count
a,0
b,9' cube total wide --by d1
