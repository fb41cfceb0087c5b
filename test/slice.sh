#!/bin/sh
# Has the built program, $PROGRAM, keep and print a slice of 10 million rows.
. "$(dirname "$0")/helpers.sh"

cube create c region plan handset week
cube grow c region $(seq -f r%g 50)
cube grow c plan $(seq -f p%g 125)
cube grow c handset $(seq -f h%g 16)
cube grow c week $(seq -f w%g 100)

# The cube has one slab, so these rows are in the order of their addresses.
awk 'BEGIN {
  print "region,plan,handset,week,count"
  for (r = 1; r <= 50; r++) for (p = 1; p <= 125; p++) for (h = 1; h <= 16; h++)
    for (w = 1; w <= 100; w++) printf "r%d,p%d,h%d,w%d,%d\n", r, p, h, w, ++count
}' > batch.csv
cube set c batch.csv
cube slice c | cmp - batch.csv
