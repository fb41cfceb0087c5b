#!/bin/sh
# Tries each command of the built program, $PROGRAM. It runs in an empty folder.
set -eu

cube() { "$PROGRAM" "$@"; }

# Checks that a command prints exactly the given lines.
expect() {
  printf '%s\n' "$1" > expected
  shift
  "$@" > out
  diff expected out
}

cube create usage week region plan handset
cube grow usage week 2027-W01 2027-W02
cube grow usage region north south
cube grow usage plan prepaid contract
cube grow usage handset basic smart
cube grow usage region east

expect 'north
south
east' cube members usage region
