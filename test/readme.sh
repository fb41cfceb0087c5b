#!/bin/sh
# Runs README.md's examples in order with the built program, $PROGRAM, and compares their output.
. "$(dirname "$0")/helpers.sh"

awk '/^```/ { is_example = $0 == "```console"; next } is_example' \
  "$(dirname "$0")/../README.md" > shown
[ -s shown ] || fail "README.md has no examples"

sed -n 's/^\$ //p' shown | while read -r command; do
  echo "\$ $command"
  eval "$command" < /dev/null 2>&1 || echo "exit code $?"
done > seen
diff shown seen
