# What the scripts share. $PROGRAM is the built program, and each script starts in an empty folder.
set -eu

cube() { "$PROGRAM" "$@"; }
fail() { echo "$1"; exit 1; }

# What a load or a forget may change in the cube c.
state() { cube loads c; cube info c; cube total c; }

growth="--grow week --grow region --grow plan --grow handset"

# Prints a batch with this many rows, for 20 weeks from this one on.
random_batch() {
  awk -v rows="$1" -v first="$2" 'function pick(n) { return int(rand() * n) } BEGIN {
    srand(first)
    print "week,region,plan,handset,count"
    for (i = 0; i < rows; i++)
      printf "w%d,r%d,p%d,h%d,%d\n", first + pick(20), pick(50), pick(120), pick(16), pick(1000)
  }'
}

# Runs a change to the cube c, and kills it some seconds after its journal appears, unless it has
# ended by then. A forget's journal is there so briefly that any sleep could miss it.
kill_during_journal() {
  delay=$1
  shift
  "$PROGRAM" "$@" > /dev/null &
  while [ ! -e c/journal ] && kill -0 $! 2> /dev/null; do :; done
  [ "$delay" = 0 ] || sleep "$delay"
  kill -KILL $! 2> /dev/null || true
  wait $! 2> /dev/null || true
}

# Gives the cube c an earlier version's journal for a batch with no rows, to be rolled back.
plant_empty_journal() { head -c 8 /dev/zero > c/journal; }

# Makes the pipe `full` and fills it. Nothing reads it, so a command that prints to it waits there.
# It stays open as descriptor 4.
open_full_pipe() {
  mkfifo full
  exec 4<> full
  dd if=/dev/zero of=full bs=4096 oflag=nonblock 2> /dev/null || true
}
