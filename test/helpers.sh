# What the scripts share. $PROGRAM is the built program, and each script starts in an empty folder.
set -eu

cube() { "$PROGRAM" "$@"; }
fail() { echo "$1"; exit 1; }

# Runs a change to the cube c, and kills it some seconds after its journal appears, unless it has
# ended by then. A forget's journal is there so briefly that any sleep could miss it.
kill_during_journal() {
  delay=$1
  shift
  "$PROGRAM" "$@" > /dev/null &
  while [ ! -e c/journal ] && kill -0 $! 2> /dev/null; do :; done
  [ "$delay" = 0 ] || sleep "$delay"
  kill -KILL $! 2> /dev/null || true
  wait $! 2> /dev/null || true
}

# Makes the pipe `full` and fills it. Nothing reads it, so a command that prints to it waits there.
# It stays open as descriptor 4.
open_full_pipe() {
  mkfifo full
  exec 4<> full
  dd if=/dev/zero of=full bs=4096 oflag=nonblock 2> /dev/null || true
}
