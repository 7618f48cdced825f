#!/bin/sh
# Tests that running out of memory keeps none. It's given the path of a cue-transfer program that was
# linked with test_meter.c, and runs in the package's folder.
set -eu
program=$1
work=$(mktemp -d)
trap 'rm -r "$work"' EXIT

# Runs a command, and prints all that it printed and its status.
outcome() {
  status=0
  "$@" 2>&1 || status=$?
  echo "status $status"
}

# This show is 127 KB, and needs over 500 MB.
echo "big changes latest 32768" >"$work/desks"
{
  echo "group odd = $(seq -s, 1 2 32767)"
  awk 'BEGIN { for (n = 1; n <= 2000; n++) printf "cue %d\nodd @ %d\n", n, 1 + n % 100 }'
} >"$work/show"
outcome env MAX_BYTES=300000000 "$program" "$work/desks" big big "$work/show" >"$work/out"
printf '%s: Memory\nstatus 1\n' "$work/show" | diff - "$work/out"
