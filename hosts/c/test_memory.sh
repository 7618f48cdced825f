#!/bin/sh
# Tests that running out of memory keeps none. It's given the paths of cue-transfer, README.md's example
# and test_host.c's program, each linked with test_meter.c. It runs in the package's folder.
set -eu
program=$1 example=$2 host=$3
work=$(mktemp -d)
trap 'rm -r "$work"' EXIT

# Runs a command, and prints all that it printed and its status.
outcome() {
  status=0
  "$@" 2>&1 || status=$?
  echo "status $status"
}

# Runs out of memory at each request in turn, until the command ends with the status that's given.
# Each time it has to say so, exit with 1, write no cues and keep nothing.
gives_back() {
  wanted=$1
  shift
  whole=$(outcome "$@")
  case $whole in
    *"still holds"*) echo "$*: $whole" && exit 1 ;;
    *"status $wanted") ;;
    *) echo "$*: $whole" && exit 1 ;;
  esac

  requests=0
  while short=$(outcome env MAX_REQUESTS=$requests "$@") && [ "$short" != "$whole" ]; do
    echo "$short" | sed '1s/^[^ ]*: //' >"$work/out"
    printf 'Memory\nstatus 1\n' | diff - "$work/out"
    requests=$((requests + 1))
  done
  [ $requests -gt 0 ]
}

gives_back 0 "$example"

desks=demo/desks.txt
wide=demo/wide.cues
echo '1 > 25' >"$work/patch"
for option in "" --unplaced; do
  gives_back 0 "$program" $option $desks house touring demo/tour.cues
  gives_back 0 "$program" $option --patch demo/house.patch $desks arena touring $wide 2
  gives_back 1 "$program" $option --patch "$work/patch" $desks arena house $wide
  gives_back 1 "$program" $option $desks arena house $wide 4
done

# This show is 127 KB, and needs over 500 MB.
echo "big changes latest 32768" >"$work/desks"
{
  echo "group odd = $(seq -s, 1 2 32767)"
  awk 'BEGIN { for (n = 1; n <= 2000; n++) printf "cue %d\nodd @ %d\n", n, 1 + n % 100 }'
} >"$work/show"
outcome env MAX_BYTES=300000000 "$program" "$work/desks" big big "$work/show" >"$work/out"
printf '%s: Memory\nstatus 1\n' "$work/show" | diff - "$work/out"

# A host that runs out on it can still convert its first 100 cues.
outcome env MAX_BYTES=300000000 "$host" <"$work/show" >"$work/out"
printf 'Memory\nstatus 0\n' | diff - "$work/out"
