#!/bin/sh
# Tests the cue-transfer program whose path is given. It runs in the package's folder.
#
# Each function in caller_tests/ whose name begins with test_ is a test. It runs in a shell of its own,
# with an empty folder in $work, so that none can depend on another.
set -eu
program=$1

desks=demo/desks.txt
tour=demo/tour.cues
wide=demo/wide.cues
patch=demo/house.patch

# Runs the program once, with just these arguments, and expects it to print what's on standard input.
prints() {
  "$program" "$@" >"$work/out" </dev/null
  diff - "$work/out"
}

# Runs a conversion four ways, and expects each to print what's on standard input: from files, with
# the profiles in a pipe, with the show in a pipe, and with an empty patch. A pipe can be read only
# once, has no size, and arrives in pieces.
converts_four_ways() {
  profiles=$1 source=$2 target=$3 show=$4
  shift 4
  cat >"$work/wanted"
  prints "$profiles" "$source" "$target" "$show" "$@" <"$work/wanted"
  cat "$profiles" | "$program" /dev/stdin "$source" "$target" "$show" "$@" >"$work/out"
  diff "$work/wanted" "$work/out"
  cat "$show" | "$program" "$profiles" "$source" "$target" /dev/stdin "$@" >"$work/out"
  diff "$work/wanted" "$work/out"
  prints --patch /dev/null "$profiles" "$source" "$target" "$show" "$@" <"$work/wanted"
}

# Expects an exit status and a message, and no cues.
refuses() {
  wanted=$1 message=$2
  shift 2
  status=0
  timeout 20 "$program" "$@" >"$work/out" 2>"$work/error" || status=$?
  echo "$wanted $message" >"$work/wanted"
  echo "$status $(cat "$work/error")" | diff "$work/wanted" -
  diff /dev/null "$work/out"
}

# Expects demo/tour.cues to convert from touring to house, with the profiles that are given.
converts_the_tour() {
  converts_four_ways "$1" touring house $tour <<END
cue 1 fade 3 "Dawn"
  1-4 @ 80
  5-8,12 @ 30
cue 2.5 fade 1/4.5
  20 @ 100
  1-2,4 @ 80
  5-8,12 @ 30
cue 3 "Blackout"
END
}

scratch=$(mktemp -d)
running=
trap '[ $? = 0 ] || echo "failed: $running" >&2; rm -r "$scratch"' EXIT

for file in hosts/c/caller_tests/*.sh; do
  names=$(grep -o '^test_[a-z0-9_]*' "$file")
  for name in $names; do
    running="$name, in $file"
    work=$(mktemp -d "$scratch/XXXXXX")
    (
      . "./$file"
      "$name"
    )
  done
done
