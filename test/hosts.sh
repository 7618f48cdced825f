#!/bin/sh
# Builds the library for C, and runs the C side's tests. It runs in the package's folder.
set -eu

stet build --lib c cues.stet -o dist/c

compile() {
  name=$1
  shift
  cc -O2 -Wall -Wextra -Werror -iquote dist/c "$@" \
    dist/c/cues_rt.c dist/c/cues_try.c dist/c/libcues.a -pthread -o "dist/$name"
}

compile cue-transfer hosts/c/cue_transfer.c
sh hosts/c/test_caller.sh dist/cue-transfer

compile test-library hosts/c/test_library.c
dist/test-library

sed -n '/^```c$/,/^```$/p' README.md | sed '/^```/d' >dist/example.c
compile metered-example dist/example.c hosts/c/test_meter.c
compile metered-transfer hosts/c/cue_transfer.c hosts/c/test_meter.c
compile metered-host -iquote dist hosts/c/test_host.c hosts/c/test_meter.c
sh hosts/c/test_memory.sh dist/metered-transfer dist/metered-example dist/metered-host
