#!/bin/sh
# Builds the library for C, and runs the C side's tests. It runs in the package's folder.
set -eu

stet build --lib c cues.stet -o dist/c

compile() {
  cc -O2 -Wall -Wextra -Werror -iquote dist/c "$1" \
    dist/c/cues_rt.c dist/c/cues_try.c dist/c/libcues.a -pthread -o "$2"
}

compile hosts/c/cue_transfer.c dist/cue-transfer
sh hosts/c/test_caller.sh dist/cue-transfer

compile hosts/c/test_library.c dist/test-library
dist/test-library
