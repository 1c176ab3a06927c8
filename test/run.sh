#!/bin/sh
# Tests the output and exit codes of the built program, $PROGRAM. It runs in an empty folder.
set -eu

echo caffeine | "$PROGRAM" | grep -q '^\[M+H\]+ *C8H11N4O2 *195.08765$'
