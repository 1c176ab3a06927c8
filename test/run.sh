#!/bin/sh
# Tests the output and exit codes of the built program, $PROGRAM. It runs in an empty folder.
set -eu

test "$("$PROGRAM" C1H4)" = "CH4 16.031300128"
