#!/bin/sh
# Tests the output and exit codes of the built program, $PROGRAM. It runs in an empty folder.
set -eu
. "$(dirname "$0")/helpers.sh"

expect_exit 2 "$PROGRAM" check missing.json
expect_text err 'no such file or folder'

expect_exit 0 "$PROGRAM" --help
expect_text out usage

# Each example plays a whole game against itself on real pseudo-terminals.
expect_exit 0 "$PROGRAM" check "$examples/aru.json"
expect_text out ' 123  White    9  0 0 0 0 0 0 0 0 0 (82) / 0 X 0 0 0 0 0 0 0 (80)'

expect_exit 0 "$PROGRAM" check "$examples/bek.json"
expect_text out ' 172  Black    9  0 X 1 0 0 0 4 1 0 (74) / X 0 0 0 0 0 0 0 0 (82)'
