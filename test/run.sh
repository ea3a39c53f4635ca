#!/bin/sh
# Plays the built program, $PROGRAM. It runs in an empty folder.
set -eu

expect_text() {
  grep -qF -- "$2" "$1" || { echo "expected '$2' in $1, but got: $(cat "$1")"; exit 1; }
}

echo 'My uncle made cheese toasties on a camping stove' | "$PROGRAM" > first
expect_text first '“camping stove”'
expect_text first 'pouch 78/240 ml'

"$PROGRAM" --help > help
expect_text help usage
