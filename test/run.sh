#!/bin/sh
# Plays the built program, $PROGRAM. It runs in an empty folder.
set -eu
export XDG_STATE_HOME="$PWD/state"

expect_text() {
  grep -qF -- "$2" "$1" || { echo "expected '$2' in $1, but got: $(cat "$1")"; exit 1; }
}

echo 'My uncle made cheese toasties on a camping stove' | "$PROGRAM" > first
expect_text first '“camping stove”'
expect_text first 'pouch 78/240 ml'

echo 'forget my uncle' | "$PROGRAM" > second
expect_text second 'You came back'
expect_text second '“My uncle made cheese toasties on a camping stove”'
if grep -q -e uncle -e stove state/soup/logbook.json; then echo "it's still on disk"; exit 1; fi

"$PROGRAM" --help > help
expect_text help usage
