#!/bin/sh
# Plays the built program, $PROGRAM. It runs in an empty folder.
set -eu

expect_text() {
  grep -qF -- "$1" out || { echo "expected '$1', but got: $(tail -n 20 out)"; exit 1; }
}

printf 'listen jug\nquit\n' | "$PROGRAM" > out
expect_text '*the spring runs down*'

"$PROGRAM" --help > out
expect_text usage
