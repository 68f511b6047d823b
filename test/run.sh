#!/bin/sh
# Plays the built program, $PROGRAM. It runs in an empty folder.
set -eu

expect_text() {
  grep -qF -- "$1" out || { echo "expected '$1', but got: $(tail -n 20 out)"; exit 1; }
}

printf 'listen jug\nquit\n' | "$PROGRAM" > out
expect_text '*the spring runs down*'

# A whole game, with the machine's own voice mended at the end.
"$PROGRAM" > out <<END
solder b1 c
solder a4 c
solder e5 bell
solder a2 b
solder d1 d
solder e3 f
solder d5 i
solder i8 f
solder f4 b
solder c4 i
solder b4 j
solder j1 f
solder j2 h
solder h4 bell
solder g2 c
solder h1 c
solder h3 c
solder j3 f
solder j4 f
cards
drums
help
END
expect_text 'EVERY CARD IS RESTORED'
expect_text '| I FEEL LIKE  A   GOLDEN  FIDDLE  AT LAST  *ding*'
expect_text '| THANK YOU  MY  VERY  VERY  VERY  PATIENT  FRIEND  *ding*'
expect_text 'take back your last solder or cut'
if grep '.\{81\}' out; then echo 'those lines are too wide for a terminal'; exit 1; fi

# A million words round a loop.
{ printf 'ask '; yes 'before the frost' | head -n 333334 | tr '\n' ' '; } | "$PROGRAM" > out
expect_text 'She gets through 36 of 1'

# A long sitting, taken back to the start.
{ yes 'solder b1 c
cut b1' | head -n 10000; yes undo | head -n 10001; } | "$PROGRAM" > out
[ "$(grep -c 'no work of yours' out)" = 1 ]

# One listen, asked for again all through a long sitting, as its wires go and come back.
{ echo 'listen jug'; yes 'solder j1 bell
solder j2 bell
solder j3 bell
solder j4 bell
again
undo
undo
undo
undo
again' | head -n 10000; } | "$PROGRAM" > out
[ "$(grep -c 'she says it again' out)" = 1000 ]
[ "$(grep -c "she can't say it now" out)" = 1000 ]

# Input that can't be read is an error, and not a quit.
code=0
"$PROGRAM" < . > out 2>&1 || code=$?
[ "$code" = 2 ]
expect_text 'standard input'

"$PROGRAM" --help > out
expect_text usage
