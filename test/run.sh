#!/bin/sh
# Plays the built program, $PROGRAM, through a pipe.
set -eu

printf 'Give me some slack\n' | "$PROGRAM" > out
grep -q 'Ines: Paying out' out
