#!/bin/sh
# The built program, $PROGRAM, wins many thousands of games in seconds.
set -eu

timeout 30 "$PROGRAM" self-play --games 60000 --seed 1 > out
grep -qF 'every lie in 60,000 of 60,000 games' out || { cat out; exit 1; }

timeout 30 "$PROGRAM" self-play --seed 2 > out
grep -qF 'every lie in 6,000 of 6,000 games' out || { cat out; exit 1; }
