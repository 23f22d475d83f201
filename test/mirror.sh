#!/bin/sh
# Mirrors 50,000 different files of one size onto a disc with 50,000 others of that size, and 1,000
# sessions. Comparing them in pairs, or walking each session, would run out of time.
set -eu

mkdir first second
seq 100000 149999 | split -l 1 -a 4 - first/
seq 200000 249999 | split -l 1 -a 4 - second/
"$PROGRAM" new disc
"$PROGRAM" burn disc --mirror first issue --add first/aaaa note > /dev/null
for session in $(seq 2 1000); do
  echo "$session" > note
  "$PROGRAM" burn disc --correct note note > /dev/null
done

timeout 30 "$PROGRAM" preview disc --list --mirror second issue > listed
[ "$(grep -c '^changed issue/' listed)" = 50000 ]
timeout 30 "$PROGRAM" burn disc --mirror second issue | grep -q '^session 1001 .*(50000 data, 0 dir'
timeout 30 "$PROGRAM" burn disc --mirror first again --restore 1 issue restored | grep -qF '(0 data'
"$PROGRAM" burn disc --mirror second issue --mirror first again --mirror first restored |
  grep -qF 'nothing has changed'
"$PROGRAM" cat disc again/bcde | cmp - first/bcde

# A copy saves each of those sessions in turn.
timeout 120 "$PROGRAM" copy disc vault > /dev/null
cmp disc vault
