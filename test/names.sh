#!/bin/sh
# Changes 20,000 files by name, in a directory of 150,000. Reading that directory again for each
# change would run out of time.
set -eu

mkdir art
seq 100000 249999 | split -l 1 -d -a 6 - art/
"$PROGRAM" new disc
"$PROGRAM" burn disc --add art art > /dev/null
seq -f 'art/%06g' 0 19999 > names
"$PROGRAM" burn disc $(sed 's/.*/--remove &/' names) > /dev/null

timeout 30 "$PROGRAM" preview disc $(sed 's/.*/--restore 1 & &/' names) > restored
timeout 30 "$PROGRAM" preview disc $(sed 's/.*/--add & &/' names) > added
cmp restored added

# Each of these sessions has another version of the directory, and the restores name them by turns.
for session in $(seq 3 22); do
  "$PROGRAM" burn disc --restore 1 art/000000 "art/extra-$session" > /dev/null
done
timeout 30 "$PROGRAM" burn disc $(
  seq 0 19999 | awk '{ printf "--restore %d art/%06d art/%06d\n", $1 % 22 + 1, $1 + 20000, $1 }'
) | grep -qF '(0 data'
"$PROGRAM" cat disc art/019999 | cmp - art/039999

# Every other change takes seconds too.
mkdir folder
for change in '--correct & &' '--move & &.old' '--remove &' '--mirror folder &.new'; do
  timeout 30 "$PROGRAM" preview disc --list $(sed "s/.*/$change/" names) > listed
  [ "$(wc -l < listed)" -ge 20002 ]
done
