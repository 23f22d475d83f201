#!/bin/sh
# Changes 20,000 files by name, in a directory of 150,000. Reading that directory again for each
# change would run out of time.
set -eu

mkdir art
seq 100000 249999 | split -l 1 -d -a 6 - art/
"$PROGRAM" new disc
"$PROGRAM" burn disc --add art art > /dev/null
seq -f 'art/%06g' 0 19999 > names
"$PROGRAM" burn disc $(sed 's/.*/--remove &/' names) > /dev/null

timeout 30 "$PROGRAM" preview disc $(sed 's/.*/--restore 1 & &/' names) > restored
timeout 30 "$PROGRAM" preview disc $(sed 's/.*/--add & &/' names) > added
cmp restored added
