#!/bin/sh
# Tries each command of the built program, $PROGRAM. It runs in an empty folder.
set -eu

"$PROGRAM" new disc --sectors 1000
"$PROGRAM" status disc | grep -qF '1000 in all, 1 used, 999 free'

mkdir -p art/birds
head -c 100000 /dev/urandom > art/birds/puffin.tif
echo 'a seal' > art/seal.txt
"$PROGRAM" burn disc --add art 2027 | grep -qF 'session 1 took 28 sectors'
"$PROGRAM" cat disc 2027/birds/puffin.tif | cmp - art/birds/puffin.tif
