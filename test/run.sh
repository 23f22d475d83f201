#!/bin/sh
# Tries each command of the built program, $PROGRAM. It runs in an empty folder.
set -eu

"$PROGRAM" new disc --sectors 1000
"$PROGRAM" status disc | grep -qF '1000 in all, 1 used, 999 free'
