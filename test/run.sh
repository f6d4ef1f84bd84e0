#!/bin/sh
# Runs the built program, $PROGRAM, in an empty folder.
set -e

printf '##\n\n#.\n' > step
"$PROGRAM" lines step > out
grep -qx 'front visible 0,0 2,0' out
