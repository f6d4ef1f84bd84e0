#!/bin/sh
# Runs the built program, $PROGRAM, in an empty folder.
set -e

printf '##\n\n#.\n' > step
"$PROGRAM" step > out
diff step out
