#!/bin/sh
# Tests the output and exit codes of the built program, $PROGRAM. It runs in an empty folder.
set -eu

yes 1 | head -n 100 > moves
"$PROGRAM" --seed 7 < moves > first
cat moves | "$PROGRAM" --seed 7 > second
diff first second
grep -q 'Heat 4 of 4' first

"$PROGRAM" --help | grep -q usage

code=0
"$PROGRAM" --seed x < /dev/null 2> /dev/null || code=$?
[ "$code" = 2 ]
