#!/bin/sh
# Tests the output and exit codes of the built program, $PROGRAM. It runs in an empty folder.
set -eu

yes 1 | head -n 100 > moves
"$PROGRAM" --seed 7 < moves > first
cat moves | "$PROGRAM" --seed 7 > second
diff first second
grep -q 'Heat 4 of 4' first

# A contest that picked its own seed can be played again from the seed that it printed.
"$PROGRAM" < moves > unseeded
"$PROGRAM" --seed "$(sed -n '1s/.*(seed \(.*\))$/\1/p' unseeded)" < moves > replayed
diff unseeded replayed

"$PROGRAM" --help | grep -q usage

code=0
"$PROGRAM" --seed x < /dev/null 2> /dev/null || code=$?
[ "$code" = 2 ]

# Input that can't be read isn't taken for the end of the input.
code=0
"$PROGRAM" --seed 7 < . > unread 2> complaint || code=$?
[ "$code" = 1 ]
grep -q "can't read the input" complaint

# A prompt is printed before the program waits, even into a pipe. The input stays open until then.
mkfifo keys
"$PROGRAM" --seed 7 < keys > live &
exec 3> keys
tries=0
until grep -q 'Your bid' live; do
  tries=$((tries + 1))
  [ "$tries" -le 300 ]
  sleep 0.1
done
exec 3>&-
wait $!

# A huge line and a line that isn't UTF-8 are refused like any other mistake.
{ head -c 10000000 /dev/zero | tr '\0' x; printf '\n\377\376\n'; } > junk
"$PROGRAM" --seed -9223372036854775808 < junk > refused
[ "$(grep -c "isn't a choice" refused)" = 2 ]

# The most heats that can be asked for don't overflow the sum of the points still to be won.
echo 0 | "$PROGRAM" --seed 7 --heats 9223372036854775807 | grep -q 'Points left'

# A long contest reaches its end. A player with no points left can still bid 0.
yes "$(printf '0\nface brake')" | head -n 20000 > many
"$PROGRAM" --seed 7 --heats 1000 < many | tail -n 1 | grep -Eq 'champion|share the title'
