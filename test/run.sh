#!/bin/sh
# Plays the built program, $PROGRAM.
set -e

printf 'teach fish\ndone\nsleep\nwatch fish\nquit\n' > moves
"$PROGRAM" --seed 7 < moves > first
grep -q 'You taught it 100 years ago' first

# The same seed and moves give the same game, from a pipe as from a file.
cat moves | "$PROGRAM" --seed 7 > second
cmp first second

# Each reply has to arrive while the game is still waiting for the next line.
mkfifo typed
"$PROGRAM" < typed > live &
exec 3> typed
echo 'teach fish' >&3
tries=0
until grep -q 'A LESSON IN SALTING FISH' live; do
  tries=$((tries + 1))
  [ "$tries" -lt 300 ]
  sleep 0.1
done
exec 3>&-
wait $!

# Ten thousand centuries with every custom, and a million-byte reason that isn't all UTF-8.
{
  printf 'teach fish\nsing 2 \377'
  yes 'herring' | head -n 125000 | tr '\n' ' '
  printf '\ndone\nsleep\n'
  for craft in channel well grain beacon wounds; do printf 'teach %s\ndone\nsleep\n' "$craft"; done
  yes sleep | head -n 9994
  printf 'watch fish\nask 1\ntrace 1\nchronicle all\n'
} > moves
"$PROGRAM" --seed 1 < moves > long
grep -q 'households in the year 1,000,000' long

# The same centuries in the longest sleeps that there are, with the same history.
{
  sed '/^teach wounds$/q' moves
  printf 'done\nsleep 95\n'
  yes 'sleep 100' | head -n 99
  echo 'chronicle all'
} > deep_moves
"$PROGRAM" --seed 1 < deep_moves > deep
from_chronicle() { sed -n '/brings out the chronicle/,$p' "$1"; }
from_chronicle long > one_by_one
from_chronicle deep > at_once
test -s at_once
cmp one_by_one at_once
