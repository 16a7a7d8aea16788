#!/bin/sh
# Saves and resumes the built program, $PROGRAM, on a real disk.
set -e

# A thousand centuries with every custom, saved after each deed, resume within a second.
{
  for craft in fish channel well grain beacon wounds; do
    printf 'teach %s\nadd bow to the Gulls\ndone\nsleep\n' "$craft"
  done
  yes 'watch well;explain 2 slime is bad;sleep' | head -n 994 | tr ';' '\n'
} > moves
{ echo 'save long'; cat moves; } | "$PROGRAM" --seed 1 > /dev/null
timeout 1 "$PROGRAM" --resume long < /dev/null | grep -q 'THE YEAR 100,000'

# They go on just as if the player had never left.
printf 'chronicle all\nwatch well\ntrace 2\nsleep\nwatch fish\n' > later
from_chronicle() { sed -n '/brings out the chronicle/,/^WHAT YOU LEAVE BEHIND/p'; }
cat moves later | "$PROGRAM" --seed 1 | from_chronicle > stayed
"$PROGRAM" --resume long < later | from_chronicle > returned
test -s stayed
cmp stayed returned

# A game that's killed has every sleep whose reply was seen.
{ echo 'save killed'; yes sleep | head -n 20000; } > moves
"$PROGRAM" --seed 1 < moves > live &
tries=0
until grep -q 'THE YEAR 1,000' live; do
  tries=$((tries + 1))
  [ "$tries" -lt 300 ]
  sleep 0.1
done
kill -KILL $!
wait $! || true
last_year() { sed -n 's/^THE YEAR //p' | tr -d , | tail -n 1; }
[ "$("$PROGRAM" --resume killed < /dev/null | last_year)" -ge "$(last_year < live)" ]

# What's plainly no save is refused at once.
mkfifo pipe
for name in pipe /dev/zero; do
  code=0
  timeout 10 "$PROGRAM" --resume "$name" < /dev/null > out 2> error || code=$?
  [ "$code" = 1 ]
  test ! -s out
  grep -q "$name" error
done
