#!/bin/sh
# On real streams, warnings come last, and never change the exit code.
set -e

printf 'year,lower,upper,filers,income,tax\ny,0,10,2,10,1\n' > table.csv
warning='lorenz: warning: year y: no row covers incomes above 10'

for options in '' '--svg -' '--svg picture.svg'; do
  "$PROGRAM" table.csv $options > output.txt 2> /dev/full
  "$PROGRAM" table.csv $options > both.txt 2>&1
  { cat output.txt; echo "$warning"; } | cmp - both.txt
  "$PROGRAM" table.csv $options 2>&1 | cmp - both.txt

  # Lost output gives its error alone.
  code=0
  "$PROGRAM" table.csv $options > /dev/full 2> error.txt || code=$?
  test $code = 3
  test "$(wc -l < error.txt)" = 1
  grep -q 'the disk is full$' error.txt
done

# These warnings are more than a pipe holds, so its reader has gone before they end.
awk 'BEGIN { for (i = 20; i < 20000; i += 2) print "y," i "," i ",0,0,0" }' >> table.csv
{ "$PROGRAM" table.csv 2>&1 > output.txt && touch succeeded; } | head -n 1
test -f succeeded
