#!/bin/sh
# On a real disk, the table survives --svg under any of its names.
set -e

printf 'year,lower,upper,filers,income,tax\ny,0,10,2,10,1\n' > table.csv
before=$(cat table.csv)
ln -s table.csv soft.svg
ln table.csv hard.svg

for output in table.csv soft.svg hard.svg; do
  code=0
  "$PROGRAM" table.csv --svg $output 2> error.txt || code=$?
  test $code = 2
  test "$(cat error.txt)" = "lorenz: --svg would overwrite a file that isn't an earlier picture"
  test "$(cat $output)" = "$before"
done

# It also survives when only some of its rows are piped in.
echo 'z,0,10,2,12,1' >> table.csv
before=$(cat table.csv)
code=0
grep -v '^z' table.csv | "$PROGRAM" - --svg table.csv 2> error.txt || code=$?
test $code = 2
test "$(cat table.csv)" = "$before"
