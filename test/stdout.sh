#!/bin/sh
# A picture that's printed replaces the report, whichever name standard output is given.
set -e

printf 'year,lower,upper,filers,income,tax\ny,0,10,2,10,1\n' > table.csv
"$PROGRAM" table.csv --svg - > expected.svg
ln -s /dev/stdout link.svg

for output in /dev/stdout /dev/fd/1 link.svg; do
  "$PROGRAM" table.csv --svg $output | cmp - expected.svg

  echo '<body>' > page.html
  "$PROGRAM" table.csv --svg $output >> page.html
  { echo '<body>'; cat expected.svg; } | cmp - page.html
done

# Any other stream gets the picture as well as the report. On standard error, warnings follow it.
{ cat expected.svg; echo 'lorenz: warning: year y: no row covers incomes above 10'; } > warned.txt
"$PROGRAM" table.csv --svg /dev/stderr 2>&1 > report.txt | cmp - warned.txt
"$PROGRAM" table.csv | cmp - report.txt

echo 'y,10,,0,0,0' >> table.csv
"$PROGRAM" table.csv --svg /dev/stderr 2>&1 > report.txt | cmp - expected.svg
