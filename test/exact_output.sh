#!/bin/sh
# Holds one table's report and picture to their exact bytes, which catches a change that the other
# tests don't read, such as in the picture's style. If you meant to make one, look at the new output,
# and then put its checksum here.
set -e

cat > table.csv <<ROWS
year,lower,upper,filers,income,tax
A,,0,2,-3,0
A,0,10,2,10,1
A,10,,2,40,8
B,0,10,1,5,0
B,10,,1,95,0
C,0,10,5,24,-1
C,10,,1,16,11
ROWS

# These have nothing about groups or populations.
test "$("$PROGRAM" table.csv | cksum)" = "4276248433 1469"
test "$("$PROGRAM" table.csv --svg - | cksum)" = "2866986429 25673"

# These have groups, and nothing about populations.
test "$("$PROGRAM" table.csv --deciles | cksum)" = "2167107620 7909"
test "$("$PROGRAM" table.csv --deciles --svg - | cksum)" = "2175563152 64073"
