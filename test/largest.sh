#!/bin/sh
# Runs the built program on the largest numbers that it accepts, and on very long tables.
set -e

header=year,lower,upper,filers,income,tax

# Reads rows from standard input, and leaves report.txt and a finished picture.
run() {
  { echo $header; cat; } | "$PROGRAM" - "$@" --svg picture.svg > report.txt
  test "$(tail -n 1 picture.svg)" = "</svg>"
  if grep -q -i -E 'nan|inf' picture.svg; then exit 1; fi
}

nines=$(printf '%0100d' 0 | tr 0 9)

# 2^56 filers and a 100-digit income, in one open bracket, which allows almost anything.
one_open_bracket() {
  echo "y,0,,72057594037927936,$nines.999999,$nines"
}

# Losses and refunds that leave a millionth, so the shares are as large as they can be.
huge_losses() {
  echo "y,,0,1,-$nines,-$nines"
  echo "y,0,,72057594037927935,$nines.000001,$nines.000001"
  echo "z,1,1,1,1,1"
}

# 100,000 brackets of evenly spread incomes, whose Gini is a third and top tenth holds 19%.
even_brackets() {
  awk 'BEGIN { for (i = 0; i < 100000; i++) print "y," i "," i + 1 ",10," 10 * i + 5 ",1" }'
}

# 500 years, each more unequal than all those before it.
rising_years() {
  awk 'BEGIN { for (i = 1; i <= 500; i++) print i ",0,1,1,1,0\n" i ",1,,1," i ",1" }'
}

# Each of those tables alone.
one_open_bracket | run
grep -q -E '^Gini +0.5000 +0.0000 +1.0000$' report.txt

huge_losses | run
grep -q '^y is more unequal than z.$' report.txt

even_brackets | run
grep -q -E '^Gini +0.3333 +0.3333 +0.3334$' report.txt
grep -q -E '^Top 10% share +19.00% +19.00% +19.00%$' report.txt

rising_years | run
test "$(grep -c 'is more unequal than' report.txt)" = 499
grep -q '^500 is more unequal than 1, 2, .*, 498 and 499.$' report.txt

# 100,000 brackets with a gap on each side of every one.
awk 'BEGIN { for (i = 3; i <= 300000; i += 3) print "y," i "," i + 1 ",1," i ",1" }' |
  run 2> warnings.txt
test "$(wc -l < warnings.txt)" = 100001
test "$(tail -n 1 warnings.txt)" = 'lorenz: warning: year y: no row covers incomes above 300,001'

# The same tables with groups, including the narrowest that there can be.
groups='--deciles --group 0-0.000001 --group 50-50.000001 --group 99.999999-100'
one_open_bracket | run $groups
grep -q -E '^40% to 50% +5.99% +0.00% +16.67%$' report.txt

huge_losses | run $groups
grep -q '^The share of 0% to 10% is larger in z than in y.$' report.txt

even_brackets | run $groups
grep -q -E '^40% to 50% +9.00% +9.00% +9.00%$' report.txt
grep -q -E '^40% to 50% +40,000.05 +40,000.00 +40,000.50$' report.txt

rising_years | run --group 0-50 --group 50-90
grep -q '^The share of 50% to 90% is larger in 500 than in 1, 2, .*, 498 and 499.$' report.txt

# The same sizes with populations. One filer among 2^56 people has everything.
echo "y,0,,1,$nines.999999,$nines" | run $groups --population y=72057594037927936
grep -q '^y: 1 filer in a population of 72,057,594,037,927,936, income ' report.txt
grep -q -E '^Gini +1.0000 +0.9999 +1.0000$' report.txt
grep -q -E '^99.999999% to 100% +100.00% +100.00% +100.00%$' report.txt

# As many non-filers as filers take a Gini of a third to two thirds.
even_brackets | run $groups --population y=2000000
grep -q -E '^Gini +0.6667 +0.6666 +0.6667$' report.txt
grep -q -E '^Top 10% share +36.00% +36.00% +36.00%$' report.txt

# 500 years with the same filers, and ever more non-filers.
awk 'BEGIN { for (i = 1; i <= 500; i++) print i ",0,,1,1,1" }' |
  run $(awk 'BEGIN { for (i = 1; i <= 500; i++) print "--population " i "=" i }')
grep -q '^500 is more unequal than 1, 2, .*, 498 and 499.$' report.txt

# 100,000 brackets with more tax than income, and no last line break.
awk 'BEGIN { for (i = 1; i <= 100000; i++) printf "\ny,%d,%d,1,%d,%d", i, i + 1, i, i + 1 }' |
  run 2> warnings.txt
test "$(grep -c 'has more tax than income$' warnings.txt)" = 100000
test "$(wc -l < warnings.txt)" = 100002
tail -n 1 warnings.txt | grep -q 'so it may be cut short$'

# Two ditto marks that are 100,000 rows apart.
code=0
{ echo $header; echo '",0,,1,1,1'; yes y,0,,1,1,1 | head -n 100000; echo '",0,,1,1,1'; } |
  "$PROGRAM" - 2> error.txt || code=$?
test $code = 1
test "$(cat error.txt)" = 'lorenz: line 2: a quoted cell seems to have swallowed a row'

# A drawing whose first line has 100 MB is kept, until the picture's title follows that line.
{ printf '<svg xmlns="http://www.w3.org/2000/svg"'; head -c 100000000 /dev/zero; } > picture.svg
before=$(cksum < picture.svg)
code=0
printf '%s\ny,0,,1,1,1\n' $header | "$PROGRAM" - --svg picture.svg 2> error.txt || code=$?
test $code = 2
test "$(cksum < picture.svg)" = "$before"
printf '\n<title>Lorenz curves from income brackets</title>\n' >> picture.svg
echo y,0,,1,1,1 | run
