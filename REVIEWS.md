# Reviews

## 2027-01-08, at 08d4670
**No bug found.**

### What was tried
- 1,200 random tables with losses, ties, gaps, empty rows and averages on a limit, three quarters of
  them with populations, against an exact model written apart from the program. Every boundary,
  bound, verdict, warning and refusal agreed, and each estimate lay within its range.
- 2,500 pictures from extreme tables, with amounts of up to 100 digits, populations up to 2^56 and
  groups a millionth of a percent wide. None crashed, and each was well-formed XML. Two ordinary
  pictures with populations were looked at in Chromium.
- The given cases; malformed, repeated and missing populations, and those at each limit; labels with
  `=`, markup or invisible characters; `-0`; a table or a row given twice; the output piped back in.
- `--svg` aimed at the table by its name, by links and by roundabout paths, and full or closed output.
- With populations and a picture, 100,000 brackets took 1.4 s, 500 years with deciles 3.4 s, and
  3,000 years 9.3 s.

### For the owner to decide
README.md or NOTES.md allows each of these, but each could hurt a user. The worst come first. The
rows below go under the header `year,lower,upper,filers,income,tax`.

1. **`--svg` replaces other programs' drawings.** A `logo.svg` that holds
   `<svg xmlns="http://www.w3.org/2000/svg" viewBox="0 0 24 24"><title>My logo</title></svg>` is
   taken for an earlier picture, and `--svg logo.svg` destroys it with exit code 0. Many SVGs start
   that way. Should only this command's own pictures be replaced?
2. **A lost row of losses gives a verdict with no warning, and its filers become non-filers.** These
   two years were the same until 2024 lost its first row. With a population of 1,000 for each, the
   report says "2023 is more unequal than 2024", and nothing else is said. Should it warn when only
   some of the shown years cover losses?

       2023,,0,50,-5000000,0
       2023,0,20000,500,5000000,400000
       2023,20000,,300,21000000,4000000
       2024,0,20000,500,5000000,400000
       2024,20000,,300,21000000,4000000

3. **A table that's cut short in its last cell is accepted.** `head -c -5 examples/brackets.csv` takes
   2024's tax from 18,154,356,629 to 16,485,225,119, and the top bracket's share of it from 9.20% to
   0.00%, with no warning. It's still valid CSV. Should a missing last newline get a warning?
4. **A bottom bracket such as "under 1" or "5,000 or less" rules out non-filers.** This table with
   `--population 2024=1000` exits with 2. The message says to split the bracket at 0, which takes
   figures that weren't published, and the ticket asks for no edits to the table. This is the first
   open question in NOTES.md.

       2024,,1,50,-900000,0
       2024,1,20000,500,5000000,400000
       2024,20000,,300,21000000,4000000

5. **Rounding in the table can decide a verdict.** These rows give "B is more unequal than A". If A's
   incomes were rounded from 49.6 and 150.4, and B's from 50.4 and 150.6, the truth is the reverse.

       A,0,100,1,50,0
       A,100,,1,150,0
       B,0,100,1,50,0
       B,100,,1,151,0

6. **With very few filers, the estimates disagree.** `2024,0,100,2,100,0` with `--group 0-50` and
   `--group 50-100` estimates incomes of 25 and 75, whose Gini is 0.25, but a Gini of 0.3333.
7. **A file that's put at the picture's path during the save is lost,** with exit code 0. Seeing this
   took a program that waited for the save to begin.
