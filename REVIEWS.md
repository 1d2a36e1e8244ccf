# Reviews

## 2027-01-08, at 08d4670
**No bug found.**

### What was tried
- 1,200 random tables with losses, ties, gaps, empty rows and averages on a limit, three quarters of
  them with populations, against an exact model written apart from the program. Every boundary,
  bound, verdict, warning and refusal agreed, and each estimate lay within its range.
- 2,500 pictures from extreme tables, with amounts of up to 100 digits, populations up to 2^56 and
  groups a millionth of a percent wide. None crashed, and each was well-formed XML. Two ordinary
  pictures with populations were looked at in Chromium.
- The given cases; malformed, repeated and missing populations, and those at each limit; labels with
  `=`, markup or invisible characters; `-0`; a table or a row given twice; the output piped back in.
- `--svg` aimed at the table by its name, by links and by roundabout paths, and full or closed output.
- With populations and a picture, 100,000 brackets took 1.4 s, 500 years with deciles 3.4 s, and
  3,000 years 9.3 s.

### For the owner to decide
README.md or NOTES.md allows each of these, but each could hurt a user. The worst come first. The
rows below go under the header `year,lower,upper,filers,income,tax`.

1. **`--svg` replaces other programs' drawings.** A `logo.svg` that holds
   `<svg xmlns="http://www.w3.org/2000/svg" viewBox="0 0 24 24"><title>My logo</title></svg>` is
   taken for an earlier picture, and `--svg logo.svg` destroys it with exit code 0. Many SVGs start
   that way. Should only this command's own pictures be replaced?
2. **A lost row of losses gives a verdict with no warning, and its filers become non-filers.** These
   two years were the same until 2024 lost its first row. With a population of 1,000 for each, the
   report says "2023 is more unequal than 2024", and nothing else is said. Should it warn when only
   some of the shown years cover losses?

       2023,,0,50,-5000000,0
       2023,0,20000,500,5000000,400000
       2023,20000,,300,21000000,4000000
       2024,0,20000,500,5000000,400000
       2024,20000,,300,21000000,4000000

3. **A table that's cut short in its last cell is accepted.** `head -c -5 examples/brackets.csv` takes
   2024's tax from 18,154,356,629 to 16,485,225,119, and the top bracket's share of it from 9.20% to
   0.00%, with no warning. It's still valid CSV. Should a missing last newline get a warning?
4. **A bottom bracket such as "under 1" or "5,000 or less" rules out non-filers.** This table with
   `--population 2024=1000` exits with 2. The message says to split the bracket at 0, which takes
   figures that weren't published, and the ticket asks for no edits to the table. This is the first
   open question in NOTES.md.

       2024,,1,50,-900000,0
       2024,1,20000,500,5000000,400000
       2024,20000,,300,21000000,4000000

5. **Rounding in the table can decide a verdict.** These rows give "B is more unequal than A". If A's
   incomes were rounded from 49.6 and 150.4, and B's from 50.4 and 150.6, the truth is the reverse.

       A,0,100,1,50,0
       A,100,,1,150,0
       B,0,100,1,50,0
       B,100,,1,151,0

6. **With very few filers, the estimates disagree.** `2024,0,100,2,100,0` with `--group 0-50` and
   `--group 50-100` estimates incomes of 25 and 75, whose Gini is 0.25, but a Gini of 0.3333.
7. **A file that's put at the picture's path during the save is lost,** with exit code 0. Seeing this
   took a program that waited for the save to begin.

## 2027-01-08, at fe9fb7d
**No bug found.** This review looked where the one above didn't, at the same code.

### What was tried
- The estimates of 1,487 random tables, against README.md's shapes worked out to 70 digits. Top
  shares and groups' shares agreed, as did the Ginis where brackets had many filers. So did lowest
  incomes, but for 94 that were off by under one part in a billion. In each of those, the open top
  bracket's average was over 5,000 times its limit.
- The pictures, measured against their own axes: 35,000 points of the three curves, each within a
  pixel of that model, and 7,000 comparison bars from 500 more tables. For those 500, shuffling a
  year's rows changed nothing, and a change of unit changed no share, Gini or verdict. Pictures with
  Hebrew labels, long labels and large refunds were looked at in Chromium.
- Tables as spreadsheets export them: byte-order marks, each kind of line end, quotes, notes on several
  lines, semicolons, UTF-16, totals, footnote marks, and 21 ways to write a number. Those that weren't
  refused were read as written, but see 1 below.
- A save that runs out of room, which kept the old picture; 30 saves at once; dangling and looping
  links; slow pipes at both ends; names that aren't UTF-8; and odd or repeated options.
- With a picture, 100 years with 100 groups took 3.4 s, 10,000 groups 1.5 s, and a million brackets
  16 s and 2.5 GB. 1,000 years with deciles took 30 s, and wrote 235 MB.

### For the owner to decide
None of these breaks a rule, but each could hurt a user. The worst come first.

1. **Ditto marks in an ignored column swallow rows.** In CSV, all that's between two `"` is one cell,
   so the fourth row here is part of the third's source. These years are the same, but the report says
   "2023 is more unequal than 2024", with no warning. A swallowed row gets one only if it leaves an
   uncovered stretch. Should a cell that holds what looks like a whole row get a warning?

       year,lower,upper,filers,income,tax,source
       2023,,0,50,-5000000,0,Table 1
       2023,0,20000,500,5000000,400000,Table 2
       2023,20000,,300,21000000,4000000,"
       2024,,0,50,-5000000,0,"
       2024,0,20000,500,5000000,400000,Table 3
       2024,20000,,300,21000000,4000000,Table 4

2. **A picture that was edited by hand is replaced.** Add a `<text>` caption to a saved picture, and
   run the same command again: the caption is lost, with exit code 0. Replacing only this command's
   own pictures, as the review above suggests, wouldn't prevent that.
3. **A slip in the tax column isn't noticed.** Add a 0 to the example's tax for 2024's "200,000 to
   1,000,000", and that bracket pays over three times its income. The share of tax below it goes from
   55.82% to 13.45%, with no warning. Should a tax above a positive income get one?
4. **Long labels can leave the comparison's bars with the same name.** "Income of individuals before
   tax, tax year 2014/15" and the same for 2024/25 are both cut to "Income of individuals before tax,
   tax y…". Should the cut keep a label's end?
5. **Refunds that nearly cancel the tax flatten the Lorenz curve,** since both are on one axis. Here
   it runs from -4000% to 500%, and 0% to 100% gets 11 of its 480 pixels.

       year,lower,upper,filers,income,tax
       2024,,0,50,-9000000,0
       2024,0,20000,500,5000000,-3900000
       2024,20000,,300,21000000,4000000
