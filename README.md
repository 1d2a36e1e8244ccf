# lorenz

`lorenz` measures income inequality from the tables that a tax authority publishes. Such a table
gives only the number of filers, their total income and their total tax in each income bracket. From
that, the command prints a report and draws an SVG picture. They say how unequal each year was, how
much doubt the brackets leave about that, and which years were more unequal than others.

## What it measures
A **Lorenz curve** lines people up from the lowest income to the highest, and shows the share of all
income that the lowest-earning 10%, 20% and so on hold. If everyone earned the same, it would be a
straight diagonal. The further it sags below that line, the more unequal the incomes are.

The **Gini coefficient**, or Gini, puts that sag into one number, which is twice the area between the
curve and the diagonal. It's 0 if everyone earns the same, and nearly 1 if one person earns everything.
A **top share** is the share of all income that the highest earners hold, such as the top 1%.

Brackets give only a **range** for these, because a table doesn't say how income is spread inside a
bracket. Two filers who earned 100 between them may have earned 50 each, or 0 and 100. So the curve is
known exactly at each boundary between brackets, but between boundaries it could lie anywhere from a
most equal version to a least equal one. Each figure therefore comes with the least and the most that
it could be, and an estimate between them.

## Running it
Build the command, and give it a table. The figures in the example table are made up.

    stet build -o tmp/lorenz
    tmp/lorenz examples/brackets.csv --year 2024 --svg tmp/curves.svg

That saves the picture in tmp/curves.svg, and prints this report.

    2024: 1,350,385 filers, income 83,691,297,411, tax 18,154,356,629

    Up to and including    Filers   Income      Tax
    0 to 15,000            15.47%    2.55%    0.28%
    15,000 to 40,000       53.71%   18.81%    6.34%
    40,000 to 80,000       79.72%   42.47%   22.72%
    80,000 to 200,000      95.75%   73.27%   55.82%
    200,000 to 1,000,000   99.85%   95.37%   90.80%
    1,000,000 or more     100.00%  100.00%  100.00%

    Measure         Estimate  At least  At most
    Gini              0.5243    0.4973   0.5378
    Top 10% share     41.18%    37.77%   44.26%
    Top 1% share      12.89%     9.20%   16.25%
    Top 0.1% share     3.72%     3.05%    3.81%

The first table gives the curve at each boundary. For example, the 53.71% of filers who earned up to
40,000 had 18.81% of the income and paid 6.34% of the tax. The second table says that the Gini is
between 0.4973 and 0.5378, however income was spread inside the brackets. The picture draws the curve
with its range shaded, and a dashed line shows how tax is spread over the same filers.

Without `--year`, the command shows every year and compares them.

    tmp/lorenz examples/brackets.csv

That report ends like this.

    Gini by year  Estimate  At least  At most
    2014            0.4343    0.3963   0.4533
    2019            0.4429    0.4083   0.4602
    2024            0.5243    0.4973   0.5378

    2019 can't be ranked against 2014: the ranges overlap.
    2024 is more unequal than 2014 and 2019.

One year is called more unequal than another just when its Gini's exact range is wholly above the
other's. Ranges that only touch count as overlapping.

You can repeat `--year` to choose several years, and `--top` to choose the top percentages. A table
named `-` is read from standard input, and `--svg -` prints the picture in place of the report.

    tmp/lorenz examples/brackets.csv --year 2019 --year 2024 --top 5 --top 0.01

`--svg` replaces a file only if it's empty or an earlier picture. That's one which starts with
`<svg xmlns="http://www.w3.org/2000/svg"`, and whose second line is exactly
`<title>Lorenz curves from income brackets</title>`. A picture that you've edited is still replaced
if it keeps both, so give it another name.

The command exits with 1 if the table is rejected, and 3 if output can't be written. It exits with 2
for a wrong command line, a table that can't be read, or a file that `--svg` won't replace. A closed
pipe ends it quietly with 141, as it does other commands.

## The table
The table is a CSV file, with a row for each bracket of each year. `lower` and `upper` are the
bracket's limits, and an empty one makes the bracket open at that end. `income` and `tax` are the
totals of its filers, in the same unit as its limits. Losses and refunds are negative.

    year,lower,upper,filers,income,tax
    2024,,0,50,-900000,0
    2024,0,20000,500,5000000,400000
    2024,20000,,300,21000000,4000000

A table is rejected if a bracket's average income lies outside its own limits. Published figures are
taken as exact. So the ranges don't allow for rounding in the table, and an average that rounding has
put just outside its limits is rejected too.

A year's label may have any length. Beside the picture's bars, one of over 40 columns keeps its first
19, then "…", then its last 20, or fewer where a character would be split. So labels that differ only
in the middle may look alike there.

Don't use ditto marks (`"`), since CSV reads all that's between two quotes as one cell. A table is
rejected if any cell, even a heading, holds both a line break and at least a row's worth of commas,
which is one fewer than the table's columns. The message names the line where that cell's row starts.

    lorenz: line 4: a quoted cell seems to have swallowed a row

That rule is a guess. It also rejects a real note on several lines with that many commas, so put such
a note on one line. And it misses a row that's swallowed by a cell with fewer commas, as can happen
with ditto marks in several columns.

## Groups of filers
`--group 50-90` is the filers above the lowest-earning 50% and within the lowest-earning 90%. Both
numbers are from 0 to 100, with up to 6 decimals. It can be repeated, and `--deciles` gives the ten
groups 0-10 to 90-100. Each year then has two more tables, in the report and in the picture:
- **Share of income** is the group's share of the year's income, so 90-100 is the top 10% share.
- **Lowest income** is that of the lowest-earning filer who has any part in the group.

So the **median** is the lowest income of 50-100, and the **entry to the top 1%** is that of 99-100.
With an even number of filers, that median is the higher of the two middle incomes.

    tmp/lorenz examples/brackets.csv --year 2024 --group 50-100 --group 99-100

That report ends like this.

    Lowest income    Estimate    At least     At most
    50% to 100%     37,090.17   24,895.06   40,000.00
    99% to 100%    327,974.82  200,000.00  848,316.39

If several years are shown, each group's shares are compared after the Ginis, by the same rule. Lowest
incomes aren't compared, since prices change. Each range is for its own group, so those of several
groups can't always reach their ends together.

## People who didn't file
`--population YEAR=N` gives the number of people who could have filed in a year, up to 2^56. Those
beyond its filers are non-filers, with no income and no tax. Every curve, Gini, top share, group and
comparison then covers the whole population, so read "people" for "filers" in what's said of them.

    tmp/lorenz examples/brackets.csv --year 2024 --population 2024=1600000

Counting the non-filers raises 2024's estimated Gini from 0.5243 to 0.5985. The report starts like
this.

    2024: 1,350,385 filers in a population of 1,600,000, income 83,691,297,411, tax 18,154,356,629

    Up to and including    People   Income      Tax
    Non-filers             15.60%    0.00%    0.00%
    0 to 15,000            28.66%    2.55%    0.28%

Once any population is given, every year that's shown needs one, so repeat the option for each. That
holds even if it's for a year that `--year` leaves out, which is otherwise ignored. The warnings still
go by the table's own rows.

It's a wrong command line to give a year twice, or one that the table lacks, or a population below
its year's filers. So is one that adds non-filers to a year with filers in a bracket that spans 0,
such as "5,000 or less", since nothing says how many of those earned less than the non-filers. Split
that bracket at 0, or give it a lower limit of 0 if it has no losses.

## Warnings
A table that shows signs of damage is still accepted, since a good one can show them too. Each sign
gets a line on standard error, after all other output. Warnings change no report, picture or exit
code, and a run that fails gives its error alone.

There are three kinds. The first two are about the years that are shown, and come a year at a time in
the report's order. A year's uncovered stretches come first and then its taxes, each from the lowest
up. The third kind comes last, whichever years are shown.

**A row may be lost.** A table can't show whether a row was lost or nobody earned that much, so each
stretch of incomes that no row covers gets a warning.

    lorenz: warning: year 2024: no row covers incomes above 200,000

Taking all of a year's rows in order of their limits, there's an uncovered stretch:
- below the first row, if it has a lower limit above 1;
- between two neighbours, if the second's lower limit is more than 1 above the first's upper limit,
  so that "0 to 9,999" may be followed by "10,000 to 19,999";
- above the last row, if it has an upper limit.

To end this warning, put back the lost row. If nobody earned that much, say so by a row with no
filers, which covers its limits like any other.

    2024,200000,,0,0,0

A lost row goes unnoticed if it leaves no such stretch, as with a row of losses below a bracket that
starts at 0. So does a year that lost all of its rows.

**A tax may be wrong.** A bracket gets a warning if its income is above zero, and its tax is above
that income.

    lorenz: warning: year 2024: the bracket 200,000 to 1,000,000 has more tax than income

A wrong tax goes unnoticed if it's no more than the income, or if the income isn't above zero. One
that really is above the income is warned about all the same.

**The table may be cut short.** It gets a warning if it doesn't end with a line break.

    lorenz: warning: the table doesn't end with a line break, so it may be cut short

A whole table that just lacks its last line break gets it too, until you add one. A table that was cut
right after a line break doesn't get it.

## The method
- In the **most equal** version, everyone earns their bracket's average. Incomes needn't be whole
  cents.
- In the **least equal**, all but one of a bracket's filers sit on its limits, and that one has the
  rest.
- A **group** has most when those below it have as little as they can, and everyone from it upward
  shares equally within each bracket. It has least the other way round. Inside one bracket, that range
  is narrower than the difference of two top shares.
- The **estimate** assumes a shape that keeps each bracket's average. A closed bracket has one even
  spread below its average and one above. An open top bracket has a Pareto tail, the usual model of
  high incomes. The bounds and the verdicts don't depend on the estimate.
- **Tax** is known only at the boundaries. The dashed line just joins those points. It shares an
  axis with the Lorenz curve, so refunds that nearly cancel the total tax flatten that curve.

## What's proved
`stet prove` proves these rules for every input. The proofs start from the numbers that were read
from the table, and take them as exact and complete. So "the real figure" below is that of any incomes
which fit those brackets, even in fractions of a cent. If the table was rounded or lost a row, the
truth can lie outside a range. Reading the input, laying out the report and drawing the picture are
only tested.

**Brackets and curves**
- A bracket with filers passes the check on its average if, and only if, that lies within its limits.
- Both versions of the curve, and the estimate, pass exactly through the cumulative totals at every
  boundary. The shares of tax there are exact too. Every boundary is among the points chosen to draw.

**Ranges.** These hold for the curve, the Gini, top shares, and each group's share and lowest income.
- The real figure lies within its range.
- Before rounding, no range is wider than it has to be: some incomes that fit reach each end.
- Each estimate lies within its range, since one that strays is put on the nearer end. Nothing is
  proved about how near it is to the real figure.
- Rounding never drops a value from a range. A bound moves by less than one in its last place, and an
  estimate by at most half of one. A share's or a Gini's digits spell just that rounded number.

**Comparing years.** These hold for the Gini and for each group's share.
- One year ranks above another if, and only if, its range is wholly above the other's. Its real figure
  is then the higher one.
- Enough decimals are chosen that two years' rounded ranges are apart if, and only if, one ranks above
  the other. A Gini gets more than four, and a group's share more than two, only as far as that needs
  them.

**Populations**
- A year can take a population that equals its filers. It can take a larger one unless it has filers
  in a bracket that spans 0, and never a smaller one.
- A population changes no total income or tax, and none of the rows that warnings go by. One that
  equals the filers changes no bracket either.
- The incomes that fit a population are just those that fit its filers, with a zero for each
  non-filer. So the rules for ranges and comparisons hold for the whole population.
- If any population is given, each chosen year gets one that was given for it, or else they're
  refused. If none is given, no year changes. Choosing the years and matching labels are only tested.

**Warnings**
- The uncovered stretches that are found are just those under "Warnings", each once and from the
  lowest up. None of the year's rows reaches into one.
- A lost row lies within such a stretch if it was more than 1 wide and reached above 1, and its year
  has other rows left.
- The warnings that are found are just those that the rules call for: the shown years' uncovered
  stretches, their brackets whose tax is above an income that's above zero, and a missing last line
  break.
- A run that succeeds turns to those warnings once, after its report or picture. A run that fails
  never does. That each is then printed once, and in order, is only tested.

**Files**
- No report or picture is made unless the table was accepted.
- The picture is the only file that's written, and only after a check that its path is safe to
  replace. An ordinary file that isn't empty passes that check only if it's an earlier picture. It
  counts as one if, and only if, it has the start and the second line that are given above.

## What's only tested
`stet test --scripts` checks these on examples and on generated tables.

- **Reading the table.** Each row's numbers reach the check on its average, and a row that fails it
  rejects the table. Rows are grouped into the right years, and empty brackets overlap no others. A
  cell that seems to have swallowed a row rejects the table, and a good table is accepted.
- **The report.** Each figure is under the right year and heading, with the chosen places, and
  rankings become the right sentences. Generated filers are taken from their CSV to the report, which
  is compared with their real figures and with a plain model.
- **The picture.** It uses floats, so it's read back, and its curves and bars are measured against the
  labels on their axes. The bars' names are read back too. Whether the words fit depends on the
  viewer's font, and isn't checked.
- **Estimates.** They follow the shapes above, and a group's are the estimated curve's. Only the
  rounding error of floats is ever moved into range.
- **Groups.** `--group` is read correctly, the groups come in order, and lowest incomes are written
  out correctly. A run without groups says nothing about them.
- **Populations.** `--population` is read correctly and finds its year by its label. A repeated or
  unknown year is refused, good populations are accepted, and just the shown years get theirs. The
  words about populations are right, and a run without any says nothing about them.
- **Warnings.** Every row's limits reach the search for stretches. Each warning is printed as one line
  with the right words, and changes no report, picture or exit code.
- **Saving.** An empty file or one of this command's pictures does get replaced, and a picture is
  saved whole or not at all. A file that another program puts there between the check and the save
  isn't protected.
- **Size.** The command finishes and doesn't crash, up to the largest numbers that it accepts, 100,000
  brackets and 500 years. Indexes and arithmetic that aren't proved safe are checked at run time.

## Finding your way in the code
A run starts in src/main.stet. `input` reads the table into a `Year` for each year, and `population`
adds any non-filers. `lorenz`, `gini`, `top_share`, `group_share` and `lowest_income` each work out
one kind of range, and `ranking` compares the years. `findings` gathers those into tables and
verdicts, which `report` and `picture` lay out. `warning` then finds the warnings.

A subject's tests are in the .tests file of its name, such as warning.tests, and main.tests has those
of the command line and the years' labels. The scripts in test/ run the built command. NOTES.md has
the rules that must always hold, and the smaller ones that this page leaves out.
