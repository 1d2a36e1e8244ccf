# Notes

## Open questions about the spec
- **Should a picture that's sent to standard error be followed by warnings?** With
  `--svg /dev/stderr` it is, since rule 7 has no exception. The picture's own bytes don't change, but
  that stream isn't a valid SVG until the warnings are ended.

## Rules that must always hold
1. The curve passes exactly through the published cumulative totals at every bracket boundary.
2. A bracket whose average lies outside its own limits is rejected, and one whose average lies
   inside them isn't.
3. Whatever the filers really earned, their curve, top shares and Gini lie inside the ranges that
   I'm shown, even after rounding. So does every estimate.
4. A range is no wider than it has to be: each end comes from incomes that the brackets allow.
5. One year is called more unequal than another only when their Gini ranges don't overlap.
6. Saving a picture never destroys my table. It needn't protect a file that another program puts at
   its path during the save.
7. A run that succeeds warns me of every uncovered stretch in the years that it shows, and of nothing
   else. No warning names a stretch that one of that year's rows reaches into.
8. A warning never changes the report, the picture or the exit code.

## Other rules
- Rows and columns may come in any order. Headers ignore case, and other columns are ignored, even
  if their headings repeat. Blank rows below the header are skipped.
- A year is any label on one line. Years are shown in the order in which they first appear.
- A label may have any length, and is cut to 40 columns beside the comparison's bars.
- Labels that differ only in invisible characters, in the kind or length of their spaces, or in how
  an accent is encoded are one year, in `--year` too. Case counts.
- Brackets may share a limit or leave a gap, but may not overlap or be repeated. Each needs at least
  one limit.
- Both limits are inside a bracket, so an average that equals one is accepted.
- One rejected bracket stops the whole run, even if its year wasn't asked for.
- A bracket with no filers is left out of the report and the picture. It's rejected if it has income
  or tax, or overlaps another.
- If standard error can't be written, the warnings are lost and the run still succeeds.
- A year needs a total income above zero, and has at most 2^56 filers.
- An amount has up to 100 digits and 6 decimals, and no thousands separators.
- If a year's total tax isn't above zero, its tax shares are "n/a" and it has no tax curve.
- Years are compared by the Gini coefficient, and ranges that just touch overlap.
- A Gini estimate needn't match the drawn curve when brackets have few filers.
- Losses take the curve below zero, and can take a Gini above 1 or a top share above 100%.
- A top percentage that cuts through a filer takes that part of their income.
- An open bottom bracket is estimated with an exponential tail, and so is an open top one whose
  limit isn't above zero.
- Printed bounds are rounded outward, and other figures to the nearest. Ginis have four places, or
  more if that's needed to show the gap behind a verdict.
- `--svg` replaces an existing file only if it's empty, or starts as this command's pictures do. Any
  other has to be removed first, since it could be the table in some form.
