# Notes

## Open questions about the spec
- **Does a bracket include its upper limit?** The spec doesn't say. Both limits count as inside, so
  an average that equals one is accepted. For "10,000 to under 20,000" that can only widen a range.
- **Which inequality measure?** The spec doesn't name one. It's the Gini coefficient.
- **Do ranges that just touch overlap?** They do, since both years could then have the same Gini.
- **Are the published figures rounded?** They're taken as exact. So an average that rounding has put
  just outside its limits is rejected, and the ranges don't allow for rounding in the table.
- **Does a rejected bracket stop the whole run?** It does, even if its year wasn't asked for, and
  no report or picture is made.
- **Must incomes be whole cents?** No. The most equal version gives everyone their bracket's exact
  average, which can only widen a range.
- **Should a missing row be noticed?** It isn't. A gap, or a top bracket with an upper limit, is taken
  to mean that nobody earned that much, so a table that lost a row gives figures for those who are
  left. Refusing gaps would also refuse "0 to 9,999" followed by "10,000 to 19,999".
- **Should a Gini estimate match the drawn curve when brackets have few filers?** It needn't. For two
  filers from 0 to 10 who average 5, it's 0.3333, and the curve's own Gini is 0.25. The difference
  fades as brackets fill, and no bound or verdict depends on it.
- **How long can a year's label be?** Any length, but the comparison's bars show 40 columns of it, so
  two long labels can look the same there. They could be wrapped, or refused.
- **Must rule 6 hold while another program writes to the picture's path?** A table that's put there
  during the save is lost. Ruling that out would mean never replacing a file, even an earlier picture.

## Rules that must always hold
1. The curve passes exactly through the published cumulative totals at every bracket boundary.
2. A bracket whose average lies outside its own limits is rejected, and one whose average lies
   inside them isn't.
3. Whatever the filers really earned, their curve, top shares and Gini lie inside the ranges that
   I'm shown, even after rounding. So does every estimate.
4. A range is no wider than it has to be: each end comes from incomes that the brackets allow.
5. One year is called more unequal than another only when their Gini ranges don't overlap.
6. Saving a picture never destroys my table.

## Other rules
- Rows and columns may come in any order. Headers ignore case, and other columns are ignored, even
  if their headings repeat. Blank rows below the header are skipped.
- A year is any label on one line. Years are shown in the order in which they first appear.
- Labels that differ only in invisible characters, in the kind or length of their spaces, or in how
  an accent is encoded are one year, in `--year` too. Case counts.
- Brackets may share a limit or leave a gap, but may not overlap or be repeated. Each needs at least
  one limit.
- A bracket with no filers is left out. It's rejected if it has income or tax, or overlaps another.
- A year needs a total income above zero, and has at most 2^56 filers.
- An amount has up to 100 digits and 6 decimals, and no thousands separators.
- If a year's total tax isn't above zero, its tax shares are "n/a" and it has no tax curve.
- Losses take the curve below zero, and can take a Gini above 1 or a top share above 100%.
- A top percentage that cuts through a filer takes that part of their income.
- An open bottom bracket is estimated with an exponential tail, and so is an open top one whose
  limit isn't above zero.
- Printed bounds are rounded outward, and other figures to the nearest. Ginis have four places, or
  more if that's needed to show the gap behind a verdict.
- `--svg` replaces an existing file only if it's empty, or starts as this command's pictures do. Any
  other has to be removed first, since it could be the table in some form.
