# Notes

## Open questions about the spec
None.

## Rules that must always hold
1. The curve passes exactly through the published cumulative totals at every bracket boundary.
2. A bracket whose average lies outside its own limits is rejected, and one whose average lies
   inside them isn't.
3. Whatever the filers really earned, their curve, their Gini, their top shares, and each group's
   share and lowest income lie inside the ranges that I'm shown, even after rounding. So does every
   estimate. Before rounding, each end of a range is reached by incomes that the brackets allow, also
   for a group that lies inside one bracket.
4. One year is called more unequal than another only when their Gini ranges don't overlap, and a
   group's share is called larger only when its ranges don't. So each verdict is true, whatever the
   filers of either year earned.
5. Saving a picture never destroys my table. It replaces only an empty file, or one that starts as
   this command's pictures do, title included. It needn't protect a file that another program puts at
   its path during the save.
6. A run that succeeds warns me of every uncovered stretch in the years that it shows, of each of
   their brackets whose tax is above an income that's above zero, of a table that doesn't end with a
   line break, and of nothing else. No warning names a stretch that one of that year's rows reaches
   into, and none changes the report, the picture or the exit code.
7. Non-filers never change a year's total income or tax, and a population that equals its filers
   changes none of its figures.
8. Either every year that's shown covers its whole population, or none does. Where they do, rules 3
   and 4 are about the filers and the non-filers together. Rule 6 is still about the table's own rows.

## Other rules
- Rows and columns may come in any order. Headers ignore case, and other columns are ignored, even
  if their headings repeat. Blank rows below the header are skipped.
- A line break is LF or CR LF, in a table and in an earlier picture. A CR alone isn't one, and rejects
  a table unless it's inside quotes.
- A year is any label on one line. Years are shown in the order in which they first appear.
- Labels that differ only in invisible characters, in the kind or length of their spaces, or in how
  an accent is encoded are one year, in `--year` and `--population` too. Case counts.
- Brackets may share a limit or leave a gap, but may not overlap or be repeated. Each needs at least
  one limit.
- Both limits are inside a bracket, so an average that equals one is accepted.
- One rejected bracket stops the whole run, even if its year wasn't asked for.
- A bracket with no filers is left out of the report and the picture. It's rejected if it has income
  or tax, or overlaps another.
- If standard error can't be written, the warnings are lost and the run still succeeds.
- Warnings follow a picture that's sent to standard error, so with `--svg /dev/stderr` that stream
  isn't a valid SVG until they're ended.
- A year needs a total income above zero, and has at most 2^56 filers.
- An amount has up to 100 digits and 6 decimals, and no thousands separators.
- A population is written in digits alone. One for a year that `--year` leaves out still has to be
  well formed, for a year that the table has, and that year's only one, even if the two are equal.
- The row "Non-filers" comes after any brackets that end at or below 0, but before a "0 to 0" one.
- If a year's total tax isn't above zero, its tax shares are "n/a" and it has no tax curve.
- A Gini estimate needn't match the drawn curve when brackets have few filers.
- Losses take the curve below zero, and can take a Gini above 1 or a top share above 100%.
- A top percentage or a group that cuts through a filer takes that part of their income.
- Groups may overlap. The deciles come first, and then the others in the order given. A repeated
  group is shown once, at its first place, however its numbers are written. They're read as `--top`'s
  are, so `.5` is 0.5.
- A group's estimated share is the estimated curve's rise across it, and its estimated lowest income
  is what that curve gives the one filer.
- An open bottom bracket is estimated with an exponential tail, and so is an open top one whose
  limit isn't above zero.
- Printed bounds are rounded outward, and other figures to the nearest. Any extra decimals that a
  verdict needs go on every year's Gini, or every year's share for that group, wherever it appears.
  Lowest incomes have thousands separators and always two decimals.
- In the picture, a year's two tables about groups are side by side, or one above the other if their
  figures need the room. The picture never grows wider, so figures of over 30 characters can collide.
