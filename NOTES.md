# Notes

## Open questions about the spec
- **Does a bracket include its upper limit?** The spec doesn't say. Both limits count as inside, so
  an average that equals one is accepted. For "10,000 to under 20,000" that can only widen a range.
- **Which inequality measure?** The spec doesn't name one. It's the Gini coefficient.
- **Do ranges that just touch overlap?** They do, since both years could then have the same Gini.

## Rules that must always hold
1. The curve passes exactly through the published cumulative totals at every bracket boundary.
2. A bracket whose average lies outside its own limits is rejected, and one whose average lies
   inside them isn't.
3. Whatever the filers really earned, their curve, top shares and Gini lie inside the ranges that
   I'm shown, even after rounding. So does every estimate.
4. A range is no wider than it has to be: each end comes from incomes that the brackets allow.
5. One year is called more unequal than another only when their Gini ranges don't overlap.
6. Saving a picture never destroys my table.
