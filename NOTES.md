# Notes

## Open questions
- **Who are a component's "users"?** Teams, here. A team pays one share of a component however many of
  its features use it, so splitting a feature in two changes nobody's charge.
- **When does a waiting feature "fit" in an allowance?** When its team's charge, with the feature
  included, would be within that allowance. Bytes that were lent count as the lender's own. So a
  feature can wait although the package has room for it, even one that adds no bytes, if its team
  would have to borrow what the lender's own feature needs.
- **May the allowances add up to more than the limit?** No. They couldn't all be honored, so the
  manifest is refused.
- **Who gets the part of the limit that's in no team's allowance?** It's lent out, before any team's
  allowance is.
- **What is a feature's value?** Its priority: a larger number is worth more, and 10 is worth twice 5.

## Rules that must always hold
1. The initial download is never over the limit.
2. A shared component is counted once, and nothing is shipped that no included feature needs.
3. The teams' charges add up to the package size, to the byte, and a team pays only for what it uses.
4. An included feature has everything it needs, directly or through other components.
5. No team borrows allowance while its lender has a waiting feature that would fit in it.
6. Every byte that a team is charged over its allowance is a loan, and nobody lends a byte that they
   use or have lent already.
7. Of the features that can go in next, the one with the most value per added byte does.
