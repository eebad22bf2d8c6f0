# Notes

## Open questions
- **Who are a component's "users"?** Teams, here. A team pays one share of a component however many of
  its features use it, so splitting a feature in two changes nobody's charge.
- **When does a waiting feature "fit" in an allowance?** When its team's charge, with the feature
  included, would be within that allowance. Bytes that were lent count as the lender's own. A feature
  that's larger than the whole limit, with all that it needs, never fits, since it can never ship.
- **Should rule 5 protect a feature that fits only thanks to the borrower?** It does. A loan is refused
  if sharing the borrower's components would make a lender's feature fit, and the package can't hold
  both. The plan marks the borrower `lender_first`, and both may end up waiting.
  - With a limit of 100, all of it maps', `map` (70 bytes) goes in and maps' `tour` (40) has no room.
    Chat's `inbox` needs only what `map` does, but waits: it would halve maps' charge, so `tour`
    would fit.
  - Very rarely, features refuse each other's loans, and the package is empty.
  - The alternative is that a feature fits only if the package has room for it. No loan would be
    refused, and planning would be faster. But a plan could show a team lending bytes while a feature
    of its own, which its allowance would cover, waits.
- **May the allowances add up to more than the limit?** No. They couldn't all be honored, so the
  manifest is refused.
- **Who gets the part of the limit that's in no team's allowance?** It's lent out, before any team's
  allowance is.
- **What is a feature's value?** Its priority: a larger number is worth more, and 10 is worth twice 5.

## Rules that must always hold
1. The initial download is never over the limit.
2. A shared component is counted once, and nothing is shipped that no included feature needs.
3. The teams' charges add up to the package size, to the byte, and a team pays only for what it uses.
4. An included feature has everything it needs, directly or through other components.
5. No team borrows allowance while its lender has a waiting feature that would fit in it.
6. Every byte that a team is charged over its allowance is a loan, and nobody lends a byte that they
   use or have lent already.
7. Of the features that may go in, the one with the most value per added byte goes first. Those that
   fit in their own teams' allowances come before any that borrow.

## Other rules
- A tie in value per added byte goes to the higher priority, and then to the feature listed first.
- A feature that adds no bytes ranks first, unless its priority is 0. Those rank last, but still go
  in if they fit.
- When a component doesn't split evenly, the odd bytes go one each to the teams that needed it first.
- Lenders are drawn on in the order that teams are listed. That doesn't affect what's included.
- `included` is in the order of admission. The plan's other lists follow the manifest's order.
- Names are compared exactly. Teams, components and features each have their own set of names.
- A manifest is refused for a repeated or unknown name, or component sizes that add up to more than
  2^63 - 1 bytes. A repeated need is accepted.
- The command also refuses a field that's unknown, repeated or missing (a component may leave out
  `needs`), and a number that's negative or has a point or an exponent, even `100.0`.
