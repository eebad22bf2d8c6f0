# Notes

## Open questions
None.

## Rules that must always hold
1. The initial download is never over the limit.
2. A shared component is counted once, and nothing is shipped that no included feature needs.
3. The teams' charges add up to the package size, to the byte, and a team pays only for what it uses.
4. An included feature has everything it needs, directly or through other components.
5. No team borrows allowance while its lender has a waiting feature that would fit in it.
6. Every byte that a team is charged over its allowance is a loan, and nobody lends a byte that they
   use or have lent already.
7. The first start that stands is admitted first, in its order. After it, of the features that may go
   in, the one with the most value per added byte goes first, except that a group goes in together.
   Features that fit in their own teams' allowances, and the group, come before any that borrow.
8. Every plan includes every required feature. There's always a plan if each team's allowance covers
   its charge for the required features alone.
9. Nothing in the start is dropped if the whole start stands. An unchanged manifest, given its own plan,
   gets that plan again, with no changes.
10. Giving one feature a brand-new name, and adding its old one to `formerly`, changes nothing in the
    plan, or in a refusal, but that name.
11. Without a previous plan, a valid manifest's former names don't affect the plan.
12. A feature that shipped, under any of its names, is either included or `dropped`.

Rules 1 to 6 hold whatever is required or shipped before.

## Other rules
- A component's users are teams. A team pays one share of a component however many of its features
  use it.
- A feature's value is its priority: a larger number is worth more, and 10 is worth twice 5.
- A waiting feature "fits" in an allowance when its team's charge, with the feature included, would be
  within that allowance. Bytes that were lent count as the lender's own. A feature that's larger than
  the whole limit, with all that it needs, never fits.
- Every team's fitting feature is protected, even if it fits only thanks to the borrower, or another
  team could lend. So a feature that adds no bytes can wait as `lender_first`, and very rarely
  features refuse each other's loans, no group goes in, and the package is empty.
- A manifest whose allowances add up to more than the limit is refused. The part of the limit that's in
  no allowance is lent before any team's allowance is.
- The start is the required features in the manifest's order, and then the previous plan's others that
  are still in the manifest, in that plan's order. Any that's over the limit together with the required
  features alone is left out, and is `dropped`. The start stands if the package is within the limit once
  the features that then fit have gone in. Until it does, its last feature is taken off, but never a
  required one. If none stands there's no plan, and no other order is tried.
- The group is tried once, after the features that fit and before any loan, if the start that stands has
  only required features, or none. That's so too if the previous plan's were all removed, left out or
  taken off. It has no part in whether a start stands, or in which features are in the way.
- A group's members are ranked once, before any goes in. One that's left out isn't replaced by its
  team's next best feature, and doesn't come back when others are left out.
- A former name in the previous plan is read as its feature's name today, in the start and in `changes`.
  If several names lead to one feature, it counts once, at the earliest.
- A longer start can stand where a shorter one doesn't, so a manifest may have a plan only with
  `--previous`.
- The features in the way are worked out from the required ones alone, whatever the previous plan had.
  A comma and a space separate their names in the message.
- A tie in value per added byte goes to the higher priority, and then to the feature listed first.
- A feature that adds no bytes ranks first, unless its priority is 0. Those rank last, but still go
  in if they fit.
- When a component doesn't split evenly, the odd bytes go one each to the teams that needed it first.
- Lenders are drawn on in the order that teams are listed. That doesn't affect what's included.
- `included` and `changes.added` are in the order of admission, and `changes.dropped` and
  `changes.removed` in the previous plan's. The plan's other lists follow the manifest's order.
- Names are compared exactly. Teams, components and features each have their own set of names.
- A manifest is refused for a repeated or unknown name, or component sizes that add up to more than
  2^63 - 1 bytes. A repeated need is accepted. There's no cap on a manifest's size.
- A manifest is also refused if two features give the same former name, or one has a name that another
  lists as a former one, with or without a previous plan. One feature may repeat a former name, or list
  its own name.
- A previous plan is refused for the very same name twice, even one that's no longer in the manifest.
- The command also refuses a field that's unknown, repeated or missing (a component may leave out
  `needs`, and a feature `required` and `formerly`), and a number that's negative or has a point or an
  exponent, even `100.0`.
- The command reads both files before it looks into either, so one that's unreadable (2) is reported
  before one that's bad (1). `--previous` doesn't take `-` for standard input.
