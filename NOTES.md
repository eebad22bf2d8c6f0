# Notes

## Rules that must always hold
1. The initial download is never over the limit.
2. The package has everything that its features need, directly or through other components, and nothing
   else. A shared component is counted once.
3. The teams' charges add up to the package size, to the byte, and a team pays only for what it uses.
4. No team borrows allowance while its lender has a waiting feature that would fit in it.
5. Every byte that a team is charged over its allowance is a loan, and nobody lends a byte that they
   use or have lent already.
6. The first start that stands is admitted first, in its order. After it, of the features that may go
   in, the one with the most value per added byte goes first, except that a group goes in together.
   Features that fit in their own teams' allowances, and the group, come before any that borrow.
7. Every plan includes every required feature. There's always a plan if each team's allowance covers
   its charge for the required features alone.
8. A feature that shipped, under any of its names, is either included or `dropped`. Nothing in the start
   is dropped if the whole start stands.
9. An unchanged manifest, given its own plan, gets that plan again, with no changes.
10. Former names serve only to read a previous plan. Without one, they don't affect a valid manifest's
    plan. With one or without, giving a feature a brand-new name and adding its old one to `formerly`
    changes nothing in the plan, or in a refusal, but that name.

## Other rules
Ranking and lending:
- A feature of priority 10 is worth twice one of priority 5.
- A tie in value per added byte goes to the higher priority, and then to the feature listed first.
- A feature that adds no bytes ranks first, unless its priority is 0. Those rank last, but still go
  in if they fit.
- Every team's fitting feature is protected, even if another team could lend. So a feature that adds no
  bytes can wait as `lender_first`.
- The part of the limit that's in no allowance is lent first, and then the teams' allowances, in the
  order that teams are listed. That order doesn't affect what's included.
- A group's members are ranked once, before any goes in. One that's left out isn't replaced by its
  team's next best feature, and doesn't come back when others are left out.
- A longer start can stand where a shorter one doesn't, so a manifest may have a plan only with
  `--previous`.

Input and output:
- Names are compared exactly. Teams, components and features each have their own set of names.
- A need may be repeated. One feature may repeat a former name, or list its own name.
- A previous plan's repeated name is refused even if it's no longer in the manifest. Two different names
  for one feature aren't a repeat.
- The command refuses a manifest with a field that's unknown, repeated or missing (a component may leave
  out `needs`, and a feature `required` and `formerly`), or with a number that's negative or has a point
  or an exponent, even `100.0`.
- The command reads both files before it looks into either, so one that's unreadable (2) is reported
  before one that's bad (1). `--previous` doesn't take `-` for standard input.
- `included` and `changes.added` are in the order of admission, and `changes.dropped` and
  `changes.removed` in the previous plan's. The plan's other lists follow the manifest's order.
- In a refusal's message, a comma and a space separate the names of the features in the way.
