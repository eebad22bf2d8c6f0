# size-budget

Decides which teams' features fit in an app's limited initial download. It's a library, with a small
command for build scripts. You give it features, the components that they need, sizes, priorities
and team allowances. It returns the included features, those left for later download, each team's
charge, and who lent what.

## The command

    stet build
    tmp/main examples/travel.json > plan.json
    tmp/main examples/travel.json --previous plan.json

It reads a manifest from a file or from standard input, and prints the plan as JSON. It exits with 1
for a bad manifest or previous plan, 2 for a wrong option or a file that it can't read, 3 if its output
was lost, and 4 if it found no way to include the required features.

[The example](examples/travel.json) has every field of a manifest. Sizes are in bytes, and a larger
priority is worth more. A component may need others, even in a cycle. A feature has no size of its
own, so list its code as a component. One with `"required": true` is in every plan. Here is the
example's plan, on fewer lines:

```json
{
  "limit": 10000000,
  "size": 8500000,
  "included": ["book-hotel", "read-reviews", "city-map"],
  "components": ["ui-kit", "checkout", "map-engine", "reviews"],
  "deferred": [
    {"name": "video-tours", "team": "social", "added_bytes": 6000000, "reason": "over_limit"}
  ],
  "teams": [
    {"name": "booking", "allowance": 4000000, "charge": 2500000},
    {"name": "maps", "allowance": 3000000, "charge": 4700000},
    {"name": "social", "allowance": 3000000, "charge": 1300000}
  ],
  "loans": [
    {"lender": "booking", "borrower": "maps", "bytes": 1500000},
    {"lender": "social", "borrower": "maps", "bytes": 200000}
  ]
}
```

A feature is deferred as `over_limit` if the package has no room for it, or as `lender_first` if its
loan was refused (step 3 below). A lender of `null` is the part of the limit that's in no allowance.

`--previous` names an earlier plan, whose features are kept if they can be. Only its `included` is
read. The new plan then ends with `changes`, which has three lists of features: `added` are included
now and weren't before, `dropped` were included and are deferred now, and `removed` were included and
are no longer in the manifest.

When you rename a feature, add its old name to its `formerly`. The previous plan's name for it is then
read as today's, so it keeps its place, and is `dropped` under today's name if it's deferred. After a
merge, list each of the old names, and the earliest place counts. Two features can't give the same
former name, and no feature can have a name that another lists. To reuse a name, ship the rename first,
so that the previous plan has the new name. Then take the old one out of `formerly`, and it's free.

## The library

In your project, run `stet add DIR acme/size_budget`, where DIR is this folder. The first time, it
takes up to a minute to prove that the library can't panic. Then:

```stet
import acme/size_budget { Component, Feature, Manifest, Team }

fn main() {
  plan = size_budget.plan(Manifest {
    limit: 100,
    teams: [Team { name: "maps", allowance: 50 }, Team { name: "chat", allowance: 50 }],
    components: [Component { name: "ui", size: 90 }],
    features: [
      Feature { name: "map", team: "maps", priority: 2, needs: ["ui"] },
      Feature { name: "inbox", team: "chat", priority: 1, needs: ["ui"] },
    ],
  })

  for team in plan.teams { Console.print("{team.name} pays {team.charge}") }  // 45 each
}
```

To start from an earlier plan, call `size_budget.plan(manifest, PreviousPlan { included: last.included })`,
and read the result's `changes`. If there's no plan, `plan` fails with a `Problem`. Its cases
`required_over_limit(size, limit)` and `required_over_allowances(teams, in_the_way)` are those for which
the command exits with 4. `Problem` may gain cases, as it has `reused_name(name)`, so a `match` that
names every case will need arms for them. A feature's `formerly` works as it does in the command.

To read a manifest from JSON, use `json.decode_strict<Manifest>`, as the command does. `json.decode`
skips a misspelled `needs` in a component, which would then ship without what it needs.

## How it decides

Features are ranked by priority per added byte, which counts only the components that aren't in the
package yet. A component's bytes are split evenly among the teams that use it. A feature that's larger
than the whole limit fits in no allowance, so it holds up no loan.

The **start** is the required features in the manifest's order, and then the previous plan's others in
that plan's order. Any of those that's over the limit together with the required features alone is left
out, and is `dropped`. The start is admitted first, whatever its value per byte, and may borrow. It
**stands** if the package is within the limit after step 1 below. If it doesn't, its last feature is
taken off to compete like any other, and it's tried again. A required feature is never taken off.

1. Features that fit in their own teams' allowances are admitted, best first.
2. If the start that stands has only required features, or none, teams **join together**, once. The group
   is each team's best waiting feature, among those no larger than the limit, in order of rank. Each
   member whose team would be over its allowance with the whole group included is left out, all at once,
   and that repeats until there's none to leave out. The rest go in, in order, and then the features that
   fit, best first. If the package would pass the limit, none of these goes in. No other group is tried.
3. The best of the rest that the package has room for borrows unused allowance. Sharing its
   components may make other features fit in their own allowances, and those go in next. If there's
   no room for them, the loan is refused, and the next best feature asks.
4. Step 3 repeats, for refused features too, until nothing more can go in.

This is greedy, so another set may have a higher total priority. [NOTES.md](NOTES.md) has the finer
rules.

If no start stands, there's no plan. The message gives the required features' size if they're over the
limit. Otherwise it gives each team that they put over its allowance, and by how much, and then names the
features **in the way**. Those fit in their own teams' allowances and go in, best first, after the
required features alone, up to and including the one that passes the limit. No other order is searched,
so a way to fit the required features may still exist. There's always a plan if each team's allowance
covers its charge for them alone.

**A higher limit, a smaller component or a new feature can stop a release, or drop a shipped feature.**
Each can make a waiting feature fit in its own team's allowance. That one then has the first call on
bytes that the start had borrowed, even if it doesn't ship in the end.

## Time and memory

A plan for 5,000 features, 20,000 components and 100 teams took about 1.3 s and 130 MB. Planning it
against its last plan, after sizes had moved by 2%, took about as long, and 150 MB. Three things cost
much more:

- **Needs that most features share.** Each feature keeps a list of all that it needs. At that size, with
  15,000 of the components needed by every feature, it took 14 s and 1.6 GB.
- **Many refused loans that outrank many granted ones.** Each is tried again after every loan, so at
  worst the time grows as the fourth power of the number of features. That can happen in an ordinary app
  whose features all need one large component, such as the engine app in [REVIEWS.md](REVIEWS.md).
  - With 1,000 features, each of its seeds 1 to 40 took under 0.1 s.
  - With 5,000, 19 of those seeds took under a second, 7 took up to 10 s, 13 took from 10 s to a minute,
    and seed 18 took 5 minutes.
  - A start that has a feature of the previous plan gets no group, which can be slower. Seed 14, with
    1,000 features, took over 2 minutes given a previous plan of just one feature.
- **A long start that's far from standing.** Each feature that's taken off can cost most of a plan. At
  the first size, a previous plan that listed all 5,000 features took nearly 4 minutes. With a
  required feature far over its team's allowance, it hadn't finished after 12 minutes. Without
  `--previous` there's only one start to try, so that quickly shows whether the required ones stand.

## What's proved, and what's tested

These are proved of the library's `plan`, for every manifest and previous plan, in terms of those and
the plan that you get back. The claims are in [size_budget.stet](size_budget.stet), and
[src/rules.stet](src/rules.stet) defines their terms, such as "needs" and "fits", without using the
planner's code.

- **Input.** A manifest is valid exactly when its names are distinct and known, no two features give
  the same former name, none has a name that another lists, its allowances are within the limit, and
  its sizes add up to at most 2^63 - 1. A previous plan is valid when it repeats no name. There's a plan
  exactly when both are valid and a start stands. Planning always ends, and never panics.
- **Required features.** Every plan includes them all. Valid input gets a plan if each team's allowance
  covers its charge for them alone. If no start stands, the failure gives their size and the limit, or
  else each team that they put over its allowance, by how much, and the features in the way, in order.
  Bad input is reported first.
- **The previous plan.** If the whole start stands, the only features that are dropped are those that are
  over the limit together with the required ones alone. `changes` is there just when a previous plan is,
  and its lists have the right names in the right order. An unchanged manifest, given its own plan,
  includes the same features in the same order, with no changes.
- **Former names.** A former name in the previous plan is read as its feature's name today. So a
  feature that shipped, under any of its names, is either included or `dropped`, and is never `added`
  or `removed`. If it shipped under several names, the earliest place counts.
- **Renaming.** If you give one feature a brand-new name and add its old one to `formerly`, the plan
  includes the same features in the same order. Without a previous plan, a valid manifest's names and
  former names don't affect what's included, or its order.
- **Size.** The package is within the limit. Its size counts each shipped component once, and the
  teams' charges add up to that size.
- **Contents.** The package has just the components that the included features need, directly or
  through other components. Every feature is either included or deferred. No name is repeated or
  unknown in `included`, `components`, `deferred` or `teams`.
- **Charges.** Each team, by name, is charged an even share of each component that its included
  features need, and nothing else. The odd bytes go to the teams that needed it first.
- **Loans.** Each team, by name, borrows exactly what it's over its allowance by. No team lends more
  than it has spare, and no more is lent from outside the allowances than the limit leaves.
- **Lenders.** No waiting feature would fit in its own team's allowance, even counting what that team
  has lent as its own. A feature that's larger than the whole limit never counts as fitting, so it
  holds up no loan.
- **Waiting.** A feature is deferred only if the package has no room for it, or step 3 would refuse
  its loan. Its `team`, `added_bytes` and `reason` are right. If the whole app is within the limit,
  nothing is deferred.
- **Order.** The first start that stands goes in first, in its order, and then the features that fit,
  best first. Teams then join together just as step 2 says. After that, the best feature that fits in
  its own team's allowance goes in next. If none fits, it's the best that there's room for and whose loan
  isn't refused at that point. Ties go as NOTES.md says.

Those rules leave two gaps.

- **Teams that only fit together.** Just one group is tried, and none after a start that has a feature
  that isn't required. Otherwise features are tested for fit one at a time, so teams that could afford a
  large component together can still have all their loans refused while another borrows their allowances.
  A previous plan in which that happened stays as it is, until you plan once without `--previous`.
- **Time and memory.** The proofs don't limit them, and an ordinary app can take minutes, as above.

The proofs assume the claims of Stet's standard library. These are only tested, by examples, against a
plain model on random manifests, or by running the built command:

- That removing the features that are larger than the limit changes nothing else in the plan, if
  nothing is required and there's no previous plan.
- That a shipped feature that's left out of the start changes nothing else in the plan.
- Who lends first, which lender is paired with which borrower, and the order of `loans` and
  `components`. So it's also only tested that these stay the same when a manifest is given its own plan.
- That the rest of the answer, or a refusal, stays the same after a renaming, or when former names are
  added and there's no previous plan.
- Which problem is reported for bad input, and every problem's message.
- The command: reading and writing JSON, refusing a bad number or field, and its exit codes.

One thing is checked at run time: a size, an allowance, a limit or a priority can't be negative. Code
that builds a manifest with one panics before it reaches `plan`, so use `ByteCount.of` or
`Priority.of` on a number from outside.
