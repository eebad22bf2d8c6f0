# size-budget

Decides which teams' features fit in an app's limited initial download. It's a library, with a small
command for build scripts. You give it features, the components that they need, sizes, priorities
and team allowances. It returns the included features, those left for later download, each team's
charge, and who lent what.

## The command

    stet build
    tmp/main examples/travel.json

It reads a manifest from a file or from standard input, and prints the plan as JSON. It exits with 1
for a bad manifest, 2 for a wrong option or a file that it can't read, and 3 if its output was lost.

[The example](examples/travel.json) has every field of a manifest. Sizes are in bytes, and a larger
priority is worth more. A component may need others, even in a cycle. A feature has no size of its
own, so list its code as a component. Here is the example's plan, on fewer lines:

```json
{
  "limit": 10000000,
  "size": 8500000,
  "included": ["book-hotel", "read-reviews", "city-map"],
  "components": ["ui-kit", "checkout", "map-engine", "reviews"],
  "deferred": [
    {"name": "video-tours", "team": "social", "added_bytes": 6000000, "reason": "over_limit"}
  ],
  "teams": [
    {"name": "booking", "allowance": 4000000, "charge": 2500000},
    {"name": "maps", "allowance": 3000000, "charge": 4700000},
    {"name": "social", "allowance": 3000000, "charge": 1300000}
  ],
  "loans": [
    {"lender": "booking", "borrower": "maps", "bytes": 1500000},
    {"lender": "social", "borrower": "maps", "bytes": 200000}
  ]
}
```

A feature is deferred as `over_limit` if the package has no room for it, or as `lender_first` if its
loan was refused (step 2 below). A lender of `null` is the part of the limit that's in no allowance.

## The library

In your project, run `stet add DIR acme/size_budget`, where DIR is this folder. Then:

```stet
import acme/size_budget { Component, Feature, Manifest, Team }

fn main() {
  plan = size_budget.plan(Manifest {
    limit: 100,
    teams: [Team { name: "maps", allowance: 50 }, Team { name: "chat", allowance: 50 }],
    components: [Component { name: "ui", size: 90 }],
    features: [
      Feature { name: "map", team: "maps", priority: 2, needs: ["ui"] },
      Feature { name: "inbox", team: "chat", priority: 1, needs: ["ui"] },
    ],
  })

  for team in plan.teams { Console.print("{team.name} pays {team.charge}") }  // 45 each
}
```

## How it decides

Features are ranked by priority per added byte, which counts only the components that aren't in the
package yet. A component's bytes are split evenly among the teams that use it.

1. Features that fit in their own teams' allowances are admitted, best first.
2. The best of the rest that the package has room for borrows unused allowance. Sharing its
   components may make other features fit in their own allowances, and those go in next. If there's
   no room for them, the loan is refused, and is tried again after the other features' turns.
3. Step 2 repeats until nothing more can go in.

This is greedy, so another set may have a higher total priority. [NOTES.md](NOTES.md) has the finer
rules. A plan for 5,000 features, 20,000 components and 100 teams took about 4 s and 130 MB.

## What's proved, and what's tested

These are proved of every plan that the library returns:

- The package is within the limit. Its size counts each shipped component once, and the teams'
  charges add up to that size.
- An included feature has everything it needs, directly or through other components.
- Every feature is either included or deferred.

These are proved of the planner, which knows teams by number. Putting their names on the charges and
loans is only tested.

- No team has a waiting feature that would fit in its own allowance, so no lender has one.
- A team is charged an even share of each component that its included features need, and no more.
- A team borrows exactly what it's over its allowance by, and nobody lends more than they have spare.
- Given some candidates, the ranking picks one that none beats in value per added byte.

The rest is only tested, by examples, against a plain model on random manifests, and on a large one:
the order of the steps above, ties, that no possible loan is passed over, that nothing needless is
shipped, a deferred feature's details, which manifests are refused, and the command and its JSON.
Indexes and sums that aren't proved safe are checked at run time.
