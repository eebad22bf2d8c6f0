# size-budget

An app's initial download has a size limit, and every team wants its features in it. size-budget decides
which features go in, and which are left for later download. It's a library, with a small command for
build scripts.

You give it a **manifest**, which lists the limit, the teams, their features, and the components (code
and assets) that those features need. You get back a **plan**, which says what's in the package and who
pays for it. The plan uses three terms:

- An **allowance** is the part of the limit that's set aside for one team.
- A **charge** is the part of the package that a team pays for. A component's bytes are split evenly
  among the teams that use it, however many of a team's features do. Any odd bytes go one each to the
  teams that needed it first.
- A **loan** covers a team whose charge is over its allowance, with allowance that another team isn't
  using. The lender's own features have the first call on those bytes.

## The command

Run these in this folder. They build the command, plan [an example app](examples/travel.json), and then
plan its next release from that plan.

    stet build
    tmp/main examples/travel.json > tmp/plan.json
    tmp/main examples/travel.json --previous tmp/plan.json

The command reads a manifest from a file or from standard input, and prints the plan as JSON. Here is
tmp/plan.json, on fewer lines:

```json
{
  "limit": 10000000,
  "size": 8500000,
  "included": ["book-hotel", "read-reviews", "city-map"],
  "components": ["ui-kit", "checkout", "map-engine", "reviews"],
  "deferred": [
    {"name": "video-tours", "team": "social", "added_bytes": 6000000, "reason": "over_limit"}
  ],
  "teams": [
    {"name": "booking", "allowance": 4000000, "charge": 2500000},
    {"name": "maps", "allowance": 3000000, "charge": 4700000},
    {"name": "social", "allowance": 3000000, "charge": 1300000}
  ],
  "loans": [
    {"lender": "booking", "borrower": "maps", "bytes": 1500000},
    {"lender": "social", "borrower": "maps", "bytes": 200000}
  ]
}
```

All three teams use ui-kit, so each pays 500,000 of its bytes. The maps team also pays for map-engine,
which puts it 1,700,000 bytes over its allowance, and the other two lend it that much. If the allowances
add up to less than the limit, the rest can be lent too, and its lender is `null`.

A feature is deferred as `over_limit` if the package has no room for it, or as `lender_first` if its loan
was refused (step 3 below). Its `added_bytes` is how much of it the package lacks.

| Exit code | Meaning |
|-|-|
| 0 | It printed a plan. |
| 1 | The manifest or the previous plan is bad. |
| 2 | An option is wrong, or a file can't be read. |
| 3 | The output was lost. |
| 4 | It found no way to include the required features. |

### Writing a manifest

[The example](examples/travel.json) has every field. Sizes are in bytes, and a larger priority is worth
more. A component may need others, even in a cycle. A feature has no size of its own, so list its code as
a component. A feature with `"required": true` is in every plan.

A manifest is valid when its names are distinct and known, its allowances add up to no more than the
limit, and its sizes add up to at most 2^63 - 1. Also, two features can't give the same former name, and
no feature can have a name that another lists as a former one.

### From one release to the next

`--previous` names an earlier plan, whose features are kept if they can be. Only its `included` is read,
and that mustn't repeat a name. The new plan then ends with `changes`, which has three lists of features.
Those in `added` are included now and weren't before, those in `dropped` were included and are deferred
now, and those in `removed` were included and are no longer in the manifest.

When you rename a feature, add its old name to its `formerly`. The previous plan's name for it is then
read as today's, so it keeps its place, and is `dropped` under today's name if it's deferred. After a
merge, list each of the old names, and the feature counts once, at the earliest place. To reuse a name,
ship the rename first, so that the previous plan has the new name. Then take the old one out of
`formerly`, and it's free.

## The library

In your project, run `stet add DIR acme/size_budget`, where DIR is this folder. The first time, it takes
up to a minute to prove that the library can't panic. With this as your src/main.stet, `stet run` prints
`maps pays 45` and `chat pays 45`:

```stet
import acme/size_budget { Component, Feature, Manifest, Team }

fn main() {
  plan = size_budget.plan(Manifest {
    limit: 100,
    teams: [Team { name: "maps", allowance: 50 }, Team { name: "chat", allowance: 50 }],
    components: [Component { name: "ui", size: 90 }],
    features: [
      Feature { name: "map", team: "maps", priority: 2, needs: ["ui"] },
      Feature { name: "inbox", team: "chat", priority: 1, needs: ["ui"] },
    ],
  })

  for team in plan.teams { Console.print("{team.name} pays {team.charge}") }
}
```

To start from an earlier plan, call `size_budget.plan(manifest, PreviousPlan { included: last.included })`,
and read the result's `changes`. If there's no plan, `plan` fails with a `Problem`. Its cases
`required_over_limit(size, limit)` and `required_over_allowances(teams, in_the_way)` are those for which
the command exits with 4. `Problem` may gain cases, so a `match` that names every case will need arms
for them.

To read a manifest from JSON, use `json.decode_strict<Manifest>`, as the command does. `json.decode`
skips a misspelled `needs` in a component, which would then ship without what it needs.

A size, an allowance, a limit or a priority can't be negative, and that's checked at run time. Code that
builds a manifest with one panics before it reaches `plan`, so use `ByteCount.of` or `Priority.of` on a
number from outside.

## How it decides

Features are ranked by priority per added byte, which counts only the components that aren't in the
package yet. A waiting feature **fits** if its team's charge, with the feature included, would be within
that team's allowance. Bytes that the team has lent still count as its own. A feature that's larger than
the whole limit, with all that it needs, never fits, so it holds up no loan.

The **start** is the required features in the manifest's order, and then the previous plan's others in
that plan's order. Any of those others that's over the limit together with the required features alone
is left out, and is `dropped`. The start is admitted first, whatever its value per byte, and may borrow.
It **stands** if the package is within the limit after step 1 below. If it doesn't, its last feature is
taken off to compete like any other, and it's tried again. A required feature is never taken off.

1. The features that fit are admitted, best first.
2. If the start that stands has only required features, or none, teams **join together**, once. The group
   is each team's best waiting feature, among those no larger than the limit, in order of rank. Each
   member whose team would be over its allowance with the whole group included is left out, all at once,
   and that repeats until there's none to leave out. The rest go in, in order, and then the features that
   fit, best first. If the package would pass the limit, none of these goes in.
3. The best of the rest that the package has room for borrows unused allowance. Sharing its components
   may make other features fit, and those go in next. If there's no room for them, the loan is refused,
   and the next best feature asks.
4. Step 3 repeats, for refused features too, until nothing more can go in.

If no start stands, there's no plan. The message gives the required features' size if they're over the
limit. Otherwise it gives each team that they put over its allowance, and by how much, and then names the
features **in the way**. Those fit and go in, best first, after the required features alone, up to and
including the one that passes the limit. There's always a plan if each team's allowance covers its charge
for the required features alone.

[NOTES.md](NOTES.md) has the finer rules, such as how ties are broken.

## Known limits

**The plan may not be the best one.** The choice is greedy, so another set may have a higher total
priority. No other order of the start is searched either, so a way to fit the required features may exist
even when the command exits with 4.

**A higher limit, a smaller component or a new feature can stop a release, or drop a shipped feature.**
Each can make a waiting feature fit. That one then has the first call on bytes that the start had borrowed.

**A lender's feature is protected even if it has priority 0, or never ships.** It may fit only because
the borrower would share a component with it. If there's no room for both, the loan is refused, and then
both features may be left out while much of the limit goes unused.

**Who pays an odd byte can decide whether a start stands.** Making a shipped feature required moves it to
the front, which can hand its team an odd byte and make another team's feature fit. That can stop the
release, even given the plan that has the feature. Very rarely, an odd byte also makes features refuse
each other's loans. The package can then be empty, and the command still exits with 0.

**Teams that only fit together can be left out.** Just one group is tried, and none after a start that has
a feature that isn't required. Otherwise features are tested for fit one at a time, so teams that could
afford a large component together can have all their loans refused while another borrows their
allowances. A previous plan in which that happened stays as it is, until you plan once without
`--previous`.

**An ordinary app can take minutes.** A plan for 5,000 features, 20,000 components and 100 teams took
about 1.3 s and 130 MB. Planning it against its last plan, after sizes had moved by 2%, took about as
long, and 150 MB. But three things cost much more:

- **Needs that most features share.** Each feature keeps a list of all that it needs. At that size, with
  15,000 of the components needed by every feature, it took 14 s and 1.6 GB.
- **Many refused loans that outrank many granted ones.** Each is tried again after every loan, so at
  worst the time grows as the fourth power of the number of features. That can happen in an ordinary app
  whose features all need one large component, such as `engine_app` in
  [test/large.py](test/large.py).
  - With 1,000 features, each of its seeds 1 to 40 took under 0.1 s.
  - With 5,000, 19 of those seeds took under a second, 7 took up to 10 s, 13 took from 10 s to a minute,
    and seed 18 took 5 minutes.
  - A start that has a feature of the previous plan gets no group, which can be slower. Seed 14, with
    1,000 features, took over 2 minutes given a previous plan of just one feature.
- **A long start that's far from standing.** Each feature that's taken off can cost most of a plan. At
  the first size, a previous plan that listed all 5,000 features took nearly 4 minutes. With a
  required feature far over its team's allowance, it hadn't finished after 12 minutes. Without
  `--previous` there's only one start to try, so that quickly shows whether the required ones stand.

## What's proved, and what's tested

The proofs are about the library's `plan`, for every manifest and previous plan. They assume the claims of
Stet's standard library, and they don't limit time or memory. The claims are in
[size_budget.stet](size_budget.stet). [promises.stet](promises.stet) and [src/rules.stet](src/rules.stet)
define their terms without using the planner's code.

It's proved that the package is within the limit, and has just the components that its features need,
each counted once. Each team is charged its even share, and the charges add up to the package's size. A
team borrows exactly what it's over its allowance by, nobody lends more than they have spare, and no
feature that fits is left waiting, so no loan is made at its expense.

It's proved that features go in, and wait, just as "How it decides" says. Each is listed once, as included
or as deferred with the right team, bytes and reason. Every required feature is included, and so is the
whole app if it's within the limit. Planning always ends and never panics. There's a plan exactly when the
input is valid and a start stands. Bad input is reported first, and any other refusal has the right sizes,
teams and features in the way.

From one release to the next, it's proved that `changes` is right, and that a feature that shipped, under
any of its names, is either included or `dropped`. Nothing in the start is dropped if all of it stands. An
unchanged manifest, given its own plan, includes the same features in the same order, with no changes.
The same features go in, in the same order, if you give one a brand-new name and add its old one to
`formerly`. Without a previous plan, a valid manifest's feature names and former names don't affect what's
included, or its order.

The rest is only tested, by examples, against a plain model on random manifests, or by running the built
command:

- Tests check the command's reading and writing of JSON, its refusal of a bad number or field, and its
  exit codes. They also check which problem is reported for bad input, and the problems' messages.
- Tests check who lends first, which lender is paired with which borrower, and the order of `loans` and
  `components`, and that these stay the same when a manifest is given its own plan.
- Tests check that the rest of the answer, or a refusal, stays the same after a renaming, or when former
  names are added and there's no previous plan.
- Tests check that a shipped feature that's left out of the start changes nothing else in the plan. Nor
  does removing the features that are larger than the limit, if nothing is required and there's no
  previous plan.

To run the proofs and the tests, use `stet prove --thorough` and `stet test --thorough --scripts`.
