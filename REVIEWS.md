# Reviews

## 2027-01-09, of ca4c59f

**No bug found.** Every answer was the one that README.md and NOTES.md give. But five gaps in those rules
could hurt a user, and they're listed below for the owner to decide. The first two matter most.

### What was tried
- 40,000 random manifests through the built command, against a separate model written for this review.
  They had required features, previous plans, former names, cycles, ties, odd names, and sizes up to
  2^59. All agreed, down to the order of the loans, and each plan came back unchanged as its own previous.
- About 100 odd files and options: nulls, numbers at the edges, repeated fields, bad UTF-8, deep nesting,
  a file cut short or doubled, a plan as the manifest and the reverse, and output that's lost.
- A new project that adds the library, renames a feature, and writes and reads back plans as JSON.
- Seven shapes of app with 5,000 features, each against its last plan after sizes, allowances, the limit
  or the required features had changed. Also up to 50,000 features, and up to 5,000 teams.

### For the owner to decide
The first two use this app, `python3 app.py FEATURES SEED`. It has ten teams with uneven allowances, and
one engine that takes half of the limit and that every feature needs.

```python
import json, random, sys
n, r = int(sys.argv[1]), random.Random(int(sys.argv[2]))
own = [{"name": f"c{i}", "size": r.randint(1_000, 200_000)} for i in range(n)]
engine = sum(c["size"] for c in own) // 2
weights = [r.randint(1, 20) for _ in range(10)]
print(json.dumps({
    "limit": 2 * engine,
    "teams": [{"name": f"t{i}", "allowance": 2 * engine * w // sum(weights)} for i, w in enumerate(weights)],
    "components": [{"name": "engine", "size": engine}] + own,
    "features": [{"name": f"f{i}", "team": f"t{r.randrange(10)}", "priority": r.randint(1, 100),
                  "needs": ["engine", f"c{i}"]} for i in range(n)],
}))
```

1. **Refusing loans to protect lenders can leave the lenders with nothing, and a third of the limit
   unused.** With `app.py 1000 14`, the plan has 186 features and uses 67 MB of 98 MB. Two teams ship
   everything, at 4 and 13 times their allowances. The other eight ship nothing, and all of their 814
   features wait as `lender_first`. The rules allow a far fuller plan: a previous plan that lists the best
   feature of each of the nine largest teams gives 609 features and fills the limit.

   In small: the limit is 100, team a has 10, and b, c and d have 30 each. Each has one feature, which needs
   a 60-byte engine. a's has priority 2 and 11 bytes of its own, and the others have priority 1 and 10
   bytes. Only a's is included, with 61 bytes borrowed from b, c and d. Theirs wait as `lender_first` with
   29 bytes free, though together they'd take 90 bytes and need no loan. NOTES.md warns only that "very
   rarely" a package is empty. Should a feature whose loan is refused go in when it would help the lenders?

2. **An ordinary app can take minutes, with no previous plan.** `app.py 1000 14` took 135 s and
   `app.py 1000 19` 111 s, where the other 38 of the first 40 seeds took a second or less. With 5,000
   features, seed 1 took 0.1 s, but 7 of the 40 took over 30 s, and seed 9 hadn't finished after 9 minutes.
   It looks like README.md's "many refused loans", which the owner has accepted, so it isn't counted as a
   bug. But README.md shows that case only on "a manifest built for that", at 4 s. Is it still accepted?

   The accepted "long start" is easy to reach too. In two of the seven apps, making 50 features required
   took 46 s and 110 s with `--previous`, against 0.2 s or less without. The second ended in exit 4 both ways.

3. **A renamed feature is lost without a word if its old name is reused** (the open question in NOTES.md).
   One team has the whole limit of 100. `classic` has priority 9, 60 bytes and `"formerly": ["search"]`, and
   a new `search` has priority 1 and 60 other bytes. The previous plan included `search`. The new feature
   ships, `classic` is deferred, and all three lists of `changes` are empty. By the ticket's words,
   `classic` would keep its place. Refusing the manifest, or a warning, would at least be noticed.

4. **One feature that outgrows the limit costs every later one its place.** One team has the whole limit
   of 100. The previous plan included video and then mail. video is now 101 bytes, mail has priority 1 and
   60 bytes, and a new feature has priority 2 and 60 bytes. mail is dropped for the new one, though video
   could never have stayed. If the previous plan lists mail first, it's kept. `dropped` does report it.

5. **A feature of priority 0 can stop a release.** The limit is 100, and teams a and b have 50 each. a's
   sign-in is required and has 51 bytes, and b's one feature has priority 0 and 50 bytes. It exits with 4,
   as the rules ask. The message says that a is 1 byte over, but not which feature is in the way.

## 2027-01-09, of 35a43ed

**No bug found.** This review looked where the one above didn't, mostly at how a plan moves from one
release to the next. It adds five gaps for the owner to decide, numbered on from those. Each follows the
rules as written. Gaps 6 and 7 matter most.

### What was tried
- About 36,000 small random manifests, each planned again after a change that looks harmless: a higher
  limit or priority, a smaller component, a feature added, removed or made required, or a new order.
- Twelve apps of 400 features through 30 releases each, with one team's code growing by 5% each time. No
  release dropped more than five features.
- Fourteen shapes of app, of up to 5,000 features: no allowances, one team with all of them, 1,000 teams,
  all ties, and dense or flattened needs. The slowest took 29 s, for a manifest of 217 MB.
- Known answers for 5,000 features, with many ties, and with priorities and total size near 2^63.
- Links, slow pipes, closed streams, a byte-order mark, UTF-16, and the command piped into `--previous`.
  A refusal that names 5,000 teams, or a name of 100,000 letters, is printed whole.
- A project that adds the library, has its own `manifest` module, and reads the fields of a `Problem`.

### For the owner to decide
6. **A new feature that doesn't ship can still push out another team's, or stop the release.** The limit
   is 100, team a has 20 and b has 80. b's mail has priority 5 and 30 bytes. a's map has priority 9, and
   needs a 50-byte engine and 10 bytes of its own. Both ship, in 90 bytes. Now b adds tour, of priority 1,
   which needs the engine and 25 bytes of its own. With that previous plan or without, only mail ships,
   and 70 bytes go unused: map waits as `lender_first` to protect tour, and tour waits as `over_limit`.
   If map is required, it exits with 4. tour fits b's allowance only while map pays for half of the
   engine, which NOTES.md says is protected. Should a loan be refused when the lender gains nothing by it?

7. **Raising the limit, or making a component smaller, can stop a release that worked.** The limit is 100,
   team a has 10 and b has 90. Both of these need a 50-byte ui: a's required sign-in, with 50 bytes of its
   own, and b's video, with 60. sign-in ships. Raise the limit to 110, or cut video's own bytes to 50, and
   it exits with 4, since video is no longer larger than the whole limit and so is protected. At 160 there's
   a plan again. The message says only that a is 90 bytes over its allowance, as it was when it shipped.
   In the random manifests, a higher limit dropped a shipped feature 70 times and ended in exit 4 eight
   times, and a smaller component did so 163 and 32 times. README.md warns of neither.

8. **Marking a shipped feature as required can leave no plan at all.** The limit is 100, team a has 20 and
   b has 80. b's mail, a's map and b's video, in that order, have priority 1, a shared 41-byte ui, and 20,
   11 and 40 bytes of their own. mail and map ship, in 72 bytes. Make map required, change nothing else,
   and it exits with 4, even given that plan, which has map and still keeps rules 1 to 6. README.md does say
   that no other order is searched. Should the previous plan's own order be tried before giving up?

9. **A former name that's left in place can hide a removal, releases later.** This isn't gap 3, since the
   name is reused only when README.md says that it's safe. One team has the whole limit of 100.
   - Release 1 ships `classic`, which has priority 1, 60 bytes and `"formerly": ["search"]`.
   - Release 2 adds a required `search` of 60 bytes, and mail, with priority 9 and 50 bytes. Only `search`
     ships, and `classic` is rightly `dropped`.
   - Release 3 deletes `search`. `classic` takes its place ahead of mail, and all three lists of `changes`
     are empty, though users lose one feature and gain another.

   Without the old `formerly`, mail is `added` and `search` is `removed`. Should README.md say to take a
   name out of `formerly` when it's reused?

10. **The empty package that NOTES.md warns of takes only two features.** The limit is 100, and teams a and
    b have 50 each. Each has one feature, with a shared 51-byte ui and 25 bytes of its own. Either would
    ship alone, in 76 bytes, but both wait as `lender_first`. It exits with 0 and includes nothing, even if
    the previous plan had both. With a ui of 50 bytes both ship, and with 52 one does. It takes such an exact
    tie that none of the random manifests met it. Should an empty package be a failure?
