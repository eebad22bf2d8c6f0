# Reviews

## 2027-01-09, of ca4c59f

**No bug found.** Every answer was the one that README.md and NOTES.md give. But five gaps in those rules
could hurt a user, and they're listed below for the owner to decide. The first two matter most.

### What was tried
- 40,000 random manifests through the built command, against a separate model written for this review.
  They had required features, previous plans, former names, cycles, ties, odd names, and sizes up to
  2^59. All agreed, down to the order of the loans, and each plan came back unchanged as its own previous.
- About 100 odd files and options: nulls, numbers at the edges, repeated fields, bad UTF-8, deep nesting,
  a file cut short or doubled, a plan as the manifest and the reverse, and output that's lost.
- A new project that adds the library, renames a feature, and writes and reads back plans as JSON.
- Seven shapes of app with 5,000 features, each against its last plan after sizes, allowances, the limit
  or the required features had changed. Also up to 50,000 features, and up to 5,000 teams.

### For the owner to decide
The first two use this app, `python3 app.py FEATURES SEED`. It has ten teams with uneven allowances, and
one engine that takes half of the limit and that every feature needs.

```python
import json, random, sys
n, r = int(sys.argv[1]), random.Random(int(sys.argv[2]))
own = [{"name": f"c{i}", "size": r.randint(1_000, 200_000)} for i in range(n)]
engine = sum(c["size"] for c in own) // 2
weights = [r.randint(1, 20) for _ in range(10)]
print(json.dumps({
    "limit": 2 * engine,
    "teams": [{"name": f"t{i}", "allowance": 2 * engine * w // sum(weights)} for i, w in enumerate(weights)],
    "components": [{"name": "engine", "size": engine}] + own,
    "features": [{"name": f"f{i}", "team": f"t{r.randrange(10)}", "priority": r.randint(1, 100),
                  "needs": ["engine", f"c{i}"]} for i in range(n)],
}))
```

1. **Refusing loans to protect lenders can leave the lenders with nothing, and a third of the limit
   unused.** With `app.py 1000 14`, the plan has 186 features and uses 67 MB of 98 MB. Two teams ship
   everything, at 4 and 13 times their allowances. The other eight ship nothing, and all of their 814
   features wait as `lender_first`. The rules allow a far fuller plan: a previous plan that lists the best
   feature of each of the nine largest teams gives 609 features and fills the limit.

   In small: the limit is 100, team a has 10, and b, c and d have 30 each. Each has one feature, which needs
   a 60-byte engine. a's has priority 2 and 11 bytes of its own, and the others have priority 1 and 10
   bytes. Only a's is included, with 61 bytes borrowed from b, c and d. Theirs wait as `lender_first` with
   29 bytes free, though together they'd take 90 bytes and need no loan. NOTES.md warns only that "very
   rarely" a package is empty. Should a feature whose loan is refused go in when it would help the lenders?

2. **An ordinary app can take minutes, with no previous plan.** `app.py 1000 14` took 135 s and
   `app.py 1000 19` 111 s, where the other 38 of the first 40 seeds took a second or less. With 5,000
   features, seed 1 took 0.1 s, but 7 of the 40 took over 30 s, and seed 9 hadn't finished after 9 minutes.
   It looks like README.md's "many refused loans", which the owner has accepted, so it isn't counted as a
   bug. But README.md shows that case only on "a manifest built for that", at 4 s. Is it still accepted?

   The accepted "long start" is easy to reach too. In two of the seven apps, making 50 features required
   took 46 s and 110 s with `--previous`, against 0.2 s or less without. The second ended in exit 4 both ways.

3. **A renamed feature is lost without a word if its old name is reused** (the open question in NOTES.md).
   One team has the whole limit of 100. `classic` has priority 9, 60 bytes and `"formerly": ["search"]`, and
   a new `search` has priority 1 and 60 other bytes. The previous plan included `search`. The new feature
   ships, `classic` is deferred, and all three lists of `changes` are empty. By the ticket's words,
   `classic` would keep its place. Refusing the manifest, or a warning, would at least be noticed.

4. **One feature that outgrows the limit costs every later one its place.** One team has the whole limit
   of 100. The previous plan included video and then mail. video is now 101 bytes, mail has priority 1 and
   60 bytes, and a new feature has priority 2 and 60 bytes. mail is dropped for the new one, though video
   could never have stayed. If the previous plan lists mail first, it's kept. `dropped` does report it.

5. **A feature of priority 0 can stop a release.** The limit is 100, and teams a and b have 50 each. a's
   sign-in is required and has 51 bytes, and b's one feature has priority 0 and 50 bytes. It exits with 4,
   as the rules ask. The message says that a is 1 byte over, but not which feature is in the way.
