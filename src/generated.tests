// Tries the library on random manifests, which are small enough that features often share and tie.

import random
import /size_budget { Changes, Deferred, Plan, plan }
import ./manifest { Component, Feature, Manifest, PreviousPlan, Problem, Team }
import ./model

// These aren't in order, so that a list which is sorted by mistake looks different.
fn name_at(position: Int) -> Text { "n{(position * 7 + 3) % 10}" }

fn random_manifest(seed: u64) -> Manifest {
  var rng = random.new(seed)
  component_count = 1 + rng.below(6)
  teams =
    List.filled_by(1 + rng.below(4), at => Team { name: name_at(at), allowance: rng.below(25) })
  components = List.filled_by(component_count, at => Component {
    name: name_at(at),
    size: rng.below(40),
    needs: List.filled_by(rng.below(4) / 2, _ => name_at(rng.below(component_count))),
  })

  features = List.filled_by(rng.below(9), at => Feature {
    name: name_at(at),
    team: name_at(rng.below(teams.size)),
    priority: rng.below(6),
    needs: List.filled_by(rng.below(4), _ => name_at(rng.below(component_count))),
  })

  unassigned = if rng.below(3) == 0 { rng.below(30) } else { 0 }
  Manifest { limit: teams.sum(team => team.allowance) + unassigned, teams, components, features }
}

// A random manifest in which about one feature in five is required. Each has code of its own, and
// shares less, so that a start often leaves too little room for a lender's features.
fn random_release(seed: u64) -> Manifest {
  var rng = random.new(~seed), manifest = random_manifest(seed)
  for edit component in manifest.components { component.size /= 3 }
  for edit feature in manifest.features {
    feature.required = rng.below(5) == 0
    feature.needs.push("{feature.name} code")
    manifest.components.push(Component { name: "{feature.name} code", size: rng.below(15) })
  }

  manifest
}

// A random app whose features mostly need one engine, which few teams can afford unless most share
// it. The first team has little allowance, and its first feature is often required.
fn random_engine_app(seed: u64) -> Manifest {
  var rng = random.new(seed)
  engine = 40 + rng.below(20)
  team_count = 2 + rng.below(4)
  teams = List.filled_by(team_count, at => Team {
    name: name_at(at),
    allowance: if at == 0 { rng.below(15) } else { engine / team_count + rng.below(20) },
  })

  features = List.filled_by(2 + rng.below(8), at => Feature {
    name: name_at(at),
    team: name_at(if at < team_count { at } else { rng.below(team_count) }),
    priority: rng.below(6),
    needs: if rng.below(8) == 0 { [name_at(at)] } else { ["engine", name_at(at)] },
    required: at == 0 and rng.below(2) == 0,
  })

  var components = features.map(feature => Component { name: feature.name, size: rng.below(12) })
  components.push(Component { name: "engine", size: engine })
  Manifest { limit: teams.sum(team => team.allowance), teams, components, features }
}

// Some of the names that a random manifest may have, in any order.
fn random_previous(seed: u64) -> PreviousPlan {
  var rng = random.new(seed +% 1), names = List.filled_by(10, at => name_at(at))
  rng.shuffle(edit names)
  PreviousPlan { included: names.first_items(rng.below(11)) }
}

// A random release in which about half of the ten names are former ones. Some of those are in use
// too, which makes the manifest bad if it's by another feature.
fn random_history_maybe_bad(seed: u64) -> Manifest {
  var rng = random.new(seed +% 2), manifest = random_release(seed)
  for position in 0..10 {
    at = rng.below(2 * manifest.features.size + 1)
    if at < manifest.features.size { manifest.features[at].formerly.push(name_at(position)) }
  }

  manifest
}

// The same, without the former names that make it bad.
fn random_valid_history(seed: u64) -> Manifest {
  var manifest = random_history_maybe_bad(seed)
  reused = model.reused_names(manifest)
  for edit feature in manifest.features { feature.formerly.retain(name => not reused.has(name)) }
  manifest
}

// Returns the plan or fails with the refusal, once it has checked that against the model.
fn checked_plan(manifest: Manifest, previous: PreviousPlan? = none) -> Plan fails Problem {
  shipped: [Text] = if previous is some(earlier) { earlier.included } else { [] }
  expected = model.choose(manifest, shipped)
  result = plan(manifest, previous) catch e {
    expect expected is none and e == model.why_no_start(manifest)
    expect e is not :required_over_allowances([], _)
    fail e
  }

  expect_same_as_model(manifest, result, expected else panic("the model has no plan"))
  expect result.changes == previous.map(_ => model.changes(manifest, shipped, result.included))
  expect_fair(manifest, result)
  result
}

// `included` has the features that the model chose.
fn expect_same_as_model(manifest: Manifest, result: Plan, included: [Feature]) {
  expect result.included == included.map(feature => feature.name)
  expect result.components == model.needed_by(manifest, included)
  expect result.size == model.size(manifest, included) and result.limit == manifest.limit
  expect result.teams.map(team => (team.name, team.allowance, team.charge)) == manifest.teams.map(
    team => (team.name, Int(team.allowance), model.charge(manifest, included, team.name))
  )

  expect result.loans.map(loan => (loan.lender, loan.borrower, loan.bytes))
    == model.loans(manifest, included)

  waiting = manifest.features.filter(feature => not included.has(feature))
  expect result.deferred.size == waiting.size
  for at, feature in waiting {
    deferred = result.deferred[at]
    size_with = model.size(manifest, included + [feature])
    expect deferred.name == feature.name and deferred.team == feature.team
    expect deferred.added_bytes == size_with - result.size
    expect deferred.reason == if size_with > manifest.limit { :over_limit } else { :lender_first }
  }
}

// These come from the spec alone, so they'd hold for any order of admission.
fn expect_fair(manifest: Manifest, result: Plan) {
  included = result.included.flat_map(name => manifest.features.filter(each => each.name == name))
  expect result.teams.sum(team => team.charge) == result.size and result.size <= manifest.limit
  expect manifest.features.all(feature => not feature.required or included.has(feature))

  for team in result.teams {
    borrowed = result.loans.filter(loan => loan.borrower == team.name).sum(loan => loan.bytes)
    lent = result.loans.filter(loan => loan.lender == team.name).sum(loan => loan.bytes)
    expect team.charge <= team.allowance + borrowed - lent and (borrowed == 0 or lent == 0)
  }

  for loan in result.loans {
    for feature in manifest.features {
      if loan.lender == feature.team and not included.has(feature) {
        expect not model.fits(manifest, included, feature)
      }
    }
  }

  // Allowances alone never keep a feature out of an app that fits whole.
  if model.size(manifest, manifest.features) <= manifest.limit { expect result.deferred.is_empty() }
}

fn expect_own_plan_is_kept(manifest: Manifest, own: Plan) {
  changes = Changes { added: [], dropped: [], removed: [] }
  expect plan(manifest, PreviousPlan { included: own.included }) == Plan { ..own, changes }
}

test "a plan is the same as the model's" (seed: u64) { _ = checked_plan(random_manifest(seed)) }

test "loans are the same as the model's when several teams borrow" {
  var found = 0
  for seed in 0..5_000 {
    manifest = random_manifest(u64(seed))
    result = plan(manifest)
    if result.loans.all(loan => loan.borrower == result.loans[0].borrower) { continue }
    found += 1
    _ = checked_plan(manifest)
  }

  expect found >= 50
}

test "a plan keeps the spec's promises" (seed: u64) {
  manifest = random_manifest(seed)
  expect_fair(manifest, plan(manifest))
}

// Only about one manifest in 4,000 has a refused loan, so this looks for those.
test "plans with a refused loan are right too" {
  set_time_limit(120s)
  var found = 0
  for seed in 0..250_000 {
    manifest = random_manifest(u64(seed))
    result = plan(manifest)
    if not result.deferred.any(deferred => deferred.reason == :lender_first) { continue }
    found += 1
    _ = checked_plan(manifest)
  }

  expect found >= 50
}

test "features that are larger than the whole limit change nothing for the others" {
  var found = 0
  for seed in 0..20_000 {
    manifest = random_manifest(u64(seed))
    features = manifest.features.filter(each => model.size(manifest, [each]) <= manifest.limit)
    if features.size == manifest.features.size { continue }
    found += 1
    result = plan(manifest)
    deferred = result.deferred.filter(each => features.any(feature => feature.name == each.name))
    expect Plan { ..result, deferred } == plan(Manifest { ..manifest, features })
  }

  expect found >= 1_000
}

test "the random manifests often have loans between teams" {
  plans = List.filled_by(500, seed => plan(random_manifest(u64(seed))))
  expect plans.count(each => each.loans.any(loan => loan.lender is not none)) >= 50
}

test "with required features, the plan or the refusal is the same as the model's" {
  var plans = 0, over_limit = 0, over_allowances = 0
  for seed in 0..5_000 {
    manifest = random_release(u64(seed))
    _ = checked_plan(manifest) catch e {
      if e is :required_over_limit(_, _) { over_limit += 1 } else { over_allowances += 1 }
      continue
    }

    if not model.required(manifest).is_empty() { plans += 1 }
  }

  expect plans >= 500 and over_limit >= 500 and over_allowances >= 100
}

test "the features that a refusal names, in order, are enough to stop the release" {
  var found = 0
  for seed in 0..10_000 {
    manifest = random_release(u64(seed))
    _ = plan(manifest) catch e {
      if e is :required_over_limit(_, _) { continue }
      :required_over_allowances(_, in_the_way) = e else panic("a random release is valid")
      expect "{e}".ends_with("; in the way: " + in_the_way.map(name => "\"{name}\"").join(", "))
      var included = model.required(manifest)
      for name in in_the_way {
        feature = model.feature_for(manifest, name) else panic("no such feature")
        expect model.size(manifest, included) <= manifest.limit
        expect not included.has(feature) and model.fits(manifest, included, feature)
        included.push(feature)
      }

      expect model.size(manifest, included) > manifest.limit
      found += 1
      continue
    }
  }

  expect found >= 200
}

test "with a previous plan too, the plan or the refusal is the same as the model's" {
  var whole = 0, cut_short = 0, refused = 0
  for seed in 0..3_000 {
    manifest = random_release(u64(seed))
    previous = random_previous(u64(seed))
    result = checked_plan(manifest, previous) catch _ {
      refused += 1
      continue
    }

    start = model.whole_start(manifest, previous.included)
    if model.stands(manifest, start) {
      expect start.all(feature => result.included.has(feature.name))
      whole += 1
    } else {
      cut_short += 1
    }
  }

  expect whole >= 300 and cut_short >= 300 and refused >= 300
}

test "a shipped feature that can't stay is dropped, and changes nothing for the others" {
  var found = 0
  for seed in 0..10_000 {
    manifest = random_release(u64(seed))
    previous = random_previous(u64(seed))
    overgrown = manifest.features
      .filter(each => model.size(manifest, model.required(manifest) + [each]) > manifest.limit)
      .map(each => each.name)

    others = PreviousPlan { included: previous.included.filter(name => not overgrown.has(name)) }
    expected = plan(manifest, others) catch e {
      expect plan(manifest, previous) fails e
      continue
    }

    result = plan(manifest, previous)
    changes = result.changes else panic("a plan with a previous one has changes")
    expect Plan { ..result, changes: none } == Plan { ..expected, changes: none }
    expect previous.included.all(name => not overgrown.has(name) or changes.dropped.has(name))
    if others != previous { found += 1 }
  }

  expect found >= 500
}

test "an unchanged manifest, given its own plan, gets that plan again" {
  var found = 0
  for seed in 0..20_000 {
    manifest = if seed % 2 == 0 { random_manifest(u64(seed)) } else { random_release(u64(seed)) }
    first = plan(manifest, random_previous(u64(seed))) catch _ { continue }
    expect_own_plan_is_kept(manifest, first)
    found += 1
  }

  expect found >= 10_000
}

test "with former names, the plan or the refusal is the same as the model's" {
  var renamed = 0, merged = 0
  for seed in 0..3_000 {
    manifest = random_valid_history(u64(seed))
    previous = random_previous(u64(seed))
    _ = checked_plan(manifest, previous) catch _ { continue }
    before = model.shipped_before(manifest, previous.included).map(feature => feature.name)
    removed = previous.included.filter(name => model.feature_for(manifest, name) is none)
    if before.any(name => not previous.included.has(name)) { renamed += 1 }
    if before.size + removed.size < previous.included.size { merged += 1 }
  }

  expect renamed >= 300 and merged >= 300
}

test "a manifest is refused if one feature has a name that another lists" {
  var found = 0
  for seed in 0..3_000 {
    manifest = random_history_maybe_bad(u64(seed))
    reused = model.reused_names(manifest).first() else continue
    expect plan(manifest) fails :reused_name(reused)
    expect plan(manifest, random_previous(u64(seed))) fails :reused_name(reused)
    found += 1
  }

  expect found >= 300
}

test "a feature that shipped, under any of its names, is either included or dropped" {
  var found = 0
  for seed in 0..10_000 {
    manifest = if seed % 2 == 0 {
      random_history_maybe_bad(u64(seed))
    } else {
      random_valid_history(u64(seed))
    }

    previous = random_previous(u64(seed))
    result = plan(manifest, previous) catch _ { continue }
    changes = result.changes else panic("a plan with a previous one has changes")
    for feature in manifest.features {
      if previous.included.any(name => name == feature.name or feature.formerly.has(name)) {
        expect result.included.has(feature.name) != changes.dropped.has(feature.name)
        found += 1
      }
    }
  }

  expect found >= 5_000
}

test "a manifest with former names, given its own plan, gets that plan again" {
  var found = 0
  for seed in 0..10_000 {
    manifest = random_valid_history(u64(seed))
    first = plan(manifest, random_previous(u64(seed))) catch _ { continue }
    expect_own_plan_is_kept(manifest, first)
    found += 1
  }

  expect found >= 5_000
}

test "without a previous plan, former names change nothing" (seed: u64) {
  expected = plan(random_release(seed)) catch e {
    expect plan(random_valid_history(seed)) fails e
    return
  }

  expect plan(random_valid_history(seed)) == expected
}

fn with_new_name(names: [Text], from: Str) -> List<Text> {
  names.map(name => if name == from { "new" } else { name })
}

// The same plan, with the feature `from` named "new".
fn renamed_in(result: Plan, from: Str) -> Plan {
  Plan {
    ..result,
    included: with_new_name(result.included, from),
    deferred: result.deferred.map(each => if each.name == from {
      Deferred { ..each, name: "new" }
    } else {
      each
    }),
    changes: result.changes.map(changes => Changes {
      ..changes,
      added: with_new_name(changes.added, from),
      dropped: with_new_name(changes.dropped, from),
    }),
  }
}

test "renaming one feature changes nothing in the plan but that name" {
  var found = 0
  for seed in 0..5_000 {
    manifest = random_valid_history(u64(seed))
    previous = if seed % 5 == 0 { none } else { some(random_previous(u64(seed))) }
    for at, feature in manifest.features {
      var renamed = copy manifest
      renamed.features[at].name = "new"
      renamed.features[at].formerly.push(feature.name)
      first = plan(manifest, previous) catch e {
        expected = if e is :required_over_allowances(teams, in_the_way) {
          Problem.required_over_allowances(teams, with_new_name(in_the_way, feature.name))
        } else {
          e
        }

        expect plan(renamed, previous) fails expected
        continue
      }

      expect plan(renamed, previous) == renamed_in(first, feature.name)
      found += 1
    }
  }

  expect found >= 5_000
}

test "teams that can afford their only features together all ship them, whoever would borrow" {
  var found = 0
  for seed in 0..5_000 {
    app = random_engine_app(u64(seed))
    lenders = app.teams[1..]
    theirs = lenders.filter_map(team => app.features.first_where(each => each.team == team.name))

    // A share can differ by one odd byte with the order.
    if lenders.any(team => model.charge(app, theirs, team.name) >= team.allowance) { continue }

    // The first team's feature outranks them all, and would borrow the whole limit.
    greedy = Feature { name: "all", team: app.teams[0].name, priority: 9_999, needs: ["all"] }
    components = app.components + [Component { name: "all", size: app.limit }]
    result = plan(Manifest { ..app, components, features: theirs + [greedy] })
    expect theirs.all(feature => result.included.has(feature.name))
    if theirs.all(feature => not model.fits(app, [], feature)) { found += 1 }
  }

  expect found >= 100
}

test "when most features need one engine, the plan or the refusal is the same as the model's" {
  var joined = 0, too_large = 0
  for seed in 0..3_000 {
    manifest = random_engine_app(u64(seed))
    previous = PreviousPlan { included: random_previous(u64(seed)).included.first_items(seed % 3) }
    result = checked_plan(manifest, previous) catch _ { continue }
    expect_own_plan_is_kept(manifest, result)

    if previous.included.is_empty() {
      settled = model.with_all_that_fit(manifest, model.required(manifest))
      group = model.group(manifest, settled)
      if not model.stands(manifest, settled + group) {
        too_large += 1
      } else if not group.is_empty() {
        joined += 1
      }
    }
  }

  expect joined >= 50 and too_large >= 5
}
