// What the claims on `plan` say of its answer, in the order that they're made. None of this runs.

part of size_budget

spec fn included_before(previous: PreviousPlan?) -> [Text] {
  if previous is some(earlier) { earlier.included } else { [] }
}

// The size is that of the components that the included features need, and of those that are listed.
spec fn counts_each_once(answer: Plan, manifest: Manifest, chosen: [Int]) -> Bool {
  answer.size == rules.size(manifest, chosen)
    and answer.size
      == manifest.components.sum(component => if answer.components.has(component.name) {
        component.size
      } else {
        0
      })
}

// An included feature has all that it needs, and so does each shipped component. Nothing is shipped
// that no included feature needs.
spec fn ships_what_is_needed(answer: Plan, manifest: Manifest, chosen: [Int]) -> Bool {
  (every feature in manifest.features {
    if answer.included.has(feature.name) { feature.needs.all(need => answer.components.has(need)) }
  })
    and (every component in manifest.components {
      if answer.components.has(component.name) {
        component.needs.all(need => answer.components.has(need))
      }
    })
    and every at, component in manifest.components {
      answer.components.has(component.name) == rules.is_shipped(manifest, chosen, at)
    }
}

// Each team is listed with its own allowance, and is charged its share of what it uses.
spec fn has_charges(teams: [TeamCharge], manifest: Manifest, chosen: [Int]) -> Bool {
  teams.size == manifest.teams.size and every at, team in teams {
    team.name == manifest.teams[at].name
      and team.allowance == manifest.teams[at].allowance
      and team.charge == rules.charge(manifest, chosen, at)
  }
}

// A team with nothing in the package pays nothing.
spec fn charges_no_idle_team(answer: Plan, manifest: Manifest) -> Bool {
  every team in answer.teams {
    team.charge == 0 or any feature in manifest.features {
      feature.team == team.name and answer.included.has(feature.name)
    }
  }
}

// A team borrows just what it's over its allowance by, and nobody lends more than they have spare.
spec fn has_loans(loans: [Loan], manifest: Manifest, chosen: [Int]) -> Bool {
  names = manifest.teams.map(team => team.name)
  unassigned = manifest.limit - manifest.teams.sum(team => team.allowance)
  (every loan in loans {
    loan.bytes > 0
      and names.has(loan.borrower)
      and (loan.lender is not some(lender) or names.has(lender))
  })
    and lent_unassigned(loans) <= unassigned
    and every at, team in manifest.teams {
      spare = team.allowance - rules.charge(manifest, chosen, at)
      borrowed(loans, team.name) == max(-spare, 0) and lent(loans, team.name) <= max(spare, 0)
    }
}

spec fn borrowed(loans: [Loan], team: Text) -> Int {
  loans.sum(loan => if loan.borrower == team { loan.bytes } else { 0 })
}

spec fn lent(loans: [Loan], team: Text) -> Int {
  loans.sum(loan => if loan.lender == team { loan.bytes } else { 0 })
}

spec fn lent_unassigned(loans: [Loan]) -> Int {
  loans.sum(loan => if loan.lender is none { loan.bytes } else { 0 })
}

// Every feature is either included or deferred. No list has a name twice, or one that isn't in the
// manifest.
spec fn lists_each_once(answer: Plan, manifest: Manifest) -> Bool {
  features = manifest.features.map(feature => feature.name)
  (every feature in manifest.features {
    answer.included.has(feature.name) != answer.deferred.any(each => each.name == feature.name)
  })
    and lists_some(answer.included, features)
    and lists_some(answer.deferred.map(each => each.name), features)
    and lists_some(answer.components, manifest.components.map(component => component.name))
}

// Whether `names` has only `known` names, and none of them twice.
spec fn lists_some(names: [Text], known: [Text]) -> Bool {
  names.all_distinct(name => name) and names.all(name => known.has(name))
}

// The waiting features are listed in the manifest's order, each with what it lacks and why.
spec fn has_deferrals(deferred: [Deferred], manifest: Manifest, chosen: [Int]) -> Bool {
  waiting = rules.waiting(manifest, chosen)
  deferred.size == waiting.size
    and every at, feature in waiting { is_deferral(deferred[at], manifest, chosen, feature) }
}

spec fn is_deferral(deferred: Deferred, manifest: Manifest, chosen: [Int], feature: Int) -> Bool {
  listed = manifest.features.get(feature) else return false
  deferred.name == listed.name
    and deferred.team == listed.team
    and deferred.added_bytes == rules.added_bytes(manifest, chosen, feature)
    and (deferred.reason == :over_limit) == not rules.has_room(manifest, chosen, feature)
}

// A feature waits only if the package has no room for it, or its loan is refused. One that there's
// room for never waits just for features that no package could hold, and allowances alone never
// keep a feature out of an app that fits whole.
spec fn defers_only_with_cause(answer: Plan, manifest: Manifest, chosen: [Int]) -> Bool {
  rules.is_finished(manifest, chosen)
    and (every feature in rules.waiting(manifest, chosen) {
      not rules.has_room(manifest, chosen, feature)
        or any other in rules.waiting(manifest, chosen) {
          other != feature and rules.size(manifest, [other]) <= manifest.limit
        }
    })
    and (answer.deferred.is_empty()
      or rules.size(manifest, range_list(0, manifest.features.size)) > manifest.limit)
}

spec fn includes_required(answer: Plan, manifest: Manifest) -> Bool {
  manifest.features.all(feature => not feature.required or answer.included.has(feature.name))
}

// A feature that shipped last time is kept, even if it's been renamed, unless it's over the limit
// together with the required features alone.
spec fn keeps_shipped(answer: Plan, manifest: Manifest, shipped: [Text]) -> Bool {
  every at, feature in manifest.features {
    if rules.mentions(shipped, feature) and rules.can_stay(manifest, at) {
      answer.included.has(feature.name)
    }
  }
}

// A feature that shipped is never lost unnoticed, or taken for a new one, whatever it was called.
// No name that a feature has or had is reported as removed.
spec fn follow_renames(changes: Changes, shipped: [Text], manifest: Manifest, now: [Text]) -> Bool {
  (every feature in manifest.features {
    if rules.mentions(shipped, feature) {
      now.has(feature.name) != changes.dropped.has(feature.name)
        and not changes.added.has(feature.name)
    }
  })
    and every name in changes.removed {
      manifest.features.all(feature => feature.name != name and not feature.formerly.has(name))
    }
}
