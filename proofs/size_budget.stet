// Lemmas that carry what the planner knows by position over to names.

part of size_budget

proof fn direct_needs_are_shipped(manifest: Manifest, bundle: Bundle, feature: Int) {
  require bundle.catalog.manifest == manifest, 0 <= feature < manifest.features.size
  claim not bundle.included.has(feature) or every name in manifest.features[feature].needs {
    any at, account in bundle.ledger.accounts {
      manifest.components[at].name == name and not account.payers.is_empty()
    }
  }

  spec needs = bundle.catalog.features[feature].needs
  prove has_named(needs, manifest.features[feature].needs, manifest.components)
}

proof fn needs_are_shipped(manifest: Manifest, bundle: Bundle, component: Int) {
  require bundle.catalog.manifest == manifest, 0 <= component < manifest.components.size
  claim bundle.ledger.accounts[component].payers.is_empty()
    or every name in manifest.components[component].needs {
      any at, account in bundle.ledger.accounts {
        manifest.components[at].name == name and not account.payers.is_empty()
      }
    }

  if bundle.included.find_where(feature => bundle.catalog.features[feature].needs.has(component))
      is some(at) {
    feature = bundle.included[at]
    needs = bundle.catalog.features[feature].needs
    prove has_named(needs, manifest.components[component].needs, manifest.components)
  }
}

proof fn idle_team_pays_nothing(manifest: Manifest, chosen: [Int], team: Int) {
  claim rules.charge(manifest, chosen, team) == 0
    or chosen.any(feature => rules.team_of(manifest, feature) == team)
}

spec fn is_named(teams: [Team], numbered: lending.Loan, named: Loan) -> Bool {
  lending.is_between_teams(numbered, teams.size)
    and named.bytes == numbered.bytes
    and named.borrower == teams[numbered.borrower].name
    and if numbered.lender is some(lender) {
      named.lender == teams[lender].name
    } else {
      named.lender is none
    }
}

proof fn names_keep_totals(teams: [Team], numbered: [lending.Loan], named: [Loan]) {
  require teams.all_distinct(team => team.name), named.size == numbered.size
  require every at, loan in numbered { is_named(teams, loan, named[at]) }
  decreases named.size
  claim lent_unassigned(named) == lending.lent_unassigned(numbered)
  claim every at, team in teams {
    borrowed(named, team.name) == lending.borrowed(numbered, at)
      and lent(named, team.name) == lending.lent(numbered, at)
  }

  if named.size > 0 {
    names_keep_totals(teams, numbered[..named.size - 1], named[..named.size - 1])
  }
}

proof fn positions_give_names(manifest: Manifest, ours: [Text], theirs: [Text]) {
  spec names = manifest.features.map(feature => feature.name)

  require lists_some(ours, names), lists_some(theirs, names)
  require rules.chosen_from(manifest, ours) == rules.chosen_from(manifest, theirs)

  claim ours == theirs
}

proof fn same_start_same_plan(ours: Manifest, theirs: Manifest, previous: PreviousPlan?) {
  spec start = rules.whole_start(ours, rules.names_today(ours, included_before(previous)))

  require rules.differ_in_names(ours, theirs), rules.is_valid(theirs)
  require start == rules.whole_start(theirs, rules.names_today(theirs, included_before(previous)))
  require plan(ours, previous) succeeds

  claim plan(ours, previous) returns first
    and plan(theirs, previous) returns second
    and rules.chosen_from(theirs, second.included) == rules.chosen_from(ours, first.included)

  rules.standing_count_ignores_names(ours, theirs, start)
  spec standing = start[..rules.standing_count(ours, start) else 0]
  rules.opening_ignores_names(ours, theirs, standing)
  rules.choice_ignores_names(
    ours,
    theirs,
    rules.opening(ours, standing),
    rules.chosen_from(ours, plan(ours, previous).included),
    rules.chosen_from(theirs, plan(theirs, previous).included),
  )
}
