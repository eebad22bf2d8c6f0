// Decides which teams' features fit in an app's initial download. This is the library's entry
// point.

pub module

must not panic
must be proved

part promises, proofs/size_budget

import json { Json }
import ./src/admission
import ./src/bundle { Bundle }
import ./src/catalog { Catalog, has_named }
import ./src/fitting
import ./src/lending
import ./src/manifest
import ./src/previous { are_changes, changes_since, nothing_changes, with_todays_names }
import ./src/rules

// What goes in, and why it may be refused. src/manifest.stet describes these.
pub type Manifest = manifest.Manifest
pub type Team = manifest.Team
pub type Component = manifest.Component
pub type Feature = manifest.Feature
pub type PreviousPlan = manifest.PreviousPlan
pub type ByteCount = manifest.ByteCount
pub type Priority = manifest.Priority
pub type Problem = manifest.Problem
pub type Kind = manifest.Kind
pub type Overrun = manifest.Overrun

// How a plan differs from the previous one.
pub type Changes = previous.Changes

pub data Plan {
  limit: Int,
  size: Int,
  included: List<Text>,    // features, in the order that they were admitted
  components: List<Text>,  // all that the included features need
  deferred: List<Deferred>,
  teams: List<TeamCharge>,
  loans: List<Loan>,
  changes: Changes? = none,  // none if there was no previous plan
}

// A feature that's left for later download. `added_bytes` is how much of it the package lacks.
pub data Deferred { name: Text, team: Text, added_bytes: Int, reason: Reason }

pub type Reason =
  | over_limit    // The package has no room for it.
  | lender_first  // There's room, but only in allowance that a lender's own feature would need.

pub data TeamCharge { name: Text, allowance: Int, charge: Int }

// A loan with no lender comes from the part of the limit that's in no team's allowance.
pub data Loan { lender: Text?, borrower: Text, bytes: Int }

pub Plan is Json
pub Loan is Json { writes_null = true }

// Chooses the features for the initial download, and works out each team's charge. It starts from
// the required features and those of the `previous` plan, which may have them under former names.
// The same input always gives the same plan.
pub fn plan(manifest: Manifest, previous: PreviousPlan? = none) -> Plan fails Problem {
  spec chosen = rules.chosen_from(manifest, result.included)
  spec as_given = included_before(previous)
  spec before = rules.names_today(manifest, as_given)
  spec start = rules.whole_start(manifest, before)
  spec is_valid = rules.is_valid(manifest) and as_given.all_distinct(name => name)

  // The rules of SPEC.md come first. promises.stet and src/rules.stet define the claims' terms.

  // The package is within the limit.
  claim if succeeds {
    result.limit == manifest.limit and result.size <= manifest.limit
  }

  // A shared component is counted once, and the teams' charges add up to the package's size.
  claim if succeeds { counts_each_once(result, manifest, chosen) }
  claim if succeeds { result.teams.sum(team => team.charge) == result.size }

  // An included feature has all that it needs, and nothing else is shipped.
  claim if succeeds { ships_what_is_needed(result, manifest, chosen) }

  // No team borrows allowance while its lender has a waiting feature that would fit in it, since no
  // feature that would fit in its own team's allowance is left waiting.
  claim if succeeds {
    every at, feature in manifest.features {
      result.included.has(feature.name) or not rules.fits(manifest, chosen, at)
    }
  }

  // The first start that stands goes in first, then the features that fit, and then any teams that
  // join together. After that, of the features that may go in, the one with the most value per
  // added byte does.
  claim if succeeds { rules.follows_start(manifest, start, chosen) }

  // Each team is charged its share of what it uses, and borrows what it's over its allowance by.
  claim if succeeds { has_charges(result.teams, manifest, chosen) }
  claim if succeeds { charges_no_idle_team(result, manifest) }
  claim if succeeds { has_loans(result.loans, manifest, chosen) }

  // Every feature is either included or deferred, and none waits without a reason.
  claim if succeeds { lists_each_once(result, manifest) }
  claim if succeeds { has_deferrals(result.deferred, manifest, chosen) }
  claim if succeeds { defers_only_with_cause(result, manifest, chosen) }

  // Valid input gets a plan if any start stands, and no other does. That's so whenever each team's
  // allowance covers its charge for the required features alone.
  claim succeeds == (is_valid and rules.standing_count(manifest, start) is not none)
  claim if is_valid and rules.overruns_of(manifest).is_empty() { succeeds }
  claim terminates
  claim never panics

  // Bad input is reported first. Otherwise a failure says what's wrong with the required features.
  claim (fails :required_over_limit(_, _) or fails :required_over_allowances(_, _))
    == (is_valid and fails)
  claim if is_valid and fails Problem(problem) { rules.explains_no_start(problem, manifest) }

  // Every plan includes every required feature. If the whole start stands, it keeps those that
  // shipped too.
  claim if succeeds { includes_required(result, manifest) }
  claim if succeeds and rules.stands(manifest, start) { keeps_shipped(result, manifest, as_given) }

  // There are changes just if there's a previous plan. They list what's different, and a renaming
  // doesn't mislead them.
  claim if succeeds { (result.changes is none) == (previous is none) }
  claim if succeeds and result.changes is some(changes) {
    are_changes(changes, before, manifest, result.included)
      and follow_renames(changes, as_given, manifest, result.included)
  }

  catalog = Catalog(manifest)
  updated = previous.map(earlier => with_todays_names(manifest, earlier))
  shipped: [Text] = if updated is some(earlier) { earlier.included } else { [] }
  bundle = admission.choose(manifest, catalog, shipped)
  proof rules.all_that_fits_goes_in(manifest, bundle.included)
  proof rules.refusals_have_causes(manifest, bundle.included)
  proof rules.mentions_are_found(manifest, as_given)
  proof rules.start_is_kept(manifest, before, bundle.included)
  included = included_features(manifest, bundle)
  Plan {
    limit: manifest.limit,
    size: bundle.ledger.size,
    included,
    components: shipped_components(manifest, bundle),
    deferred: deferred_features(manifest, bundle),
    teams: team_charges(manifest, bundle),
    loans: named_loans(manifest, bundle),
    changes: updated.map(earlier => changes_since(earlier, manifest, included)),
  }
}

// An unchanged manifest, given its own plan, gets the same features in the same order, and no
// changes.
pub proof fn own_plan_is_kept(manifest: Manifest, previous: PreviousPlan?, own: PreviousPlan) {
  require plan(manifest, previous) returns first and first.included == own.included
  claim plan(manifest, own) returns second
    and second.included == own.included
    and second.changes is some(changes)
    and changes.added.is_empty()
    and changes.dropped.is_empty()
    and changes.removed.is_empty()

  spec chosen = rules.chosen_from(manifest, own.included)
  rules.own_start_is_whole(
    manifest,
    rules.names_today(manifest, included_before(previous)),
    own.included,
  )
  rules.own_start_is_opening(
    manifest,
    rules.names_today(manifest, included_before(previous)),
    chosen,
  )
  rules.todays_names_stay(manifest, own.included)
  spec again = plan(manifest, own).included
  rules.nothing_follows(manifest, chosen, rules.chosen_from(manifest, again))
  positions_give_names(manifest, own.included, again)
  if plan(manifest, own).changes is some(changes) { nothing_changes(changes, manifest, again) }
}

// Giving a feature a brand-new name, and adding its old one to `formerly`, keeps the same features
// in the same order.
pub proof fn renaming_keeps_plan(
  manifest: Manifest,
  renamed: Manifest,
  feature: Size,
  previous: PreviousPlan?,
) {
  require rules.is_renaming(manifest, renamed, feature)
  require not included_before(previous).has(renamed.features[feature].name)
  require plan(manifest, previous) succeeds
  claim plan(manifest, previous) returns first
    and plan(renamed, previous) returns second
    and rules.chosen_from(renamed, second.included) == rules.chosen_from(manifest, first.included)

  rules.renaming_keeps_valid(manifest, renamed, feature)
  rules.renaming_keeps_start(manifest, renamed, feature, included_before(previous))
  same_start_same_plan(manifest, renamed, previous)
}

// Without a previous plan, no feature's name or former names affect which are included, or their
// order.
pub proof fn fresh_plan_ignores_names(ours: Manifest, theirs: Manifest) {
  require rules.differ_in_names(ours, theirs), rules.is_valid(theirs)
  require plan(ours) succeeds
  claim plan(ours) returns first
    and plan(theirs) returns second
    and rules.chosen_from(theirs, second.included) == rules.chosen_from(ours, first.included)

  rules.standing_count_ignores_names(ours, theirs, [])
  same_start_same_plan(ours, theirs, none)
}

fn included_features(manifest: Manifest, bundle: Bundle) -> List<Text> {
  proved require bundle.catalog.manifest == manifest
  claim rules.chosen_from(manifest, result) == bundle.included
  claim lists_some(result, manifest.features.map(feature => feature.name))
  claim every at, feature in manifest.features {
    result.has(feature.name) == bundle.included.has(at)
  }

  bundle.included.map(feature => manifest.features[feature].name)
}

fn deferred_features(manifest: Manifest, bundle: Bundle) -> List<Deferred> {
  proved require bundle.catalog.manifest == manifest
  claim has_deferrals(result, manifest, bundle.included)
  claim lists_some(result.map(each => each.name), manifest.features.map(feature => feature.name))
  claim every at, feature in manifest.features {
    result.any(each => each.name == feature.name) != bundle.included.has(at)
  }

  bundle.waiting.map(feature => deferral(manifest, bundle, feature))
}

fn shipped_components(manifest: Manifest, bundle: Bundle) -> List<Text> {
  proved require bundle.catalog.manifest == manifest
  claim lists_some(result, manifest.components.map(component => component.name))
  claim every at, component in manifest.components {
    result.has(component.name) == rules.is_shipped(manifest, bundle.included, at)
  }

  claim every at, component in manifest.components {
    result.has(component.name) == not bundle.ledger.accounts[at].payers.is_empty()
  }

  claim every at, feature in manifest.features {
    if bundle.included.has(at) { feature.needs.all(need => result.has(need)) }
  } by {
    direct_needs_are_shipped(manifest, bundle, at)
  }

  claim every at, component in manifest.components {
    if result.has(component.name) { component.needs.all(need => result.has(need)) }
  } by {
    needs_are_shipped(manifest, bundle, at)
  }

  var names = List<Text>()
  for component, account in bundle.ledger.accounts {
    invariant lists_some(names, manifest.components.map(each => each.name))
    invariant every at, each in manifest.components {
      names.has(each.name) == (at < component and not bundle.ledger.accounts[at].payers.is_empty())
    }

    if not account.payers.is_empty() { names.push(manifest.components[component].name) }
  }

  names
}

fn deferral(manifest: Manifest, bundle: Bundle, feature: Size) -> Deferred {
  proved require bundle.catalog.manifest == manifest, feature < manifest.features.size
  claim is_deferral(result, manifest, bundle.included, feature)

  added_bytes = bundle.added_bytes(feature)
  Deferred {
    name: manifest.features[feature].name,
    team: manifest.features[feature].team,
    added_bytes,
    reason: if added_bytes > bundle.room() { :over_limit } else { :lender_first },
  }
}

fn team_charges(manifest: Manifest, bundle: Bundle) -> List<TeamCharge> {
  proved require bundle.catalog.manifest == manifest
  claim has_charges(result, manifest, bundle.included)
  claim result.sum(team => team.charge) == bundle.ledger.size
  claim every at, team in result {
    team.charge == 0
      or any feature in bundle.included { manifest.features[feature].team == team.name }
  } by {
    idle_team_pays_nothing(manifest, bundle.included, at)
  }

  List.filled_by(manifest.teams.size, team => TeamCharge {
    name: manifest.teams[team].name,
    allowance: manifest.teams[team].allowance,
    charge: bundle.ledger.charges[team],
  })
}

fn named_loans(manifest: Manifest, bundle: Bundle) -> List<Loan> {
  proved require bundle.catalog.manifest == manifest, fitting.is_within_limit(bundle)
  claim has_loans(result, manifest, bundle.included)

  numbered = lending.loans_for(bundle)
  named = numbered.map(loan => Loan {
    lender: loan.lender.map(team => manifest.teams[team].name),
    borrower: manifest.teams[loan.borrower].name,
    bytes: loan.bytes,
  })

  proof names_keep_totals(manifest.teams, numbered, named)
  named
}
