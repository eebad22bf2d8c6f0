// Finds the teams that can afford to go in together, since they'd split what they share.

import ./bundle { Bundle, still_waits }
import ./ranking { best_of }
import ./rules

// Includes the group, even if that passes the limit. It's each team's best waiting feature. Members
// whose teams would be over their allowances are left out, all at once, until there are none.
pub fn include_group(edit bundle: Bundle) {
  spec manifest = old bundle.catalog.manifest
  claim bundle.catalog == old bundle.catalog
  claim bundle.included == old bundle.included + rules.group(manifest, old bundle.included)

  var members = best_by_team(bundle, shippable(bundle))
  loop {
    invariant are_waiting(bundle, members)
    invariant rules.pruned(manifest, bundle.included, members)
      == rules.group(manifest, bundle.included)
    decreases members.size

    rest = affordable(bundle, members)
    if rest.size >= members.size { break }
    members = rest
  }

  include_all(edit bundle, members)
}

spec fn are_waiting(bundle: Bundle, features: [Size]) -> Bool {
  features.all_distinct(feature => feature) and features.all(feature => bundle.waiting.has(feature))
}

// The waiting features that are no larger than the limit.
fn shippable(bundle: Bundle) -> List<Size> {
  claim result == rules.shippable(bundle.catalog.manifest, bundle.included)
  claim result.all(feature => bundle.waiting.has(feature))

  bundle.waiting.filter(feature => bundle.can_ship[feature])
}

// Each team's best of these features, in order of rank.
fn best_by_team(bundle: Bundle, features: [Size]) -> List<Size> {
  spec manifest = bundle.catalog.manifest
  proved require features.all(feature => feature < bundle.catalog.features.size)
  claim result == rules.best_by_team(manifest, bundle.included, features)

  var members = List<Size>(), rest = copy features
  for done in 0..features.size {
    invariant rest.size <= features.size - done
    invariant members + rules.best_by_team(manifest, bundle.included, rest)
      == rules.best_by_team(manifest, bundle.included, features)

    best = best_of(bundle, rest) else break
    proof rules.only_one_is_best(manifest, bundle.included, rest, best)
    members.push(best)
    rest = of_other_teams(bundle, rest, best)
  }

  members
}

fn of_other_teams(bundle: Bundle, features: [Size], feature: Size) -> List<Size> {
  proved require features.all(each => each < bundle.catalog.features.size), features.has(feature)
  claim result == rules.of_other_teams(bundle.catalog.manifest, features, feature)
  claim result.size < features.size and result.all(each => features.has(each))

  team = bundle.catalog.features[feature].team
  features.filter(other => bundle.catalog.features[other].team != team)
}

fn include_all(edit bundle: Bundle, members: [Size]) {
  proved require are_waiting(bundle, members)
  claim bundle.catalog == old bundle.catalog and bundle.included == old bundle.included + members

  for at, member in members {
    invariant bundle.catalog == old bundle.catalog
    invariant bundle.included == old bundle.included + members[..at]

    proof still_waits(bundle, member)
    bundle.include(member)  // allow(slow-guard): it then passes over the same list anyway
  }
}

// The members whose teams would be within their own allowances, with all of them included.
fn affordable(bundle: Bundle, members: [Size]) -> List<Size> {
  proved require members.all(member => member < bundle.catalog.features.size)
  claim result == rules.affordable(bundle.catalog.manifest, bundle.included + members, members)

  charges = bundle.charges_with(members)
  members.filter(member => {
    team = bundle.catalog.features[member].team
    charges[team] <= bundle.catalog.allowances[team]
  })
}
