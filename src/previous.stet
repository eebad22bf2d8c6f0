// Relates the previous plan's features, which are only names, to today's manifest.

import ./manifest { Manifest, PreviousPlan, Problem }
import ./rules

pub data Changes {
  added: List<Text>,    // included now and not before, in the new plan's order
  dropped: List<Text>,  // included before and deferred now, in the previous plan's order
  removed: List<Text>,  // included before and no longer in the manifest, in that order too
}

// The previous plan with each former name replaced by today's. A feature that several names lead to
// is listed once, at the earliest.
pub fn with_todays_names(manifest: Manifest, previous: PreviousPlan) -> PreviousPlan fails Problem {
  proved require rules.shares_no_former_name(manifest.features)
  claim succeeds == previous.included.all_distinct(name => name)
  claim succeeds or fails :repeated_in_previous(_)
  claim if succeeds {
    result.included == rules.names_today(manifest, previous.included)
  }

  former = former_names(manifest)
  var seen = Set<Text>(), included = Set<Text>()
  for done, name in previous.included {
    invariant seen.keys() == previous.included[..done]
    invariant included.keys() == rules.names_today(manifest, previous.included[..done])

    if seen.has(name) { fail :repeated_in_previous(name) }
    seen.add(name)
    today = if former.get(name) is some(at) { manifest.features[at].name } else { name }
    prove today == rules.name_today(manifest, name)
    included.add(today)
  }

  PreviousPlan { included: included.keys() }
}

// Each former name, with its feature's position.
fn former_names(manifest: Manifest) -> Map<Text, Size> {
  claim every name, at in result {
    at < manifest.features.size and manifest.features[at].formerly.has(name)
  }

  claim manifest.features.all(feature => feature.formerly.all(name => result.has(name)))

  var former = Map<Text, Size>()
  for at, feature in manifest.features {
    for done, name in feature.formerly {
      invariant manifest.features[..at].all(each => each.formerly.all(known => former.has(known)))
      invariant feature.formerly[..done].all(known => former.has(known))

      former[name] = at
    }
  }

  former
}

// `included` has the new plan's features.
pub fn changes_since(previous: PreviousPlan, manifest: Manifest, included: [Text]) -> Changes {
  claim are_changes(result, previous.included, manifest, included)

  before = Set.of(previous.included)
  now = Set.of(included)
  known = Set.of(manifest.features.map(feature => feature.name))
  prove every name in previous.included { known.has(name) == is_listed(manifest, name) }
  prove every name in previous.included { now.has(name) == included.has(name) }
  Changes {
    added: included.filter(name => not before.has(name)),
    dropped: previous.included.filter(name => known.has(name) and not now.has(name)),
    removed: previous.included.filter(name => not known.has(name)),
  }
}

pub spec fn are_changes(changes: Changes, before: [Text], manifest: Manifest, now: [Text]) -> Bool {
  changes.added == now.filter(name => not before.has(name))
    and changes.dropped == before.filter(name => is_listed(manifest, name) and not now.has(name))
    and changes.removed == before.filter(name => not is_listed(manifest, name))
}

spec fn is_listed(manifest: Manifest, name: Text) -> Bool {
  manifest.features.any(feature => feature.name == name)
}

pub proof fn nothing_changes(changes: Changes, manifest: Manifest, included: [Text]) {
  require are_changes(changes, included, manifest, included)
  require included.all(name => manifest.features.map(feature => feature.name).has(name))
  claim changes.added.is_empty() and changes.dropped.is_empty() and changes.removed.is_empty()

  filter_none(included, name => not included.has(name))
}
