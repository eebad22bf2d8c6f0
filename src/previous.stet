// Relates the previous plan's features, which are only names, to today's manifest.

import ./manifest { Manifest, PreviousPlan, Problem }
import ./rules

pub data Changes {
  added: List<Text>,    // included now and not before, in the new plan's order
  dropped: List<Text>,  // included before and deferred now, in the previous plan's order
  removed: List<Text>,  // included before and no longer in the manifest, in that order too
}

// The features that shipped last time and aren't required now, in the previous plan's order. It
// skips names that are no longer in the manifest.
pub fn carried_over(manifest: Manifest, previous: PreviousPlan) -> List<Size> fails Problem {
  proved require manifest.features.all_distinct(feature => feature.name)
  claim succeeds == previous.included.all_distinct(name => name)
  claim succeeds or fails :repeated_in_previous(_)
  claim if succeeds { result == rules.carried_over(manifest, previous.included) }
  claim if succeeds { result.all_distinct(at => at) }

  var positions = Map<Text, Size>()
  for at, feature in manifest.features {
    invariant every name, found in positions {
      found < at and manifest.features[found].name == name
    }

    invariant manifest.features[..at].all(each => positions.has(each.name))

    positions[feature.name] = at
  }

  var seen = Set<Text>(), carried = List<Size>()
  for done, name in previous.included {
    invariant seen.keys() == previous.included[..done]
    invariant carried == rules.carried_over(manifest, previous.included[..done])
    invariant carried.all_distinct(at => at)
    invariant carried.all(
      at => at < manifest.features.size and seen.has(manifest.features[at].name)
    )

    if seen.has(name) { fail :repeated_in_previous(name) }
    seen.add(name)
    if positions.get(name) is some(at) and not manifest.features[at].required { carried.push(at) }
  }

  carried
}

// `included` has the new plan's features.
pub fn changes_since(previous: PreviousPlan, manifest: Manifest, included: [Text]) -> Changes {
  claim are_changes(result, previous.included, manifest, included)

  before = Set.of(previous.included)
  now = Set.of(included)
  known = Set.of(manifest.features.map(feature => feature.name))
  prove every name in previous.included { known.has(name) == is_listed(manifest, name) }
  prove every name in previous.included { now.has(name) == included.has(name) }
  Changes {
    added: included.filter(name => not before.has(name)),
    dropped: previous.included.filter(name => known.has(name) and not now.has(name)),
    removed: previous.included.filter(name => not known.has(name)),
  }
}

pub spec fn are_changes(changes: Changes, before: [Text], manifest: Manifest, now: [Text]) -> Bool {
  changes.added == now.filter(name => not before.has(name))
    and changes.dropped == before.filter(name => is_listed(manifest, name) and not now.has(name))
    and changes.removed == before.filter(name => not is_listed(manifest, name))
}

spec fn is_listed(manifest: Manifest, name: Text) -> Bool {
  manifest.features.any(feature => feature.name == name)
}

pub proof fn nothing_changes(changes: Changes, manifest: Manifest, included: [Text]) {
  require are_changes(changes, included, manifest, included)
  require included.all(name => manifest.features.map(feature => feature.name).has(name))
  claim changes.added.is_empty() and changes.dropped.is_empty() and changes.removed.is_empty()

  filter_none(included, name => not included.has(name))
}
