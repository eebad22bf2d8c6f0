// Relates the previous plan's features, which are only names, to today's manifest.

import ./manifest { Manifest, PreviousPlan, Problem }

pub data Changes {
  added: List<Text>,    // included now and not before, in the new plan's order
  dropped: List<Text>,  // included before and deferred now, in the previous plan's order
  removed: List<Text>,  // included before and no longer in the manifest, in that order too
}

// The features that shipped last time and aren't required now, in the previous plan's order. It
// skips names that are no longer in the manifest.
pub fn carried_over(manifest: Manifest, previous: PreviousPlan) -> List<Size> fails Problem {
  var positions = Map<Text, Size>()
  for at, feature in manifest.features { positions[feature.name] = at }

  var seen = Set<Text>(), carried = List<Size>()
  for name in previous.included {
    if seen.has(name) { fail :repeated_in_previous(name) }
    seen.add(name)
    if positions.get(name) is some(at) and not manifest.features[at].required { carried.push(at) }
  }

  carried
}

// `included` has the new plan's features.
pub fn changes_since(previous: PreviousPlan, manifest: Manifest, included: [Text]) -> Changes {
  before = Set.of(previous.included)
  now = Set.of(included)
  known = Set.of(manifest.features.map(feature => feature.name))
  Changes {
    added: included.filter(name => not before.has(name)),
    dropped: previous.included.filter(name => known.has(name) and not now.has(name)),
    removed: previous.included.filter(name => not known.has(name)),
  }
}
