// Relates the previous plan's features, which are only names, to today's manifest.

import ./manifest { Manifest, PreviousPlan, Problem }

// The features that shipped last time and aren't required now, in the previous plan's order. It
// skips names that are no longer in the manifest.
pub fn carried_over(manifest: Manifest, previous: PreviousPlan) -> List<Size> fails Problem {
  var positions = Map<Text, Size>()
  for at, feature in manifest.features { positions[feature.name] = at }

  var seen = Set<Text>(), carried = List<Size>()
  for name in previous.included {
    if seen.has(name) { fail :repeated_in_previous(name) }
    seen.add(name)
    if positions.get(name) is some(at) and not manifest.features[at].required { carried.push(at) }
  }

  carried
}
