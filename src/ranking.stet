// Compares features by value per added byte.

import ./bundle { Bundle }
import ./manifest { Manifest, Priority }
import ./rules

// Returns the feature with the most value per added byte. In a tie, it's the one with the higher
// priority, and then the first one listed.
pub fn best_of(bundle: Bundle, features: [Size]) -> Size? {
  spec manifest = bundle.catalog.manifest
  proved require features.all(feature => feature < bundle.catalog.features.size)
  claim (result is none) == features.is_empty()
  claim if result is some(best) {
    features.has(best)
      and features.all(rival => not rules.outranks(manifest, bundle.included, rival, best))
  }

  var best = Bid(bundle, try features.first())
  for at, feature in features {
    invariant features.has(best.feature) and best.is_current(bundle)
    invariant every rival in features[..at] {
      not rules.outranks(manifest, bundle.included, rival, best.feature)
    }

    bid = Bid(bundle, feature)
    if bid.beats(best) {
      proof new_leader(manifest, bundle.included, feature, best.feature)
      best = bid
    }
  }

  best.feature
}

// What a feature offers, and what it would cost now.
type Bid { feature: Size, priority: Priority, added_bytes: Int }

fn Bid.new(bundle: Bundle, feature: Size) -> Bid {
  proved require feature < bundle.catalog.features.size
  claim result.feature == feature and result.is_current(bundle)

  priority = bundle.catalog.features[feature].priority
  Bid { feature, priority, added_bytes: bundle.added_bytes(feature) }
}

spec fn Bid.is_current(self, bundle: Bundle) -> Bool {
  wanted = bundle.catalog.features.get(@feature) else return false
  @priority == wanted.priority
    and @added_bytes == rules.added_bytes(bundle.catalog.manifest, bundle.included, @feature)
}

// The ratios are cross-multiplied, so that it's exact and a feature may add no bytes.
fn Bid.beats(self, rival: Bid) -> Bool {
  ours = i128(@priority) * rival.added_bytes
  theirs = i128(rival.priority) * @added_bytes
  if ours != theirs { return ours > theirs }
  @priority > rival.priority or (@priority == rival.priority and @feature < rival.feature)
}

// Whatever outranks a new leader also outranks the one before it, so one pass finds the best.
proof fn new_leader(manifest: Manifest, chosen: [Int], leader: Int, previous: Int) {
  require rules.outranks(manifest, chosen, leader, previous)
  claim every rival in 0..manifest.features.size {
    not rules.outranks(manifest, chosen, rival, leader)
      or rules.outranks(manifest, chosen, rival, previous)
  }
}
