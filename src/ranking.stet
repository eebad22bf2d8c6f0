// Compares features by value per added byte.

import ./bundle { Bundle }
import ./manifest { Priority }
import ./rules

// Returns the feature with the most value per added byte. In a tie, it's the one with the higher
// priority, and then the first one listed.
pub fn best_of(bundle: Bundle, features: [Size]) -> Size? {
  proved require features.all(feature => feature < bundle.catalog.features.size)
  claim (result is none) == features.is_empty()
  claim if result is some(best) {
    features.has(best) and every rival in features { not outranks(bundle, rival, best) }
  }

  var best = Bid(bundle, try features.first())
  for at, feature in features {
    invariant features.has(best.feature) and best.is_current(bundle)
    invariant every rival in features[..at] { not outranks(bundle, rival, best.feature) }

    bid = Bid(bundle, feature)
    if bid.beats(best) {
      proof new_leader(bundle, feature, best.feature)
      best = bid
    }
  }

  best.feature
}

// Whether `feature` has more value per added byte than `rival`, or the same and a higher priority.
pub spec fn outranks(bundle: Bundle, feature: Int, rival: Int) -> Bool {
  ours = bundle.catalog.features.get(feature) else return false
  theirs = bundle.catalog.features.get(rival) else return false
  is_better(ours.priority, bytes_for(bundle, feature), theirs.priority, bytes_for(bundle, rival))
}

spec fn bytes_for(bundle: Bundle, feature: Int) -> Int {
  rules.added_bytes(bundle.catalog.manifest, bundle.included, feature)
}

// The ratios are cross-multiplied, so that it's exact and a feature may add no bytes.
pub spec fn is_better(value: Int, bytes: Int, rival_value: Int, rival_bytes: Int) -> Bool {
  value * rival_bytes > rival_value * bytes
    or (value * rival_bytes == rival_value * bytes and value > rival_value)
}

// What a feature offers, and what it would cost now.
type Bid { feature: Size, priority: Priority, added_bytes: Int }

fn Bid.new(bundle: Bundle, feature: Size) -> Bid {
  proved require feature < bundle.catalog.features.size
  claim result.feature == feature and result.is_current(bundle)

  priority = bundle.catalog.features[feature].priority
  Bid { feature, priority, added_bytes: bundle.added_bytes(feature) }
}

spec fn Bid.is_current(self, bundle: Bundle) -> Bool {
  wanted = bundle.catalog.features.get(@feature) else return false
  @priority == wanted.priority and @added_bytes == bytes_for(bundle, @feature)
}

fn Bid.beats(self, rival: Bid) -> Bool {
  claim result == is_better(@priority, @added_bytes, rival.priority, rival.added_bytes)

  ours = i128(@priority) * rival.added_bytes
  theirs = i128(rival.priority) * @added_bytes
  ours > theirs or (ours == theirs and @priority > rival.priority)
}

// Whatever outranks a new leader also outranks the one before it, so one pass finds the best.
proof fn new_leader(bundle: Bundle, leader: Int, previous: Int) {
  require outranks(bundle, leader, previous)
  claim every rival: Int {
    not outranks(bundle, rival, leader) or outranks(bundle, rival, previous)
  }
}
