// Chooses the features for the initial download, by value per added byte.

import ./bundle { Bundle }
import ./catalog { Catalog }
import ./ranking { Bid, new_leader, outranks }

// Teams spend their own allowances first, and then what's left is lent out.
pub fn choose(catalog: Catalog) -> Bundle {
  claim result.catalog == catalog and is_within_limit(result) and is_settled(result)

  var bundle = Bundle(catalog)
  admit_all_that_fit(edit bundle)
  proof within_limit(bundle)

  // A loan that was refused may be possible after others, so it goes on until a round adds nothing.
  loop {
    invariant bundle.catalog == catalog and is_within_limit(bundle) and is_settled(bundle)
    decreases bundle.waiting.size

    waiting_before = bundle.waiting.size
    offer_loans(edit bundle)
    if bundle.waiting.size == waiting_before { return bundle }
  }
}

pub spec fn is_within_limit(bundle: Bundle) -> Bool { bundle.ledger.size <= bundle.catalog.limit }

// No team has a waiting feature that would fit in its own allowance.
pub spec fn is_settled(bundle: Bundle) -> Bool {
  every feature in bundle.waiting { not bundle.would_fit(feature) }
}

spec fn has_no_borrower(bundle: Bundle) -> Bool {
  every team, charge in bundle.ledger.charges { charge <= bundle.catalog.allowances[team] }
}

proof fn within_limit(bundle: Bundle) {
  require has_no_borrower(bundle)
  claim is_within_limit(bundle)
}

// Admits the features that fit in their own teams' allowances, best first. Each may make another
// cheaper, so it looks at them all again every time. It gives up if the package passes the limit,
// which can only happen after a loan.
fn admit_all_that_fit(edit bundle: Bundle) {
  claim bundle.catalog == old bundle.catalog and bundle.waiting.size <= old bundle.waiting.size
  claim is_settled(bundle) or not is_within_limit(bundle)
  claim if has_no_borrower(old bundle) { has_no_borrower(bundle) }

  while bundle.room() >= 0 and best_that_fits(bundle) is some(best) { bundle.include(best) }
}

// Gives each waiting feature that the package has room for one try at a loan, best first.
fn offer_loans(edit bundle: Bundle) {
  proved require is_within_limit(bundle), is_settled(bundle)
  claim bundle.catalog == old bundle.catalog and bundle.waiting.size <= old bundle.waiting.size
  claim is_within_limit(bundle) and is_settled(bundle)

  var is_refused = List.filled(bundle.catalog.features.size, false)
  while best_borrower(bundle, is_refused) is some(best) {
    // Sharing the new feature's components can make a lender's own feature fit. That one has the
    // first call on the allowance, so the loan stands only if there's room for both.
    var trial = copy bundle
    trial.include(best)
    admit_all_that_fit(edit trial)
    if trial.room() >= 0 { bundle = trial } else { is_refused[best] = true }
  }
}

// In a tie, it returns the first one listed.
fn best_that_fits(bundle: Bundle) -> Size? {
  claim (result is none) == is_settled(bundle)
  claim if result is some(best) {
    bundle.waiting.has(best) and bundle.would_fit(best) and every rival in bundle.waiting {
      not (bundle.would_fit(rival) and outranks(bundle, rival, best))
    }
  }

  var best: Bid? = none
  for at, feature in bundle.waiting {
    invariant if best is some(leader) {
      bundle.waiting.has(leader.feature)
        and bundle.would_fit(leader.feature)
        and leader.is_current(bundle)
    }

    invariant every rival in bundle.waiting[..at] {
      not bundle.would_fit(rival)
        or best is some(leader) and not outranks(bundle, rival, leader.feature)
    }

    bid = Bid(bundle, feature)
    if bid.beats(best) and bundle.fits_allowance(feature) {
      proof if best is some(leader) { new_leader(bundle, feature, leader.feature) }
      best = bid
    }
  }

  best?.feature
}

// In a tie, it returns the first one listed.
fn best_borrower(bundle: Bundle, is_refused: [Bool]) -> Size? {
  claim (result is none)
    == not bundle.waiting.any(feature => may_borrow(bundle, is_refused, feature))
  claim if result is some(best) {
    bundle.waiting.has(best)
      and may_borrow(bundle, is_refused, best)
      and every rival in bundle.waiting {
        not (may_borrow(bundle, is_refused, rival) and outranks(bundle, rival, best))
      }
  }

  var best: Bid? = none
  for at, feature in bundle.waiting {
    invariant if best is some(leader) {
      bundle.waiting.has(leader.feature)
        and may_borrow(bundle, is_refused, leader.feature)
        and leader.is_current(bundle)
    }

    invariant every rival in bundle.waiting[..at] {
      not may_borrow(bundle, is_refused, rival)
        or best is some(leader) and not outranks(bundle, rival, leader.feature)
    }

    if is_refused[feature] { continue }
    bid = Bid(bundle, feature)
    if bid.added_bytes <= bundle.room() and bid.beats(best) {
      proof if best is some(leader) { new_leader(bundle, feature, leader.feature) }
      best = bid
    }
  }

  best?.feature
}

spec fn may_borrow(bundle: Bundle, is_refused: [Bool], feature: Int) -> Bool {
  is_refused.get(feature) == false
    and bundle.ledger.size + bundle.bytes_for(feature) <= bundle.catalog.limit
}
