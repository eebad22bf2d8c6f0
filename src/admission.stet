// Chooses the features for the initial download, by value per added byte.

import ./bundle { Bundle }
import ./catalog { Catalog }
import ./ranking { Bid, new_leader, outranks }

pub fn choose(catalog: Catalog) -> Bundle {
  claim result.catalog == catalog and result.ledger.size <= catalog.limit
  claim is_settled(result)

  var bundle = Bundle(catalog)
  admit_all_that_fit(edit bundle)
  proof within_limit(bundle)
  bundle
}

// No team has a waiting feature that would fit in its own allowance.
pub spec fn is_settled(bundle: Bundle) -> Bool {
  every feature in bundle.waiting { not bundle.would_fit(feature) }
}

spec fn has_no_borrower(bundle: Bundle) -> Bool {
  every team, charge in bundle.ledger.charges { charge <= bundle.catalog.allowances[team] }
}

proof fn within_limit(bundle: Bundle) {
  require has_no_borrower(bundle)
  claim bundle.ledger.size <= bundle.catalog.limit
}

// Admits the features that fit in their own teams' allowances, best first. Each may make another
// cheaper, so it looks at them all again every time.
fn admit_all_that_fit(edit bundle: Bundle) {
  claim bundle.catalog == old bundle.catalog and is_settled(bundle)
  claim if has_no_borrower(old bundle) { has_no_borrower(bundle) }

  while best_that_fits(bundle) is some(best) { bundle.include(best) }
}

// In a tie, it returns the first one listed.
fn best_that_fits(bundle: Bundle) -> Size? {
  claim (result is none) == is_settled(bundle)
  claim if result is some(best) {
    bundle.waiting.has(best) and bundle.would_fit(best) and every rival in bundle.waiting {
      not (bundle.would_fit(rival) and outranks(bundle, rival, best))
    }
  }

  var best: Bid? = none
  for at, feature in bundle.waiting {
    invariant if best is some(leader) {
      bundle.waiting.has(leader.feature)
        and bundle.would_fit(leader.feature)
        and leader.is_current(bundle)
    }

    invariant every rival in bundle.waiting[..at] {
      not bundle.would_fit(rival)
        or best is some(leader) and not outranks(bundle, rival, leader.feature)
    }

    // Testing the fit is the slow part, so it's only done for a feature that would take the lead.
    bid = Bid(bundle, feature)
    if bid.beats(best) and bundle.fits_allowance(feature) {
      proof if best is some(leader) { new_leader(bundle, feature, leader.feature) }
      best = bid
    }
  }

  best?.feature
}
