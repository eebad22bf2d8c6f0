// Admits the features that fit in their own teams' allowances. That comes after the start, after
// the group and after each loan, and it decides whether each of them stands.

import ./bundle { Bundle }
import ./ranking { best_of }
import ./rules

// Admits the features that fit in their own teams' allowances, best first. Each may make another
// cheaper, so it looks at them all again every time. It gives up if the package passes the limit,
// which can only happen if a team has borrowed.
pub fn admit_all_that_fit(edit bundle: Bundle) {
  spec manifest = old bundle.catalog.manifest
  claim bundle.catalog == old bundle.catalog and bundle.waiting.size <= old bundle.waiting.size
  claim bundle.included == rules.with_all_that_fit(manifest, old bundle.included)
  claim rules.is_in_order(manifest, old bundle.included, bundle.included)
  claim is_settled(bundle) or not is_within_limit(bundle)
  claim if has_no_borrower(old bundle) { has_no_borrower(bundle) }

  while bundle.room() >= 0 {
    invariant bundle.catalog == old bundle.catalog
    invariant rules.with_all_that_fit(manifest, bundle.included)
      == rules.with_all_that_fit(manifest, old bundle.included)
    invariant rules.is_in_order(manifest, old bundle.included, bundle.included)
    decreases bundle.waiting.size

    spec before = bundle.included
    best = admit_best_fit(edit bundle) else return
    proof rules.only_one_fits_best(manifest, before, best)
    proof rules.stays_in_order(manifest, old bundle.included, before, best)
  }
}

// Admits the best feature that fits in its own team's allowance, if there is one, and returns it.
pub fn admit_best_fit(edit bundle: Bundle) -> Size? {
  spec manifest = old bundle.catalog.manifest
  spec before = old bundle.included
  claim bundle.catalog == old bundle.catalog and bundle.waiting.size <= old bundle.waiting.size
  claim result is none or bundle.waiting.size < old bundle.waiting.size
  claim result is none or before.size < manifest.features.size
  claim if has_no_borrower(old bundle) { has_no_borrower(bundle) }
  claim if result is some(best) {
    rules.is_best_fit(manifest, before, best) and bundle.included == before + [best]
  } else {
    bundle.included == before and is_settled(bundle)
  }

  best = try best_of(bundle, fitting_features(bundle))
  prove rules.is_best_fit(manifest, before, best)
  bundle.include(best)  // allow(slow-guard): ranking has just read the same list
  best
}

// The waiting features that would fit in their own teams' allowances.
fn fitting_features(bundle: Bundle) -> List<Size> {
  claim result == bundle.waiting.filter(
    feature => rules.fits(bundle.catalog.manifest, bundle.included, feature)
  )

  bundle.waiting.filter(feature => bundle.fits_allowance(feature))
}

pub spec fn is_within_limit(bundle: Bundle) -> Bool { bundle.ledger.size <= bundle.catalog.limit }

pub spec fn is_settled(bundle: Bundle) -> Bool {
  rules.is_settled(bundle.catalog.manifest, bundle.included)
}

pub spec fn has_no_borrower(bundle: Bundle) -> Bool {
  every team, charge in bundle.ledger.charges { charge <= bundle.catalog.allowances[team] }
}

pub proof fn within_limit(bundle: Bundle) {
  claim if has_no_borrower(bundle) { is_within_limit(bundle) }
}
