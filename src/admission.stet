// Chooses the features for the initial download, by value per added byte.

import ./bundle { Bundle }
import ./catalog { Catalog }
import ./fitting { admit_all_that_fit, is_settled, is_within_limit }
import ./group { include_group }
import ./manifest { Manifest, Problem }
import ./ranking { best_of }
import ./rules
import ./start

// After the first start that stands, teams spend their own allowances, one at a time and then
// together, and what's left is lent out. `shipped` has the previous plan's features, under today's
// names.
pub fn choose(manifest: Manifest, catalog: Catalog, shipped: [Text]) -> Bundle fails Problem {
  spec whole = rules.whole_start(manifest, shipped)
  proved require catalog.manifest == manifest, shipped.all_distinct(name => name)
  claim succeeds == (rules.standing_count(manifest, whole) is not none)
  claim if rules.overruns_of(manifest).is_empty() { succeeds }
  claim if fails Problem(problem) { rules.explains_no_start(problem, manifest) }
  claim if succeeds {
    result.catalog == catalog and is_within_limit(result) and is_settled(result)
  }

  claim if succeeds {
    rules.follows_start(manifest, whole, result.included)
      and rules.is_finished(manifest, result.included)
  }

  var (bundle, has_only_required) = start.admit(manifest, catalog, shipped)
  if has_only_required { join_together(edit bundle) }
  spec opening = rules.opening(manifest, whole[..rules.standing_count(manifest, whole) else 0])

  // A loan that was refused may be possible after another, so every feature asks again each time.
  loop {
    // The rules hold between loans, and not just at the end.
    invariant bundle.catalog == catalog and is_within_limit(bundle) and is_settled(bundle)
    invariant rules.is_in_order(manifest, opening, bundle.included)
    decreases bundle.waiting.size

    waiting_before = bundle.waiting.size
    grant_best_loan(edit bundle)
    if bundle.waiting.size == waiting_before { return bundle }
  }
}

// Admits the group and the features that then fit, or none of them if they'd pass the limit.
fn join_together(edit bundle: Bundle) {
  spec manifest = old bundle.catalog.manifest
  spec joined = old bundle.included + rules.group(manifest, old bundle.included)
  proved require is_within_limit(bundle), is_settled(bundle)
  claim bundle.catalog == old bundle.catalog and is_within_limit(bundle) and is_settled(bundle)
  claim if rules.stands(manifest, joined) {
    rules.is_in_order(manifest, joined, bundle.included)
  } else {
    bundle.included == old bundle.included
  }

  var trial = copy bundle
  include_group(edit trial)
  admit_all_that_fit(edit trial)
  if trial.room() >= 0 { bundle = trial }
}

// Admits the best waiting feature that the package has room for and whose loan isn't refused, if
// any.
fn grant_best_loan(edit bundle: Bundle) {
  spec manifest = old bundle.catalog.manifest
  proved require is_within_limit(bundle), is_settled(bundle)
  claim bundle.catalog == old bundle.catalog and bundle.waiting.size <= old bundle.waiting.size
  claim is_within_limit(bundle) and is_settled(bundle)
  claim rules.is_in_order(manifest, old bundle.included, bundle.included)
  claim bundle.waiting.size < old bundle.waiting.size
    or rules.is_finished(manifest, bundle.included)

  var is_refused = List.filled(bundle.catalog.features.size, false)
  for refusals in 0..bundle.waiting.size {
    invariant bundle.waiting.count(feature => is_refused.get(feature) == true) == refusals
    invariant is_refused.size == manifest.features.size and every feature, refused in is_refused {
      if refused { rules.is_refused(manifest, bundle.included, feature) }
    }

    best = best_of(bundle, borrowers(bundle, is_refused)) else return

    // Sharing the new feature's components can make a lender's own feature fit. That one has the
    // first call on the allowance, so the loan stands only if there's room for both.
    var trial = copy bundle
    trial.include(best)  // allow(slow-guard): ranking has just read the same list
    admit_all_that_fit(edit trial)
    if trial.room() >= 0 {
      spec before = bundle.included
      prove rules.is_best_borrower(manifest, before, best)
      bundle = trial
      return
    }

    is_refused[best] = true
  }
}

// The waiting features that the package has room for, and that may still ask for a loan.
fn borrowers(bundle: Bundle, is_refused: [Bool]) -> List<Size> {
  proved require is_refused.size == bundle.catalog.features.size
  claim result == bundle.waiting.filter(feature => {
    is_refused.get(feature) == false
      and rules.has_room(bundle.catalog.manifest, bundle.included, feature)
  })

  bundle.waiting.filter(feature => not is_refused[feature] and bundle.has_room_for(feature))
}
