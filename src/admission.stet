// Chooses the features for the initial download, by value per added byte.

import ./bundle { Bundle }
import ./ranking { best_of }
import ./rules

// After the first start that stands, teams spend their own allowances, and then what's left is lent
// out. `start` begins with the `required` features. It returns none if no start stands.
pub fn choose(required: Bundle, start: [Size]) -> Bundle? {
  spec catalog = required.catalog
  claim if result is some(chosen) {
    chosen.catalog == catalog and is_within_limit(chosen) and is_settled(chosen)
  }

  claim if result is some(chosen) {
    is_in_order(chosen) and rules.is_finished(catalog.manifest, chosen.included)
  }

  claim if has_no_borrower(required) { result is not none }

  var bundle = try first_to_stand(required, start)

  // A loan that was refused may be possible after another, so every feature asks again each time.
  loop {
    // The rules hold between loans, and not just at the end.
    invariant bundle.catalog == catalog and is_within_limit(bundle) and is_settled(bundle)
    decreases bundle.waiting.size

    waiting_before = bundle.waiting.size
    grant_best_loan(edit bundle)
    if bundle.waiting.size == waiting_before { return bundle }
  }
}

pub spec fn is_within_limit(bundle: Bundle) -> Bool { bundle.ledger.size <= bundle.catalog.limit }

pub spec fn is_settled(bundle: Bundle) -> Bool {
  rules.is_settled(bundle.catalog.manifest, bundle.included)
}

pub spec fn is_in_order(bundle: Bundle) -> Bool {
  rules.is_in_order(bundle.catalog.manifest, bundle.included)
}

spec fn has_no_borrower(bundle: Bundle) -> Bool {
  every team, charge in bundle.ledger.charges { charge <= bundle.catalog.allowances[team] }
}

proof fn within_limit(bundle: Bundle) {
  require has_no_borrower(bundle)
  claim is_within_limit(bundle)
}

// Takes features off the end of the start until it stands, and returns it with the features that
// then fit. A start can stand though a shorter one doesn't, so every length has to be tried.
fn first_to_stand(required: Bundle, start: [Size]) -> Bundle? {
  // A bundle can't give a feature back, so each try resumes from a copy that was saved on the way.
  var saved: List<Bundle> = [required]
  for count in reverse required.included.size..start.size + 1 {
    var trial = resume(edit saved, start[..count])
    if trial.room() < 0 or (count < start.size and makes_no_difference(trial, start[count])) {
      continue
    }

    admit_all_that_fit(edit trial)
    prove if has_no_borrower(required) and count == required.included.size {
      is_within_limit(trial)
    } by {
      within_limit(trial)
    }

    if trial.room() >= 0 { return trial }
  }

  none
}

// Extends the last of the `saved` bundles to all of `start`, and leaves ever longer parts of it
// there. It saves one each time it has halved what's left, so that there are few, and the next try
// is close.
fn resume(edit saved: List<Bundle>, start: [Size]) -> Bundle {
  var bundle = saved.pop() else panic("the required features alone are saved until the last try")
  var next_save = bundle.included.size
  for at in bundle.included.size..start.size {
    if at == next_save {
      saved.push(bundle)
      next_save = start.size - (start.size - at) / 2
    }

    bundle.include(start[at])
  }

  bundle
}

// Whether a start is sure to end as it did before `last` was taken off. That feature often goes
// back in after a few others, and leaves just the same ledger. Seeing so spares the rest of a long
// try.
fn makes_no_difference(start: Bundle, last: Size) -> Bool {
  var shorter = copy start, longer = copy start
  longer.include(last)
  while best_of(shorter, fitting(shorter)) is some(best) {
    shorter.include(best)
    if best == last { return shorter.ledger.accounts == longer.ledger.accounts }
    if best_of(longer, fitting(longer)) != best { break }
    longer.include(best)
  }

  false
}

// Admits the features that fit in their own teams' allowances, best first. Each may make another
// cheaper, so it looks at them all again every time. It gives up if the package passes the limit,
// which can only happen if a team has borrowed.
fn admit_all_that_fit(edit bundle: Bundle) {
  spec manifest = old bundle.catalog.manifest
  proved require is_in_order(bundle)
  claim bundle.catalog == old bundle.catalog and bundle.waiting.size <= old bundle.waiting.size
  claim is_in_order(bundle) and (old bundle.included).is_prefix_of(bundle.included)
  claim is_settled(bundle) or not is_within_limit(bundle)
  claim if has_no_borrower(old bundle) { has_no_borrower(bundle) }
  claim is_within_limit(bundle) or rules.overflows(manifest, old bundle.included)

  while bundle.room() >= 0 and best_of(bundle, fitting(bundle)) is some(best) {
    invariant bundle.catalog == old bundle.catalog
    invariant is_in_order(bundle) and (old bundle.included).is_prefix_of(bundle.included)
    invariant if rules.overflows(manifest, bundle.included) {
      rules.overflows(manifest, old bundle.included)
    }

    prove rules.is_best_fit(manifest, bundle.included, best)
    proof rules.stays_in_order(manifest, bundle.included, best)
    bundle.include(best)  // allow(slow-guard): ranking has just read the same list
  }
}

// Admits the best waiting feature that the package has room for and whose loan isn't refused, if
// any.
fn grant_best_loan(edit bundle: Bundle) {
  spec manifest = old bundle.catalog.manifest
  proved require is_within_limit(bundle), is_settled(bundle), is_in_order(bundle)
  claim bundle.catalog == old bundle.catalog and bundle.waiting.size <= old bundle.waiting.size
  claim is_within_limit(bundle) and is_settled(bundle) and is_in_order(bundle)
  claim bundle.waiting.size < old bundle.waiting.size
    or rules.is_finished(manifest, bundle.included)

  var is_refused = List.filled(bundle.catalog.features.size, false)
  for refusals in 0..bundle.waiting.size {
    invariant bundle.waiting.count(feature => is_refused.get(feature) == true) == refusals
    invariant is_refused.size == manifest.features.size and every feature, refused in is_refused {
      if refused { rules.is_refused(manifest, bundle.included, feature) }
    }

    best = best_of(bundle, borrowers(bundle, is_refused)) else return
    prove rules.is_best_borrower(manifest, bundle.included, best)
    proof rules.stays_in_order(manifest, bundle.included, best)

    // Sharing the new feature's components can make a lender's own feature fit. That one has the
    // first call on the allowance, so the loan stands only if there's room for both.
    var trial = copy bundle
    trial.include(best)  // allow(slow-guard): ranking has just read the same list
    admit_all_that_fit(edit trial)
    if trial.room() >= 0 {
      bundle = trial
      return
    }

    is_refused[best] = true
  }
}

// The waiting features that would fit in their own teams' allowances.
fn fitting(bundle: Bundle) -> List<Size> {
  claim result == bundle.waiting.filter(
    feature => rules.fits(bundle.catalog.manifest, bundle.included, feature)
  )

  bundle.waiting.filter(feature => bundle.fits_allowance(feature))
}

// The waiting features that the package has room for, and that may still ask for a loan.
fn borrowers(bundle: Bundle, is_refused: [Bool]) -> List<Size> {
  proved require is_refused.size == bundle.catalog.features.size
  claim result == bundle.waiting.filter(feature => {
    is_refused.get(feature) == false
      and rules.has_room(bundle.catalog.manifest, bundle.included, feature)
  })

  bundle.waiting.filter(
    feature => not is_refused[feature] and bundle.added_bytes(feature) <= bundle.room()
  )
}
