// Chooses the features for the initial download, by value per added byte.

import ./bundle { Bundle, still_waits }
import ./catalog { Catalog }
import ./fitting {
  admit_all_that_fit, admit_best_fit, has_no_borrower, is_settled, is_within_limit, within_limit,
}
import ./group { include_group }
import ./ranking { best_of }
import ./rules

// After the first start that stands, teams spend their own allowances, one at a time and then
// together, and what's left is lent out. `start` begins with the `required` features. It returns
// none if no start stands.
pub fn choose(required: Bundle, start: [Size]) -> Bundle? {
  spec catalog = required.catalog
  spec manifest = catalog.manifest
  proved require is_start(required, start)
  claim (result is none) == (rules.standing_count(manifest, start) is none)
  claim if result is none { not rules.stands(manifest, required.included) }
  claim if has_no_borrower(required) { result is not none }
  claim if result is some(chosen) {
    chosen.catalog == catalog and is_within_limit(chosen) and is_settled(chosen)
  }

  claim if result is some(chosen) {
    rules.follows_start(manifest, start, chosen.included)
      and rules.is_finished(manifest, chosen.included)
  }

  proof rules.required_are_tried(manifest, start)
  var (count, bundle) = try first_to_stand(required, start)
  if count == required.included.size { join_together(edit bundle) }
  spec opening = rules.opening(manifest, start[..count])

  // A loan that was refused may be possible after another, so every feature asks again each time.
  loop {
    // The rules hold between loans, and not just at the end.
    invariant bundle.catalog == catalog and is_within_limit(bundle) and is_settled(bundle)
    invariant rules.is_in_order(manifest, opening, bundle.included)
    decreases bundle.waiting.size

    waiting_before = bundle.waiting.size
    grant_best_loan(edit bundle)
    if bundle.waiting.size == waiting_before { return bundle }
  }
}

pub spec fn is_start(required: Bundle, start: [Size]) -> Bool {
  required.included == rules.required(required.catalog.manifest) and has_begun(required, start)
}

// Whether a bundle has the first few features of `start`, and could take the rest.
spec fn has_begun(bundle: Bundle, start: [Size]) -> Bool {
  bundle.included.is_prefix_of(start)
    and start.all_distinct(feature => feature)
    and start.all(feature => feature < bundle.catalog.features.size)
}

// Whether these bundles have ever longer parts of `start`, from `least` features to at most `most`.
spec fn are_saved(saved: [Bundle], catalog: Catalog, start: [Size], least: Int, most: Int) -> Bool {
  (if saved.is_empty() { most < least } else { saved[0].included.size == least })
    and every at, bundle in saved {
      bundle.catalog == catalog
        and bundle.included.is_prefix_of(start)
        and least <= bundle.included.size <= most
        and every earlier in 0..at { saved[earlier].included.size < bundle.included.size }
    }
}

// Takes features off the end of the start until it stands. It returns how many are left, and a
// bundle with those and the features that then fit. A start can stand though a shorter one doesn't,
// so every length has to be tried.
fn first_to_stand(required: Bundle, start: [Size]) -> (Size, Bundle)? {
  spec catalog = required.catalog
  spec manifest = catalog.manifest
  proved require is_start(required, start)
  claim (result is none) == (rules.standing_count(manifest, start) is none)
  claim if has_no_borrower(required) { result is not none }
  claim if result is some((count, bundle)) {
    bundle.catalog == catalog
      and is_within_limit(bundle)
      and is_settled(bundle)
      and rules.standing_count(manifest, start) == count
      and bundle.included == rules.with_all_that_fit(manifest, start[..count])
  }

  // A bundle can't give a feature back, so each try resumes from a copy that was saved on the way.
  var saved: List<Bundle> = [required]
  least = required.included.size
  for count in reverse least..start.size + 1 {
    invariant are_saved(saved, catalog, start, least, count - 1)
    invariant count > least or not has_no_borrower(required)
    invariant count > start.size or not rules.stands(manifest, start[..count])
    invariant rules.standing_count(manifest, start)
      == if count > least { rules.standing_count(manifest, start[..count - 1]) } else { none }

    // There's no need to build a start if a part of it is over the limit already.
    nearest = saved[saved.size - 1]
    if nearest.included.size < count and nearest.room() < 0 {
      proof rules.size_grows(manifest, nearest.included, start[..count])
      continue
    }

    var trial = resume(edit saved, start, count)
    prove if count < start.size { trial.waiting.has(start[count]) } by {
      still_waits(trial, start[count])
    }

    prove count == start.size or trial.included + [start[count]] == start[..count + 1]
    proof within_limit(trial)
    if trial.room() < 0 { continue }
    if least < count < start.size and makes_no_difference(trial, start[count]) { continue }
    admit_all_that_fit(edit trial)
    proof within_limit(trial)
    prove is_within_limit(trial) == rules.stands(manifest, start[..count])
    if trial.room() >= 0 { return (count, trial) }
  }

  none
}

// Extends the last of the `saved` bundles to the first `count` features of `start`. It saves a copy
// each time it has halved what's left, so that there are few, and one is close to the next try.
fn resume(edit saved: List<Bundle>, start: [Size], count: Size) -> Bundle {
  proved require not saved.is_empty(), count <= start.size
  spec catalog = old saved[0].catalog
  spec least = old saved[0].included.size
  proved require has_begun(saved[0], start), are_saved(saved, catalog, start, least, count)
  claim result.catalog == catalog and result.included == start[..count]
  claim are_saved(saved, catalog, start, least, count - 1)

  var bundle = saved.remove(saved.size - 1)
  var next_save = bundle.included.size
  for at in bundle.included.size..count {
    invariant bundle.catalog == catalog and bundle.included == start[..at]
    invariant are_saved(saved, catalog, start, least, at - 1) and (at > least or next_save == at)

    if at == next_save {
      saved.push(bundle)
      next_save = count - (count - at) / 2
    }

    proof still_waits(bundle, start[at])
    bundle.include(start[at])  // allow(slow-guard): it then passes over the same list anyway
  }

  bundle
}

// Whether a start is sure to end as it did before `last` was taken off. That feature often goes
// back in after a few others, and leaves just the same ledger. Seeing so spares the rest of a long
// try.
fn makes_no_difference(start: Bundle, last: Size) -> Bool {
  spec manifest = start.catalog.manifest
  proved require start.waiting.has(last)
  claim if result {
    rules.stands(manifest, start.included) == rules.stands(manifest, start.included + [last])
  }

  var shorter = copy start, longer = copy start
  longer.include(last)  // allow(slow-guard): copying has just read the same list
  loop {
    invariant shorter.catalog == start.catalog and longer.catalog == start.catalog
    invariant rules.stands(manifest, shorter.included) == rules.stands(manifest, start.included)
    invariant rules.stands(manifest, longer.included)
      == rules.stands(manifest, start.included + [last])
    invariant longer.included.size == shorter.included.size + 1
    invariant every feature in 0..manifest.features.size {
      longer.included.has(feature) == (shorter.included.has(feature) or feature == last)
    }

    decreases shorter.waiting.size

    spec shorter_before = shorter.included
    spec longer_before = longer.included
    best = admit_best_fit(edit shorter) else return false
    proof rules.best_fit_keeps_standing(manifest, shorter_before, best)
    if best == last and shorter.ledger.accounts == longer.ledger.accounts {
      proof same_accounts_stand_alike(shorter, longer)
      return true
    }

    if best == last or admit_best_fit(edit longer) != best { return false }
    proof rules.best_fit_keeps_standing(manifest, longer_before, best)
  }
}

proof fn same_accounts_stand_alike(ours: Bundle, theirs: Bundle) {
  spec manifest = ours.catalog.manifest

  require theirs.catalog.manifest == manifest, ours.ledger.accounts == theirs.ledger.accounts
  require ours.included.size == theirs.included.size
  require every feature in 0..manifest.features.size {
    ours.included.has(feature) == theirs.included.has(feature)
  }

  claim rules.stands(manifest, ours.included) == rules.stands(manifest, theirs.included)

  prove every at, account in ours.ledger.accounts {
    account.payers == theirs.ledger.accounts[at].payers
  }

  prove every at in 0..manifest.components.size {
    rules.payers(manifest, ours.included, at) == ours.ledger.accounts[at].payers
      and rules.payers(manifest, theirs.included, at) == theirs.ledger.accounts[at].payers
  }

  rules.alike_stand_alike(manifest, ours.included, theirs.included)
}

// Admits the group and the features that then fit, or none of them if they'd pass the limit.
fn join_together(edit bundle: Bundle) {
  spec manifest = old bundle.catalog.manifest
  spec joined = old bundle.included + rules.group(manifest, old bundle.included)
  proved require is_within_limit(bundle), is_settled(bundle)
  claim bundle.catalog == old bundle.catalog and is_within_limit(bundle) and is_settled(bundle)
  claim if rules.stands(manifest, joined) {
    rules.is_in_order(manifest, joined, bundle.included)
  } else {
    bundle.included == old bundle.included
  }

  var trial = copy bundle
  include_group(edit trial)
  admit_all_that_fit(edit trial)
  if trial.room() >= 0 { bundle = trial }
}

// Admits the best waiting feature that the package has room for and whose loan isn't refused, if
// any.
fn grant_best_loan(edit bundle: Bundle) {
  spec manifest = old bundle.catalog.manifest
  proved require is_within_limit(bundle), is_settled(bundle)
  claim bundle.catalog == old bundle.catalog and bundle.waiting.size <= old bundle.waiting.size
  claim is_within_limit(bundle) and is_settled(bundle)
  claim rules.is_in_order(manifest, old bundle.included, bundle.included)
  claim bundle.waiting.size < old bundle.waiting.size
    or rules.is_finished(manifest, bundle.included)

  var is_refused = List.filled(bundle.catalog.features.size, false)
  for refusals in 0..bundle.waiting.size {
    invariant bundle.waiting.count(feature => is_refused.get(feature) == true) == refusals
    invariant is_refused.size == manifest.features.size and every feature, refused in is_refused {
      if refused { rules.is_refused(manifest, bundle.included, feature) }
    }

    best = best_of(bundle, borrowers(bundle, is_refused)) else return

    // Sharing the new feature's components can make a lender's own feature fit. That one has the
    // first call on the allowance, so the loan stands only if there's room for both.
    var trial = copy bundle
    trial.include(best)  // allow(slow-guard): ranking has just read the same list
    admit_all_that_fit(edit trial)
    if trial.room() >= 0 {
      spec before = bundle.included
      prove rules.is_best_borrower(manifest, before, best)
      bundle = trial
      return
    }

    is_refused[best] = true
  }
}

// The waiting features that the package has room for, and that may still ask for a loan.
fn borrowers(bundle: Bundle, is_refused: [Bool]) -> List<Size> {
  proved require is_refused.size == bundle.catalog.features.size
  claim result == bundle.waiting.filter(feature => {
    is_refused.get(feature) == false
      and rules.has_room(bundle.catalog.manifest, bundle.included, feature)
  })

  bundle.waiting.filter(feature => not is_refused[feature] and bundle.has_room_for(feature))
}
