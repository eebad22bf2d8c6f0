// The start is what a plan admits first: the required features, and then those that shipped last
// time. This finds the longest part of it that stands, or else says why none does.

part proofs/start

import ./bundle { Bundle, still_waits }
import ./catalog { Catalog }
import ./fitting {
  admit_all_that_fit, admit_best_fit, has_no_borrower, is_settled, is_within_limit, within_limit,
}
import ./manifest { Manifest, Overrun, Problem }
import ./rules

// Returns a bundle with the first start that stands and the features that then fit, and whether
// that start has only required features. `shipped` has the previous plan's features, under today's
// names.
pub fn admit(manifest: Manifest, catalog: Catalog, shipped: [Text]) -> (Bundle, Bool)
    fails Problem {
  spec whole = rules.whole_start(manifest, shipped)
  proved require catalog.manifest == manifest, shipped.all_distinct(name => name)
  claim succeeds == (rules.standing_count(manifest, whole) is not none)
  claim if rules.overruns_of(manifest).is_empty() { succeeds }
  claim if fails Problem(problem) { rules.explains_no_start(problem, manifest) }
  claim if succeeds {
    result.0.catalog == catalog and is_within_limit(result.0) and is_settled(result.0)
  }

  claim if succeeds and rules.standing_count(manifest, whole) is some(count) {
    result.0.included == rules.with_all_that_fit(manifest, whole[..count])
      and result.1 == (count == rules.required(manifest).size)
  }

  required = required_alone(manifest, catalog)
  start = required.included + carried_over(manifest, shipped, required)
  proof rules.required_are_tried(manifest, start)
  (count, bundle) = first_to_stand(required, start) else fail why_no_start(manifest, required)
  (bundle, count == required.included.size)
}

fn required_alone(manifest: Manifest, catalog: Catalog) -> Bundle {
  proved require catalog.manifest == manifest
  claim result.catalog == catalog and result.included == rules.required(manifest)

  var bundle = Bundle(catalog)
  for at, feature in manifest.features {
    proof still_waits(bundle, at)

    // allow(slow-guard): it then passes over the same list anyway
    if feature.required { bundle.include(at) }
  }

  bundle
}

// The features that shipped last time and aren't required now, in the previous plan's order. It
// skips names that are no longer in the manifest, and features that the `required` ones leave no
// room for.
fn carried_over(manifest: Manifest, shipped: [Text], required: Bundle) -> List<Size> {
  proved require required.catalog.manifest == manifest
  proved require required.included == rules.required(manifest)
  proved require shipped.all_distinct(name => name)
  claim result == rules.carried_over(manifest, shipped)
  claim result.all_distinct(at => at)

  var carried = List<Size>()
  for done, name in shipped {
    invariant carried == rules.carried_over(manifest, shipped[..done])

    at = required.catalog.find_feature(name) else continue
    if not manifest.features[at].required and required.has_room_for(at) { carried.push(at) }
  }

  carried
}

// Takes features off the end of the start until it stands. It returns how many are left, and a
// bundle with those and the features that then fit. A start can stand though a shorter one doesn't,
// so every length has to be tried.
fn first_to_stand(take required: Bundle, start: [Size]) -> (Size, Bundle)? {
  from required
  spec catalog = old required.catalog
  spec manifest = catalog.manifest
  proved require is_start(required, start)
  claim (result is none) == (rules.standing_count(manifest, start) is none)
  claim if has_no_borrower(old required) { result is not none }
  claim if result is some((count, bundle)) {
    bundle.catalog == catalog
      and is_within_limit(bundle)
      and is_settled(bundle)
      and rules.standing_count(manifest, start) == count
      and bundle.included == rules.with_all_that_fit(manifest, start[..count])
  }

  // A bundle can't give a feature back, so each try resumes from a copy that was saved on the way.
  least = required.included.size
  var saved: List<Bundle> = [required]
  for count in reverse least..start.size + 1 {
    invariant are_saved(saved, catalog, start, least, count - 1)
    invariant count > least or not has_no_borrower(old required)
    invariant count > start.size or not rules.stands(manifest, start[..count])
    invariant rules.standing_count(manifest, start)
      == if count > least { rules.standing_count(manifest, start[..count - 1]) } else { none }

    // There's no need to build a start if a part of it is over the limit already.
    nearest = saved[saved.size - 1]
    if nearest.included.size < count and nearest.room() < 0 {
      proof rules.size_grows(manifest, nearest.included, start[..count])
      continue
    }

    var trial = resume(edit saved, start, count)
    prove if count < start.size { trial.waiting.has(start[count]) } by {
      still_waits(trial, start[count])
    }

    prove count == start.size or trial.included + [start[count]] == start[..count + 1]
    proof within_limit(trial)
    if trial.room() < 0 { continue }

    // The last try didn't stand, so one that's sure to end the same way can be skipped. The whole
    // start has no try before it. The required features alone are always tried in full, since that
    // try is what proves that they stand if no team has to borrow for them.
    if least < count < start.size and makes_no_difference(trial, start[count]) { continue }
    admit_all_that_fit(edit trial)
    proof within_limit(trial)
    prove is_within_limit(trial) == rules.stands(manifest, start[..count])
    if trial.room() >= 0 { return (count, trial) }
  }

  none
}

// Extends the last of the `saved` bundles to the first `count` features of `start`. It saves a copy
// each time it has halved what's left, so that there are few, and one is close to the next try.
fn resume(edit saved: List<Bundle>, start: [Size], count: Size) -> Bundle {
  proved require not saved.is_empty(), count <= start.size
  spec catalog = old saved[0].catalog
  spec least = old saved[0].included.size
  proved require has_begun(saved[0], start), are_saved(saved, catalog, start, least, count)
  claim result.catalog == catalog and result.included == start[..count]
  claim are_saved(saved, catalog, start, least, count - 1)

  var bundle = saved.remove(saved.size - 1)
  var next_save = bundle.included.size
  for at in bundle.included.size..count {
    invariant bundle.catalog == catalog and bundle.included == start[..at]
    invariant are_saved(saved, catalog, start, least, at - 1) and (at > least or next_save == at)

    if at == next_save {
      saved.push(bundle)
      next_save = count - (count - at) / 2
    }

    proof still_waits(bundle, start[at])
    bundle.include(start[at])  // allow(slow-guard): it then passes over the same list anyway
  }

  bundle
}

// Whether a start is sure to end as it did before `last` was taken off. That feature often goes
// back in after a few others, and leaves just the same ledger. Seeing so spares the rest of a long
// try.
fn makes_no_difference(start: Bundle, last: Size) -> Bool {
  spec manifest = start.catalog.manifest
  proved require start.waiting.has(last)
  claim if result {
    rules.stands(manifest, start.included) == rules.stands(manifest, start.included + [last])
  }

  var shorter = copy start, longer = copy start
  longer.include(last)  // allow(slow-guard): copying has just read the same list
  loop {
    invariant rules.stands(manifest, shorter.included) == rules.stands(manifest, start.included)
    invariant rules.stands(manifest, longer.included)
      == rules.stands(manifest, start.included + [last])
    invariant every feature in 0..manifest.features.size {
      longer.included.has(feature) == (shorter.included.has(feature) or feature == last)
    }

    decreases shorter.waiting.size

    spec shorter_before = shorter.included
    spec longer_before = longer.included
    best = admit_best_fit(edit shorter) else return false
    proof rules.best_fit_keeps_standing(manifest, shorter_before, best)
    if best == last and shorter.ledger.accounts == longer.ledger.accounts {
      proof same_accounts_stand_alike(shorter, longer)
      return true
    }

    if best == last or admit_best_fit(edit longer) != best { return false }

    // Both have admitted the same best fit, which changes neither's outcome.
    proof rules.best_fit_keeps_standing(manifest, longer_before, best)
  }
}

fn why_no_start(manifest: Manifest, required: Bundle) -> Problem {
  proved require required.catalog.manifest == manifest
  proved require required.included == rules.required(manifest)
  proved require not rules.stands(manifest, required.included)
  claim rules.explains_no_start(result, manifest)

  if required.room() < 0 {
    return :required_over_limit(required.ledger.size, manifest.limit)
  }

  var overruns = List<Overrun>()
  for at, team in manifest.teams {
    invariant rules.are_overruns(
      overruns,
      manifest,
      range_list(0, at).filter(each => rules.overrun(manifest, each) > 0),
    )

    bytes = required.ledger.charges[at] - team.allowance
    if bytes > 0 { overruns.push(Overrun { team: team.name, bytes }) }
  }

  :required_over_allowances(overruns, features_in_the_way(manifest, required))
}

fn features_in_the_way(manifest: Manifest, required: Bundle) -> List<Text> {
  proved require required.catalog.manifest == manifest
  proved require required.included == rules.required(manifest)
  proved require not rules.stands(manifest, required.included)
  claim rules.are_in_the_way(result, manifest)

  var trial = copy required
  fitting.admit_all_that_fit(edit trial)
  trial.included[required.included.size..].map(feature => manifest.features[feature].name)
}
