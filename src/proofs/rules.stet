// What follows from the rules.

part of rules

pub proof fn size_grows(manifest: Manifest, few: [Int], more: [Int]) {
  require few.all(feature => more.has(feature))
  claim size(manifest, few) <= size(manifest, more)
}

// If the whole app is within the limit, no feature has a reason to wait.
pub proof fn all_that_fits_goes_in(manifest: Manifest, chosen: [Int]) {
  require is_finished(manifest, chosen)
  require chosen.all(feature => 0 <= feature < manifest.features.size)

  spec all = range_list(0, manifest.features.size)
  claim if size(manifest, all) <= manifest.limit { waiting(manifest, chosen).is_empty() }

  if size(manifest, all) <= manifest.limit and waiting(manifest, chosen).first() is some(feature) {
    never_overflows(manifest, chosen + [feature])
  }
}

proof fn never_overflows(manifest: Manifest, chosen: [Int]) {
  spec count = manifest.features.size

  require size(manifest, range_list(0, count)) <= manifest.limit
  require chosen.all(feature => 0 <= feature < count)
  decreases max(count - chosen.size, 0)

  claim not overflows(manifest, chosen)

  whole_app_is_largest(manifest, chosen)
  if chosen.size < count {
    prove every feature in 0..count { not overflows(manifest, chosen + [feature]) } by {
      never_overflows(manifest, chosen + [feature])
    }
  }
}

proof fn whole_app_is_largest(manifest: Manifest, chosen: [Int]) {
  spec all = range_list(0, manifest.features.size)

  require chosen.all(feature => 0 <= feature < manifest.features.size)

  claim size(manifest, chosen) <= size(manifest, all)

  prove every feature in chosen { all[feature] == feature }
}

// A loan is refused for the sake of another feature, which fits and so can ship.
pub proof fn refusals_have_causes(manifest: Manifest, chosen: [Int]) {
  require is_finished(manifest, chosen)
  claim every feature in waiting(manifest, chosen) {
    not has_room(manifest, chosen, feature)
      or any other in waiting(manifest, chosen) { other != feature and can_ship(manifest, other) }
  } by {
    unfold overflows(manifest, chosen + [feature])
  }
}

pub proof fn stays_in_order(manifest: Manifest, chosen: [Int], feature: Int) {
  require is_in_order(manifest, chosen), is_next(manifest, chosen, feature)
  claim is_in_order(manifest, chosen + [feature])
}
